import ./samples { number }

test "rounds an area to the nearest, and halves up" {
  expect figure_text(:complete(number("2/3")), :places(2)) == "0.67"
  expect figure_text(:complete(number("12.005")), :places(2)) == "12.01"
  expect figure_text(:complete(number("99.9949")), :places(2)) == "99.99"
  expect figure_text(:complete(number("2.5")), :places(0)) == "3"
  expect figure_text(:complete(number("1/3")), :places(255)) == "0." + "3".repeat(255)
  expect figure_text(:complete(number("4/6")), :exact) == "2/3"
}

test "a speck of damage doesn't print as none" {
  expect figure_text(:complete(number("0.004")), :places(2)) == "under 0.01"
  expect figure_text(:complete(number("0")), :places(2)) == "0.00"
}

test "a lower bound is rounded down" {
  expect figure_text(:at_least(number("2/3")), :places(2)) == "at least 0.66"
  expect figure_text(:at_least(number("2/3")), :exact) == "at least 2/3"
}
