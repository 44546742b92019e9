// Tests that each figure is the exact one, rounded once, even if it's taken from a range.
import random
import server/scenarios { CommandResult }
import ../main { printed_rows, run_survey }
import ../samples { number }

test "measures tiles that are fitted to landmarks with many decimals" with scenarios {
  input = """
    layer t0 calibrated
    layer t1 calibrated
    layer t2 calibrated
    reference t0: 100 px = 1 cm
    tolerance: 0 cm
    register t1 to t0: fit
    register t2 to t1: fit
    landmark m1 1: t1 13,27 t0 813.156790122069,27.987654321098
    landmark m1 2: t1 181,43 t0 981.176543208325,43.987654321098
    landmark m1 3: t1 167,911 t0 968.248148137713,911.987654321098
    landmark m1 4: t1 29,873 t0 830.201234557855,873.987654321098
    landmark m2 1: t2 13,27 t1 812.314159265359,27.302322008702
    landmark m2 2: t2 181,43 t1 980.314159265359,43.696396065918
    landmark m2 3: t2 167,911 t1 966.314159265359,911.663556561150
    landmark m2 4: t2 29,873 t1 828.314159265359,873.339852871294
    damage t2 flaking: 20,20 50,20 50,50 20,50
    damage t2 flaking: 40,35 65,35 65,55 40,55
    damage t1 flaking: 825,25 835,25 830,35
    """
  stdout = """
    Layer  Damage   Outlines  Area (cm²)
    t1     flaking         1        0.01
    t2     flaking         2        0.13
    (all)  flaking         3        0.13
    (all)  (all)           3        0.13

    Measured through:
      t1 -> t0 (line 6)
      t2 -> t1 -> t0 (lines 7, 6)

    Landmarks:
      t0 and t1: 4 of 4 within tolerance, widest gap 0.00 cm (line 8)
      t1 and t2: 4 of 4 within tolerance, widest gap 0.00 cm (line 12)

    """
  expect run_survey(input) == CommandResult { stdout }
}

test "long corners don't move an area that's at a tie, or a hair below one" with scenarios {
  input = """
    layer visible calibrated
    layer uv calibrated
    reference visible: 100 px = 1 cm
    register uv to visible: shear 0.142857142857142857142857142857142857142857142857 0
    damage uv loss: 0,0 25,0 25,50 0,50
    damage uv flaking: 100,0 125,0 125,49.999999999999999999999999999999999999999999999 100,49.999999999999999999999999999999999999999999999

    """
  stdout = """
    Layer  Damage   Outlines  Area (cm²)
    uv     loss            1        0.13
    uv     flaking         1        0.12
    uv     (all)           2        0.25
    (all)  loss            1        0.13
    (all)  flaking         1        0.12
    (all)  (all)           2        0.25

    Measured through:
      uv -> visible (line 4)

    """
  expect run_survey(input) == CommandResult { stdout }
}

test "long corners don't blur damage beyond the edge, against it and a hair inside it"
    with scenarios {
  input = """
    layer visible calibrated
    layer uv calibrated
    reference visible: 10 px = 1 cm
    register uv to visible: shear 0.142857142857142857142857142857142857142857142857 0
    surface uv: 0,0 100,0 100,100 0,100
    damage uv stain: 200,0 210,0 210,10 200,10
    damage uv tear: 100,20 120,20 120,30 100,30
    damage uv loss: 99.999999999999999999999999999999999999999999999,50 130,50 130,60 99.999999999999999999999999999999999999999999999,60

    """
  stdout = """
    Layer  Damage  Outlines  Area (cm²)   Share (%)
    uv     stain          1        1.00        0.00
    uv     tear           1        2.00        0.00
    uv     loss           1        3.00  under 0.01
    uv     (all)          3        6.00  under 0.01
    (all)  stain          1        1.00        0.00
    (all)  tear           1        2.00        0.00
    (all)  loss           1        3.00  under 0.01
    (all)  (all)          3        6.00  under 0.01

    Surface: 100.00 cm² (line 5)

    Measured through:
      uv -> visible (line 4)

    """
  expect run_survey(input) == CommandResult { stdout }
}

// Has 40 decimals, and is less than 1 away from the given number.
fn long_decimal(edit rng: random.Rng, whole: Int) -> Text {
  "{whole}." + List.filled_by(5, _ => rng.below(100_000_000).zero_pad(8)).join("")
}

// On so small a grid, triangles often share corners and parts of edges. A few are mere slivers.
fn random_triangle(edit rng: random.Rng) -> Text {
  (x, y, width) = (rng.below(4), rng.below(4), 1 + rng.below(3))
  top = if rng.below(6) == 0 { "{y}.{"0".repeat(60)}1" } else { "{y + 1 + rng.below(3)}" }
  "{x},{y} {x + width},{y} {rng.below(6)},{top}"
}

// The layers b and c reach the reference through long numbers. A few surveys have lower bounds.
fn random_tiles(edit rng: random.Rng) -> Text {
  var text = "reference a: 1 px = 1 cm\nlayer a calibrated\nlayer d uncalibrated\n"
  for (layer, to) in [("b", "a"), ("c", "b")] {
    coefficients = [1, 0, rng.below(3), 0, 1, 0].map(whole => long_decimal(edit rng, whole))
    text += "layer {layer} calibrated\nregister {layer} to {to}: matrix {coefficients.join(" ")}\n"
  }

  for layer in ["a", "b", "c", "c"] {
    text += "damage {layer} {["crack", "loss"][rng.below(2)]}: {random_triangle(edit rng)}\n"
  }

  if rng.below(3) == 0 { text + "damage d loss: 0,0 1,0 0,1\n" } else { text }
}

// Returns the areas and shares as they're printed, row by row.
fn printed_figures(options: Str, input: Str) -> List<Text> {
  printed_rows(run_survey(input, options).stdout).flat_map(row => copy row.figures)
}

// Rounds an exact figure by the rules in README.md.
fn rounded_figure(exact: Str, places: Size) -> Text {
  if exact == "refused" { return exact }

  is_bound = exact.starts_with("at least ")
  count = number(exact.trim_prefix("at least ")).mul(number("1" + "0".repeat(places)))
  raised = if is_bound { copy count } else { count.add(number("1/2")) }
  whole = (raised.numerator.div_rem_floor(raised.denominator) else panic("zero")).quotient
  is_speck = not is_bound and whole.is_zero() and count.sign() > 0
  digits = (if is_speck { "1" } else { "{whole}" }).pad_start(places + 1, '0')
  point = digits.size - places
  decimal = if places == 0 { digits } else { "{digits[..point]}.{digits[point..]}" }
  if is_bound { "at least {decimal}" } else if is_speck { "under {decimal}" } else { decimal }
}

fn expect_rounded_once(input: Str, places: Size) {
  expect printed_figures("--places {places}", input)
    == printed_figures("--exact", input).map(exact => rounded_figure(exact, places))
}

test "every area and share is the exact figure, rounded once, however long its numbers" (seed: u64)
    with scenarios {
  var rng = random.new(seed)
  surface = "surface {["a", "c"][rng.below(2)]}: {random_triangle(edit rng)}\n"
  input = random_tiles(edit rng) + if rng.below(4) == 0 { "" } else { surface }
  places = [0, 2, 20, 255][rng.below(4)]
  expect_rounded_once(input, places)
}

test "an area or a share at a tipping point, or a hair from one, is rounded as it is exactly" (
  seed: u64,
) with scenarios {
  var rng = random.new(seed)
  tiles = random_tiles(edit rng)
  hair = number("{rng.below(3) - 1}/1{"0".repeat([20, 30, 31, 32, 100][rng.below(5)])}")
  total = printed_figures("--exact", tiles).last() else panic("there's a total")
  area = number(total.trim_prefix("at least "))
  goal = number(if total.starts_with("at least ") { "0.01" } else { "0.005" }).add(hair)

  // A strip that's clear of the rest brings the area to 1000 more than the goal.
  length = goal.add(number("1000")).sub(area)
  expect_rounded_once("{tiles}damage a loss: -2,0 -1,0 -1,{length} -2,{length}", 2)

  // A surface around it all brings the share to the goal.
  width = area.div(goal) else panic("the goal isn't zero")
  expect_rounded_once("{tiles}surface a: 0,0 {width},0 {width},100 0,100", 2)
}
