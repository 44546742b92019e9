import ./samples { number }

type Divisor = i8 where it != 0

fn small(numerator: Int, denominator: Int) -> Fraction {
  Fraction.ratio(Integer.from_int(numerator), Integer.from_int(denominator)) else panic("zero")
}

test "reads whole numbers, decimals and fractions exactly" {
  written = ["12", "-0.25", "+2/6", ".5", "3.", "-0", "0.1000000000000000000000001"]
  expect written.map(text => "{number(text)}").join(" ")
    == "12 -1/4 1/3 1/2 3 0 1000000000000000000000001/10000000000000000000000000"
}

test "a decimal and a fraction are read digit for digit" (whole: u32, part: u16, zeros: u8) {
  (sign, factor) = each(("", 1), ("+", 1), ("-", -1))
  padding = "0".repeat(zeros)
  expect number("{sign}{padding}{whole}.{part.zero_pad(5)}{padding}")
    .equals(small(factor * (Int(whole) * 100_000 + part), 100_000))
  expect number("{sign}{whole}{padding}/{Int(part) + 1}{padding}")
    .equals(small(factor * whole, Int(part) + 1))
}

test "refuses what isn't a number" {
  text = each("", "-", ".", "1/0", "1/", "/2", "1/-2", "1.5/2", "1.2.3", "--1", "-+1", "1e3", "1,5")
  expect Fraction.parse(text) is none
}

test "tenths add up without drifting" {
  expect number("0.1").add(number("0.2")).equals(number("0.3"))
}

test "arithmetic matches small integers" (a: i8, b: Divisor, c: i8, d: Divisor) {
  (left, right) = (small(a, b), small(c, d))
  expect left.add(right).equals(small(Int(a) * d + Int(c) * b, Int(b) * d))
  expect left.sub(right).equals(small(Int(a) * d - Int(c) * b, Int(b) * d))
  expect left.mul(right).equals(small(Int(a) * c, Int(b) * d))
  expect left.is_below(right) == (F64(a) / F64(b) < F64(c) / F64(d))
  match left.div(right) {
    some(quotient) => expect quotient.mul(right).equals(left)
    none => expect c == 0
  }
}

test "what's printed reads back the same" (numerator: Int, denominator: Divisor) {
  fraction = small(numerator, denominator)
  expect number("{fraction}").equals(fraction)
}

test "a Sum gives what adding one at a time does" (terms: List<(i8, Divisor)>) {
  var sum = Sum(), expected = Fraction.whole(0)
  for (numerator, denominator) in terms {
    sum.add(small(numerator, denominator))
    expected = expected.add(small(numerator, denominator))
  }

  expect sum.total().equals(expected)
}

test "a Sum's range holds its total" (terms: List<(i8, Divisor)>, bits: u8) {
  var sum = Sum()
  for (numerator, denominator) in terms { sum.add(small(numerator, denominator)) }
  (range, total) = (sum.range(bits), sum.total())
  expect not total.is_below(range.low) and not range.high.is_below(total)
}

test "a root that's rounded up is the least count that isn't too small" (
  top: u32,
  bottom: u16,
  places: u8,
) {
  given = small(top, Int(bottom) + 1)
  square = each(given, given.mul(given))
  count = square.root_rounded_up(places)
  step = Integer.from_int(10).pow(places)
  (root, less) = (
    Fraction { numerator: count, denominator: step },
    Fraction { numerator: count.sub_int(1), denominator: step },
  )
  expect count.sign() == square.sign() and not root.mul(root).is_below(square)
  expect count.is_zero() or less.mul(less).is_below(square)
}
