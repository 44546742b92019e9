// Exact fractions of any size.
//
// Arithmetic doesn't reduce its results, since finding a common divisor costs far more than the
// rest. So compare fractions with `compare` or `equals`, and not with `==`.
import big { Integer }
import system

part proofs/fraction

pub data Fraction { numerator: Integer, denominator: Integer }
  where not denominator.negative and not denominator.is_zero()

// Whether this fraction is `numerator / denominator`.
pub spec fn Fraction.is_ratio(self, numerator: Int, denominator: Int) -> Bool {
  denominator != 0 and @top() * denominator == numerator * @bottom()
}

pub spec fn Fraction.top(self) -> Int { @numerator.value() }
pub spec fn Fraction.bottom(self) -> Int { @denominator.value() }

// In claims, a fraction whose numbers have no limit.
pub spec data Ratio { top: Int, bottom: Int } where bottom > 0

pub spec fn Fraction.exact(self) -> Ratio { Ratio { top: @top(), bottom: @bottom() } }

pub spec fn Ratio.plus(self, other: Ratio) -> Ratio {
  Ratio { top: @top * other.bottom + other.top * @bottom, bottom: @bottom * other.bottom }
}

pub spec fn Ratio.times(self, other: Ratio) -> Ratio {
  Ratio { top: @top * other.top, bottom: @bottom * other.bottom }
}

pub spec fn Ratio.equals(self, other: Ratio) -> Bool { @top * other.bottom == other.top * @bottom }
pub spec fn Ratio.is_below(self, other: Ratio) -> Bool { @top * other.bottom < other.top * @bottom }

pub fn Fraction.whole(n: Int) -> Fraction {
  claim result.top() == n and result.bottom() == 1

  Fraction { numerator: Integer.from_int(n), denominator: Integer.from_int(1) }
}

// Returns none if the denominator is zero.
pub fn Fraction.ratio(take numerator: Integer, take denominator: Integer) -> Fraction? {
  claim (result is none) == ((old denominator).value() == 0)
  claim if result is some(ratio) {
    ratio.is_ratio((old numerator).value(), (old denominator).value())
  }

  if denominator.is_zero() { return none }
  if denominator.negative {
    return Fraction { numerator: numerator.neg(), denominator: denominator.neg() }
  }

  Fraction { numerator, denominator }
}

// Returns -1, 0 or 1.
pub fn Fraction.sign(self) -> Int { @numerator.sign() }

pub fn Fraction.neg(self) -> Fraction {
  claim result.top() == -@top() and result.bottom() == @bottom()

  Fraction { numerator: @numerator.neg(), denominator: @denominator }
}

pub fn Fraction.abs(self) -> Fraction {
  Fraction { numerator: @numerator.abs(), denominator: @denominator }
}

pub fn Fraction.add(self, other: Fraction) -> Fraction {
  claim result.is_ratio(
    @top() * other.bottom() + other.top() * @bottom(),
    @bottom() * other.bottom(),
  )

  if @denominator == other.denominator {
    return Fraction { numerator: @numerator.add(other.numerator), denominator: @denominator }
  }

  Fraction {
    numerator: @numerator.mul(other.denominator).add(other.numerator.mul(@denominator)),
    denominator: @denominator.mul(other.denominator),
  }
}

pub fn Fraction.sub(self, other: Fraction) -> Fraction {
  claim result.is_ratio(
    @top() * other.bottom() - other.top() * @bottom(),
    @bottom() * other.bottom(),
  )

  @add(other.neg())
}

pub fn Fraction.mul(self, other: Fraction) -> Fraction {
  claim result.is_ratio(@top() * other.top(), @bottom() * other.bottom())
  claim result.exact() == @exact().times(other.exact())

  Fraction {
    numerator: @numerator.mul(other.numerator),
    denominator: @denominator.mul(other.denominator),
  }
}

// Returns none if the divisor is zero.
pub fn Fraction.div(self, divisor: Fraction) -> Fraction? {
  claim (result is none) == (divisor.top() == 0)
  claim if result is some(quotient) {
    quotient.is_ratio(@top() * divisor.bottom(), @bottom() * divisor.top())
  }

  Fraction.ratio(@numerator.mul(divisor.denominator), @denominator.mul(divisor.numerator))
}

// Returns -1, 0 or 1, as this fraction is less than, equal to or greater than the other.
pub fn Fraction.compare(self, other: Fraction) -> Int {
  claim result == (@top() * other.bottom() - other.top() * @bottom()).sign()

  if @denominator == other.denominator { return @numerator.compare(other.numerator) }
  @numerator.mul(other.denominator).compare(other.numerator.mul(@denominator))
}

pub fn Fraction.equals(self, other: Fraction) -> Bool { @compare(other) == 0 }
pub fn Fraction.is_below(self, other: Fraction) -> Bool { @compare(other) < 0 }

// Divides by a number that's known to go in exactly.
pub fn divide_exactly(dividend: Integer, divisor: Integer) -> Integer {
  claim result.value() * divisor.value() == dividend.value()

  division = dividend.div_rem_truncated(divisor) else panic("a common divisor isn't zero")
  if not division.remainder.is_zero() { panic("a common divisor leaves no remainder") }
  division.quotient
}

// Returns the same number in its lowest terms.
pub fn Fraction.reduced(self) -> Fraction {
  claim result.is_ratio(@top(), @bottom())

  common = @numerator.magnitude.gcd(@denominator.magnitude).to_integer()
  Fraction {
    numerator: divide_exactly(@numerator, common),
    denominator: divide_exactly(@denominator, common),
  }
}

// Returns none if it isn't a whole number, or is too large.
pub fn Fraction.to_int(self) -> Int? {
  claim if result is some(n) { @top() == n * @bottom() }

  lowest = @reduced()
  if lowest.denominator.to_int() == 1 { lowest.numerator.to_int() } else { none }
}

// Returns the number as a count of tenths, hundredths and so on.
pub fn Fraction.rounded(self, places: u8, rounding: Round) -> Integer {
  claim big.is_rounded_quotient(result.value(), @top() * big.power(10, places), @bottom(), rounding)

  scaled = @numerator.mul(Integer.from_int(10).pow(places))
  scaled.div_rounded(@denominator, rounding) else panic("a denominator isn't zero")
}

// Returns the number as a count of halves, quarters and so on, rounded toward minus infinity.
pub fn Fraction.floor_in_bits(self, bits: Size) -> Integer {
  @numerator.shl(bits).div_rounded(@denominator, :floor) else panic("a denominator isn't zero")
}

pub fn Fraction.from_bits(take count: Integer, bits: Size) -> Fraction {
  Fraction { numerator: count, denominator: Integer.from_int(1).shl(bits) }
}

// Returns the square root as a count of tenths, hundredths and so on, rounded up.
pub fn Fraction.root_rounded_up(self, places: u8) -> Integer {
  require @sign() >= 0

  // The square of a count is whole, so rounding up before taking the root changes nothing.
  scaled = @numerator.mul(Integer.from_int(100).pow(places))
  square = scaled.div_rounded(@denominator, :up) else panic("a denominator isn't zero")
  root = square.magnitude.sqrt().to_integer()
  if root.mul(root) == square { root } else { root.add_int(1) }
}

// Returns the nearest finite float. No measurement goes through one.
pub fn Fraction.to_float(self) -> F64 {
  @numerator.divide_to_float(@denominator) else F64(@sign()) * F64.max_value()
}

// The numbers from `low` to `high`, both included.
pub data Range { low: Fraction, high: Fraction }

pub spec fn Range.holds(self, number: Ratio) -> Bool {
  not number.is_below(@low.exact()) and not @high.exact().is_below(number)
}

spec fn Ratio.rounds_to(self, count: Integer, places: u8, rounding: Round) -> Bool {
  opaque
  big.is_rounded_quotient(count.value(), @top * big.power(10, places), @bottom, rounding)
}

// Whether the two have the same sign, and round to the same figure.
pub spec fn Ratio.rounds_as(self, other: Ratio, places: u8, rounding: Round) -> Bool {
  opaque
  @top.sign() == other.top.sign() and any count: Integer {
    @rounds_to(count, places, rounding) and other.rounds_to(count, places, rounding)
  }
}

// Whether all of its numbers have the same sign, and round to the same figure.
pub fn Range.is_settled(self, places: u8, rounding: Round) -> Bool {
  claim if result {
    every number: Ratio {
      if @holds(number) { @low.exact().rounds_as(number, places, rounding) }
    }
  }

  (least, most) = (@low.rounded(places, rounding), @high.rounded(places, rounding))
  if @low.sign() != @high.sign() or least != most { return false }

  proof ends_settle_range(self, places, least, rounding)
  true
}

// Adds up many fractions. Those with the same denominator are added first, and the rest in pairs,
// since adding each to one ever longer total would take quadratic time.
pub type Sum { numerators: Map<Integer, Integer> = Map() }

pub fn Sum.new() -> Sum { Sum {} }

pub fn Sum.add(edit self, term: Fraction) {
  edit numerator = @numerators.get_or_insert_by(term.denominator, () => Integer.from_int(0))
  numerator = numerator.add(term.numerator)
}

pub fn Sum.total(self) -> Fraction {
  add_in_pairs(
    @numerators.map((denominator, numerator) => Fraction { numerator, denominator }.reduced())
  )
}

// Returns bounds on the total, by rounding each term to that many binary places. Unlike the total,
// they don't grow longer with every term.
pub fn Sum.range(self, bits: Size) -> Range {
  var low = Integer.from_int(0)
  for denominator, numerator in @numerators {
    low = low.add(Fraction { numerator, denominator }.floor_in_bits(bits))
  }

  Range {
    low: Fraction.from_bits(low, bits),
    high: Fraction.from_bits(low.add_int(@numerators.size), bits),
  }
}

fn add_in_pairs(terms: [Fraction]) -> Fraction {
  match terms {
    [] => Fraction.whole(0)
    [only] => only
    else => add_in_pairs(terms[..terms.size / 2]).add(add_in_pairs(terms[terms.size / 2..]))
  }
}

fn parse_digits(text: Str) -> Integer? {
  (try big.Nat.parse_decimal(text, system.no_limit)).to_integer()
}

fn parse_unsigned(text: Str) -> Fraction? {
  if text.cut('/') is (above, some(below)) {
    return Fraction.ratio(try parse_digits(above), try parse_digits(below))
  }

  (whole, after_point) = text.cut('.')
  decimals = after_point else ""
  Fraction.ratio(try parse_digits("{whole}{decimals}"), Integer.from_int(10).pow(decimals.size))
}

// Reads a number such as 12, -0.25 or 2/3.
pub fn Fraction.parse(text: Str) -> Fraction? {
  if text.strip_prefix("-") is some(rest) { return (try parse_unsigned(rest)).neg() }
  parse_unsigned(text.trim_prefix("+"))
}

// Prints as 12 or -2/3, in lowest terms.
pub Fraction is Shown {
  fn text(self) -> Text {
    lowest = @reduced()
    if lowest.denominator.to_int() == 1 { return "{lowest.numerator}" }
    "{lowest.numerator}/{lowest.denominator}"
  }
}

pub proof fn cancel(a: Int, b: Int, factor: Int) {
  require factor != 0, a * factor == b * factor
  claim a == b
}

// If a / a_w is b / b_w, and that is c / c_w, then the first is the last.
pub proof fn ratios_chain(a: Int, a_w: Int, b: Int, b_w: Int, c: Int, c_w: Int) {
  require b_w != 0, a * b_w == b * a_w, b * c_w == c * b_w
  claim a * c_w == c * a_w
}

// It doesn't matter how two ratios are written when they're compared.
pub proof fn order_is_kept(a: Ratio, b: Ratio, same_a: Ratio, same_b: Ratio) {
  require a.equals(same_a), b.equals(same_b)
  claim a.is_below(b) == same_a.is_below(same_b)
}

pub proof fn product_is_kept(a: Ratio, same_a: Ratio, factor: Ratio) {
  require a.equals(same_a)
  claim a.times(factor).equals(same_a.times(factor))
}
