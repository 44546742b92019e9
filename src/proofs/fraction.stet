// Lemmas about the order of ratios, and how the numbers in a range round.
part of fraction

proof fn ends_settle_range(range: Range, places: u8, count: Integer, rounding: Round) {
  require range.low.top().sign() == range.high.top().sign()
  require range.low.exact().rounds_to(count, places, rounding)
  require range.high.exact().rounds_to(count, places, rounding)
  claim every number: Ratio {
    if range.holds(number) { range.low.exact().rounds_as(number, places, rounding) }
  } by {
    rounds_between(range.low.exact(), number, range.high.exact(), places, count, rounding)
  }
}

// If two numbers with the same sign round to the same count, so does any number between them.
proof fn rounds_between(
  low: Ratio,
  middle: Ratio,
  high: Ratio,
  places: u8,
  count: Integer,
  rounding: Round,
) {
  require not middle.is_below(low), not high.is_below(middle), low.top.sign() == high.top.sign()
  require low.rounds_to(count, places, rounding), high.rounds_to(count, places, rounding)
  claim low.rounds_as(middle, places, rounding)

  (scale, mark) = (big.power(10, places), count.value())
  stays_between(low, middle, high, scale, mark)      // Rounding down gives this count from here,
  stays_between(low, middle, high, scale, mark + 1)  // up to here.
  stays_between(low, middle, high, 2 * scale, 2 * mark - 1)
  stays_between(low, middle, high, 2 * scale, 2 * mark + 1)
}

// Returns -1, 0 or 1, as it's below, at or above `mark / scale`.
spec fn Ratio.side_of(self, scale: Int, mark: Int) -> Int { (@top * scale - mark * @bottom).sign() }

proof fn stays_between(low: Ratio, middle: Ratio, high: Ratio, scale: Int, mark: Int) {
  require scale > 0, not middle.is_below(low), not high.is_below(middle)
  claim low.side_of(scale, mark) <= middle.side_of(scale, mark)
  claim middle.side_of(scale, mark) <= high.side_of(scale, mark)
}

pub proof fn product_keeps_order(less: Ratio, more: Ratio, factor: Ratio) {
  require factor.top > 0
  claim more.is_below(less) == more.times(factor).is_below(less.times(factor))
}

pub proof fn sum_keeps_order(less: Ratio, more: Ratio, term: Ratio) {
  claim more.is_below(less) == more.plus(term).is_below(less.plus(term))
  claim more.is_below(less) == term.plus(more).is_below(term.plus(less))
}

pub proof fn order_carries_on(a: Ratio, b: Ratio, c: Ratio) {
  require not b.is_below(a), not c.is_below(b)
  claim not c.is_below(a)
}

pub proof fn rounds_the_same(a: Fraction, b: Fraction, places: u8, rounding: Round) {
  require rounding is :half_up | :down, a.exact().rounds_as(b.exact(), places, rounding)
  claim a.sign() == b.sign() and a.rounded(places, rounding) == b.rounded(places, rounding)

  (scale, first, second) =
    (big.power(10, places), a.rounded(places, rounding), b.rounded(places, rounding))
  prove every count: Integer {
    if a.exact().rounds_to(count, places, rounding)
        and b.exact().rounds_to(count, places, rounding) {
      first.value() == count.value() and second.value() == count.value()
    }
  } by {
    rounding_is_unique(first.value(), count.value(), a.top() * scale, a.bottom(), rounding)
    rounding_is_unique(second.value(), count.value(), b.top() * scale, b.bottom(), rounding)
  }

  first.equals_by_value(second)
}

proof fn rounding_is_unique(a: Int, b: Int, dividend: Int, divisor: Int, rounding: Round) {
  require divisor > 0, rounding is :half_up | :down
  require big.is_rounded_quotient(a, dividend, divisor, rounding)
  require big.is_rounded_quotient(b, dividend, divisor, rounding)
  claim a == b
}
