// An area or a share as the report gives it, and how it's rounded and printed.
import big { Integer }
import ./fraction { Fraction }

pub type Precision = exact | places(u8)

// An area in the survey's unit, squared, or a percentage of its surface. It's complete if no
// outline was left out. Leaving one out can only make a union smaller, so what's left is a true
// lower bound.
//
// If it was measured for a number of places, it may hold a shorter fraction than the exact one,
// which is printed just the same to those places.
pub type Figure = complete(Fraction) | at_least(Fraction) | refused

// A figure that leaves something out never looks complete, and one with nothing in it is refused.
pub spec fn Figure.suits(self, measured: Int, all: Int) -> Bool {
  match self {
    :complete(_) => measured == all
    :at_least(_) => 0 < measured < all
    :refused => measured == 0 and all > 0
  }
}

pub spec fn Figure.is_percentage(self) -> Bool {
  if self is :complete(share) | :at_least(share) { 0 <= share.top() <= 100 * share.bottom() }
}

pub fn Figure.of(amount: Fraction, measured: Int, all: Int) -> Figure {
  if measured == all { return :complete(amount) }
  if measured == 0 { :refused } else { :at_least(amount) }
}

// Writes a count of tenths, hundredths and so on as a decimal.
pub fn decimal_text(count: Integer, places: u8) -> Text {
  digits = count.decimal().pad_start(Int(places) + 1, '0')
  point = digits.size - places
  if places == 0 { digits } else { "{digits[..point]}.{digits[point..]}" }
}

pub fn figure_text(figure: Figure, precision: Precision) -> Text {
  claim if figure is :at_least(_) { result.starts_with("at least ") }
  claim if figure is :refused { result == "refused" }

  match (figure, precision) {
    (:refused, _) => "refused"
    (:complete(area), :exact) => "{area}"
    (:at_least(area), :exact) => "at least {area}"
    // Rounding up could make a lower bound false.
    (:at_least(area), :places(places)) =>
      "at least {decimal_text(area.rounded(places, :down), places)}"
    (:complete(area), :places(places)) => {
      nearest = area.rounded(places, :half_up)
      if nearest.is_zero() and area.sign() > 0 {
        return "under {decimal_text(Integer.from_int(1), places)}"
      }

      decimal_text(nearest, places)
    }
  }
}

// Rounding a share for printing can't take it above 100.
pub proof fn rounding_keeps_percentage(share: Fraction, places: u8) {
  require 0 <= share.top() <= 100 * share.bottom()
  claim share.rounded(places, :half_up).value() <= 100 * big.power(10, places)
  claim share.rounded(places, :down).value() <= 100 * big.power(10, places)
}
