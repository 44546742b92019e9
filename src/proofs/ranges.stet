// If ranges hold the areas in pixels, then those that are made from them hold a row's figures.
part of ranges

// If a range holds an area in pixels, then it still does in the survey's unit.
pub proof fn scaled_range_holds(
  pixels: Range,
  exact_pixels: Fraction,
  range: Range,
  area: Fraction,
  length: Fraction,
) {
  require length.top() > 0,
    pixels.holds(exact_pixels.exact()),
    is_scaled(area, exact_pixels, length)
  require is_scaled(range.low, pixels.low, length), is_scaled(range.high, pixels.high, length)
  claim range.holds(area.exact())

  scaling_keeps_order(range.low, pixels.low, area, exact_pixels, length)
  scaling_keeps_order(area, exact_pixels, range.high, pixels.high, length)
}

proof fn scaling_keeps_order(
  less: Fraction,
  less_pixels: Fraction,
  more: Fraction,
  more_pixels: Fraction,
  length: Fraction,
) {
  require length.top() > 0,
    is_scaled(less, less_pixels, length),
    is_scaled(more, more_pixels, length)
  claim more.exact().is_below(less.exact()) == more_pixels.exact().is_below(less_pixels.exact())

  square = length.exact().times(length.exact())
  product_keeps_order(less_pixels.exact(), more_pixels.exact(), square)
  order_is_kept(
    more.exact(),
    less.exact(),
    more_pixels.exact().times(square),
    less_pixels.exact().times(square),
  )
}

// A share can't fall as the damage grows, or as what it covers together with the surface shrinks.
// So if two ranges hold those areas, the range that's made from their ends holds the share.
pub proof fn overlap_keeps_order(
  less: Fraction,
  more: Fraction,
  surface: Fraction,
  damage: Range,
  together: Range,
) {
  require surface.top() > 0
  require not damage.high.exact().is_below(damage.low.exact())
  require not together.high.exact().is_below(together.low.exact())
  require is_overlap(less, surface, damage.low, together.high)
  require is_overlap(more, surface, damage.high, together.low)
  claim not more.exact().is_below(less.exact())

  (whole, hundredth) = (surface.exact(), Ratio { top: 1, bottom: 100 })
  (small, large) =
    (less.exact().times(whole).times(hundredth), more.exact().times(whole).times(hundredth))
  (least, most) = (together.low.exact(), together.high.exact())
  sum_keeps_order(damage.low.exact(), damage.high.exact(), whole)
  order_is_kept(
    large.plus(least),
    small.plus(most),
    whole.plus(damage.high.exact()),
    whole.plus(damage.low.exact()),
  )
  sum_keeps_order(least, most, small)
  order_carries_on(small.plus(least), small.plus(most), large.plus(least))
  sum_keeps_order(small, large, least)
  product_keeps_order(less.exact().times(whole), more.exact().times(whole), hundredth)
}
