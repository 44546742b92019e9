// Why a figure that's rounded from a range is printed just as the exact one would be, as README.md
// promises. The two public lemmas are the conclusion, so nothing calls them. The steps are:
//
// 1. `area_range` holds the area in pixels that `covered_area` would give. That's only tested, in
//    estimate.tests, so the conclusion takes it as given: see `range_holds_area`.
// 2. Scaled to the survey's unit, the range still holds the area: `area_ranges_hold`.
// 3. The range that's made from two such ranges holds the share: `share_ranges_hold`.
// 4. A figure is taken from a range only if it rounds as every number in that range does. That's
//    `stands_for`, which `settled_figure` claims. It reaches each row through `is_estimated_area`
//    and `is_settled_share`, in the claims on `measure`.
// 5. So it's printed as any number in the range would be: `figure_prints_as_exact`.
//
// The other estimate is a share of zero, for damage that `are_clear_of` finds clear of the surface.
// That it really is clear is only tested too. The conclusion also takes as given that the scale
// and the surface's area are above zero.
part of ranges

// Step 1, for these polygons.
spec fn range_holds_area(measured: [Polygon], places: u8) -> Bool {
  every bounded: List<Polygon> {
    every covered: List<Polygon> {
      if bounded == measured
          and covered == measured
          and area_range(bounded, bits_for(places)) returns range
          and covered_area(covered) returns area {
        range.holds(area.exact())
      }
    }
  }
}

// Whether the figure would be printed the same if it held the exact amount.
spec fn prints_as(figure: Figure, exact: Fraction, places: u8) -> Bool {
  opaque
  exact_figure: Figure = match figure {
    :complete(_) => :complete(exact)
    :at_least(_) => :at_least(exact)
    :refused => :refused
  }

  if figure_text(figure, :places(places)) returns printed
      and figure_text(exact_figure, :places(places)) returns wanted {
    printed == wanted
  }
}

pub proof fn area_prints_as_exact(
  figure: Figure,
  area: Fraction,
  measured: [Polygon],
  pixel_length: Fraction,
  places: u8,
) {
  require pixel_length.top() > 0, range_holds_area(measured, places)
  require is_area_of(area, measured, pixel_length)
  require is_estimated_area(figure, measured, pixel_length, places)
  claim prints_as(figure, area, places)

  area_ranges_hold(area, measured, pixel_length, places)
  figure_prints_as_exact(figure, area, places)
}

pub proof fn share_prints_as_exact(
  figure: Figure,
  share: Fraction,
  measured: [Polygon],
  edge: Polygon,
  whole: Fraction,
  pixel_length: Fraction,
  places: u8,
) {
  require pixel_length.top() > 0, whole.top() > 0
  require range_holds_area(measured, places), range_holds_area(measured + [edge], places)
  require is_share_of(share, measured, edge, whole, pixel_length)
  require is_settled_share(figure, measured, edge, whole, pixel_length, places)
  claim prints_as(figure, share, places)

  prove every damage: Fraction {
    every together: Fraction {
      if is_area_of(damage, measured, pixel_length)
          and is_area_of(together, measured + [edge], pixel_length)
          and is_overlap(share, whole, damage, together) {
        prints_as(figure, share, places)
      }
    }
  } by {
    area_ranges_hold(damage, measured, pixel_length, places)
    area_ranges_hold(together, measured + [edge], pixel_length, places)
    share_ranges_hold(share, whole, damage, together)
    figure_prints_as_exact(figure, share, places)
  }
}

// Step 2. A range that holds an area in pixels still does in the survey's unit.
proof fn area_ranges_hold(area: Fraction, measured: [Polygon], pixel_length: Fraction, places: u8) {
  require pixel_length.top() > 0, range_holds_area(measured, places)
  require is_area_of(area, measured, pixel_length)
  claim every range: Range {
    if is_range_of(range, measured, pixel_length, places) { range.holds(area.exact()) }
  } by {
    prove every pixels: Range {
      every exact_pixels: Fraction {
        if pixels.holds(exact_pixels.exact())
            and is_scaled(area, exact_pixels, pixel_length)
            and is_scaled(range.low, pixels.low, pixel_length)
            and is_scaled(range.high, pixels.high, pixel_length) {
          range.holds(area.exact())
        }
      }
    } by {
      scaled_range_holds(pixels, exact_pixels, range, area, pixel_length)
    }
  }
}

proof fn scaled_range_holds(
  pixels: Range,
  exact_pixels: Fraction,
  range: Range,
  area: Fraction,
  length: Fraction,
) {
  require length.top() > 0,
    pixels.holds(exact_pixels.exact()),
    is_scaled(area, exact_pixels, length)
  require is_scaled(range.low, pixels.low, length), is_scaled(range.high, pixels.high, length)
  claim range.holds(area.exact())

  scaling_keeps_order(range.low, pixels.low, area, exact_pixels, length)
  scaling_keeps_order(area, exact_pixels, range.high, pixels.high, length)
}

proof fn scaling_keeps_order(
  less: Fraction,
  less_pixels: Fraction,
  more: Fraction,
  more_pixels: Fraction,
  length: Fraction,
) {
  require length.top() > 0,
    is_scaled(less, less_pixels, length),
    is_scaled(more, more_pixels, length)
  claim more.exact().is_below(less.exact()) == more_pixels.exact().is_below(less_pixels.exact())

  square = length.exact().times(length.exact())
  product_keeps_order(less_pixels.exact(), more_pixels.exact(), square)
  order_is_kept(
    more.exact(),
    less.exact(),
    more_pixels.exact().times(square),
    less_pixels.exact().times(square),
  )
}

// Step 3. If two ranges hold the damage's area, and what it covers together with the surface, then
// the range that's made from their ends holds the share.
proof fn share_ranges_hold(
  share: Fraction,
  surface: Fraction,
  damage: Fraction,
  together: Fraction,
) {
  require surface.top() > 0, is_overlap(share, surface, damage, together)
  claim every damages: Range {
    every unions: Range {
      every shares: Range {
        if damages.holds(damage.exact())
            and unions.holds(together.exact())
            and is_overlap(shares.low, surface, damages.low, unions.high)
            and is_overlap(shares.high, surface, damages.high, unions.low) {
          shares.holds(share.exact())
        }
      }
    }
  } by {
    overlap_keeps_order(
      shares.low,
      share,
      surface,
      Range { low: damages.low, high: damage },
      Range { low: together, high: unions.high },
    )
    overlap_keeps_order(
      share,
      shares.high,
      surface,
      Range { low: damage, high: damages.high },
      Range { low: unions.low, high: together },
    )
  }
}

// A share can't fall as the damage grows, or as what it covers together with the surface shrinks.
proof fn overlap_keeps_order(
  less: Fraction,
  more: Fraction,
  surface: Fraction,
  damage: Range,
  together: Range,
) {
  require surface.top() > 0
  require not damage.high.exact().is_below(damage.low.exact())
  require not together.high.exact().is_below(together.low.exact())
  require is_overlap(less, surface, damage.low, together.high)
  require is_overlap(more, surface, damage.high, together.low)
  claim not more.exact().is_below(less.exact())

  (whole, hundredth) = (surface.exact(), Ratio { top: 1, bottom: 100 })
  (small, large) =
    (less.exact().times(whole).times(hundredth), more.exact().times(whole).times(hundredth))
  (least, most) = (together.low.exact(), together.high.exact())
  sum_keeps_order(damage.low.exact(), damage.high.exact(), whole)
  order_is_kept(
    large.plus(least),
    small.plus(most),
    whole.plus(damage.high.exact()),
    whole.plus(damage.low.exact()),
  )
  sum_keeps_order(least, most, small)
  order_carries_on(small.plus(least), small.plus(most), large.plus(least))
  sum_keeps_order(small, large, least)
  product_keeps_order(less.exact().times(whole), more.exact().times(whole), hundredth)
}

// Step 5. A figure that stands for a range is printed just as the exact one is, if the range holds
// that.
proof fn figure_prints_as_exact(figure: Figure, exact: Fraction, places: u8) {
  claim every range: Range {
    if range.holds(exact.exact()) and stands_for(figure, range, places) {
      prints_as(figure, exact, places)
    }
  } by {
    if figure is :complete(estimate) | :at_least(estimate) {
      estimate_prints_as_exact(estimate, exact, range, places)
    }
  }
}

proof fn estimate_prints_as_exact(estimate: Fraction, exact: Fraction, range: Range, places: u8) {
  require range.holds(exact.exact())
  claim if stands_for(:complete(estimate), range, places)
      and figure_text(:complete(estimate), :places(places)) returns printed
      and figure_text(:complete(exact), :places(places)) returns wanted {
    printed == wanted
  } by {
    rounds_the_same(estimate, exact, places, :half_up)
  }

  claim if stands_for(:at_least(estimate), range, places)
      and figure_text(:at_least(estimate), :places(places)) returns printed
      and figure_text(:at_least(exact), :places(places)) returns wanted {
    printed == wanted
  } by {
    rounds_the_same(estimate, exact, places, :down)
  }
}
