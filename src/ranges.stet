// Rounds an area or a share from a narrow range around it, where the exact one would be slow.
// proofs/ranges.stet shows, step by step, why that's printed just as the exact one would be.
import ./amounts {
  check_percentage, is_area_of, is_overlap, is_scaled, is_share_of, percentage_covered,
}
import ./area { covered_area }
import ./estimate { are_clear_of, area_range, bits_for, has_long_corners }
import ./figure { Figure, figure_text }
import ./fraction {
  Fraction, Range, Ratio, order_carries_on, order_is_kept, product_keeps_order, rounds_the_same,
  sum_keeps_order,
}
import ./polygon { Polygon }

part proofs/ranges

spec fn is_range_of(range: Range, measured: [Polygon], pixel_length: Fraction, places: u8) -> Bool {
  opaque
  any polygons: List<Polygon> {
    polygons == measured
      and area_range(polygons, bits_for(places)) returns _
      and is_scaled(range.low, area_range(polygons, bits_for(places)).low, pixel_length)
      and is_scaled(range.high, area_range(polygons, bits_for(places)).high, pixel_length)
  }
}

// Whether it's printed as every number in the range would be.
spec fn stands_for(figure: Figure, range: Range, places: u8) -> Bool {
  opaque
  every number: Ratio {
    if range.holds(number) {
      match figure {
        :complete(amount) => amount.exact().rounds_as(number, places, :half_up)
        :at_least(amount) => amount.exact().rounds_as(number, places, :down)
        :refused => true
      }
    }
  }
}

pub spec fn is_estimated_area(
  figure: Figure,
  measured: [Polygon],
  pixel_length: Fraction,
  places: u8,
) -> Bool {
  any range: Range {
    is_range_of(range, measured, pixel_length, places) and stands_for(figure, range, places)
  }
}

// Whether it's printed as any share that the two ranges allow would be.
spec fn is_settled_share(
  figure: Figure,
  measured: [Polygon],
  edge: Polygon,
  whole: Fraction,
  pixel_length: Fraction,
  places: u8,
) -> Bool {
  any damage: Range {
    is_range_of(damage, measured, pixel_length, places) and any together: Range {
      is_range_of(together, measured + [edge], pixel_length, places) and any share: Range {
        is_overlap(share.low, whole, damage.low, together.high)
          and is_overlap(share.high, whole, damage.high, together.low)
          and stands_for(figure, share, places)
      }
    }
  }
}

// Whether ranges settle it, or else it's zero for damage that's clear of the surface.
pub spec fn is_estimated_share(
  figure: Figure,
  measured: [Polygon],
  edge: Polygon,
  whole: Fraction,
  pixel_length: Fraction,
  places: u8,
) -> Bool {
  opaque
  is_clear = any polygons: List<Polygon> {
    polygons == measured
      and are_clear_of(polygons, edge, bits_for(places)) returns _
      and are_clear_of(polygons, edge, bits_for(places))
  }

  is_settled_share(figure, measured, edge, whole, pixel_length, places)
    or (is_clear and figure is :complete(amount) | :at_least(amount) and amount.top() == 0)
}

// An exact figure can run to millions of digits, though a narrow range nearly always shows how it's
// printed. Returns the figure with its range, or none if the range doesn't settle it or the corners
// are too short to need one.
pub fn estimated_area(
  polygons: [Polygon],
  outline_count: Int,
  pixel_length: Fraction,
  places: u8,
) -> (Figure, Range)? {
  proved require polygons.size <= outline_count
  claim if result is some((figure, range)) {
    figure.suits(polygons.size, outline_count)
      and is_range_of(range, polygons, pixel_length, places)
      and is_estimated_area(figure, polygons, pixel_length, places)
  }

  if not polygons.any(polygon => has_long_corners(polygon, bits_for(places))) { return none }

  range = range_in_units(polygons, pixel_length, places)
  (try settled_figure(range, polygons.size, outline_count, places), range)
}

// Returns none unless the ranges settle the share, or the damage is clear of the surface.
pub fn estimated_share(
  polygons: [Polygon],
  outline_count: Int,
  area: Range,
  edge: Polygon,
  whole: Fraction,
  pixel_length: Fraction,
  places: u8,
) -> Figure? {
  proved require polygons.size <= outline_count
  proved require is_range_of(area, polygons, pixel_length, places)
  claim if result is some(share) {
    share.suits(polygons.size, outline_count)
      and share.is_percentage()
      and (share is :refused
        or is_estimated_share(share, polygons, edge, whole, pixel_length, places))
  }

  together = range_in_units(polygons + [edge], pixel_length, places)
  share = Range {
    low: percentage_covered(whole, area.low, together.high),
    high: percentage_covered(whole, area.high, together.low),
  }

  if settled_figure(share, polygons.size, outline_count, places) is some(settled) {
    check_percentage(share.low)
    return settled
  }

  if not are_clear_of(polygons, edge, bits_for(places)) { return none }
  Figure.of(Fraction.whole(0), polygons.size, outline_count)
}

// Returns none unless every number in the range would be printed the same.
fn settled_figure(range: Range, measured: Int, all: Int, places: u8) -> Figure? {
  claim if result is some(figure) { stands_for(figure, range, places) }

  rounding: Round = if measured == all { :half_up } else { :down }
  if range.is_settled(places, rounding) { Figure.of(range.low, measured, all) } else { none }
}

fn range_in_units(polygons: [Polygon], pixel_length: Fraction, places: u8) -> Range {
  claim is_range_of(result, polygons, pixel_length, places)

  pixels = area_range(polygons, bits_for(places))
  Range {
    low: pixels.low.mul(pixel_length).mul(pixel_length),
    high: pixels.high.mul(pixel_length).mul(pixel_length),
  }
}
