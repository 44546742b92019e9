// The exact amounts behind a figure: an area in the survey's unit, and a share of the surface.
import ./area { covered_area }
import ./fraction { Fraction, Ratio }
import ./polygon { Polygon }

pub spec fn is_area_of(area: Fraction, measured: [Polygon], pixel_length: Fraction) -> Bool {
  any polygons: List<Polygon> {
    polygons == measured
      and covered_area(polygons) returns _
      and is_scaled(area, covered_area(polygons), pixel_length)
  }
}

pub spec fn is_scaled(area: Fraction, pixels: Fraction, length: Fraction) -> Bool {
  area.is_ratio(
    pixels.top() * length.top() * length.top(),
    pixels.bottom() * length.bottom() * length.bottom(),
  )
}

pub fn area_in_units(polygons: [Polygon], pixel_length: Fraction) -> Fraction {
  covered_area(polygons).mul(pixel_length).mul(pixel_length)
}

pub spec fn is_share_of(
  percentage: Fraction,
  measured: [Polygon],
  edge: Polygon,
  whole: Fraction,
  pixel_length: Fraction,
) -> Bool {
  any damage: Fraction {
    is_area_of(damage, measured, pixel_length) and any together: Fraction {
      is_area_of(together, measured + [edge], pixel_length)
        and is_overlap(percentage, whole, damage, together)
    }
  }
}

// Whether that percentage of the surface is what adding the two areas would count twice.
pub spec fn is_overlap(
  percentage: Fraction,
  surface: Fraction,
  damage: Fraction,
  together: Fraction,
) -> Bool {
  opaque
  overlap = percentage.exact().times(surface.exact()).times(Ratio { top: 1, bottom: 100 })
  overlap.plus(together.exact()).equals(surface.exact().plus(damage.exact()))
}

// Whatever the damage adds to the surface's area, when they're measured together, is beyond its
// edge.
pub fn percentage_covered(surface: Fraction, damage: Fraction, together: Fraction) -> Fraction {
  claim is_overlap(result, surface, damage, together)

  beyond = together.sub(surface)
  within = damage.sub(beyond)
  share = within.mul(Fraction.whole(100)).div(surface) else panic("a polygon has an area")
  spec overlap = share.exact().times(surface.exact()).times(Ratio { top: 1, bottom: 100 })
  proof overlap_adds_up(
    overlap,
    within.exact(),
    beyond.exact(),
    surface.exact(),
    damage.exact(),
    together.exact(),
  )
  share
}

proof fn overlap_adds_up(
  overlap: Ratio,
  within: Ratio,
  beyond: Ratio,
  surface: Ratio,
  damage: Ratio,
  together: Ratio,
) {
  require beyond.plus(surface).equals(together), within.plus(beyond).equals(damage)
  require overlap.equals(within)
  claim overlap.plus(together).equals(surface.plus(damage))
}

pub fn check_percentage(share: Fraction) {
  claim 0 <= share.top() <= 100 * share.bottom()

  if share.sign() < 0 or Fraction.whole(100).is_below(share) {
    panic("an overlap is a part of the surface")
  }
}
