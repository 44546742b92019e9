// Works out how much a row's outlines cover, as an area and as a share of the surface. A figure
// comes from a range if one settles how it's printed, and is otherwise worked out exactly.
import ./amounts { area_in_units, check_percentage, is_area_of, is_share_of, percentage_covered }
import ./figure { Figure, Precision }
import ./fraction { Fraction }
import ./polygon { Polygon }
import ./ranges { estimated_area, estimated_share, is_estimated_area, is_estimated_share }
import ./verdict { Extent }

// Whether it's the area that the measured ones cover, in the survey's unit, and looks as it should.
pub spec fn is_area_figure(
  figure: Figure,
  measured: [Polygon],
  all: Int,
  pixel_length: Fraction,
  precision: Precision,
) -> Bool {
  opaque
  figure.suits(measured.size, all)
    and if figure is :complete(area) | :at_least(area) {
      is_area_of(area, measured, pixel_length)
        or (precision is :places(places)
          and is_estimated_area(figure, measured, pixel_length, places))
    }
}

// Whether it's the share of the surface that the measured ones cover, and looks as it should.
spec fn is_share_figure(
  figure: Figure,
  measured: [Polygon],
  all: Int,
  edge: Polygon,
  whole: Fraction,
  pixel_length: Fraction,
  precision: Precision,
) -> Bool {
  opaque
  figure.suits(measured.size, all)
    and if figure is :complete(percentage) | :at_least(percentage) {
      is_share_of(percentage, measured, edge, whole, pixel_length)
        or (precision is :places(places)
          and is_estimated_share(figure, measured, edge, whole, pixel_length, places))
    }
}

// There's a share just if there's a surface, and it's refused if the surface is.
pub spec fn is_share_for(
  share: Figure?,
  measured: [Polygon],
  all: Int,
  extent: Extent?,
  pixel_length: Fraction,
  precision: Precision,
) -> Bool {
  opaque
  surface = extent else return share is none
  figure = share else return false
  :measured(edge, whole) = surface else return figure is :refused
  is_share_figure(figure, measured, all, edge, whole, pixel_length, precision)
}

// Returns a row's area, and its share if there's a surface. The polygons are those of its outlines
// that were measured.
pub fn figures_for(
  take polygons: List<Polygon>,
  outline_count: Int,
  extent: Extent?,
  pixel_length: Fraction,
  precision: Precision,
) -> (Figure, Figure?) {
  proved require polygons.size <= outline_count
  claim is_area_figure(result.0, old polygons, outline_count, pixel_length, precision)
  claim is_share_for(result.1, old polygons, outline_count, extent, pixel_length, precision)
  claim if result.1 is some(found) { found.is_percentage() }

  match extent {
    none => (area_figure(polygons, outline_count, pixel_length, precision), none)
    some(:flawed(_) | :layer_refused) =>
      (area_figure(polygons, outline_count, pixel_length, precision), Figure.refused)
    some(:measured(edge, whole)) => {
      (area, share) = area_and_share(polygons, outline_count, edge, whole, pixel_length, precision)
      (area, share)
    }
  }
}

fn area_figure(
  polygons: [Polygon],
  outline_count: Int,
  pixel_length: Fraction,
  precision: Precision,
) -> Figure {
  proved require polygons.size <= outline_count
  claim is_area_figure(result, polygons, outline_count, pixel_length, precision)

  if precision is :places(places)
      and estimated_area(polygons, outline_count, pixel_length, places) is some((figure, _)) {
    return figure
  }

  Figure.of(area_in_units(polygons, pixel_length), polygons.size, outline_count)
}

// An exact share needs the exact area, so either both come from ranges or neither does.
fn area_and_share(
  take polygons: List<Polygon>,
  outline_count: Int,
  edge: Polygon,
  whole: Fraction,
  pixel_length: Fraction,
  precision: Precision,
) -> (Figure, Figure) {
  proved require polygons.size <= outline_count
  claim is_area_figure(result.0, old polygons, outline_count, pixel_length, precision)
  claim is_share_figure(result.1, old polygons, outline_count, edge, whole, pixel_length, precision)
  claim result.1.is_percentage()

  if precision is :places(places)
      and estimated_area(polygons, outline_count, pixel_length, places) is some((figure, range))
      and estimated_share(polygons, outline_count, range, edge, whole, pixel_length, places)
        is some(share) {
    return (figure, share)
  }

  (area, measured) = (area_in_units(polygons, pixel_length), polygons.size)
  polygons.push(edge)
  share = percentage_covered(whole, area, area_in_units(polygons, pixel_length))
  prove is_share_of(share, old polygons, edge, whole, pixel_length)
  check_percentage(share)
  (Figure.of(area, measured, outline_count), Figure.of(share, measured, outline_count))
}
