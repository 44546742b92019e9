import random
import ./area { covered_area }
import ./samples { number, points }
import ./transform { Transform }

// Its corners are within a few pixels of 0,0, on either side. Some lie on the grid, and some are
// just short of the next cell.
fn random_polygon(edit rng: random.Rng) -> Polygon {
  denominator = [1, 7, 64, 1000][rng.below(4)]
  loop {
    corners = List.filled_by(3 + rng.below(4), _ => {
      [x, y] = List.filled_by(2, _ => {
        offset = [0, denominator - 1, rng.below(denominator)][rng.below(3)]
        number("{(rng.below(8) - 4) * denominator + offset}/{denominator}")
      }) else panic("there are two")

      Point(x, y)
    })

    return Polygon(corners) catch _ { continue }
  }
}

// On a coarse grid, an error in the bounds would be large, and many polygons cross themselves.
type CoarseBits = Int where 0 <= it <= 6

test "the range holds the exact area, however coarse the grid" (seed: u64, bits: CoarseBits) {
  var rng = random.new(seed)
  polygons = List.filled_by(rng.below(4), _ => random_polygon(edit rng))
  (range, area) = (area_range(polygons, bits), covered_area(polygons))
  expect not area.is_below(range.low) and not range.high.is_below(area)
}

test "on a fine grid the range is narrow, and its numbers are short" (seed: u64) {
  var rng = random.new(seed)
  factor = number("1." + "142857".repeat(50))
  polygons =
    List.filled_by(3, _ => random_polygon(edit rng).transformed(Transform.scale(factor, factor)))
  (range, area) = (area_range(polygons, 100), covered_area(polygons))
  expect not area.is_below(range.low) and not range.high.is_below(area)
  expect range.high.sub(range.low).is_below(number("1/1" + "0".repeat(27)))
  expect range.low.denominator.magnitude.bit_length() <= 201
}

test "the range holds a long strip's area, which the grid nearly halves or doubles" {
  (near, far) = each(("0", "1.99"), ("0.99", "2"))
  strip = each("{near},0 {far},0 {far},99 {near},99", "0,{near} 0,{far} 99,{far} 99,{near}")
  polygons: List<Polygon> = [Polygon(points(strip))]
  (range, area) = (area_range(polygons, 0), covered_area(polygons))
  expect not area.is_below(range.low) and not range.high.is_below(area)
}

test "a polygon that the grid would flatten is measured as it is" {
  range = area_range([Polygon(points("0,0 4,0 0,1/1024"))], 8)
  expect range.low.equals(number("1/512"))
}

test "polygons are found clear of an edge only if they don't overlap it" (
  seed: u64,
  bits: CoarseBits,
) {
  var rng = random.new(seed)
  edge = random_polygon(edit rng)
  for _ in 0..20 {
    shift = Transform.shift(number("{rng.below(80) - 40}/9"), number("{rng.below(80) - 40}/9"))
    shrink = Transform.scale(number("1/11"), number("1/11"))
    speck = random_polygon(edit rng).transformed(shrink.then(shift))
    if are_clear_of([speck], edge, bits) {
      expect covered_area([speck, edge]).equals(covered_area([speck]).add(covered_area([edge])))
    }
  }
}

test "polygons that lie around an edge are clear of it, unless one reaches in by a hair" {
  edge = Polygon(points("0,0 4,0 4,4 0,4"))
  around = ["-2,0 -1/3,0 -1,9", "5,0 6,0 13/3,3"].map(text => Polygon(points(text)))
  expect are_clear_of(around, edge, 20)
  reaching = Polygon(points("2,3.{"9".repeat(40)} 3,5 1,5"))
  expect not are_clear_of([around[0], reaching], edge, 20)
}
