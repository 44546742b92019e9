import random
import ./measure { measure }
import ./parser { parse }
import ./point { Point }
import ./samples { number }

test "lays out the rows, and then the chains" {
  survey = parse("""
    layer vis calibrated
    layer ir calibrated
    layer uv calibrated
    layer xray uncalibrated
    reference vis: 1 px = 1 mm
    register ir to vis: same
    register uv to ir: scale 2
    damage uv crack: 0,0 1,0 0,1
    damage uv loss: 5,5 8,5 5,8
    damage xray loss: 0,0 1,0 0,1
    """)
  expect report(survey, measure(survey, :places(1)), :places(1)) == """
    Layer  Damage  Outlines     Area (mm²)
    uv     crack          1            2.0
    uv     loss           1           18.0
    uv     (all)          2           20.0
    xray   loss      0 of 1        refused
    (all)  crack          1            2.0
    (all)  loss      1 of 2  at least 18.0
    (all)  (all)     2 of 3  at least 20.0

    Measured through:
      uv -> ir -> vis (lines 7, 6)

    """
}

fn landmark_lines(landmarks: Str, precision: Precision) -> Text {
  survey = parse(
    """
      layer uv calibrated
      layer vis calibrated
      layer ir calibrated
      layer xray uncalibrated
      reference vis: 10 px = 1 mm
      register uv to vis: scale 2
      register ir to vis: same
      register xray to vis: same
      tolerance: 0.5 mm

      """
      + landmarks
  ) catch invalid {
    panic("{invalid}")
  }

  landmarks_text(survey, measure(survey, precision), precision).trim_prefix("\nLandmarks:\n")
}

test "a landmark pairs the reference with each layer, or else every two, in the order declared" {
  expect landmark_lines("landmark a: xray 0,0 ir 0,0 vis 0,0 uv 0,0", :places(0)) == """
      uv and vis: 1 of 1 within tolerance, widest gap 0 mm (line 10)
      vis and ir: 1 of 1 within tolerance, widest gap 0 mm (line 10)
      vis and xray: not checked

    """
  expect landmark_lines(
    "landmark a: xray 0,0 ir 0,0\nlandmark b: ir 0,0 xray 0,0 uv 0,5",
    :places(0),
  ) == """
      uv and ir: 0 of 1 within tolerance, widest gap 1 mm (line 11)
      uv and xray: not checked
      ir and xray: not checked

    """
}

test "gaps are compared exactly, and then rounded up" {
  tied = "landmark a: vis 0,0 ir 1,1\nlandmark b: vis 0,0 ir 3,4\nlandmark c: vis 5,0 ir 0,0\n"
  expect landmark_lines(tied, :places(2))
    == "  vis and ir: 3 of 3 within tolerance, widest gap 0.50 mm (line 11)\n"
  expect landmark_lines(tied + "landmark d: vis 5,0 ir 0,0.{"0".repeat(40)}1", :exact)
    == "  vis and ir: 3 of 4 within tolerance, widest gap 0.500001 mm (line 13)\n"
}

// A landmark's places on a fit's first and second layers.
data Nail { first: Point, second: Point }

// The nails are on the lines from 2 on. Returns none if they give no fit.
fn fitted(nails: [Nail], status: Str) -> Survey? {
  var file = "landmark unshared: a 7,9 c 7,9\n"
  for at, nail in nails { file += "landmark n{at}: a {nail.first} b {nail.second}\n" }
  file += """
    register a to b: fit
    layer b calibrated
    layer a {status}
    layer c calibrated
    reference b: 1 px = 1 cm
    tolerance: 1 cm
    """
  parse(file) catch _ { return none }
}

// A fit's miss changes in step with the mark, so if it's zero at two spots, it's zero at them all.
fn is_matched_anywhere(nails: [Nail], at: Size) -> Bool {
  [Point.whole(1009, -7919), Point.whole(-104_729, 6007)].all(spot => {
    var moved = copy nails
    moved[at].second = spot
    survey = fitted(moved, "calibrated") else panic("so odd a spot doesn't flatten the image")
    survey.registrations[0].transform.apply(nails[at].first).equals(spot)
  })
}

// On so small a grid, places often repeat or fall in a line. A few are a hair off it.
fn random_place(edit rng: random.Rng) -> Point {
  hair = if rng.below(12) == 0 { "0".repeat(30) + "1" } else { "" }
  Point(number("{rng.below(3)}/2"), number("{rng.below(3)}.{hair}"))
}

test "the report names just the landmarks that a fit would match wherever they were marked" (
  seed: u64,
) {
  var rng = random.new(seed)
  for count in 3..=7 {
    nails = List.filled_by(count, _ => Nail {
      first: random_place(edit rng),
      second: random_place(edit rng),
    })

    survey = fitted(nails, ["calibrated", "uncalibrated"][rng.below(2)]) else continue
    var lines = List<Text>()
    for at in 0..count {
      if is_matched_anywhere(nails, at) { lines.push("{at + 2}") }
    }

    start = "a to b (line {count + 2}): can't check the"
    warning = report(survey, measure(survey, :places(2)), :places(2)).cut_text("\n  fit of ").1
    match lines {
      [] => expect warning is none
      [line] => expect warning == "{start} landmark on line {line}\n"
      else => expect warning == "{start} landmarks on lines {lines.join(", ")}\n"
    }
  }
}

test "the share of a row that leaves something out is a lower bound, and is rounded down" {
  survey = parse("""
    layer vis calibrated
    reference vis: 1 px = 1 mm
    surface vis: 0,0 3,0 3,1 0,1
    damage vis loss: 1,0 4,0 4,1 1,1
    damage vis crack: 0,0 1,1
    """)
  expect report(survey, measure(survey, :places(1)), :places(1)) == """
    Layer  Damage  Outlines    Area (mm²)      Share (%)
    vis    loss           1           3.0           66.7
    vis    crack     0 of 1       refused        refused
    vis    (all)     1 of 2  at least 3.0  at least 66.6
    (all)  loss           1           3.0           66.7
    (all)  crack     0 of 1       refused        refused
    (all)  (all)     1 of 2  at least 3.0  at least 66.6

    Surface: 3.0 mm² (line 3)

    """
}

test "a surface with no damage has a share of zero, however small it is" {
  survey = parse("layer vis calibrated\nreference vis: 100 px = 1 in\nsurface vis: 0,0 1,0 0,1")
  expect report(survey, measure(survey, :places(2)), :places(2)) == """
    Layer  Damage  Outlines  Area (in²)  Share (%)
    (all)  (all)          0        0.00       0.00

    Surface: under 0.01 in² (line 3)

    """
}
