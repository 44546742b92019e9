import random
import ./samples { number, points }

fn verdict(outline: [Point]) -> Text {
  polygon = Polygon(outline) catch flaw {
    return match flaw {
      :too_few_corners => "too few"
      :crossing(a, b) => "{a.from}-{a.to} meets {b.from}-{b.to}"
    }
  }

  "{polygon.corners.size} corners"
}

test "accepts concave outlines, straight corners and repeated points" {
  expect verdict(points("0,0 4,0 4,4 2,1 0,4")) == "5 corners"
  expect verdict(points("0,0 2,0 4,0 4,4")) == "4 corners"
  expect verdict(points("0,0 4,0 8/2,0.0 4,4 0,0")) == "3 corners"
}

test "names the edges of a bow tie, a pinch and a spike" {
  expect verdict(points("0,0 4,4 4,0 0,4")) == "0-1 meets 2-3"
  expect verdict(points("0,0 0,0 4,4 4,0 0,4")) == "1-2 meets 3-4"
  expect verdict(points("0,0 4,0 4,4 2,0 0,4")) == "0-1 meets 2-3"
  expect verdict(points("0,0 6,0 4,0 4,4")) == "0-1 meets 1-2"
  expect verdict(points("0,0 1,1 2,2")) == "0-1 meets 2-0"
}

test "a dot or a stroke has too few corners" {
  expect verdict(points(each("", "1,1", "1,1 1,1 1,1", "0,0 5,5", "0,0 5,5 0,0"))) == "too few"
}

test "tells a near miss from a touch, however near" {
  tiny = "1/1" + "0".repeat(40)
  expect verdict(points("0,0 4,0 4,4 2,{tiny} 0,4")) == "5 corners"
  expect verdict(points("0,0 4,0 4,4 2,-{tiny} 0,4")) == "0-1 meets 2-3"
}

// Counts the points that two edges of the 3 by 3 grid share, by walking along both. Edges there can
// only meet at a multiple of 1/840 of their length.
fn shared_points(a: (Int, Int), b: (Int, Int), c: (Int, Int), d: (Int, Int)) -> Int {
  walk(a, b).intersection(walk(c, d)).size
}

fn walk(from: (Int, Int), to: (Int, Int)) -> Set<(Int, Int)> {
  Set.of(List.filled_by(841, step => {
    (from.0 * 840 + (to.0 - from.0) * step, from.1 * 840 + (to.1 - from.1) * step)
  }))
}

test "every outline of up to five points on a small grid is judged as a walk along it is" {
  grid = List.filled_by(9, cell => (cell % 3, cell / 3))
  var shared = Map<(Int, Int), Int>()
  for count in 3..=5 {
    for code in 0..9.pow(count) {
      cells = List.filled_by(count, at => code / 9.pow(at) % 9)
      edges = List.filled_by(count, at => cells[at] * 9 + cells[(at + 1) % count])
      if edges.any(edge => edge / 9 == edge % 9) { continue }

      var is_simple = true
      for i, a in edges {
        for j, b in edges[..i] {
          allowed = if i == j + 1 or i - j == count - 1 { 1 } else { 0 }
          found = shared.get_or_insert_by((a, b), () => {
            shared_points(grid[a / 9], grid[a % 9], grid[b / 9], grid[b % 9])
          })

          if found != allowed { is_simple = false }
        }
      }

      outline = cells.map(cell => Point.whole(grid[cell].0, grid[cell].1))
      expect verdict(outline).ends_with("corners") == is_simple
    }
  }
}

type Cell = (Int, Int)

fn cross(a: Cell, b: Cell) -> Int { a.0 * b.1 - a.1 * b.0 }
fn minus(a: Cell, b: Cell) -> Cell { (a.0 - b.0, a.1 - b.1) }

// Solves for where the two edges' lines meet. Returns 2 if the edges share more than one point.
fn solve_shared_points(a: Cell, b: Cell, c: Cell, d: Cell) -> Int {
  (first, second, gap) = (minus(b, a), minus(d, c), minus(c, a))
  whole = cross(first, second)
  if whole != 0 {
    alongs = [cross(gap, second), cross(gap, first)]
    return if alongs.all(along => 0 <= along * whole.sign() <= whole.abs()) { 1 } else { 0 }
  }

  if cross(gap, first) != 0 { return 0 }
  along = [a, b, c, d].map(cell => cell.0 * first.0 + cell.1 * first.1)
  1 + (min(along[1], max(along[2], along[3])) - max(along[0], min(along[2], along[3]))).sign()
}

// Tries every pair of edges, in order.
fn model_verdict(cells: [Cell]) -> Text {
  count = cells.size
  for i in 0..count {
    for j in i + 1..count {
      allowed = if j == i + 1 or j - i == count - 1 { 1 } else { 0 }
      if solve_shared_points(cells[i], cells[i + 1], cells[j], cells[(j + 1) % count]) != allowed {
        return "{i}-{i + 1} meets {j}-{(j + 1) % count}"
      }
    }
  }

  "{count} corners"
}

// Each try adds a corner to a sound outline, so it's long enough for the index to branch, and has
// few crossings to be found by. The frames take it to where floats can't tell its corners apart.
test "long outlines are judged as trying every pair of edges does, at any scale" (seed: u64) {
  var rng = random.new(seed), cells: List<Cell> = [(0, 0), (9, 0), (9, 9), (0, 9)]
  huge = "1" + "0".repeat(400)
  frames: List<(Text, Text)> = [
    ("1", "0"),
    ("1/3", "-1/7"),
    ("1/3", huge[..17]),
    ("1/{huge}", "0"),
    (huge, "0"),
  ]
  (scale, shift) = frames[rng.below(frames.size)]
  frame = Transform.scale(number(scale), number(scale))
    .then(Transform.shift(number(shift), number(shift)))

  for _ in 0..120 {
    at = rng.below(cells.size)
    corner = (cells[at].0 + rng.below(7) - 3, cells[at].1 + rng.below(7) - 3)
    if corner == cells[at] or corner == cells[(at + 1) % cells.size] { continue }

    var longer = copy cells
    longer.insert(at + 1, corner)
    expected = model_verdict(longer)
    expect verdict(longer.map(((x, y)) => frame.apply(Point.whole(x, y)))) == expected
    if expected.ends_with("corners") { cells = longer }
  }
}

test "finds which way an outline runs" {
  outline = points("2,1 0,4 0,2 0,0 4,0 4,4")
  expect Polygon(outline).is_counterclockwise()
  expect not Polygon(outline.reversed()).is_counterclockwise()
}
