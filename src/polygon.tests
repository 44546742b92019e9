import ./samples { points }

fn verdict(outline: [Point]) -> Text {
  polygon = Polygon(outline) catch flaw {
    return match flaw {
      :too_few_corners => "too few"
      :crossing(a, b) => "{a.from}-{a.to} meets {b.from}-{b.to}"
    }
  }

  "{polygon.corners.size} corners"
}

test "accepts concave outlines, straight corners and repeated points" {
  expect verdict(points("0,0 4,0 4,4 2,1 0,4")) == "5 corners"
  expect verdict(points("0,0 2,0 4,0 4,4")) == "4 corners"
  expect verdict(points("0,0 4,0 8/2,0.0 4,4 0,0")) == "3 corners"
}

test "names the edges of a bow tie, a pinch and a spike" {
  expect verdict(points("0,0 4,4 4,0 0,4")) == "0-1 meets 2-3"
  expect verdict(points("0,0 0,0 4,4 4,0 0,4")) == "1-2 meets 3-4"
  expect verdict(points("0,0 4,0 4,4 2,0 0,4")) == "0-1 meets 2-3"
  expect verdict(points("0,0 6,0 4,0 4,4")) == "0-1 meets 1-2"
  expect verdict(points("0,0 1,1 2,2")) == "0-1 meets 2-0"
}

test "a dot or a stroke has too few corners" {
  expect verdict(points(each("", "1,1", "1,1 1,1 1,1", "0,0 5,5", "0,0 5,5 0,0"))) == "too few"
}

test "tells a near miss from a touch, however near" {
  tiny = "1/1" + "0".repeat(40)
  expect verdict(points("0,0 4,0 4,4 2,{tiny} 0,4")) == "5 corners"
  expect verdict(points("0,0 4,0 4,4 2,-{tiny} 0,4")) == "0-1 meets 2-3"
}

// Counts the points that two edges of the 3 by 3 grid share, by walking along both. Edges there can
// only meet at a multiple of 1/840 of their length.
fn shared_points(a: (Int, Int), b: (Int, Int), c: (Int, Int), d: (Int, Int)) -> Int {
  walk(a, b).intersection(walk(c, d)).size
}

fn walk(from: (Int, Int), to: (Int, Int)) -> Set<(Int, Int)> {
  Set.of(List.filled_by(841, step => {
    (from.0 * 840 + (to.0 - from.0) * step, from.1 * 840 + (to.1 - from.1) * step)
  }))
}

test "every outline of up to five points on a small grid is judged as a walk along it is" {
  grid = List.filled_by(9, cell => (cell % 3, cell / 3))
  var shared = Map<(Int, Int), Int>()
  for count in 3..=5 {
    for code in 0..9.pow(count) {
      cells = List.filled_by(count, at => code / 9.pow(at) % 9)
      edges = List.filled_by(count, at => cells[at] * 9 + cells[(at + 1) % count])
      if edges.any(edge => edge / 9 == edge % 9) { continue }

      var is_simple = true
      for i, a in edges {
        for j, b in edges[..i] {
          allowed = if i == j + 1 or i - j == count - 1 { 1 } else { 0 }
          found = shared.get_or_insert_by((a, b), () => {
            shared_points(grid[a / 9], grid[a % 9], grid[b / 9], grid[b % 9])
          })

          if found != allowed { is_simple = false }
        }
      }

      outline = cells.map(cell => Point.whole(grid[cell].0, grid[cell].1))
      expect verdict(outline).ends_with("corners") == is_simple
    }
  }
}

test "finds which way an outline runs" {
  outline = points("2,1 0,4 0,2 0,0 4,0 4,4")
  expect Polygon(outline).is_counterclockwise()
  expect not Polygon(outline.reversed()).is_counterclockwise()
}
