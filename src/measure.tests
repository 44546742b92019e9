import ./fraction { Fraction }
import ./parser { parse }
import ./samples { number }

const layers = """
  layer vis calibrated
  layer uv calibrated
  layer xray uncalibrated
  reference vis: 2 px = 1 cm
  register uv to vis: scale 1/3 then shift 2 0
  register xray to vis: same

  """

fn rows_for(damage: Str) -> List<Text> {
  survey = parse(layers + damage) catch invalid { panic("{invalid}") }
  measure(survey, :exact).rows.map(row => {
    layer = row.layer.map(at => survey.layers[at].name[..]) else "*"
    kind = row.kind.map(at => survey.kinds[at][..]) else "*"
    "{layer} {kind} {row.measured_count}/{row.outline_count} {row.figure}"
  })
}

test "totals count damage once where layers or kinds overlap" {
  expect rows_for("""
    damage uv flaking: 0,0 12,0 12,12 0,12
    damage vis crack: 0,0 2,0 0,2
    damage vis flaking: 0,0 4,0 4,4 0,4
    """)
    == [
      "vis flaking 1/1 complete(4)",
      "vis crack 1/1 complete(1/2)",
      "vis * 2/2 complete(4)",
      "uv flaking 1/1 complete(4)",
      "uv * 1/1 complete(4)",
      "* flaking 2/2 complete(6)",
      "* crack 1/1 complete(1/2)",
      "* * 3/3 complete(6)",
    ]
}

test "an outline that's left out adds nothing, and makes each of its totals a lower bound" {
  expect rows_for("""
    damage vis crack: 0,0 2,0 0,2
    damage vis crack: 0,0 40,40 40,0 0,30
    damage xray loss: 0,0 90,0 0,90
    """)
    == [
      "vis crack 1/2 at_least(1/2)",
      "vis * 1/2 at_least(1/2)",
      "xray loss 0/1 refused",
      "xray * 0/1 refused",
      "* crack 1/2 at_least(1/2)",
      "* loss 0/1 refused",
      "* * 1/3 at_least(1/2)",
    ]
}

test "a survey with no damage has only a total of zero" {
  expect rows_for("") == ["* * 0/0 complete(0)"]
}

// On so small a grid, damage often shares corners and parts of edges with the surface.
type Coordinate = Int where 0 <= it <= 4
type Corners = [(Coordinate, Coordinate); 4]

fn total_share(damage: [Corners], surface: Str) -> Fraction? {
  var file = layers + "surface vis: {surface}\n"
  for corners in damage {
    file += "damage vis loss: {corners.map(((x, y)) => "{x},{y}").join(" ")}\n"
  }

  survey = parse(file) catch invalid { panic("{invalid}") }
  match try measure(survey, :exact).rows.last()?.share {
    :complete(share) | :at_least(share) => share
    :refused => none
  }
}

test "the share of a slanted surface is the mean of its two halves', and is at most 100" (
  damage: [Corners; 3],
) {
  whole = total_share(damage, "0,0 4,1 1,3") else return
  first = total_share(damage, "0,0 4,1 5/2,2") else panic("the damage was measured")
  second = total_share(damage, "0,0 1,3 5/2,2") else panic("the damage was measured")
  expect first.add(second).equals(whole.add(whole))
  expect [whole, first, second].all(share => not number("100").is_below(share))
}
