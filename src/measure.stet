// Works out a survey's areas, by layer and kind of damage.
import ./area { covered_area }
import ./chain { Chain }
import ./fraction { Fraction }
import ./loops { Loop, miss_no_disagreement }
import ./placement { Alignment, Placement, is_calibrated_chain }
import ./polygon { Flaw, Polygon, corners_of }
import ./survey { Outline, Survey }

// A measured outline is in the reference layer's pixels.
pub type Verdict = measured(Polygon) | flawed(Flaw) | layer_refused

// An area in the survey's unit, squared. Leaving out an outline can only make a union smaller, so
// what's left is a true lower bound.
pub type Figure = exactly(Fraction) | at_least(Fraction) | refused

// A figure that leaves something out never looks complete, and one with nothing in it is refused.
spec fn Figure.suits(self, measured: Int, all: Int) -> Bool {
  match self {
    :exactly(_) => measured == all
    :at_least(_) => 0 < measured < all
    :refused => measured == 0 and all > 0
  }
}

// The layer or the kind is none in a total over all of them.
pub data Row { layer: Size?, kind: Size?, outline_count: Int, measured_count: Int, figure: Figure }

// There's a placement for each layer, and a verdict for each outline.
pub data Findings {
  loops: List<Loop>,
  placements: List<Placement>,
  verdicts: List<Verdict>,
  rows: List<Row>,
}

// Whether the polygon is the outline, with each corner just where the chain's registrations take
// it.
spec fn is_carried_by(survey: Survey, chain: Chain, outline: Outline, polygon: Polygon) -> Bool {
  corners = corners_of(outline.points)
  polygon.corners.size == corners.size and every at, corner in corners {
    polygon.corners[at].place().is_at(chain.landing(survey, corner.place()))
  }
}

pub fn measure(survey: Survey) -> Findings {
  claim every row in result.rows { row.figure.suits(row.measured_count, row.outline_count) }

  // Nothing is measured through an uncalibrated view, and nothing drifts on its way.
  claim result.verdicts.size == survey.outlines.size
  claim every at, outline in survey.outlines {
    if result.verdicts[at] is :measured(polygon) {
      result.placements.get(outline.layer) is some(:aligned(chain, _))
        and is_calibrated_chain(survey, outline.layer, chain)
        and is_carried_by(survey, chain, outline, polygon)
    }
  }

  // It makes no difference which calibrated chain was picked.
  claim every at, outline in survey.outlines {
    if result.verdicts[at] is :measured(polygon) {
      every chain: Chain {
        if is_calibrated_chain(survey, outline.layer, chain) {
          is_carried_by(survey, chain, outline, polygon)
        }
      }
    }
  }

  // An outline is left out only for a flaw of its own, or because its layer has to be refused.
  claim result.placements.size == survey.layers.size
  claim every layer, placement in result.placements {
    if placement is :refused(refusal) { refusal.is_deserved(survey, layer) }
  }

  claim every at, outline in survey.outlines {
    match result.verdicts[at] {
      :flawed(flaw) => Polygon(outline.points) fails found and found == flaw
      :layer_refused => Polygon(outline.points) succeeds
        and result.placements.get(outline.layer) is some(:refused(_))
      :measured(_) => Polygon(outline.points) succeeds
    }
  }

  // Chains that disagree are always found, and no others.
  claim miss_no_disagreement(survey, result.loops)
  claim every circuit in result.loops { circuit.is_true_of(survey) }

  alignment = Alignment(survey)
  placements = List.filled_by(survey.layers.size, layer => alignment.place(layer))
  verdicts = survey.outlines.map(outline => judge(outline, placements[outline.layer]))
  rows = tabulate(survey, verdicts)
  Findings { loops: alignment.loops, placements, verdicts, rows }
}

// An outline is checked even on a refused layer, so that one run shows all that needs mending.
fn judge(outline: Outline, placement: Placement) -> Verdict {
  polygon = Polygon(outline.points) catch flaw { return :flawed(flaw) }
  :aligned(_, transform) = placement else return :layer_refused
  :measured(polygon.transformed(transform))
}

data Group { layer: Size?, kind: Size?, outlines: List<Size> }

// Returns the outlines of each row, with totals after their parts.
fn groups(survey: Survey) -> List<Group> {
  var members = Map<(Size?, Size?), List<Size>>()
  members[(none, none)] = []
  for at, outline in survey.outlines {
    for layer in [some(outline.layer), none] {
      for kind in [some(outline.kind), none] { members.get_or_insert((layer, kind), []).push(at) }
    }
  }

  members
    .map(((layer, kind), outlines) => Group { layer, kind, outlines })
    .sorted_by(group => (group.layer else survey.layers.size, group.kind else survey.kinds.size))
}

fn tabulate(survey: Survey, verdicts: [Verdict]) -> List<Row> {
  claim every row in result { row.figure.suits(row.measured_count, row.outline_count) }

  pixel_area = survey.reference.pixel_length.mul(survey.reference.pixel_length)

  // A total often has just the same outlines as another row.
  var known = Map<List<Size>, Figure>(), rows = List<Row>()
  for group in groups(survey) {
    invariant every outlines, figure in known {
      figure.suits(measured_count(outlines, verdicts), outlines.size)
    }

    figure =
      known.get_or_insert_by(group.outlines, () => figure_for(group.outlines, verdicts, pixel_area))
    rows.push(Row {
      layer: group.layer,
      kind: group.kind,
      outline_count: group.outlines.size,
      measured_count: group.outlines.count(at => verdicts[at] is :measured(_)),
      figure,
    })
  }

  rows
}

spec fn measured_count(outlines: [Size], verdicts: [Verdict]) -> Int {
  outlines.count(at => verdicts.get(at) is some(:measured(_)))
}

fn figure_for(outlines: [Size], verdicts: [Verdict], pixel_area: Fraction) -> Figure {
  claim result.suits(measured_count(outlines, verdicts), outlines.size)

  var polygons = List<Polygon>()
  for done, at in outlines {
    invariant polygons.size == measured_count(outlines[..done], verdicts)

    if verdicts[at] is :measured(polygon) { polygons.push(polygon) }
  }

  if polygons.is_empty() and not outlines.is_empty() { return :refused }
  area = covered_area(polygons).mul(pixel_area)
  if polygons.size == outlines.size { :exactly(area) } else { :at_least(area) }
}
