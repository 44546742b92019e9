// Works out a survey's areas and their shares of its surface, by layer and kind of damage.
import ./amounts { area_in_units, check_percentage, is_area_of, is_share_of, percentage_covered }
import ./chain { Chain }
import ./figure { Figure, Precision }
import ./fraction { Fraction }
import ./gaps { Pair, check_landmarks, has_every_pair }
import ./loops { Loop, miss_no_disagreement }
import ./placement { Alignment, Placement, is_calibrated_chain }
import ./point { Point }
import ./polygon { Polygon, corners_of }
import ./ranges { estimated_area, estimated_share, is_estimated_area, is_estimated_share }
import ./stops { find_suspects, is_missed, is_stopped_by, stop_if_suspect }
import ./survey { Outline, Survey }
import ./verdict { Extent, Verdict, judge, judge_surface }

// The layer or the kind is none in a total over all of them. There's a share if there's a surface.
pub data Row {
  layer: Size?,
  kind: Size?,
  outline_count: Int,
  measured_count: Int,
  figure: Figure,
  share: Figure?,
}

// The positions of a row's outlines, among the survey's first `count`.
spec fn members_of(survey: Survey, layer: Size?, kind: Size?, count: Int) -> [Int] {
  range_list(0, count).filter(at => {
    survey.outlines.get(at) is some(outline)
      and (layer is none or layer == outline.layer)
      and (kind is none or kind == outline.kind)
  })
}

spec fn measured_polygons(outlines: [Int], verdicts: [Verdict]) -> [Polygon] {
  outlines.filter_map(at => if verdicts.get(at) is some(:measured(polygon)) {
    polygon
  } else {
    none
  })
}

// Whether it's the area that the measured ones cover, in the survey's unit, and looks as it should.
spec fn is_area_figure(
  figure: Figure,
  measured: [Polygon],
  all: Int,
  pixel_length: Fraction,
  precision: Precision,
) -> Bool {
  opaque
  figure.suits(measured.size, all)
    and if figure is :complete(area) | :at_least(area) {
      is_area_of(area, measured, pixel_length)
        or (precision is :places(places)
          and is_estimated_area(figure, measured, pixel_length, places))
    }
}

spec fn Row.is_true_of(self, survey: Survey, verdicts: [Verdict], precision: Precision) -> Bool {
  members = members_of(survey, @layer, @kind, survey.outlines.size)
  measured = measured_polygons(members, verdicts)
  @outline_count == members.size
    and @measured_count == measured.size
    and @figure.suits(@measured_count, @outline_count)
    and is_area_figure(@figure, measured, members.size, survey.reference.pixel_length, precision)
}

// There's a share just if there's a surface, and it's refused if the surface is.
spec fn is_share_for(
  share: Figure?,
  measured: [Polygon],
  all: Int,
  extent: Extent?,
  pixel_length: Fraction,
  precision: Precision,
) -> Bool {
  opaque
  surface = extent else return share is none
  figure = share else return false
  :measured(edge, whole) = surface else return figure is :refused
  is_share_figure(figure, measured, all, edge, whole, pixel_length, precision)
}

// Whether it's the share of the surface that the measured ones cover, and looks as it should.
spec fn is_share_figure(
  figure: Figure,
  measured: [Polygon],
  all: Int,
  edge: Polygon,
  whole: Fraction,
  pixel_length: Fraction,
  precision: Precision,
) -> Bool {
  opaque
  figure.suits(measured.size, all)
    and if figure is :complete(percentage) | :at_least(percentage) {
      is_share_of(percentage, measured, edge, whole, pixel_length)
        or (precision is :places(places)
          and is_estimated_share(figure, measured, edge, whole, pixel_length, places))
    }
}

spec fn Row.has_true_share(
  self,
  survey: Survey,
  verdicts: [Verdict],
  extent: Extent?,
  precision: Precision,
) -> Bool {
  members = members_of(survey, @layer, @kind, survey.outlines.size)
  measured = measured_polygons(members, verdicts)
  is_share_for(@share, measured, members.size, extent, survey.reference.pixel_length, precision)
}

spec fn has_rows(rows: [Row], outline: Outline) -> Bool {
  has_row(rows, outline.layer, outline.kind)
    and has_row(rows, outline.layer, none)
    and has_row(rows, none, outline.kind)
    and has_row(rows, none, none)
}

spec fn has_row(rows: [Row], layer: Size?, kind: Size?) -> Bool {
  any row in rows { row.layer == layer and row.kind == kind }
}

// There's a placement for each layer, a verdict for each outline, and an extent for a surface.
pub data Findings {
  loops: List<Loop>,
  pairs: List<Pair>,
  placements: List<Placement>,
  verdicts: List<Verdict>,
  extent: Extent?,
  rows: List<Row>,
}

// Whether the polygon is the one that the points trace, with each corner just where the chain takes
// it.
spec fn is_carried_by(survey: Survey, chain: Chain, points: [Point], polygon: Polygon) -> Bool {
  corners = corners_of(points)
  polygon.corners.size == corners.size and every at, corner in corners {
    polygon.corners[at].place().is_at(chain.landing(survey, corner.place()))
  }
}

pub fn measure(survey: Survey, precision: Precision) -> Findings {
  // Each row holds every outline of its layer and kind, and each outline has all of its rows.
  claim every row in result.rows { row.is_true_of(survey, result.verdicts, precision) }
  claim every outline in survey.outlines { has_rows(result.rows, outline) }

  // Nothing is measured through an uncalibrated view, and nothing drifts on its way.
  claim result.verdicts.size == survey.outlines.size
  claim every at, outline in survey.outlines {
    if result.verdicts[at] is :measured(polygon) {
      result.placements.get(outline.layer) is some(:aligned(chain, _))
        and is_calibrated_chain(survey, outline.layer, chain)
        and is_carried_by(survey, chain, outline.points, polygon)
    }
  }

  // It makes no difference which calibrated chain was picked.
  claim every at, outline in survey.outlines {
    if result.verdicts[at] is :measured(polygon) {
      every chain: Chain {
        if is_calibrated_chain(survey, outline.layer, chain) {
          is_carried_by(survey, chain, outline.points, polygon)
        }
      }
    }
  }

  // An outline is left out only for a flaw of its own, or because its layer has to be refused.
  claim result.placements.size == survey.layers.size
  claim every layer, placement in result.placements {
    if placement is :refused(refusal) { refusal.is_deserved(survey, layer) }
  }

  claim every at, outline in survey.outlines {
    match result.verdicts[at] {
      :flawed(flaw) => Polygon(outline.points) fails found and found == flaw
      :layer_refused => Polygon(outline.points) succeeds
        and result.placements.get(outline.layer) is some(:refused(_))
      :measured(_) => Polygon(outline.points) succeeds
    }
  }

  // Chains that disagree are always found, and no others.
  claim miss_no_disagreement(survey, result.loops)
  claim every circuit in result.loops { circuit.is_true_of(survey) }

  // Each landmark is checked wherever it can be, exactly, and through calibrated views alone.
  claim has_every_pair(survey, result.pairs)
  claim every pair in result.pairs { pair.is_true_of(survey) }

  // A landmark that misses is named by each layer that it stops, and no other landmark is.
  claim every pair in result.pairs {
    every layer, placement in result.placements {
      if is_stopped_by(survey, layer, pair) {
        placement is :refused(:stopped(named, _)) and named.has(pair.landmark)
      }
    }
  }

  claim every placement in result.placements {
    if placement is :refused(:stopped(named, _)) {
      every landmark in named { is_missed(result.pairs, landmark) }
    }
  }

  // Nothing is measured on or through a layer that's stopped.
  claim every at, outline in survey.outlines {
    if result.verdicts[at] is :measured(_) {
      every pair in result.pairs { not is_stopped_by(survey, outline.layer, pair) }
    }
  }

  // The surface is measured or left out by the same rules as an outline.
  claim (result.extent is none) == (survey.surface is none)
  claim if survey.surface is some(surface) and result.extent is some(extent) {
    match extent {
      :flawed(flaw) => Polygon(surface.points) fails found and found == flaw
      :layer_refused => Polygon(surface.points) succeeds
        and result.placements.get(surface.layer) is some(:refused(_))
      :measured(edge, _) => Polygon(surface.points) succeeds
        and result.placements.get(surface.layer) is some(:aligned(used, _))
        and is_calibrated_chain(survey, surface.layer, used)
        and (every pair in result.pairs { not is_stopped_by(survey, surface.layer, pair) })
        and every chain: Chain {
          if is_calibrated_chain(survey, surface.layer, chain) {
            is_carried_by(survey, chain, surface.points, edge)
          }
        }
    }
  }

  claim if result.extent is some(:measured(edge, area)) {
    is_area_of(area, [edge], survey.reference.pixel_length)
  }

  // Each row has its own share, and none is above 100.
  claim every row in result.rows {
    row.has_true_share(survey, result.verdicts, result.extent, precision)
  }

  claim every row in result.rows {
    if row.share is some(share) { share.is_percentage() }
  }

  alignment = Alignment(survey)
  unchecked = List.filled_by(survey.layers.size, layer => alignment.place(layer))
  pairs = check_landmarks(survey, unchecked)
  suspects = find_suspects(alignment, pairs)
  placements = if suspects.is_empty() {
    take unchecked
  } else {
    List.filled_by(
      unchecked.size,
      layer => stop_if_suspect(alignment, suspects, layer, unchecked[layer]),
    )
  }

  verdicts = survey.outlines.map(outline => judge(outline.points, placements[outline.layer]))
  extent = survey.surface.map(surface => {
    judge_surface(surface, placements[surface.layer], survey.reference.pixel_length)
  })

  rows = tabulate(survey, verdicts, extent, precision)
  Findings { loops: alignment.loops, pairs, placements, verdicts, extent, rows }
}

data Group { layer: Size?, kind: Size?, outlines: List<Int> }

// Returns the outlines of each row, with totals after their parts.
fn groups(survey: Survey) -> List<Group> {
  claim every group in result {
    group.outlines == members_of(survey, group.layer, group.kind, survey.outlines.size)
  }

  claim every layer: Size? {
    every kind: Size? {
      members_of(survey, layer, kind, survey.outlines.size).size == 0
        or any group in result { group.layer == layer and group.kind == kind }
    }
  }

  var members = Map<(Size?, Size?), List<Int>>()
  members[(none, none)] = []
  for at, outline in survey.outlines {
    invariant every key: (Size?, Size?) {
      (members.get(key) else []) == members_of(survey, key.0, key.1, at)
    }

    members.get_or_insert((outline.layer, outline.kind), []).push(at)
    members.get_or_insert((outline.layer, none), []).push(at)
    members.get_or_insert((none, outline.kind), []).push(at)
    members.get_or_insert((none, none), []).push(at)
  }

  members
    .map(((layer, kind), outlines) => Group { layer, kind, outlines })
    .sorted_by(group => (group.layer else survey.layers.size, group.kind else survey.kinds.size))
}

fn tabulate(
  survey: Survey,
  verdicts: [Verdict],
  extent: Extent?,
  precision: Precision,
) -> List<Row> {
  claim every row in result { row.is_true_of(survey, verdicts, precision) }
  claim every row in result { row.has_true_share(survey, verdicts, extent, precision) }
  claim every row in result {
    if row.share is some(share) { share.is_percentage() }
  }

  claim every at, outline in survey.outlines { has_rows(result, outline) } by {
    prove members_of(survey, outline.layer, outline.kind, survey.outlines.size).has(at)
    prove members_of(survey, outline.layer, none, survey.outlines.size).has(at)
    prove members_of(survey, none, outline.kind, survey.outlines.size).has(at)
    prove members_of(survey, none, none, survey.outlines.size).has(at)
  }

  pixel_length = survey.reference.pixel_length

  // A total often has just the same outlines as another row.
  var known = Map<List<Int>, (Figure, Figure?)>(), rows = List<Row>()
  all_groups = groups(survey)
  for done, group in all_groups {
    invariant every outlines, figures in known {
      measured = measured_polygons(outlines, verdicts)
      is_area_figure(figures.0, measured, outlines.size, pixel_length, precision)
    }

    invariant every outlines, figures in known {
      measured = measured_polygons(outlines, verdicts)
      is_share_for(figures.1, measured, outlines.size, extent, pixel_length, precision)
        and if figures.1 is some(found) { found.is_percentage() }
    }

    invariant rows.size == done and every at, row in rows {
      row.layer == all_groups[at].layer and row.kind == all_groups[at].kind
    }

    (figure, share) = known.get_or_insert_by(group.outlines, () => {
      polygons = polygons_of(group.outlines, verdicts)
      figures_for(polygons, group.outlines.size, extent, pixel_length, precision)
    })

    rows.push(Row {
      layer: group.layer,
      kind: group.kind,
      outline_count: group.outlines.size,
      measured_count: measured_count(group.outlines, verdicts),
      figure,
      share,
    })
  }

  rows
}

fn measured_count(outlines: [Int], verdicts: [Verdict]) -> Int {
  claim result == measured_polygons(outlines, verdicts).size

  outlines.count(at => verdicts[at] is :measured(_))
}

fn polygons_of(outlines: [Int], verdicts: [Verdict]) -> List<Polygon> {
  claim result == measured_polygons(outlines, verdicts)

  var polygons = List<Polygon>()
  for done, at in outlines {
    invariant polygons == measured_polygons(outlines[..done], verdicts)

    if verdicts[at] is :measured(polygon) { polygons.push(polygon) }
  }

  polygons
}

// Returns a row's area, and its share if there's a surface. The polygons are those of its outlines
// that were measured.
fn figures_for(
  take polygons: List<Polygon>,
  outline_count: Int,
  extent: Extent?,
  pixel_length: Fraction,
  precision: Precision,
) -> (Figure, Figure?) {
  proved require polygons.size <= outline_count
  claim is_area_figure(result.0, old polygons, outline_count, pixel_length, precision)
  claim is_share_for(result.1, old polygons, outline_count, extent, pixel_length, precision)
  claim if result.1 is some(found) { found.is_percentage() }

  match extent {
    none => (area_figure(polygons, outline_count, pixel_length, precision), none)
    some(:flawed(_) | :layer_refused) =>
      (area_figure(polygons, outline_count, pixel_length, precision), Figure.refused)
    some(:measured(edge, whole)) => {
      (area, share) = area_and_share(polygons, outline_count, edge, whole, pixel_length, precision)
      (area, share)
    }
  }
}

fn area_figure(
  polygons: [Polygon],
  outline_count: Int,
  pixel_length: Fraction,
  precision: Precision,
) -> Figure {
  proved require polygons.size <= outline_count
  claim is_area_figure(result, polygons, outline_count, pixel_length, precision)

  if precision is :places(places)
      and estimated_area(polygons, outline_count, pixel_length, places) is some((figure, _)) {
    return figure
  }

  Figure.of(area_in_units(polygons, pixel_length), polygons.size, outline_count)
}

// An exact share needs the exact area, so either both come from ranges or neither does.
fn area_and_share(
  take polygons: List<Polygon>,
  outline_count: Int,
  edge: Polygon,
  whole: Fraction,
  pixel_length: Fraction,
  precision: Precision,
) -> (Figure, Figure) {
  proved require polygons.size <= outline_count
  claim is_area_figure(result.0, old polygons, outline_count, pixel_length, precision)
  claim is_share_figure(result.1, old polygons, outline_count, edge, whole, pixel_length, precision)
  claim result.1.is_percentage()

  if precision is :places(places)
      and estimated_area(polygons, outline_count, pixel_length, places) is some((figure, range))
      and estimated_share(polygons, outline_count, range, edge, whole, pixel_length, places)
        is some(share) {
    return (figure, share)
  }

  (area, measured) = (area_in_units(polygons, pixel_length), polygons.size)
  polygons.push(edge)
  share = percentage_covered(whole, area, area_in_units(polygons, pixel_length))
  prove is_share_of(share, old polygons, edge, whole, pixel_length)
  check_percentage(share)
  (Figure.of(area, measured, outline_count), Figure.of(share, measured, outline_count))
}
