// Groups a survey's outlines into the table's rows, by layer and kind of damage.
import ./coverage { figures_for, is_area_figure, is_share_for }
import ./figure { Figure, Precision }
import ./polygon { Polygon }
import ./survey { Outline, Survey }
import ./verdict { Extent, Verdict }

// The layer or the kind is none in a total over all of them. There's a share if there's a surface.
pub data Row {
  layer: Size?,
  kind: Size?,
  outline_count: Int,
  measured_count: Int,
  figure: Figure,
  share: Figure?,
}

// The positions of a row's outlines, among the survey's first `count`.
spec fn members_of(survey: Survey, layer: Size?, kind: Size?, count: Int) -> [Int] {
  range_list(0, count).filter(at => {
    survey.outlines.get(at) is some(outline)
      and (layer is none or layer == outline.tracing.layer)
      and (kind is none or kind == outline.kind)
  })
}

spec fn measured_polygons(outlines: [Int], verdicts: [Verdict]) -> [Polygon] {
  outlines.filter_map(at => if verdicts.get(at) is some(:measured(polygon)) {
    polygon
  } else {
    none
  })
}

pub spec fn Row.is_true_of(
  self,
  survey: Survey,
  verdicts: [Verdict],
  precision: Precision,
) -> Bool {
  members = members_of(survey, @layer, @kind, survey.outlines.size)
  measured = measured_polygons(members, verdicts)
  @outline_count == members.size
    and @measured_count == measured.size
    and @figure.suits(@measured_count, @outline_count)
    and is_area_figure(@figure, measured, members.size, survey.reference.pixel_length, precision)
}

pub spec fn Row.has_true_share(
  self,
  survey: Survey,
  verdicts: [Verdict],
  extent: Extent?,
  precision: Precision,
) -> Bool {
  members = members_of(survey, @layer, @kind, survey.outlines.size)
  measured = measured_polygons(members, verdicts)
  is_share_for(@share, measured, members.size, extent, survey.reference.pixel_length, precision)
}

pub spec fn has_rows(rows: [Row], outline: Outline) -> Bool {
  has_row(rows, outline.tracing.layer, outline.kind)
    and has_row(rows, outline.tracing.layer, none)
    and has_row(rows, none, outline.kind)
    and has_row(rows, none, none)
}

spec fn has_row(rows: [Row], layer: Size?, kind: Size?) -> Bool {
  any row in rows { row.layer == layer and row.kind == kind }
}

data Group { layer: Size?, kind: Size?, outlines: List<Int> }

// Returns the outlines of each row, with totals after their parts.
fn groups(survey: Survey) -> List<Group> {
  claim every group in result {
    group.outlines == members_of(survey, group.layer, group.kind, survey.outlines.size)
  }

  claim every layer: Size? {
    every kind: Size? {
      members_of(survey, layer, kind, survey.outlines.size).size == 0
        or any group in result { group.layer == layer and group.kind == kind }
    }
  }

  var members = Map<(Size?, Size?), List<Int>>()
  members[(none, none)] = []
  for at, outline in survey.outlines {
    invariant every key: (Size?, Size?) {
      (members.get(key) else []) == members_of(survey, key.0, key.1, at)
    }

    members.get_or_insert((outline.tracing.layer, outline.kind), []).push(at)
    members.get_or_insert((outline.tracing.layer, none), []).push(at)
    members.get_or_insert((none, outline.kind), []).push(at)
    members.get_or_insert((none, none), []).push(at)
  }

  members
    .map(((layer, kind), outlines) => Group { layer, kind, outlines })
    .sorted_by(group => (group.layer else survey.layers.size, group.kind else survey.kinds.size))
}

pub fn tabulate(
  survey: Survey,
  verdicts: [Verdict],
  extent: Extent?,
  precision: Precision,
) -> List<Row> {
  claim every row in result { row.is_true_of(survey, verdicts, precision) }
  claim every row in result { row.has_true_share(survey, verdicts, extent, precision) }
  claim every row in result {
    if row.share is some(share) { share.is_percentage() }
  }

  claim every at, outline in survey.outlines { has_rows(result, outline) } by {
    prove members_of(survey, outline.tracing.layer, outline.kind, survey.outlines.size).has(at)
    prove members_of(survey, outline.tracing.layer, none, survey.outlines.size).has(at)
    prove members_of(survey, none, outline.kind, survey.outlines.size).has(at)
    prove members_of(survey, none, none, survey.outlines.size).has(at)
  }

  pixel_length = survey.reference.pixel_length

  // A total often has just the same outlines as another row.
  var known = Map<List<Int>, (Figure, Figure?)>(), rows = List<Row>()
  all_groups = groups(survey)
  for done, group in all_groups {
    invariant every outlines, figures in known {
      measured = measured_polygons(outlines, verdicts)
      is_area_figure(figures.0, measured, outlines.size, pixel_length, precision)
    }

    invariant every outlines, figures in known {
      measured = measured_polygons(outlines, verdicts)
      is_share_for(figures.1, measured, outlines.size, extent, pixel_length, precision)
        and if figures.1 is some(found) { found.is_percentage() }
    }

    invariant rows.size == done and every at, row in rows {
      row.layer == all_groups[at].layer and row.kind == all_groups[at].kind
    }

    (figure, share) = known.get_or_insert_by(group.outlines, () => {
      polygons = polygons_of(group.outlines, verdicts)
      figures_for(polygons, group.outlines.size, extent, pixel_length, precision)
    })

    rows.push(Row {
      layer: group.layer,
      kind: group.kind,
      outline_count: group.outlines.size,
      measured_count: measured_count(group.outlines, verdicts),
      figure,
      share,
    })
  }

  rows
}

fn measured_count(outlines: [Int], verdicts: [Verdict]) -> Int {
  claim result == measured_polygons(outlines, verdicts).size

  outlines.count(at => verdicts[at] is :measured(_))
}

fn polygons_of(outlines: [Int], verdicts: [Verdict]) -> List<Polygon> {
  claim result == measured_polygons(outlines, verdicts)

  var polygons = List<Polygon>()
  for at in outlines {
    if verdicts[at] is :measured(polygon) { polygons.push(polygon) }
  }

  polygons
}
