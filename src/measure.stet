// Measures a survey: aligns its layers, checks its landmarks, judges its outlines and its surface,
// and tabulates them. The claims on `measure` gather what's proved about each of those steps.
import ./amounts { is_area_of }
import ./chain { Chain }
import ./figure { Precision }
import ./gaps { Pair, check_landmarks, has_every_pair }
import ./loops { Loop, miss_no_disagreement }
import ./placement { Alignment, Placement, is_calibrated_chain }
import ./point { Point }
import ./polygon { Polygon, corners_of }
import ./rows { Row, has_rows, tabulate }
import ./stops { find_suspects, is_missed, is_stopped_by, stop_if_suspect }
import ./survey { Survey }
import ./verdict { Extent, Verdict, judge, judge_surface }

// There's a placement for each layer, a verdict for each outline, and an extent for a surface.
pub data Findings {
  loops: List<Loop>,
  pairs: List<Pair>,
  placements: List<Placement>,
  verdicts: List<Verdict>,
  extent: Extent?,
  rows: List<Row>,
}

// Whether the polygon is the one that the points trace, with each corner just where the chain takes
// it.
spec fn is_carried_by(survey: Survey, chain: Chain, points: [Point], polygon: Polygon) -> Bool {
  corners = corners_of(points)
  polygon.corners.size == corners.size and every at, corner in corners {
    polygon.corners[at].place().is_at(chain.landing(survey, corner.place()))
  }
}

pub fn measure(survey: Survey, precision: Precision) -> Findings {
  // Each row holds every outline of its layer and kind, and each outline has all of its rows.
  claim every row in result.rows { row.is_true_of(survey, result.verdicts, precision) }
  claim every outline in survey.outlines { has_rows(result.rows, outline) }

  // Nothing is measured through an uncalibrated view, and nothing drifts on its way.
  claim result.verdicts.size == survey.outlines.size
  claim every at, outline in survey.outlines {
    if result.verdicts[at] is :measured(polygon) {
      result.placements.get(outline.tracing.layer) is some(:aligned(chain, _))
        and is_calibrated_chain(survey, outline.tracing.layer, chain)
        and is_carried_by(survey, chain, outline.tracing.points, polygon)
    }
  }

  // It makes no difference which calibrated chain was picked.
  claim every at, outline in survey.outlines {
    if result.verdicts[at] is :measured(polygon) {
      every chain: Chain {
        if is_calibrated_chain(survey, outline.tracing.layer, chain) {
          is_carried_by(survey, chain, outline.tracing.points, polygon)
        }
      }
    }
  }

  // An outline is left out only for a flaw of its own, or because its layer has to be refused.
  claim result.placements.size == survey.layers.size
  claim every layer, placement in result.placements {
    if placement is :refused(refusal) { refusal.is_deserved(survey, layer) }
  }

  claim every at, outline in survey.outlines {
    match result.verdicts[at] {
      :flawed(flaw) => Polygon(outline.tracing.points) fails found and found == flaw
      :layer_refused => Polygon(outline.tracing.points) succeeds
        and result.placements.get(outline.tracing.layer) is some(:refused(_))
      :measured(_) => Polygon(outline.tracing.points) succeeds
    }
  }

  // Chains that disagree are always found, and no others.
  claim miss_no_disagreement(survey, result.loops)
  claim every circuit in result.loops { circuit.is_true_of(survey) }

  // Each landmark is checked wherever it can be, exactly, and through calibrated views alone.
  claim has_every_pair(survey, result.pairs)
  claim every pair in result.pairs { pair.is_true_of(survey) }

  // A landmark that misses is named by each layer that it stops, and no other landmark is.
  claim every pair in result.pairs {
    every layer, placement in result.placements {
      if is_stopped_by(survey, layer, pair) {
        placement is :refused(:stopped(named, _)) and named.has(pair.landmark)
      }
    }
  }

  claim every placement in result.placements {
    if placement is :refused(:stopped(named, _)) {
      every landmark in named { is_missed(result.pairs, landmark) }
    }
  }

  // Nothing is measured on or through a layer that's stopped.
  claim every at, outline in survey.outlines {
    if result.verdicts[at] is :measured(_) {
      every pair in result.pairs { not is_stopped_by(survey, outline.tracing.layer, pair) }
    }
  }

  // The surface is measured or left out by the same rules as an outline.
  claim (result.extent is none) == (survey.surface is none)
  claim if survey.surface is some(surface) and result.extent is some(extent) {
    match extent {
      :flawed(flaw) => Polygon(surface.points) fails found and found == flaw
      :layer_refused => Polygon(surface.points) succeeds
        and result.placements.get(surface.layer) is some(:refused(_))
      :measured(edge, _) => Polygon(surface.points) succeeds
        and result.placements.get(surface.layer) is some(:aligned(used, _))
        and is_calibrated_chain(survey, surface.layer, used)
        and (every pair in result.pairs { not is_stopped_by(survey, surface.layer, pair) })
        and every chain: Chain {
          if is_calibrated_chain(survey, surface.layer, chain) {
            is_carried_by(survey, chain, surface.points, edge)
          }
        }
    }
  }

  claim if result.extent is some(:measured(edge, area)) {
    is_area_of(area, [edge], survey.reference.pixel_length)
  }

  // Each row has its own share, and none is above 100.
  claim every row in result.rows {
    row.has_true_share(survey, result.verdicts, result.extent, precision)
  }

  claim every row in result.rows {
    if row.share is some(share) { share.is_percentage() }
  }

  alignment = Alignment(survey)
  before_landmarks = List.filled_by(survey.layers.size, layer => alignment.place(layer))
  pairs = check_landmarks(survey, before_landmarks)
  suspects = find_suspects(alignment, pairs)
  placements = if suspects.is_empty() {
    take before_landmarks
  } else {
    List.filled_by(
      before_landmarks.size,
      layer => stop_if_suspect(alignment, suspects, layer, before_landmarks[layer]),
    )
  }

  verdicts = survey.outlines.map(outline => judge(outline.tracing, placements))
  extent = survey.surface.map(surface => {
    judge_surface(surface, placements, survey.reference.pixel_length)
  })

  rows = tabulate(survey, verdicts, extent, precision)
  Findings { loops: alignment.loops, pairs, placements, verdicts, extent, rows }
}
