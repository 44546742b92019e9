// Words what was refused or found wrong in a survey.
import ./figure { Precision }
import ./gaps { Gap, Pair }
import ./loops { Disagreement, Loop }
import ./measure { Findings }
import ./phrases { gap_text, lines_text, registration_lines_text }
import ./placement { Refusal }
import ./polygon { Edge, Flaw }
import ./survey { Outline, Problem, Survey, Tracing }

pub spec fn has_no_fault(survey: Survey, findings: Findings) -> Bool {
  (every outline in survey.outlines {
    findings.placements.get(outline.tracing.layer) is not some(:refused(_))
  })
    and (every circuit in findings.loops { circuit.disagreement is none })
    and (every verdict in findings.verdicts { verdict is not :flawed(_) })
    and (every pair in findings.pairs { not pair.has_failed() })
    and not has_faulty_surface(survey, findings)
}

spec fn has_faulty_surface(survey: Survey, findings: Findings) -> Bool {
  survey.surface is some(surface)
    and (findings.placements.get(surface.layer) is some(:refused(_))
      or findings.extent is some(:flawed(_)))
}

// Returns them in the order of their lines.
pub fn problems_in(survey: Survey, findings: Findings, precision: Precision) -> List<Problem> {
  claim every outline in survey.outlines {
    if findings.placements.get(outline.tracing.layer) is some(:refused(refusal)) {
      result.has(refused_layer(survey, outline.tracing.layer, refusal))
    }
  }

  claim every circuit in findings.loops {
    if circuit.disagreement is some(found) { result.has(disagreement(survey, circuit, found)) }
  }

  claim every at, verdict in findings.verdicts {
    if verdict is :flawed(flaw) {
      at < survey.outlines.size and result.has(flawed_outline(survey.outlines[at], flaw))
    }
  }

  claim every pair in findings.pairs {
    if pair.gap is some(gap) and gap.is_too_wide {
      result.has(missed_landmark(survey, pair, gap, precision))
    }
  }

  claim if survey.surface is some(surface) and has_faulty_surface(survey, findings) {
    any problem in result { problem.line == surface.line }
  }

  claim result.is_empty() == has_no_fault(survey, findings)

  problems = layer_problems(survey, findings)
    + loop_problems(survey, findings)
    + outline_problems(survey, findings)
    + landmark_problems(survey, findings, precision)
    + surface_problems(survey, findings)
  problems.sorted_by(problem => problem.line else 0)
}

// A layer with no outlines has nothing to refuse.
fn layer_problems(survey: Survey, findings: Findings) -> List<Problem> {
  claim every outline in survey.outlines {
    if findings.placements.get(outline.tracing.layer) is some(:refused(refusal)) {
      result.has(refused_layer(survey, outline.tracing.layer, refusal))
    }
  }

  claim result.is_empty() == every outline in survey.outlines {
    findings.placements.get(outline.tracing.layer) is not some(:refused(_))
  }

  damaged_layers = Set.of(survey.outlines.map(outline => outline.tracing.layer))
  var problems = List<Problem>()
  for layer, placement in findings.placements {
    if placement is :refused(refusal) and damaged_layers.has(layer) {
      problems.push(refused_layer(survey, layer, refusal))
    }
  }

  problems
}

fn loop_problems(survey: Survey, findings: Findings) -> List<Problem> {
  claim every circuit in findings.loops {
    if circuit.disagreement is some(found) { result.has(disagreement(survey, circuit, found)) }
  }

  claim result.is_empty() == every circuit in findings.loops { circuit.disagreement is none }

  findings.loops.filter_map(circuit => disagreement(survey, circuit, try circuit.disagreement))
}

fn outline_problems(survey: Survey, findings: Findings) -> List<Problem> {
  claim every at, verdict in findings.verdicts {
    if verdict is :flawed(flaw) {
      at < survey.outlines.size and result.has(flawed_outline(survey.outlines[at], flaw))
    }
  }

  claim result.is_empty() == every verdict in findings.verdicts { verdict is not :flawed(_) }

  var problems = List<Problem>()
  for at, verdict in findings.verdicts {
    if verdict is :flawed(flaw) { problems.push(flawed_outline(survey.outlines[at], flaw)) }
  }

  problems
}

fn landmark_problems(survey: Survey, findings: Findings, precision: Precision) -> List<Problem> {
  claim every pair in findings.pairs {
    if pair.gap is some(gap) and gap.is_too_wide {
      result.has(missed_landmark(survey, pair, gap, precision))
    }
  }

  claim result.is_empty() == every pair in findings.pairs { not pair.has_failed() }

  findings.pairs.filter_map(pair => {
    gap = try pair.gap
    if gap.is_too_wide { missed_landmark(survey, pair, gap, precision) } else { none }
  })
}

fn refused_layer(survey: Survey, layer: Size, refusal: Refusal) -> Problem {
  claim layer < survey.layers.size and result.line == survey.layers[layer].line

  Problem {
    line: survey.layers[layer].line,
    message: "{survey.layers[layer].name} isn't measured: {refusal_text(survey, refusal)}",
  }
}

fn refusal_text(survey: Survey, refusal: Refusal) -> Text {
  reference = survey.layers[survey.reference.layer].name
  match refusal {
    :unlinked => "no chain of registrations leads to {reference}"
    :disputed(registrations) => dispute_text(survey, registrations)
    :stopped(landmarks, disputes) => {
      lines = lines_text(landmarks.map(at => survey.landmarks[at].line))
      cause = if landmarks.size == 1 { "a landmark misses" } else { "landmarks miss" }
      stop = "{cause} the tolerance (see {lines})"
      if disputes.is_empty() { stop } else { "{dispute_text(survey, disputes)}, and {stop}" }
    }
    :uncalibrated(responsible, fewest) => {
      views =
        responsible.map(view => "{survey.layers[view].name} (line {survey.layers[view].line})")
      needed = fewest.map(view => survey.layers[view].name[..]).join(" and ")
      advice = if fewest.size < responsible.size {
        "; calibrating {needed} would clear one"
      } else {
        ""
      }

      "every chain to {reference} involves an uncalibrated view: {views.join(", ")}{advice}"
    }
  }
}

fn dispute_text(survey: Survey, registrations: [Size]) -> Text {
  reference = survey.layers[survey.reference.layer].name
  "its calibrated chains to {reference} disagree (see {registration_lines_text(survey, registrations)})"
}

fn disagreement(survey: Survey, circuit: Loop, found: Disagreement) -> Problem {
  claim survey.registrations.get(circuit.registration) is some(closing)
    and result.line == closing.line

  registration = survey.registrations[circuit.registration]
  (from, to) = (survey.layers[registration.from].name, survey.layers[registration.to].name)
  directly = "at {found.directly} by line {registration.line}"
  by_detour =
    "at {found.by_detour} by {registration_lines_text(survey, circuit.detour.registrations)}"
  Problem {
    line: registration.line,
    message: "chains from {from} to {to} disagree: {found.point} lands {directly}, but {by_detour}",
  }
}

fn missed_landmark(survey: Survey, pair: Pair, gap: Gap, precision: Precision) -> Problem {
  claim survey.landmarks.get(pair.landmark) is some(missed) and result.line == missed.line

  landmark = survey.landmarks[pair.landmark]
  layers = "{survey.layers[pair.first.layer].name} and {survey.layers[pair.second.layer].name}"
  distance = gap_text(survey, gap, precision)
  Problem {
    line: landmark.line,
    message: "landmark {landmark.name} misses the tolerance: {layers} land {distance} apart",
  }
}

fn flawed_outline(outline: Outline, flaw: Flaw) -> Problem {
  claim result.line == outline.tracing.line

  Problem { line: outline.tracing.line, message: "outline {flaw_text(flaw, outline.tracing)}" }
}

// The surface's layer may have no outlines, and so no message of its own to give the reason.
fn surface_problems(survey: Survey, findings: Findings) -> List<Problem> {
  surface = survey.surface else return []
  var messages = List<Text>()
  if findings.placements[surface.layer] is :refused(refusal) {
    layer = survey.layers[surface.layer].name
    messages.push("surface on {layer} isn't measured: {refusal_text(survey, refusal)}")
  }

  if findings.extent is some(:flawed(flaw)) { messages.push("surface {flaw_text(flaw, surface)}") }

  messages.map(message => Problem { line: surface.line, message })
}

fn flaw_text(flaw: Flaw, tracing: Tracing) -> Text {
  match flaw {
    :too_few_corners => "has fewer than three corners"
    :crossing(first, second) => {
      edges = [first, second].map(edge => edge_text(edge, tracing))
      "crosses or touches itself: {edges.join(" meets ")}"
    }
  }
}

fn edge_text(edge: Edge, tracing: Tracing) -> Text {
  line = tracing.point_lines[edge.from]
  place = if line == tracing.line { "" } else { " (line {line})" }
  "the edge from {tracing.points[edge.from]}{place} to {tracing.points[edge.to]}"
}
