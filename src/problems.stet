// Words what was refused or found wrong in a survey.
import ./loops { Disagreement, Loop }
import ./measure { Findings }
import ./placement { Refusal }
import ./polygon { Edge, Flaw }
import ./report { lines_text }
import ./survey { Outline, Problem, Survey }

// Returns them in the order of their lines. A layer with no outlines has nothing to refuse.
pub fn problems_in(survey: Survey, findings: Findings) -> List<Problem> {
  var problems = List<Problem>()
  damaged_layers = Set.of(survey.outlines.map(outline => outline.layer))
  for layer, placement in findings.placements {
    if placement is :refused(refusal) and damaged_layers.has(layer) {
      problems.push(refused_layer(survey, layer, refusal))
    }
  }

  for circuit in findings.loops {
    if circuit.disagreement is some(found) { problems.push(disagreement(survey, circuit, found)) }
  }

  for at, verdict in findings.verdicts {
    if verdict is :flawed(flaw) { problems.push(flawed_outline(survey.outlines[at], flaw)) }
  }

  problems.sorted_by(problem => problem.line else 0)
}

fn refused_layer(survey: Survey, layer: Size, refusal: Refusal) -> Problem {
  reference = survey.layers[survey.reference.layer].name
  reason = match refusal {
    :unlinked => "no chain of registrations leads to {reference}"
    :disputed(registrations) =>
      "its calibrated chains to {reference} disagree (see {lines_text(survey, registrations)})"
    :uncalibrated(responsible, fewest) => {
      views =
        responsible.map(view => "{survey.layers[view].name} (line {survey.layers[view].line})")
      needed = fewest.map(view => survey.layers[view].name[..]).join(" and ")
      advice = if fewest.size < responsible.size {
        "; calibrating {needed} would clear one"
      } else {
        ""
      }

      "every chain to {reference} involves an uncalibrated view: {views.join(", ")}{advice}"
    }
  }

  Problem {
    line: survey.layers[layer].line,
    message: "{survey.layers[layer].name} isn't measured: {reason}",
  }
}

fn disagreement(survey: Survey, circuit: Loop, found: Disagreement) -> Problem {
  registration = survey.registrations[circuit.registration]
  (from, to) = (survey.layers[registration.from].name, survey.layers[registration.to].name)
  directly = "at {found.directly} by line {registration.line}"
  by_detour = "at {found.by_detour} by {lines_text(survey, circuit.detour.registrations)}"
  Problem {
    line: registration.line,
    message: "chains from {from} to {to} disagree: {found.point} lands {directly}, but {by_detour}",
  }
}

fn flawed_outline(outline: Outline, flaw: Flaw) -> Problem {
  message = match flaw {
    :too_few_corners => "outline has fewer than three corners"
    :crossing(first, second) => "outline crosses or touches itself: {edge_text(outline, first)} meets {edge_text(outline, second)}"
  }

  Problem { line: outline.line, message }
}

fn edge_text(outline: Outline, edge: Edge) -> Text {
  line = outline.point_lines[edge.from]
  place = if line == outline.line { "" } else { " (line {line})" }
  "the edge from {outline.points[edge.from]}{place} to {outline.points[edge.to]}"
}
