// Lays out the table of areas, the surface's own area, the chains that damage was measured through,
// the landmarks' gaps, and the landmarks that a fit can't check.
import unicode
import ./figure { Precision, figure_text }
import ./gaps { Pair }
import ./measure { Findings }
import ./phrases { gap_text, lines_text, registration_lines_text }
import ./rows { Row }
import ./survey { Registration, Survey }

fn cells(survey: Survey, row: Row, precision: Precision) -> List<Text> {
  layer = row.layer.map(at => survey.layers[at].name[..]) else "(all)"
  kind = row.kind.map(at => survey.kinds[at][..]) else "(all)"
  outlines = if row.measured_count == row.outline_count {
    "{row.outline_count}"
  } else {
    "{row.measured_count} of {row.outline_count}"
  }

  var texts: List<Text> = [layer, kind, outlines, figure_text(row.figure, precision)]
  if row.share is some(share) { texts.push(figure_text(share, precision)) }
  texts
}

// A layer with just one kind of damage needs no total.
fn repeats(row: Row, previous: Row) -> Bool {
  row.layer is not none and row.kind is none and row.outline_count == previous.outline_count
}

fn surface_text(survey: Survey, findings: Findings, precision: Precision) -> Text {
  (some(surface), some(extent)) = (survey.surface, findings.extent) else return ""
  size = match extent {
    :measured(_, area) => "{figure_text(:complete(area), precision)} {survey.reference.unit}²"
    :flawed(_) | :layer_refused => figure_text(:refused, precision)
  }

  "\nSurface: {size} (line {surface.line})\n"
}

fn chains_text(survey: Survey, findings: Findings) -> Text {
  var text = ""
  for row in findings.rows {
    layer = row.layer else continue
    if row.kind is not none or row.measured_count == 0 { continue }
    if findings.placements[layer] is :aligned(chain, _) and not chain.registrations.is_empty() {
      views = chain.views.map(view => survey.layers[view].name[..]).join(" -> ")
      text += "  {views} ({registration_lines_text(survey, chain.registrations)})\n"
    }
  }

  if text.is_empty() { "" } else { "\nMeasured through:\n{text}" }
}

// The pairs are all of the same two layers, in the order of their landmarks.
fn pairs_text(survey: Survey, pairs: [Pair], precision: Precision) -> Text {
  gaps = pairs.filter_map(pair => (copy try pair.gap, survey.landmarks[pair.landmark].line))
  if gaps.is_empty() { return "not checked" }

  var widest = 0
  for at, (gap, _) in gaps {
    if gaps[widest].0.square.is_below(gap.square) { widest = at }
  }

  (gap, line) = gaps[widest]
  within = pairs.count(pair => not pair.has_failed())
  "{within} of {pairs.size} within tolerance, widest gap {gap_text(survey, gap, precision)} (line {line})"
}

fn uncheckable_text(survey: Survey, fit: Registration) -> Text {
  lines = fit.uncheckable_lines
  if lines.is_empty() { return "" }

  noun = if lines.size == 1 { "landmark" } else { "landmarks" }
  "  fit of {survey.layers[fit.from].name} to {survey.layers[fit.to].name} (line {fit.line}): "
    + "can't check the {noun} on {lines_text(lines)}\n"
}

fn landmarks_text(survey: Survey, findings: Findings, precision: Precision) -> Text {
  var text = ""
  by_layers = findings.pairs.group_by(pair => (pair.first.layer, pair.second.layer))
  for (first, second) in by_layers.keys().sorted() {
    summary = pairs_text(survey, by_layers[(first, second)], precision)
    text += "  {survey.layers[first].name} and {survey.layers[second].name}: {summary}\n"
  }

  for registration in survey.registrations { text += uncheckable_text(survey, registration) }
  if text.is_empty() { "" } else { "\nLandmarks:\n{text}" }
}

pub fn report(survey: Survey, findings: Findings, precision: Precision) -> Text {
  var lines: List<List<Text>> = [["Layer", "Damage", "Outlines", "Area ({survey.reference.unit}²)"]]
  if survey.surface is not none { lines[0].push("Share (%)") }
  for at, row in findings.rows {
    if at == 0 or not repeats(row, findings.rows[at - 1]) {
      lines.push(cells(survey, row, precision))
    }
  }

  unicode.format_table(lines, [:left, :left, :right, :right, :right])
    + surface_text(survey, findings, precision)
    + chains_text(survey, findings)
    + landmarks_text(survey, findings, precision)
}
