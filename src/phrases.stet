// The phrases that the report and the messages about problems share.
import ./figure { Precision, decimal_text }
import ./gaps { Gap }
import ./survey { Survey }

// Returns a phrase such as "line 3" or "lines 3, 5, 8".
pub fn lines_text(lines: [Int]) -> Text {
  numbers = lines.map(line => "{line}").join(", ")
  if lines.size == 1 { "line {numbers}" } else { "lines {numbers}" }
}

// The same, for the lines of these registrations, which are given by their positions.
pub fn registration_lines_text(survey: Survey, registrations: [Size]) -> Text {
  lines_text(registrations.map(at => survey.registrations[at].line))
}

// A gap is seldom a fraction, so even an exact report has to round it.
const exact_gap_places: u8 = 6

pub fn gap_text(survey: Survey, gap: Gap, precision: Precision) -> Text {
  places = if precision is :places(chosen) { chosen } else { exact_gap_places }
  "{decimal_text(gap.square.root_rounded_up(places), places)} {survey.reference.unit}"
}
