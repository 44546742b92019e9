// Checks all that the command prints for a random survey against the model in sheet.tests.
import random
import server/scenarios { CommandResult }
import ../main { printed_rows, run_survey }
import ../model { Model, Route, Spot }
import ../samples { number }
import ./patches { covered_cells }
import ./sheet { Mark, Sheet }

fn Sheet.lines_of(self, route: Route) -> Text {
  numbers = route.moves.map(at => "{@lines[:move(at)]}")
  "{if numbers.size == 1 { "line" } else { "lines" }} {numbers.join(", ")}"
}

// Whether the message sets this registration against a real chain, and is right about both.
fn Sheet.is_true_disagreement(self, at: Size, message: Str) -> Bool {
  move = @model.moves[at]
  rest = message.strip_prefix("chains from v{move.from} to v{move.to} disagree: ") else return false
  (x, some(y)) = rest.cut(' ').0.cut(',') else return false
  spot = Spot { x: number(x), y: number(y) }
  direct = Route { views: [move.from, move.to], moves: [at], steps: move.steps }
  start = "{spot} lands at {direct.carry(spot)} by {@lines_of(direct)}"
  @model.routes(move.from, move.to).any(route => {
    route.carry(spot) != direct.carry(spot)
      and rest == "{start}, but at {route.carry(spot)} by {@lines_of(route)}"
  })
}

// Each measured layer but the reference is listed once, with one of its calibrated chains.
fn Sheet.check_chains(self, listed: [Str]) {
  layers =
    Set.of(@marks.filter(mark => mark.layer != 0 and @is_measured(mark)).map(mark => mark.layer))
  expect listed.size == layers.size
  for layer in layers {
    expect @model.calibrated_routes(layer).any(route => {
      views = route.views.map(view => "v{view}").join(" -> ")
      listed.has("  {views} ({@lines_of(route)})")
    })
  }
}

fn Sheet.check(self, result: CommandResult) {
  expect printed_rows(result.stdout).map(row => "{row}").sorted()
    == @rows().map(row => @expected_row(row)).sorted()
  (areas, landmarks) = result.stdout.cut_text("\nLandmarks:\n")
  @check_chains((areas.cut_text("Measured through:\n").1 else "").lines())
  expect (landmarks else "").lines().map(line => copy line) == @expected_landmark_lines()

  var expected = @expected_messages(), reported = List<Int>(), misses = @expected_misses()
  is_sound = expected.is_empty() and misses.is_empty() and @model.is_consistent()
  expect result.exit_code == if is_sound { 0 } else { 1 }

  var unblamed = List.filled_by(@model.moves.size, at => at)
  for printed in result.stderr.lines() {
    (digits, some(message)) = printed.trim_prefix("-:").cut_text(": ") else panic("{printed}")
    line = digits.to_int() else panic("{printed}")
    reported.push(line)
    if expected.swap_remove(line) is some(start) {
      expect "{message};".starts_with(start)

      // A stopped layer's landmarks are given even if its chains disagree too.
      for layer in 0..@model.is_calibrated.size {
        if @lines[:layer(layer)] == line and @reason_to_stop(layer) is some(end) {
          expect "{message};".ends_with(end)
        }
      }
    } else if misses.first() == printed {
      _ = misses.remove(0)
    } else {
      position = unblamed.find_where(at => @lines[:move(at)] == line) else panic("{printed}")
      expect @is_true_disagreement(unblamed.remove(position), message)
    }
  }

  // Nothing went unreported: without the registrations that were named, all the chains agree.
  expect expected.is_empty() and misses.is_empty() and reported.is_sorted()
  expect Model { ..@model, moves: unblamed.map(at => copy @model.moves[at]) }.is_consistent()
}

test "a random survey's rows, messages, lines and exit code match the model" (seed: u64)
    with scenarios {
  var rng = random.new(seed)
  sheets = List.filled_by(5, _ => Sheet.random(edit rng))
  for sheet in sheets { sheet.check(run_survey(sheet.text, "--exact")) }
}

test "a random survey with landmarks matches the model too" (seed: u64) with scenarios {
  var rng = random.new(seed)
  sheets = List.filled_by(5, at => Sheet.random(edit rng, nail_count: at + 1))
  for sheet in sheets { sheet.check(run_survey(sheet.text, "--exact")) }
}

// Runs the survey as it is, and again with a surface on its last line.
fn Sheet.check_surface(self, surface: Mark) {
  line = @text.count("\n") + 1
  statement = "surface v{surface.layer}: {@written_corners(surface)}"
  plain = run_survey(@text, "--exact")
  result = run_survey(@text + statement, "--exact")

  area = if @is_measured(surface) { "{9 * covered_cells([surface.patch])} cm²" } else { "refused" }
  (rows, some(sections)) =
    result.stdout.cut_text("\nSurface: {area} (line {line})\n") else panic("{result.stdout}")
  shares = Map.of(@rows(), row => ((copy row.layer, copy row.kind), @expected_share(surface, row)))
  var column: List<Text> = ["Share (%)"], without_shares = ""
  for row in printed_rows(rows) { column.push(shares[(row.layer, row.kind)]) }
  for at, row in rows.lines() {
    plain_row = plain.stdout.lines()[at]
    expect row.strip_prefix(plain_row)?.trim_start() == column[at]
    without_shares += "{plain_row}\n"
  }

  expect without_shares + sections == plain.stdout

  (printed, place) = (result.stderr.lines(), "-:{line}: ")
  expect printed.filter(message => not message.starts_with(place)) == plain.stderr.lines()
  messages = printed.filter_map(message => message.strip_prefix(place))
  starts = @expected_surface_messages(surface)
  expect messages.size == starts.size
  for at, message in messages { expect "{message};".starts_with(starts[at]) }
  expect result.exit_code == if @is_measured(surface) { plain.exit_code } else { 1 }
}

test "a surface adds the model's shares to a random survey, and changes nothing else" (seed: u64)
    with scenarios {
  var rng = random.new(seed)
  sheets = List.filled_by(3, at => Sheet.random(edit rng, nail_count: at))
  surfaces = sheets.map(sheet => Mark.random(edit rng, sheet.model.is_calibrated.size))
  for at, sheet in sheets { sheet.check_surface(surfaces[at]) }
}
