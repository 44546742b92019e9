// A slow model of the whole command. It writes a random survey, and works out what should be
// printed for it.
import random
import ../model { Model, Spot, all_agree }
import ../samples { number }
import ./patches { Kind, Patch, ShownRow, covered_cells, shown_rows }

// An outline around a patch, on any layer of a random survey.
pub type Drawing = rectangle | bow_tie | stroke
pub data Mark { layer: Size, patch: Patch, drawing: Drawing }

pub fn Mark.random(edit rng: random.Rng, layer_count: Size) -> Mark {
  Mark {
    layer: rng.below(layer_count),
    patch: Patch {
      kind: Kind.all[rng.below(2)],
      x: rng.below(6),
      y: rng.below(6),
      extra_width: rng.below(6),
      extra_height: rng.below(6),
    },
    drawing: Drawing.all[if rng.below(4) > 0 { 0 } else { 1 + rng.below(2) }],
  }
}

// How far from a landmark it was marked, in the reference's pixels, and the gaps that can come of
// that. A pixel is 3 cm across, and so is the tolerance.
const slips: List<(Int, Int)> = [(0, 0), (0, 0), (1, 0), (0, 1), (2, 0)]

const gap_by_square: Map<Int, Text> = Map.of_pairs([
  (0, "0.000000"),
  (1, "3.000000"),
  (2, "4.242641"),
  (4, "6.000000"),
  (5, "6.708204"),
])

// A landmark, by where its place on each of its layers lands on the reference.
pub data Nail { landings: Map<Size, (Int, Int)> }

fn Nail.random(edit rng: random.Rng, layer_count: Size) -> Nail {
  var layers = List.filled_by(layer_count, at => Size(at))
  rng.shuffle(edit layers)
  var landings = Map<Size, (Int, Int)>()
  for layer in layers.first_items(2 + rng.below(3)) {
    (x, y) = slips[rng.below(slips.size)]
    landings[layer] = (7 + x, y - 3)
  }

  Nail { landings }
}

// Two layers that a landmark pairs, with the square of their gap in pixels if they're checked.
pub data Trial { nail: Size, layers: (Size, Size), square: Int?, stopped: Set<Size> }

fn Trial.has_failed(self) -> Bool { @square is some(square) and square > 1 }

// A random survey, and the line where each of its statements was written.
pub data Sheet {
  model: Model,
  marks: List<Mark>,
  nails: List<Nail>,
  text: Text = "",
  lines: Map<Part, Int> = Map(),
  trials: List<Trial> = [],
}

pub type Part = reference | tolerance | layer(Size) | move(Size) | mark(Size) | nail(Size)

pub fn Sheet.random(edit rng: random.Rng, nail_count: Size = 0) -> Sheet {
  model = Model.random(edit rng)
  marks = List.filled_by(rng.below(7), _ => Mark.random(edit rng, model.is_calibrated.size))

  nails = List.filled_by(nail_count, _ => Nail.random(edit rng, model.is_calibrated.size))

  var parts: List<Part> = [:reference]
  if nail_count > 0 { parts.push(:tolerance) }
  for at in 0..nail_count { parts.push(:nail(at)) }
  for at in 0..model.is_calibrated.size { parts.push(:layer(at)) }
  for at in 0..model.moves.size { parts.push(:move(at)) }
  for at in 0..marks.size { parts.push(:mark(at)) }
  rng.shuffle(edit parts)

  var sheet = Sheet { model, marks, nails }
  for part in parts {
    sheet.text += ["", "", "\n", "# a note\n"][rng.below(4)]
    sheet.lines[part] = sheet.text.count("\n") + 1
    statement = sheet.statement(part)
    sheet.text += if rng.below(4) > 0 { statement } else { statement.replace(": ", ": \\\n  ") }
    sheet.text += "\n"
  }

  sheet.trials = sheet.expected_trials()
  sheet
}

// Returns each two layers, in the order that they were declared.
fn Sheet.layer_pairs(self) -> List<(Size, Size)> {
  declared =
    List.filled_by(@model.is_calibrated.size, at => Size(at)).sorted_by(at => @lines[:layer(at)])
  var pairs = List<(Size, Size)>()
  for at, a in declared {
    for b in declared[at + 1..] { pairs.push((a, b)) }
  }

  pairs
}

fn Sheet.expected_trials(self) -> List<Trial> {
  var trials = List<Trial>()
  for at, nail in @nails {
    for (a, b) in @layer_pairs() {
      (some((x, y)), some((other_x, other_y))) =
        (nail.landings.get(a), nail.landings.get(b)) else continue
      if nail.landings.has(0) and a != 0 and b != 0 { continue }

      var trial = Trial { nail: at, layers: (a, b), square: none, stopped: Set() }
      if @model.can_align(a) and @model.can_align(b) {
        trial.square = (x - other_x).pow(2) + (y - other_y).pow(2)
      }

      if trial.has_failed() { trial.stopped = @model.stopped_by(a, b) }
      trials.push(trial)
    }
  }

  trials.sorted_by(trial => @lines[:nail(trial.nail)])
}

// The lines of the landmarks that stop the layer.
fn Sheet.stops(self, layer: Size) -> List<Int> {
  Set.of(@trials.filter(trial => trial.stopped.has(layer)).map(trial => @lines[:nail(trial.nail)]))
    .keys()
}

pub fn Sheet.expected_landmark_lines(self) -> List<Text> {
  @layer_pairs().filter_map(((a, b)) => {
    trials = @trials.filter(trial => trial.layers == (a, b))
    if trials.is_empty() { return none }
    widest =
      trials.filter_map(trial => trial.square).max() else return "  v{a} and v{b}: not checked"
    earliest = trials.filter(trial => trial.square == widest)[0]
    within = trials.count(trial => not trial.has_failed())
    "  v{a} and v{b}: {within} of {trials.size} within tolerance, "
      + "widest gap {gap_by_square[widest]} cm (line {@lines[:nail(earliest.nail)]})"
  })
}

pub fn Sheet.expected_misses(self) -> List<Text> {
  @trials.filter(trial => trial.has_failed()).filter_map(trial => {
    "-:{@lines[:nail(trial.nail)]}: landmark n{trial.nail} misses the tolerance: "
      + "v{trial.layers.0} and v{trial.layers.1} land {gap_by_square[try trial.square]} cm apart"
  })
}

fn Sheet.statement(self, part: Part) -> Text {
  match part {
    :reference => "reference v0: 1 px = 3 cm"
    :tolerance => "tolerance: 3 cm"
    :nail(at) => {
      places = @nails[at].landings.map((layer, (x, y)) => {
        spot = Spot.whole(x, y)
        "v{layer} {@model.calibrated_routes(layer).first()?.carry_back(spot) else spot}"
      })

      "landmark n{at}: {places.join(" ")}"
    }
    :layer(at) => "layer v{at} {if @model.is_calibrated[at] { "" } else { "un" }}calibrated"
    :move(at) => {
      move = @model.moves[at]
      "register v{move.from} to v{move.to}: {move.written_steps()}"
    }
    :mark(at) => {
      mark = @marks[at]
      "damage v{mark.layer} {mark.patch.kind.name}: {@written_corners(mark)}"
    }
  }
}

pub fn Sheet.written_corners(self, mark: Mark) -> Text {
  box = mark.patch.corners()
  order: List<Size> = match mark.drawing {
    :rectangle => [0, 1, 2, 3]
    :bow_tie => [0, 2, 1, 3]
    :stroke => [0, 2, 0]
  }

  routes = @model.calibrated_routes(mark.layer)
  corners = order.map(corner => {
    spot = Spot.whole(box[corner].0, box[corner].1)
    "{routes.first()?.carry_back(spot) else spot}"
  })

  corners.join(" ")
}

pub fn Sheet.is_measured(self, mark: Mark) -> Bool {
  mark.drawing == :rectangle and @model.can_align(mark.layer) and @stops(mark.layer).is_empty()
}

pub fn Sheet.rows(self) -> List<ShownRow> {
  shown_rows(@marks.map(mark => ("v{mark.layer}", mark.patch.kind)))
}

fn Sheet.measured_patches(self, row: ShownRow) -> List<Patch> {
  row.members.filter(at => @is_measured(@marks[at])).map(at => @marks[at].patch)
}

pub fn Sheet.expected_row(self, row: ShownRow) -> Text {
  (measured, count) = (@measured_patches(row), row.members.size)
  area = 9 * covered_cells(measured)
  if measured.size == count {
    "{row.layer} {row.kind} {count} {area}"
  } else if measured.is_empty() {
    "{row.layer} {row.kind} 0 of {count} refused"
  } else {
    "{row.layer} {row.kind} {measured.size} of {count} at least {area}"
  }
}

// Returns how the message about each refused layer and flawed outline begins, by its line.
pub fn Sheet.expected_messages(self) -> Map<Int, Text> {
  var messages = Map<Int, Text>()
  for at, mark in @marks {
    match mark.drawing {
      :rectangle => {}
      :bow_tie => messages[@lines[:mark(at)]] = "outline crosses or touches itself: "
      :stroke => messages[@lines[:mark(at)]] = "outline has fewer than three corners;"
    }

    if @reason_to_refuse(mark.layer) is some(reason) {
      messages[@lines[:layer(mark.layer)]] = "v{mark.layer} isn't measured: {reason}"
    }
  }

  messages
}

fn Sheet.reason_to_refuse(self, layer: Size) -> Text? {
  (routes, clear) = (@model.routes(layer, 0), @model.calibrated_routes(layer))
  if routes.is_empty() { return "no chain of registrations leads to v0;" }
  if not all_agree(clear) { return "its calibrated chains to v0 disagree (see " }
  if not clear.is_empty() { return @reason_to_stop(layer) }

  views = Set.of(routes.flat_map(route => @model.uncalibrated_views(route)))
    .keys()
    .sorted_by(view => @lines[:layer(view)])
    .map(view => "v{view} (line {@lines[:layer(view)]})")
  "every chain to v0 involves an uncalibrated view: {views.join(", ")};"
}

pub fn Sheet.reason_to_stop(self, layer: Size) -> Text? {
  match @stops(layer).map(line => "{line}") {
    [] => none
    [line] => "a landmark misses the tolerance (see line {line});"
    lines => "landmarks miss the tolerance (see lines {lines.join(", ")});"
  }
}

// Looks at each of the surface's cells, to see whether any of the row's outlines covers it.
pub fn Sheet.expected_share(self, surface: Mark, row: ShownRow) -> Text {
  measured = @measured_patches(row)
  is_whole = measured.size == row.members.size
  if not @is_measured(surface) or (measured.is_empty() and not is_whole) { return "refused" }

  var cells = 0, damaged = 0
  patch = surface.patch
  for x in patch.x..=patch.x + patch.extra_width {
    for y in patch.y..=patch.y + patch.extra_height {
      cells += 1
      if measured.any(each => each.has_cell(x, y)) { damaged += 1 }
    }
  }

  share = number("{100 * damaged}/{cells}")
  if is_whole { "{share}" } else { "at least {share}" }
}

// Returns how each of the messages at the surface's line begins.
pub fn Sheet.expected_surface_messages(self, surface: Mark) -> List<Text> {
  var messages = List<Text>()
  if @reason_to_refuse(surface.layer) is some(reason) {
    messages.push("surface on v{surface.layer} isn't measured: {reason}")
  }

  match surface.drawing {
    :rectangle => {}
    :bow_tie => messages.push("surface crosses or touches itself: ")
    :stroke => messages.push("surface has fewer than three corners;")
  }

  messages
}
