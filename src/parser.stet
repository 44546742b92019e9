// Reads a survey file. README.md describes its syntax.
import unicode
import ./fit { best_fit, shared_places, uncheckable_lines }
import ./fraction { Fraction }
import ./point { Point }
import ./statements { Statement, Word, split_statements }
import ./steps { read_number, read_steps }
import ./survey {
  Landmark, Layer, Outline, Problem, Reference, Registration, Sighting, Survey, Tracing,
}
import ./transform { Transform }

// All that's wrong with a file, in the order of its lines.
pub data Invalid { problems: List<Problem> }

// A statement is read in a later pass than those that it needs, so that they can be further down.
type Pass =
  | layers      // These need nothing.
  | on_layers   // These name layers.
  | dependents  // A fit needs all of the landmarks, and the tolerance needs the reference's unit.

table Keyword | pass: Pass  | form: Str {
  layer       | :layers     | "'layer NAME calibrated' or 'layer NAME uncalibrated'"
  reference   | :on_layers  | "'reference LAYER: PIXELS px = LENGTH UNIT'"
  register    | :dependents | "'register LAYER to LAYER: STEPS'"
  damage      | :on_layers  | "'damage LAYER KIND: X,Y X,Y X,Y ...'"
  surface     | :on_layers  | "'surface LAYER: X,Y X,Y X,Y ...'"
  landmark    | :on_layers  | "'landmark NAME: LAYER X,Y LAYER X,Y ...'"
  tolerance   | :dependents | "'tolerance: LENGTH UNIT'"
}

fn Keyword.misused(self, line: Int) -> Problem { Problem { line, message: "expected {@form}" } }

// For a statement that a survey can have only once.
fn Keyword.check_not_given(self, earlier_line: Int?, line: Int) {
  if earlier_line is some(earlier) {
    fail Problem { line, message: "the {@name} was already given on line {earlier}" }
  }
}

type Parser {
  layers: List<Layer> = [],
  layer_by_key: Map<Text, Size> = Map(),
  kinds: List<Text> = [],
  kind_by_key: Map<Text, Size> = Map(),
  reference: Reference? = none,
  registrations: List<Registration> = [],
  outlines: List<Outline> = [],
  surface: Tracing? = none,
  landmarks: List<Landmark> = [],
  landmark_line_by_key: Map<Text, Int> = Map(),
  tolerance: Fraction? = none,

  // The line of each keyword's first statement, even a wrong one, and the keywords that have had a
  // wrong one. These keep one mistake from hiding another, or from being reported as two.
  first_lines: Map<Keyword, Int> = Map(),
  with_mistakes: Set<Keyword> = Set(),
}

pub fn parse(file: [u8]) -> Survey {
  statements = split_statements(file) catch problem { fail Invalid { problems: [problem] } }
  var parser = Parser {}, problems = List<Problem>()

  for statement in statements {
    if keyword_of(statement) is none { problems.push(unknown_keyword(statement.line)) }
  }

  for pass in Pass.all {
    for statement in statements {
      keyword = keyword_of(statement) else continue
      if keyword.pass != pass { continue }

      parser.read(keyword, statement) catch problem {
        problems.push(problem)
        parser.with_mistakes.add(keyword)
      }

      _ = parser.first_lines.get_or_insert(keyword, statement.line)
    }
  }

  if parser.first_lines.get(:landmark) is some(line) and not parser.first_lines.has(:tolerance) {
    problems.push(Problem {
      line,
      message: "landmarks need a tolerance: add {Keyword.tolerance.form}",
    })
  }

  problems.sort_by(problem => problem.line else 0)
  if not parser.first_lines.has(:reference) {
    problems.push(Problem {
      line: none,
      message: "no layer has a scale: add {Keyword.reference.form}",
    })
  }

  if not problems.is_empty() { fail Invalid { problems } }
  Survey {
    layers: take parser.layers,
    reference: parser.reference else panic("a reference was read without a problem"),
    registrations: take parser.registrations,
    kinds: take parser.kinds,
    outlines: take parser.outlines,
    surface: take parser.surface,
    landmarks: take parser.landmarks,
    tolerance: take parser.tolerance,
  }
}

fn keyword_of(statement: Statement) -> Keyword? { Keyword.from_name(try statement.head.first()) }

fn unknown_keyword(line: Int) -> Problem {
  Problem {
    line,
    message: "expected layer, reference, register, damage, surface, landmark or tolerance; "
      + "to continue a line, end it with \\",
  }
}

fn Parser.read(edit self, keyword: Keyword, statement: Statement) {
  match keyword {
    :layer => @read_layer(statement)
    :reference => @read_reference(statement)
    :register => @read_registration(statement)
    :damage => @read_outline(statement)
    :surface => @read_surface(statement)
    :landmark => @read_landmark(statement)
    :tolerance => @read_tolerance(statement)
  }
}

fn Parser.read_layer(edit self, statement: Statement) {
  line = statement.line
  [_, name, ..] = statement.head else fail Keyword.layer.misused(line)
  key = key_of(name)
  if @layer_by_key.get(key) is some(earlier) {
    fail Problem { line, message: "{name} was already declared on line {@layers[earlier].line}" }
  }

  // The name is kept even if the rest is wrong, so that each use of it isn't reported too.
  status = statement.head[2..].join(" ")
  @layer_by_key[key] = @layers.size
  @layers.push(Layer { name, is_calibrated: status == "calibrated", line })
  if status is not "calibrated" | "uncalibrated" or statement.body is not none {
    fail Keyword.layer.misused(line)
  }

  check_name(name, line)

  // Typed with a plain space, its second word would be read as part of a kind of damage.
  if key.has(' ') {
    fail Problem { line, message: "a layer's name has to be one word, with no kind of space in it" }
  }
}

fn Parser.read_reference(edit self, statement: Statement) {
  line = statement.line
  [_, name] = statement.head else fail Keyword.reference.misused(line)
  body = statement.body else fail Keyword.reference.misused(line)
  [pixels_text, "px", "=", length_text, unit] =
    body.map(word => word.text) else fail Keyword.reference.misused(line)

  // Unlike a surface or a tolerance, a reference counts as given only if it was right.
  Keyword.reference.check_not_given(@reference?.line, line)
  layer = @find_layer(name, line)
  (pixels, length) = (read_number(pixels_text, line), read_number(length_text, line))
  if pixels.sign() <= 0 or length.sign() <= 0 {
    fail Problem { line, message: "both lengths of the scale have to be above zero" }
  }

  // A numeral there would be the rest of the length, as in 1 1/2", or a power, as in cm².
  if unit.char_list().any(c => is_numeral(c)) { fail Keyword.reference.misused(line) }
  check_name(unit, line)
  pixel_length = length.div(pixels) else panic("pixels is above zero")
  @reference = Reference { layer, pixel_length, unit, line }
}

fn is_numeral(c: Char) -> Bool {
  unicode.category(c) is :decimal_number | :letter_number | :other_number
}

fn Parser.read_registration(edit self, statement: Statement) {
  line = statement.line
  [_, from_name, "to", to_name] = statement.head else fail Keyword.register.misused(line)
  body = statement.body else fail Keyword.register.misused(line)
  (from, to) = (@find_layer(from_name, line), @find_layer(to_name, line))
  if from == to {
    fail Problem { line, message: "a layer can't be registered to itself" }
  }

  if not body.any(word => word.text == "fit") {
    @register(from, to, read_steps(body, line), line)
  } else if body.size > 1 {
    fail Problem { line, message: "'fit' stands alone, with no other step" }
  } else {
    @register_fit(from, to, line)
  }
}

fn Parser.register_fit(edit self, from: Size, to: Size, line: Int) {
  // The file is invalid already, and a fit without that landmark could be refused for a fault that
  // it doesn't have.
  if @with_mistakes.has(:landmark) { return }

  matches = shared_places(@landmarks, from, to)
  transform = best_fit(matches) else fail Problem {
    line,
    message: "'fit' needs three landmarks that are on both layers, "
      + "and aren't in one line on {@layers[from].name}",
  }

  @register(from, to, transform, line, uncheckable_lines(matches))
}

fn Parser.register(
  edit self,
  from: Size,
  to: Size,
  take transform: Transform,
  line: Int,
  take uncheckable: List<Int> = [],
) {
  if transform.is_singular() {
    fail Problem { line, message: "this transform flattens the image onto a line or a point" }
  }

  @registrations.push(Registration { from, to, transform, line, uncheckable_lines: uncheckable })
}

fn Parser.read_outline(edit self, statement: Statement) {
  line = statement.line
  [_, layer_name, _, ..] = statement.head else fail Keyword.damage.misused(line)
  body = statement.body else fail Keyword.damage.misused(line)
  layer = @find_layer(layer_name, line)
  kind_name = statement.head[2..].join(" ")
  check_name(kind_name, line)
  tracing = read_tracing(layer, body, line)

  kind = @kind_by_key.get_or_insert(key_of(kind_name), @kinds.size)
  if kind == @kinds.size { @kinds.push(kind_name) }
  @outlines.push(Outline { kind, tracing })
}

fn Parser.read_surface(edit self, statement: Statement) {
  line = statement.line
  Keyword.surface.check_not_given(@first_lines.get(:surface), line)
  [_, layer_name] = statement.head else fail Keyword.surface.misused(line)
  body = statement.body else fail Keyword.surface.misused(line)
  @surface = read_tracing(@find_layer(layer_name, line), body, line)
}

fn Parser.read_landmark(edit self, statement: Statement) {
  line = statement.line
  [_, _, ..] = statement.head else fail Keyword.landmark.misused(line)
  body = statement.body else fail Keyword.landmark.misused(line)
  name = statement.head[1..].join(" ")
  check_name(name, line)
  first_line = @landmark_line_by_key.get_or_insert(key_of(name), line)
  if first_line != line {
    fail Problem { line, message: "{name} was already declared on line {first_line}" }
  }

  var sightings = List<Sighting>()
  for words in body.chunks(2) {
    [layer, point] = words else fail Keyword.landmark.misused(line)
    sightings.push(Sighting { layer: @find_layer(layer.text, line), point: read_point(point) })
  }

  sightings.sort_by(sighting => sighting.layer)
  layers = Set.of(sightings.map(sighting => sighting.layer))
  if layers.size < 2 or layers.size < sightings.size {
    fail Problem { line, message: "a landmark needs two or more layers, with one place on each" }
  }

  @landmarks.push(Landmark { name, sightings, line })
}

fn Parser.read_tolerance(edit self, statement: Statement) {
  line = statement.line
  Keyword.tolerance.check_not_given(@first_lines.get(:tolerance), line)
  [_] = statement.head else fail Keyword.tolerance.misused(line)
  some([length_word, unit]) = statement.body else fail Keyword.tolerance.misused(line)
  length = read_number(length_word.text, line)
  if length.sign() < 0 {
    fail Problem { line, message: "the tolerance can't be below zero" }
  }

  if @reference is some(reference) and unit.text != reference.unit {
    fail Problem {
      line,
      message: "the tolerance has to be in the reference's unit, {reference.unit}",
    }
  }

  @tolerance = length
}

fn read_tracing(layer: Size, corners: [Word], line: Int) -> Tracing {
  points = corners.map(word => read_point(word))
  Tracing { layer, points, point_lines: corners.map(word => word.line), line }
}

fn read_point(word: Word) -> Point {
  if word.text.cut(',') is (x, some(y)) and not x.is_empty() and not y.is_empty() {
    return Point(read_number(x, word.line), read_number(y, word.line))
  }

  fail Problem { line: word.line, message: "'{word.text}' isn't a point such as 12,-0.5" }
}

fn Parser.find_layer(self, name: Str, line: Int) -> Size {
  @layer_by_key.get(key_of(name)) else fail Problem { line, message: "no layer is named {name}" }
}

// Names that read the same have the same key, whatever came along when they were pasted.
fn key_of(name: Str) -> Text {
  var visible = ""
  for c in name.chars {
    if not unicode.is_default_ignorable(c) { visible.push_char(c) }
  }

  unicode.name_key(unicode.words(visible).join(" "))
}

// The report uses parentheses and commas itself, as in the "(all)" of its totals.
fn check_name(name: Str, line: Int) {
  if name.char_list().any(c => c is '(' | ')' | ',' or c.is_unsafe_to_print()) {
    fail Problem {
      line,
      message: "a name can't hold a parenthesis, a comma or a control character",
    }
  }

  if key_of(name).is_empty() { fail Problem { line, message: "a name can't be blank" } }
}
