const start = "layer vis calibrated\nlayer uv uncalibrated\nreference vis: 40 px = 1 cm\n"

fn problems_in(file: Str) -> List<Text> {
  _ = parse(file) catch invalid {
    return invalid.problems.map(problem => "{problem.line else 0}: {problem.message}")
  }

  []
}

test "reads every kind of statement, in any order and whatever the case of its names" {
  survey = parse("""
    damage UV paint  loss: 0,0 1/2,0 \\
      0,-1.5
    register uv to Vis: scale 2
    reference vis: 40 px = 2.5 cm
    layer uv uncalibrated
    layer vis calibrated
    damage vis crack: 0,0
    damage vis Paint Loss:
    """)
  expect survey.layers == [
    Layer { name: "uv", is_calibrated: false, line: 5 },
    Layer { name: "vis", is_calibrated: true, line: 6 },
  ]
  reference = survey.reference
  expect "{reference.layer} {reference.pixel_length} {reference.unit}" == "1 1/16 cm"
  expect survey.registrations.map(each => (each.from, each.to, each.line)) == [(0, 1, 3)]
  expect survey.kinds == ["paint loss", "crack"]
  expect survey.outlines.map(each => each.kind) == [0, 1, 0]
  tracings = survey.outlines.map(each => copy each.tracing)
  expect tracings.map(each => "{each.layer} {each.points} {each.point_lines}")
    == ["0 [0,0, 1/2,0, 0,-3/2] [1, 1, 2]", "1 [0,0] [7]", "1 [] []"]
}

test "a layer has to say whether it's calibrated" {
  line = each(
    "layer",
    "layer ir",
    "layer ir calibrted",
    "layer ir not calibrated",
    "layer ir calibrated: no",
  )
  expect problems_in(start + line) == ["4: expected {Keyword.layer.form}"]
}

test "refuses a statement that's wrong" {
  (line, message) = each(
    ("layer UV calibrated", "UV was already declared on line 2"),
    ("layer (all) calibrated", "a name can't hold a parenthesis, a comma or a control character"),
    ("damage uv a\u{1b}b:", "a name can't hold a parenthesis, a comma or a control character"),
    ("reference uv: 1 px = 1 cm", "the reference was already given on line 3"),
    ("reference uv: 1 cm", "expected 'reference LAYER: PIXELS px = LENGTH UNIT'"),
    ("reference: 1 px = 1 cm", "expected 'reference LAYER: PIXELS px = LENGTH UNIT'"),
    ("reference uv", "expected 'reference LAYER: PIXELS px = LENGTH UNIT'"),
    ("register uv to vis", "expected 'register LAYER to LAYER: STEPS'"),
    ("damage uv crack", "expected 'damage LAYER KIND: X,Y X,Y X,Y ...'"),
    ("damage uv crack: 0,0 1,0 0,1 \\", "the file ends in the middle of this statement"),
    ("register uv vis: same", "expected 'register LAYER to LAYER: STEPS'"),
    ("register uv to ir: same", "no layer is named ir"),
    ("register uv to uv: same", "a layer can't be registered to itself"),
    ("register uv to vis: shear 1 1", "this transform flattens the image onto a line or a point"),
    ("damage uv: 0,0 1,0 0,1", "expected 'damage LAYER KIND: X,Y X,Y X,Y ...'"),
    ("damage uv crack: 0, 0", "'0,' isn't a point such as 12,-0.5"),
    ("damage uv crack: 1,5,2", "'5,2' isn't a number such as 12, -0.25 or 2/3"),
    (
      "0,0 1,1",
      "expected layer, reference, register, damage, surface, landmark or tolerance; "
        + "to continue a line, end it with \\",
    ),
  )
  expect problems_in(start + line) == ["4: {message}"]
}

test "the scale has to be there, and above zero" {
  expect problems_in("") == ["0: no layer has a scale: add {Keyword.reference.form}"]
  scale = each("0 px = 1 cm", "1 px = 0 cm", "-1 px = -1 cm")
  expect problems_in("layer a calibrated\nreference a: {scale}")
    == ["2: both lengths of the scale have to be above zero"]
}

test "reports each wrong line once, in order" {
  expect problems_in(start + "damage x crack:\nlayer ir\ndamage ir crack: 0,0 \\\n  1;1") == [
    "4: no layer is named x",
    "5: expected {Keyword.layer.form}",
    "7: '1;1' isn't a point such as 12,-0.5",
  ]
}

test "the end of a length isn't taken for its unit" {
  length = each("1 1/2", "10 000")
  expect problems_in("layer a calibrated\nreference a: 40 px = {length}")
    == ["2: expected {Keyword.reference.form}"]
}

test "nor is it when the unit is written straight after it" {
  length = each("1 1/2\"", "1 ½in", "1 ½", "1 000mm")
  expect problems_in("layer a calibrated\nreference a: 40 px = {length}")
    == ["2: expected {Keyword.reference.form}"]
}

// The ways that people write the rest of a length after its first digits, and what each comes to.
table Ending | written: Str | length: Str {
  nothing    | ""           | "2"
  decimals   | ".5"         | "5/2"
  fraction   | " 1/2"       | "5/2"
  hyphenated | "-1/2"       | "5/2"
  divisor    | "/3"         | "2/3"
  one_sign   | "½"          | "5/2"
  raised     | "¹\u{2044}₂" | "5/2"
  thousands  | "000"        | "2000"
  full_width | "０"         | "20"
  exponent   | "e3"         | "2000"
  power      | "×10³"       | "2000"
}

test "a scale is read as its writer meant it, or else is refused" {
  ending = each(Ending.all)
  unit = each("cm", "µm", "in.", "\"", "寸", "")
  (gap, unit_gap) = (each("", " ", "\u{a0}"), each("", " "))
  written = "2{gap}{ending.written}{unit_gap}{unit}"
  survey = parse("layer a calibrated\nreference a: 1 px = {written}") catch _ {
    expect written != "2 {unit}" or unit.is_empty()
    return
  }

  expect "{survey.reference.pixel_length}" == ending.length
  expect unicode.trim(survey.reference.unit) == unit
}

test "a no-break space in a kind of damage doesn't make another kind" {
  survey = parse(start + "damage vis paint loss:\ndamage uv paint\u{a0}loss:")
  expect survey.kinds == ["paint loss"]
}

// What can come along with pasted text, and can't be seen on a screen.
table Space | written: Str {
  plain     | " "
  no_break  | "\u{a0}"
  thin      | "\u{2009}"
  narrow    | "\u{202f}"
  wide      | "\u{3000}"
}

table Hidden         | written: Str {
  nothing            | ""
  soft_hyphen        | "\u{ad}"
  zero_width_space   | "\u{200b}"
  word_joiner        | "\u{2060}"
  variation_selector | "\u{fe0f}"
  byte_order_mark    | "\u{feff}"
}

fn disguised(name: Str, space: Space, hidden: Hidden, at: u8) -> Text {
  var spelling = copy name
  spelling.insert(Int(at) % (name.size + 1), hidden.written)
  spelling.replace(" ", space.written)
}

type Kind = Size where it < 4

test "outlines are of one kind just if their kinds read the same" (
  outlines: List<(Kind, Space, Hidden, u8)>,
) {
  names = ["paint loss", "paintloss", "paint", "old paint loss"]
  lines = outlines.map(((kind, space, hidden, at)) => {
    "damage vis {disguised(names[kind], space, hidden, at)}:\n"
  })

  read = parse(start + lines.join("")).outlines
  expect read.size == outlines.size
  for i, a in outlines {
    for j, b in outlines[..i] { expect (read[i].kind == read[j].kind) == (a.0 == b.0) }
  }
}

test "no two layers read the same" (hidden: Hidden, at: u8) {
  name = disguised("uv", :plain, hidden, at)
  expect problems_in(start + "layer {name} calibrated")
    == ["4: {name} was already declared on line 2"]
  expect parse(start + "damage {name} crack:").outlines[0].tracing.layer == 1
}

// Every character that Unicode counts as a space. The last of them is U+3000.
fn every_space() -> List<Char> {
  List
    .filled_by(0x3001, code => u32(code))
    .filter_map(code => Char.of(code))
    .filter(c => c.is_space())
}

test "damage that's typed as its layer's name reads is on that layer, or the name is refused" {
  (space, hidden) = (each(every_space()), each(Hidden.all).written)
  typed = each("vis detail", "vis  detail", "x ray", " xray", "xray ")
  pasted = typed.replace(" ", "{hidden}{space}{hidden}")
  declared = "{start}layer {pasted} uncalibrated\n"
  if problems_in(declared).first() is some(problem) {
    expect problem.starts_with("4: ")
  } else {
    expect parse("{declared}damage {typed} loss:").outlines[0].tracing.layer == 2
  }
}

test "a space that was pasted at either end of a layer's name does no harm" {
  space = each(Space.all).written
  expect problems_in("{start}layer {space}xray{space} calibrated").is_empty()
}

test "a name that can't be seen is refused" (space: Space, hidden: Hidden) {
  name = space.written + hidden.written
  expect parse(start + each("layer {name} calibrated", "damage vis {name}:")) fails _
  expect parse("layer a calibrated\nreference a: 1 px = 1 {name}") fails _
}

const sound_statements: List<Text> = [
  "layer ir calibrated",
  "reference vis: 40 px = 1 cm",
  "register uv to vis: scale 2 then shift 1 0",
  "register uv to vis: fit",
  "damage vis paint loss: 0,0 1,0 0,1",
  "damage uv crack:",
  "surface vis: 0,0 1,0 0,1",
  "landmark top nail: vis 0,0 uv 1,1",
  "tolerance: 1 cm",
]

const nails = """
  tolerance: 1 cm
  landmark a: uv 0,0 vis 10,20
  landmark b: uv 1,0 vis 12,20
  landmark c: uv 0,1 vis 10,23

  """

const continuations: List<Text> = ["\\\n", " \\ \r\n  ", " \\ # to do: this\r", " \\\n\n# a: \\\n"]

test "a stray backslash never makes one statement of two, however much of the first is there" {
  (first, second) = (each(sound_statements), each(sound_statements))
  continuation = each(continuations)

  // If the two were read as one statement, the file would have one reference, and any
  // tolerance and landmarks that it needs.
  var rest: Text = if first.starts_with("reference") {
    start.cut_text("reference").0
  } else {
    start
  }

  if first.starts_with("landmark") { rest += "tolerance: 1 cm\n" }
  if first.ends_with("fit") { rest += nails }
  for size in reverse 0..=first.size {
    expect parse("{rest}{first[..size]}{continuation}{second}") fails _
  }
}

// A sound survey that ends with this one.
fn ending_with(statement: Str) -> Text {
  keyword = statement.cut(' ').0
  is_unique = keyword is "reference" | "tolerance:"
  others =
    (start + nails).lines().filter(line => not (is_unique and line.starts_with(keyword))).join("\n")
  "{others}\n{statement}"
}

test "a backslash that doesn't end its line is refused at that line, wherever it stands" {
  statement = each(sound_statements)
  written = each(statement, statement.replace(": ", ": \\\n  "))
  file = ending_with(written)
  expect problems_in(file).is_empty()

  gap = each("", " ", "\t", "\u{a0}", "\u{c}", "\u{2028}")
  for at in reverse file.size - written.size..=file.size {
    line = file[..at].count("\n") + 1
    for rest in sound_statements + [copy file[at..], "\\\n0,0"] {
      if "{gap}{rest}".cut('\n').0.trim().is_empty() { continue }
      broken = "{file[..at]}{gap}\\{gap}{rest}"
      expect problems_in(broken).any(problem => problem.starts_with("{line}: "))
    }
  }
}

test "reads landmarks and their tolerance, before or after what they name" {
  survey = parse("tolerance: 0.05 cm\nlandmark top  nail: UV 1/2,0 \\\n  vis 3,-4\n" + start)
  [landmark] = survey.landmarks else panic("there's one landmark")
  expect landmark.name == "top nail" and landmark.line == 2
  expect landmark.sightings.map(each => "{each.layer} {each.point}") == ["0 3,-4", "1 1/2,0"]
  expect survey.tolerance.map(length => "{length}") == "1/20"
}

test "refuses a landmark that's wrong" {
  too_few = "a landmark needs two or more layers, with one place on each"
  misused = "expected 'landmark NAME: LAYER X,Y LAYER X,Y ...'"
  (line, message) = each(
    ("landmark: vis 0,0 uv 0,0", misused),
    ("landmark knot", misused),
    ("landmark knot: vis 0,0 uv", misused),
    ("landmark knot:", too_few),
    ("landmark knot: vis 0,0", too_few),
    ("landmark knot: vis 0,0 VIS 0,0", too_few),
    ("landmark knot: vis 0,0 uv 0,0 \\\n  vis 1,1", too_few),
    ("landmark knot: vis 0,0 ir 0,0", "no layer is named ir"),
    ("landmark knot: vis 0,0 uv 0", "'0' isn't a point such as 12,-0.5"),
    ("landmark Top\u{a0}Nail: vis 0,0 uv 0,0", "Top\u{a0}Nail was already declared on line 5"),
    ("landmark \u{200b}: vis 0,0 uv 0,0", "a name can't be blank"),
    (
      "landmark (a): vis 0,0 uv 0,0",
      "a name can't hold a parenthesis, a comma or a control character",
    ),
  )
  expect problems_in(start + "tolerance: 0 cm\nlandmark top nail: vis 0,0 uv 0,0\n" + line)
    == ["6: {message}"]
}

test "refuses a tolerance that's wrong, and doesn't call it missing too" {
  misused = "expected 'tolerance: LENGTH UNIT'"
  (line, message) = each(
    ("tolerance 1 cm", misused),
    ("tolerance uv: 1 cm", misused),
    ("tolerance: 1", misused),
    ("tolerance: 1 1/2 cm", misused),
    ("tolerance: a cm", "'a' isn't a number such as 12, -0.25 or 2/3"),
    ("tolerance: -0.001 cm", "the tolerance can't be below zero"),
    ("tolerance: 0.5 mm", "the tolerance has to be in the reference's unit, cm"),
    ("tolerance: 0.5 CM", "the tolerance has to be in the reference's unit, cm"),
  )
  expect problems_in("{line}\n{start}landmark nail: vis 0,0 uv 0,0") == ["1: {message}"]
}

test "a survey has at most one tolerance, and needs it only if it has landmarks" {
  expect problems_in(start + "tolerance: 0 cm").is_empty()
  expect problems_in(start + "tolerance: 1 cm\ntolerance: 1 cm")
    == ["5: the tolerance was already given on line 4"]
  expect problems_in(start + "landmark a: vis 0,0 uv 0,0\nlandmark b: vis 0,0 uv 0,0")
    == ["4: landmarks need a tolerance: add 'tolerance: LENGTH UNIT'"]
}

test "a fit goes from its first layer to its second, by the landmarks that both have" {
  survey = parse(
    """
      register uv to vis: fit
      register ir to vis: same
      register vis to uv: fit
      layer ir calibrated
      landmark d: ir 5,5 uv 9,9

      """
      + start
      + nails
  )
  expect survey.registrations.map(each => "{each.line} {each.transform.apply(Point.whole(2, 2))}")
    == ["1 14,26", "2 2,2", "3 -4,-6"]
}

test "a fit stands alone" {
  steps = each("fit then same", "same then fit", "fit then fit", "fit 2", "same \\\n  then fit")
  expect problems_in("{start}{nails}register uv to vis: {steps}")
    == ["8: 'fit' stands alone, with no other step"]
}

test "a fit needs three landmarks that aren't in a line, and mustn't flatten the image" {
  too_few = "'fit' needs three landmarks that are on both layers, and aren't in one line on uv"
  flat = "this transform flattens the image onto a line or a point"
  (places, message) = each(
    ("", too_few),
    ("uv 0,0 vis 0,0;uv 1,0 vis 1,0", too_few),
    ("uv 0,0 vis 0,0;uv 1,0 vis 1,0;uv 1,0 vis 0,1", too_few),
    ("uv 0,0 vis 0,0;uv 10,10 vis 20,21;uv 30,30 vis 60,60", too_few),
    ("uv 0,0 vis 0,0;uv 1,0 vis 1,1;uv 0,1 vis 2,2", flat),
    // Neither layer's places are in a line, but two of them are swapped.
    ("uv 0,0 vis 0,0;uv 1,0 vis 1,0;uv 1,1 vis 0,1;uv 0,1 vis 1,1", flat),
  )
  var file = start + "register uv to vis: fit\ntolerance: 1 cm\n"
  for at, body in places.split(';').filter(body => not body.is_empty()) {
    file += "landmark n{at}: {body}\n"
  }

  expect problems_in(file) == ["4: {message}"]
}

test "a fit isn't blamed for a landmark that can't be read" {
  expect problems_in(start + nails.replace("uv 1,0", "vu 1,0") + "register uv to vis: fit")
    == ["6: no layer is named vu"]
}

test "reads a surface, which is no outline and no kind of damage" {
  survey = parse("surface UV: 0,0 1/2,0 \\\n  0,-1.5\n" + start)
  expect survey.surface.map(each => "{each.layer} {each.points} {each.point_lines} {each.line}")
    == "1 [0,0, 1/2,0, 0,-3/2] [1, 1, 2] 1"
  expect survey.outlines.is_empty() and survey.kinds.is_empty()
  expect parse(start + "layer surface calibrated\ndamage surface surface:").surface is none
}

test "refuses a surface that's wrong" {
  misused = "4: expected 'surface LAYER: X,Y X,Y X,Y ...'"
  (line, message) = each(
    ("surface vis", misused),
    ("surface: 0,0 1,0 0,1", misused),
    ("surface vis front: 0,0 1,0 0,1", misused),
    ("surface ir: 0,0 1,0 0,1", "4: no layer is named ir"),
    ("surface vis: 0,0 1 0,1", "4: '1' isn't a point such as 12,-0.5"),
    ("surface vis: 0,0 \\\n  1 0,1", "5: '1' isn't a point such as 12,-0.5"),
  )
  expect problems_in(start + line) == [message]
}

test "refuses a second surface, even if the first is wrong" {
  again = "5: the surface was already given on line 4"
  expect problems_in(start + "surface vis: 0,0 1,0 0,1\n".repeat(2)) == [again]
  expect problems_in(start + "surface ir:\nsurface uv:") == ["4: no layer is named ir", again]
}

test "a file with several mistakes gets a message for each that it's sure of" {
  expect problems_in("""
    tolerance: 1 mm
    register b to a: fit
    register b to a: fit then same
    register c to a: fit
    reference c: 1 px = 1 mm
    reference a: 1 px = 1 cm
    reference a: 1 cm
    reference c: 0 px = 1 cm
    tolerance
    surface
    surface
    landmark nail: a 0,0
    damage c (x): 1
    damage a (x): 1
    layer a calibrated
    layer b calibrated
    """)
    == [
      "1: the tolerance has to be in the reference's unit, cm",
      "3: 'fit' stands alone, with no other step",
      "4: no layer is named c",
      "5: no layer is named c",
      "7: expected {Keyword.reference.form}",
      "8: the reference was already given on line 6",
      "9: the tolerance was already given on line 1",
      "10: expected {Keyword.surface.form}",
      "11: the surface was already given on line 10",
      "12: a landmark needs two or more layers, with one place on each",
      "13: no layer is named c",
      "14: a name can't hold a parenthesis, a comma or a control character",
    ]
}

test "a missing tolerance comes after its landmark's own mistake, and a missing scale comes last" {
  expect problems_in("landmark\nlayer") == [
    "1: expected {Keyword.landmark.form}",
    "1: landmarks need a tolerance: add {Keyword.tolerance.form}",
    "2: expected {Keyword.layer.form}",
    "0: no layer has a scale: add {Keyword.reference.form}",
  ]
}
