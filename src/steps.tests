import ./point { Point }

// Returns where the steps take the point 10,20, or else what's wrong with them.
fn moved(steps: Str) -> Text {
  transform = read_steps(steps.words().map(text => Word { text, line: 1 }), 1) catch problem {
    return problem.message
  }

  "{transform.apply(Point.whole(10, 20))}"
}

test "reads each kind of step" {
  expect moved("same") == "10,20"
  expect moved("shift 1 -0.5") == "11,39/2"
  expect moved("scale 1/3") == "10/3,20/3"
  expect moved("scale -1 2") == "-10,40"
  expect moved("shear 1/2 0") == "20,20"
  expect moved("rotate 0.6 0.8") == "-10,20"
  expect moved("matrix 1 2 3 4 5 6") == "53,146"
}

test "turns by any multiple of 90 degrees" {
  expect moved(each("rotate 0", "rotate -720")) == "10,20"
  expect moved(each("rotate 90", "rotate -270", "rotate 450.0")) == "-20,10"
  expect moved("rotate 180") == "-10,-20"
  expect moved("rotate -90") == "20,-10"
}

test "steps apply from left to right" {
  expect moved("scale 2 then shift 1 0") == "21,40"
  expect moved("shift 1 0 then scale 2") == "22,40"
}

test "refuses a step that's unknown, missing or has the wrong numbers" {
  steps = each("", "spin 3", "shift 1", "scale 1 2 3", "same 1", "same then", "then same")
  expect moved(steps) == expected_step
  expect moved("scale 1,5") == "'1,5' isn't a number such as 12, -0.25 or 2/3"
}

test "an inexact rotation is refused, and the one that's suggested is exact and near" (
  hundredths: i32,
) {
  if hundredths % 9000 == 0 { return }

  suggested = moved("rotate {hundredths}/100").split('\'').get(1) else panic("no suggestion")
  expect not moved(suggested).contains("rotate")
  [_, cosine, sine] = suggested.words().list() else panic("not a rotation")
  angle = angle_of(read_number(cosine, 1), read_number(sine, 1)) else panic("no angle")
  error = angle - (F64(hundredths) / 100.0).to_radians()
  expect error.cos() > 0.0 and error.sin().abs() < (0.001).to_radians()
}

test "a rounded cosine and sine are refused" {
  expect moved("rotate 0.7071 0.7071")
    == "COS² + SIN² isn't exactly 1, so this would change areas; within 0.001 degrees of it is 'rotate 24552440/34722161 24552111/34722161'"
}

test "two zeros have no angle, however they're written" {
  (cosine, sine) = (each("0", "-0", "0.00", "0/7"), each("0", "+0", "-.0"))
  expect moved("rotate {cosine} {sine}") == "COS and SIN are both zero, so this step has no angle"
}

test "a suggestion points the way that the cosine and sine do, whatever their size" (x: i8, y: i8) {
  zeros = "0".repeat(400)
  size = each("", zeros, "/1{zeros}")
  (across, down) = (each(x, 0), each(y, 0))
  step = "rotate {across}{size} {down}{size}"
  (_, some(suggested)) = moved(step).trim_suffix("'").cut_text(" is '") else {
    length_squared = Int(across).pow(2) + Int(down).pow(2)
    expect length_squared == 0 or (length_squared == 1 and size == "")
    return
  }

  [_, cosine, sine] = suggested.words().list() else panic("not a rotation")
  (c, s) = (read_number(cosine, 1).to_float(), read_number(sine, 1).to_float())
  (along, aside) = (c * F64(across) + s * F64(down), c * F64(down) - s * F64(across))
  expect aside.abs() < along * (0.001).to_radians()
}
