// Reads the steps of a registration, such as `scale 1/2 then shift 10 -4`.
import ./fraction { Fraction }
import ./statements { Word }
import ./survey { Problem }
import ./transform { Transform, is_on_unit_circle, one, zero }

pub fn read_number(text: Str, line: Int) -> Fraction {
  Fraction.parse(text)
    else fail Problem { line, message: "'{text}' isn't a number such as 12, -0.25 or 2/3" }
}

// The steps apply from left to right.
pub fn read_steps(words: [Word], line: Int) -> Transform {
  steps = words.split_where(word => word.text == "then").map(step => {
    name = step.first() else fail Problem { line, message: expected_step }
    read_step(name, step[1..])
  })

  Transform.in_turn(steps)
}

const expected_step = "expected a step: same, shift X Y, scale S, scale X Y, rotate DEGREES, "
  + "rotate COS SIN, shear X Y or matrix A B C D E F, with 'then' between steps, or just 'fit'"

const minus_one = Fraction.whole(-1)

// The table of steps in README.md.
spec fn is_step(name: Str, numbers: [Fraction], transform: Transform) -> Bool {
  match (name, numbers) {
    ("same", []) => transform.is_matrix(one, zero, zero, zero, one, zero)
    ("shift", [x, y]) => transform.is_matrix(one, zero, x, zero, one, y)
    ("scale", [both]) => transform.is_matrix(both, zero, zero, zero, both, zero)
    ("scale", [x, y]) => transform.is_matrix(x, zero, zero, zero, y, zero)
    ("shear", [x, y]) => transform.is_matrix(one, x, zero, y, one, zero)
    ("matrix", [a, b, c, d, e, f]) => transform.is_matrix(a, b, c, d, e, f)
    ("rotate", [cosine, sine]) =>
      is_on_unit_circle(cosine, sine) and transform.is_rotation(cosine, sine)
    ("rotate", [degrees]) => is_quarter_turn(degrees, transform)
    else => false
  }
}

spec fn is_quarter_turn(degrees: Fraction, transform: Transform) -> Bool {
  angle = degrees.top().floor_mod(360 * degrees.bottom())
  (angle == 0 and transform.is_rotation(one, zero))
    or (angle == 90 * degrees.bottom() and transform.is_rotation(zero, one))
    or (angle == 180 * degrees.bottom() and transform.is_rotation(minus_one, zero))
    or (angle == 270 * degrees.bottom() and transform.is_rotation(zero, minus_one))
}

fn read_step(name: Word, operands: [Word]) -> Transform {
  step_transform(name.text, operands.map(word => read_number(word.text, word.line)), name.line)
}

fn step_transform(name: Str, numbers: [Fraction], line: Int) -> Transform {
  claim if succeeds { is_step(name, numbers, result) }

  match (name, numbers) {
    ("same", []) => Transform.identity()
    ("shift", [x, y]) => Transform.shift(x, y)
    ("scale", [both]) => Transform.scale(both, both)
    ("scale", [x, y]) => Transform.scale(x, y)
    ("shear", [x, y]) => Transform.shear(x, y)
    ("matrix", [a, b, c, d, e, f]) => Transform.matrix(a, b, c, d, e, f)
    ("rotate", [degrees]) => quarter_turns(degrees) else fail inexact_rotation(
      "only a multiple of 90 degrees is exact in fractions",
      degrees_to_radians(degrees),
      line,
    )
    ("rotate", [cosine, sine]) =>
      Transform.rotation(cosine, sine) else fail off_unit_circle(cosine, sine, line)
    else => fail Problem { line, message: expected_step }
  }
}

// Returns none unless the angle is a multiple of 90 degrees.
fn quarter_turns(degrees: Fraction) -> Transform? {
  claim if result is some(turn) { is_quarter_turn(degrees, turn) }

  (cosine, sine) = match try within_one_turn(degrees).to_int() {
    0 => (1, 0)
    90 => (0, 1)
    180 => (-1, 0)
    270 => (0, -1)
    else => return none
  }

  Transform.rotation(Fraction.whole(cosine), Fraction.whole(sine))
}

// Returns the same angle, from 0 up to 360 degrees.
fn within_one_turn(degrees: Fraction) -> Fraction {
  claim result.top() == degrees.top().floor_mod(360 * degrees.bottom())
  claim result.bottom() == degrees.bottom()

  full_turn = degrees.denominator.mul_int(360)
  division = degrees.numerator.div_rem_floor(full_turn) else panic("a denominator isn't zero")
  Fraction { numerator: division.remainder, denominator: degrees.denominator }
}

fn degrees_to_radians(degrees: Fraction) -> F64 { within_one_turn(degrees).to_float().to_radians() }

// Returns none if both are zero. They're scaled first, since they may not fit in floats.
fn angle_of(cosine: Fraction, sine: Fraction) -> F64? {
  size = cosine.abs().add(sine.abs())
  (try sine.div(size)).to_float().atan2((try cosine.div(size)).to_float())
}

fn off_unit_circle(cosine: Fraction, sine: Fraction, line: Int) -> Problem {
  radians = angle_of(cosine, sine)
    else return Problem { line, message: "COS and SIN are both zero, so this step has no angle" }
  inexact_rotation("COS² + SIN² isn't exactly 1, so this would change areas", radians, line)
}

// The program never picks a rotation itself, but it suggests an exact one near the angle. Any two
// whole numbers p and q give one, whose angle is twice that of the point (p, q).
fn inexact_rotation(reason: Str, radians: F64, line: Int) -> Problem {
  p = ((radians / 2.0).cos() * 100_000.0).round().to_int() else panic("a cosine is small")
  q = ((radians / 2.0).sin() * 100_000.0).round().to_int() else panic("a sine is small")
  (cosine, sine) = (over(p * p - q * q, p * p + q * q), over(2 * p * q, p * p + q * q))
  Problem { line, message: "{reason}; within 0.001 degrees of it is 'rotate {cosine} {sine}'" }
}

fn over(numerator: Int, denominator: Int) -> Fraction {
  Fraction.whole(numerator).div(Fraction.whole(denominator)) else panic("p and q aren't both zero")
}
