// Affine transforms with exact coefficients.
import big { Integer }
import ./fraction { Fraction, cancel, divide_exactly, ratios_chain }
import ./point { Place, Point, coincide, is_at_both_ways, is_at_carries_on }

part proofs/transform, proofs/places

// One row of a transform, which gives one coordinate as `x * point.x + y * point.y + shift`.
pub data Row { x: Integer, y: Integer, shift: Integer }

// Six fractions over one denominator. A transform may be singular, and then has no inverse.
pub data Transform { new_x: Row, new_y: Row, denominator: Integer }
  where not denominator.negative and not denominator.is_zero()

// Where the transform takes a place.
pub spec fn Transform.moved(self, place: Place) -> Place {
  opaque
  Place {
    x: @new_x.x.value() * place.x + @new_x.y.value() * place.y + @new_x.shift.value() * place.w,
    y: @new_y.x.value() * place.x + @new_y.y.value() * place.y + @new_y.shift.value() * place.w,
    w: @denominator.value() * place.w,
  }
}

// The place that the transform takes to this one, as `moving_back_undoes` proves.
pub spec fn Transform.moved_back(self, place: Place) -> Place {
  opaque
  if not @is_invertible() { return place }
  back = image(adjugate(@model(), 1), Vector { x: place.x, y: place.y, w: place.w })
  Place { x: back.x, y: back.y, w: back.w }
}

pub spec fn Transform.is_invertible(self) -> Bool { determinant_of(@model()) != 0 }

pub spec fn Transform.moves_nothing(self) -> Bool {
  opaque
  every place: Place { @moved(place).is_at(place) }
}

pub spec fn Transform.undoes(self, other: Transform) -> Bool {
  opaque
  every place: Place { @moved(place).is_at(other.moved_back(place)) }
}

pub spec fn Transform.agrees_with(self, other: Transform) -> Bool {
  opaque
  every place: Place { @moved(place).is_at(other.moved(place)) }
}

// Whether it takes every place where `first` and then `next` do.
pub spec fn Transform.is_chain_of(self, first: Transform, next: Transform) -> Bool {
  opaque
  every place: Place { @moved(place).is_at(next.moved(first.moved(place))) }
}

// Whether it takes (x, y) to (a x + b y + c, d x + e y + f).
pub spec fn Transform.is_matrix(
  self,
  a: Fraction,
  b: Fraction,
  c: Fraction,
  d: Fraction,
  e: Fraction,
  f: Fraction,
) -> Bool {
  @new_x.holds(@denominator.value(), a, b, c) and @new_y.holds(@denominator.value(), d, e, f)
}

spec fn Row.holds(self, denominator: Int, x: Fraction, y: Fraction, shift: Fraction) -> Bool {
  x.is_ratio(@x.value(), denominator)
    and y.is_ratio(@y.value(), denominator)
    and shift.is_ratio(@shift.value(), denominator)
}

fn Row.at(self, x: Integer, y: Integer, denominator: Integer) -> Integer {
  @x.mul(x).add(@y.mul(y)).add(@shift.mul(denominator))
}

fn Row.times(self, factor: Integer) -> Row {
  Row { x: @x.mul(factor), y: @y.mul(factor), shift: @shift.mul(factor) }
}

fn Row.divided_by(self, divisor: Integer) -> Row {
  Row {
    x: divide_exactly(@x, divisor),
    y: divide_exactly(@y, divisor),
    shift: divide_exactly(@shift, divisor),
  }
}

// Returns the row that applies `first`, and then this row.
fn Row.after(self, first: Transform) -> Row {
  no_shift = Integer.from_int(0)
  Row {
    x: @at(first.new_x.x, first.new_y.x, no_shift),
    y: @at(first.new_x.y, first.new_y.y, no_shift),
    shift: @at(first.new_x.shift, first.new_y.shift, first.denominator),
  }
}

// Returns the row's three coefficients over one denominator, and that denominator.
fn common_row(x: Fraction, y: Fraction, shift: Fraction) -> (Row, Integer) {
  claim result.0.holds(result.1.value(), x, y, shift)

  row = Row {
    x: x.numerator.mul(y.denominator).mul(shift.denominator),
    y: y.numerator.mul(x.denominator).mul(shift.denominator),
    shift: shift.numerator.mul(x.denominator).mul(y.denominator),
  }

  (row, x.denominator.mul(y.denominator).mul(shift.denominator))
}

// The transform that takes (x, y) to (a x + b y + c, d x + e y + f).
pub fn Transform.matrix(
  a: Fraction,
  b: Fraction,
  c: Fraction,
  d: Fraction,
  e: Fraction,
  f: Fraction,
) -> Transform {
  claim result.is_matrix(a, b, c, d, e, f)

  (new_x, x_denominator) = common_row(a, b, c)
  (new_y, y_denominator) = common_row(d, e, f)
  unreduced = Transform {
    new_x: new_x.times(y_denominator),
    new_y: new_y.times(x_denominator),
    denominator: x_denominator.mul(y_denominator),
  }

  lowest = unreduced.reduced()
  proof same_coefficients(unreduced, lowest, a, b, c, d, e, f)
  lowest
}

pub const zero = Fraction.whole(0)
pub const one = Fraction.whole(1)

pub fn Transform.identity() -> Transform {
  claim result.is_matrix(one, zero, zero, zero, one, zero)
  claim result.moves_nothing() and result.is_invertible() by { identity_stays(result) }

  Transform.scale(one, one)
}

pub fn Transform.shift(x: Fraction, y: Fraction) -> Transform {
  Transform.matrix(one, zero, x, zero, one, y)
}

pub fn Transform.scale(x: Fraction, y: Fraction) -> Transform {
  Transform.matrix(x, zero, zero, zero, y, zero)
}

pub fn Transform.shear(x: Fraction, y: Fraction) -> Transform {
  Transform.matrix(one, x, zero, y, one, zero)
}

pub spec fn is_on_unit_circle(cosine: Fraction, sine: Fraction) -> Bool {
  (x, y) = (cosine.top() * sine.bottom(), sine.top() * cosine.bottom())
  radius = cosine.bottom() * sine.bottom()
  x * x + y * y == radius * radius
}

// Whether it takes (x, y) to (cosine x - sine y, sine x + cosine y).
pub spec fn Transform.is_rotation(self, cosine: Fraction, sine: Fraction) -> Bool {
  cosine.is_ratio(@new_x.x.value(), @denominator.value())
    and sine.is_ratio(-@new_x.y.value(), @denominator.value())
    and @new_x.shift.value() == 0
    and @new_y.holds(@denominator.value(), sine, cosine, zero)
}

// Turns about the origin, from the x axis toward the y axis. Returns none unless the squares of the
// cosine and the sine add up to exactly 1, since anything else would change areas.
pub fn Transform.rotation(cosine: Fraction, sine: Fraction) -> Transform? {
  claim (result is not none) == is_on_unit_circle(cosine, sine)
  claim if result is some(turn) { turn.is_rotation(cosine, sine) }

  (across, down) = (cosine.mul(cosine), sine.mul(sine))
  total = across.add(down)
  proof squares_add_up(cosine, sine, across, down, total)
  if not total.equals(one) { return none }
  Transform.matrix(cosine, sine.neg(), zero, sine, cosine, zero)
}

pub fn Transform.apply(self, point: Point) -> Point {
  claim coordinates(result) == image(@model(), coordinates(point))
  claim result.place() == @moved(point.place())

  Point {
    x: @new_x.at(point.x, point.y, point.denominator),
    y: @new_y.at(point.x, point.y, point.denominator),
    denominator: @denominator.mul(point.denominator),
  }
}

// Cancels the common factor, without which the numbers would grow with every link of a chain.
fn Transform.reduced(self) -> Transform {
  claim is_same(result.model(), @model())

  var factor = copy @denominator.magnitude
  for row in [@new_x, @new_y] {
    factor = factor.gcd(row.x.magnitude).gcd(row.y.magnitude).gcd(row.shift.magnitude)
  }

  common = factor.to_integer()
  Transform {
    new_x: @new_x.divided_by(common),
    new_y: @new_y.divided_by(common),
    denominator: divide_exactly(@denominator, common),
  }
}

// Returns the transform that applies this one, and then `next`.
pub fn Transform.then(self, next: Transform) -> Transform {
  claim is_same(result.model(), product(@model(), next.model()))
  claim result.is_chain_of(self, next) by { product_chains(result, self, next) }
  claim if @is_invertible() and next.is_invertible() { result.is_invertible() } by {
    product_is_invertible(result.model(), @model(), next.model())
  }

  unreduced = Transform {
    new_x: next.new_x.after(self),
    new_y: next.new_y.after(self),
    denominator: @denominator.mul(next.denominator),
  }

  prove unreduced.model() == product(@model(), next.model())
  unreduced.reduced()
}

// Where the steps take a place, one after another from the first.
pub spec fn moved_in_turn(steps: [Transform], place: Place) -> Place {
  last = steps.last() else return place
  last.moved(moved_in_turn(steps[..steps.size - 1], place))
}

pub fn Transform.in_turn(steps: [Transform]) -> Transform {
  claim every place: Place { result.moved(place).is_at(moved_in_turn(steps, place)) }

  var whole = Transform.identity()
  for done, step in steps {
    // The steps so far have been chained without loss.
    invariant every place: Place {
      whole.moved(place).is_at(moved_in_turn(steps[..done], place))
    }

    longer = whole.then(step)
    prove every place: Place {
      longer.moved(place).is_at(step.moved(moved_in_turn(steps[..done], place)))
    } by {
      moves_together(step, whole.moved(place), moved_in_turn(steps[..done], place))
      is_at_carries_on(
        longer.moved(place),
        step.moved(whole.moved(place)),
        step.moved(moved_in_turn(steps[..done], place)),
      )
    }

    whole = longer
  }

  whole
}

// The determinant, times the square of the denominator.
fn Transform.determinant(self) -> Integer { @new_x.x.mul(@new_y.y).sub(@new_x.y.mul(@new_y.x)) }

// Whether it flattens the plane onto a line or a point.
pub fn Transform.is_singular(self) -> Bool {
  claim result == not @is_invertible()

  @determinant().is_zero()
}

pub fn Transform.inverse(self) -> Transform {
  require not @is_singular()
  claim is_identity(product(@model(), result.model()))
  claim result.undoes(self) and result.is_invertible() by { inverse_is_undoing(self, result) }

  determinant = @determinant()
  new_x = Row {
    x: @new_y.y.mul(@denominator),
    y: @new_x.y.neg().mul(@denominator),
    shift: @new_x.y.mul(@new_y.shift).sub(@new_y.y.mul(@new_x.shift)),
  }

  new_y = Row {
    x: @new_y.x.neg().mul(@denominator),
    y: @new_x.x.mul(@denominator),
    shift: @new_y.x.mul(@new_x.shift).sub(@new_x.x.mul(@new_y.shift)),
  }

  // The denominator has to be positive.
  sign = Integer.from_int(determinant.sign())
  inverse = Transform {
    new_x: new_x.times(sign),
    new_y: new_y.times(sign),
    denominator: determinant.mul(sign),
  }

  prove inverse.model() == adjugate(@model(), sign.value())
  proof adjugate_undoes(@model(), sign.value())
  inverse
}

// Returns a point that the two transforms take to different places, or none if there isn't one.
pub fn Transform.disputed_point(self, other: Transform) -> Point? {
  claim if result is some(point) { not coincide(@apply(point), other.apply(point)) }
  claim if result is none { is_same(@model(), other.model()) }
  claim if result is none { @agrees_with(other) } by { same_matrices_move_alike(self, other) }

  // Three points that aren't in a line settle an affine transform.
  (origin, across, down) = (Point.whole(0, 0), Point.whole(1, 0), Point.whole(0, 1))
  if not @apply(origin).equals(other.apply(origin)) { return origin }
  if not @apply(across).equals(other.apply(across)) { return across }
  if not @apply(down).equals(other.apply(down)) { return down }
  proof three_points_settle(
    @model(),
    other.model(),
    coordinates(origin),
    coordinates(across),
    coordinates(down),
  )
  none
}
