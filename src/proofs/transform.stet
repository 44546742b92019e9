// What's proved about chaining, undoing and comparing transforms.
part of transform

// Chaining loses nothing: a point lands just where the two transforms would take it, one at a time.
pub proof fn chaining_is_exact(first: Transform, next: Transform, point: Point) {
  claim if first.then(next) returns chained {
    coincide(chained.apply(point), next.apply(first.apply(point)))
  }

  if first.then(next) returns chained {
    same_matrices_agree(chained.model(), product(first.model(), next.model()), coordinates(point))
    image_of_product(first.model(), next.model(), coordinates(point))
  }
}

// A registration can be followed backward, and every point then returns to where it came from.
pub proof fn inverse_undoes(transform: Transform, point: Point) {
  require not transform.is_singular()
  claim coincide(transform.inverse().apply(transform.apply(point)), point) by {
    image_of_product(transform.model(), transform.inverse().model(), coordinates(point))
    identity_moves_nothing(
      product(transform.model(), transform.inverse().model()),
      coordinates(point),
    )
  }
}

// If no disputed point is found, there's none anywhere on the image.
pub proof fn no_dispute_is_missed(a: Transform, b: Transform, point: Point) {
  require a.disputed_point(b) is none
  claim coincide(a.apply(point), b.apply(point))

  same_matrices_agree(a.model(), b.model(), coordinates(point))
}

// A rotation that's accepted changes no area, since its determinant is exactly 1.
pub proof fn rotation_keeps_areas(turn: Transform, cosine: Fraction, sine: Fraction) {
  require is_on_unit_circle(cosine, sine), turn.is_rotation(cosine, sine)
  claim determinant_of(turn.model()) == turn.denominator.value() * turn.denominator.value()

  (matrix, c, s) = (turn.model(), cosine.bottom(), sine.bottom())
  prove matrix.middle.y == matrix.top.x by { cancel(matrix.middle.y, matrix.top.x, c) }
  prove matrix.middle.x == -matrix.top.y by { cancel(matrix.middle.x, -matrix.top.y, s) }
  unit_circle_scales(cosine.top(), c, sine.top(), s, matrix.top.x, matrix.middle.x, matrix.w)
}

// In the model, a point is (x / w, y / w), and a transform is a matrix of whole numbers.
spec data Vector { x: Int, y: Int, w: Int }
spec data Matrix { top: Vector, middle: Vector, w: Int }

spec fn coordinates(point: Point) -> Vector {
  Vector { x: point.x.value(), y: point.y.value(), w: point.denominator.value() }
}

spec fn Row.model(self) -> Vector { Vector { x: @x.value(), y: @y.value(), w: @shift.value() } }

spec fn Transform.model(self) -> Matrix {
  Matrix { top: @new_x.model(), middle: @new_y.model(), w: @denominator.value() }
}

spec fn dot(a: Vector, b: Vector) -> Int { a.x * b.x + a.y * b.y + a.w * b.w }

spec fn image(matrix: Matrix, point: Vector) -> Vector {
  Vector { x: dot(matrix.top, point), y: dot(matrix.middle, point), w: matrix.w * point.w }
}

spec fn determinant_of(matrix: Matrix) -> Int {
  matrix.top.x * matrix.middle.y - matrix.top.y * matrix.middle.x
}

spec fn row_product(first: Matrix, row: Vector) -> Vector {
  Vector {
    x: row.x * first.top.x + row.y * first.middle.x,
    y: row.x * first.top.y + row.y * first.middle.y,
    w: row.x * first.top.w + row.y * first.middle.w + row.w * first.w,
  }
}

spec fn product(first: Matrix, next: Matrix) -> Matrix {
  Matrix {
    top: row_product(first, next.top),
    middle: row_product(first, next.middle),
    w: first.w * next.w,
  }
}

spec fn is_same_row(a: Vector, a_w: Int, b: Vector, b_w: Int) -> Bool {
  a.x * b_w == b.x * a_w and a.y * b_w == b.y * a_w and a.w * b_w == b.w * a_w
}

// Whether the two have the same six fractions.
spec fn is_same(a: Matrix, b: Matrix) -> Bool {
  is_same_row(a.top, a.w, b.top, b.w) and is_same_row(a.middle, a.w, b.middle, b.w)
}

spec fn is_identity(matrix: Matrix) -> Bool {
  matrix.top == Vector { x: matrix.w, y: 0, w: 0 }
    and matrix.middle == Vector { x: 0, y: matrix.w, w: 0 }
}

spec fn is_same_place(p: Vector, q: Vector) -> Bool {
  p.x * q.w == q.x * p.w and p.y * q.w == q.y * p.w
}

// The inverse's coefficients, each multiplied by the factor.
spec fn adjugate(matrix: Matrix, factor: Int) -> Matrix {
  (top, middle, w) = (matrix.top, matrix.middle, matrix.w)
  Matrix {
    top: Vector {
      x: middle.y * w * factor,
      y: -top.y * w * factor,
      w: (top.y * middle.w - middle.y * top.w) * factor,
    },
    middle: Vector {
      x: -middle.x * w * factor,
      y: top.x * w * factor,
      w: (middle.x * top.w - top.x * middle.w) * factor,
    },
    w: (top.x * middle.y - top.y * middle.x) * factor,
  }
}

proof fn adjugate_undoes(matrix: Matrix, factor: Int) {
  claim is_identity(product(matrix, adjugate(matrix, factor)))
}

proof fn image_of_product(first: Matrix, next: Matrix, point: Vector) {
  claim image(product(first, next), point) == image(next, image(first, point))
}

proof fn identity_moves_nothing(matrix: Matrix, point: Vector) {
  require is_identity(matrix)
  claim is_same_place(image(matrix, point), point)
}

proof fn three_points_settle(a: Matrix, b: Matrix, origin: Vector, across: Vector, down: Vector) {
  require origin == Vector { x: 0, y: 0, w: 1 }, is_same_place(image(a, origin), image(b, origin))
  require across == Vector { x: 1, y: 0, w: 1 }, is_same_place(image(a, across), image(b, across))
  require down == Vector { x: 0, y: 1, w: 1 }, is_same_place(image(a, down), image(b, down))
  claim is_same(a, b)
}

proof fn same_matrices_agree(a: Matrix, b: Matrix, point: Vector) {
  require is_same(a, b)
  claim is_same_place(image(a, point), image(b, point))
}

proof fn same_coefficients(
  given: Transform,
  other: Transform,
  a: Fraction,
  b: Fraction,
  c: Fraction,
  d: Fraction,
  e: Fraction,
  f: Fraction,
) {
  require given.is_matrix(a, b, c, d, e, f), is_same(other.model(), given.model())
  claim other.is_matrix(a, b, c, d, e, f)

  (p, q) = (given.model(), other.model())
  ratios_chain(a.top(), a.bottom(), p.top.x, p.w, q.top.x, q.w)
  ratios_chain(b.top(), b.bottom(), p.top.y, p.w, q.top.y, q.w)
  ratios_chain(c.top(), c.bottom(), p.top.w, p.w, q.top.w, q.w)
  ratios_chain(d.top(), d.bottom(), p.middle.x, p.w, q.middle.x, q.w)
  ratios_chain(e.top(), e.bottom(), p.middle.y, p.w, q.middle.y, q.w)
  ratios_chain(f.top(), f.bottom(), p.middle.w, p.w, q.middle.w, q.w)
}

proof fn squares_add_up(
  cosine: Fraction,
  sine: Fraction,
  across: Fraction,
  down: Fraction,
  total: Fraction,
) {
  require across.is_ratio(cosine.top() * cosine.top(), cosine.bottom() * cosine.bottom())
  require down.is_ratio(sine.top() * sine.top(), sine.bottom() * sine.bottom())
  require total.is_ratio(
    across.top() * down.bottom() + down.top() * across.bottom(),
    across.bottom() * down.bottom(),
  )
  claim (total.top() == total.bottom()) == is_on_unit_circle(cosine, sine)

  (x, y) = (cosine.top() * sine.bottom(), sine.top() * cosine.bottom())
  radius = cosine.bottom() * sine.bottom()
  (sum, sum_w) =
    (across.top() * down.bottom() + down.top() * across.bottom(), across.bottom() * down.bottom())
  ratios_chain(total.top(), total.bottom(), sum, sum_w, x * x + y * y, radius * radius)
  if total.top() == total.bottom() { cancel(x * x + y * y, radius * radius, total.bottom()) }
  if is_on_unit_circle(cosine, sine) { cancel(total.top(), total.bottom(), radius * radius) }
}

// If (a / a_w, b / b_w) is on the unit circle, and is (x / w, y / w), then so is that.
proof fn unit_circle_scales(a: Int, a_w: Int, b: Int, b_w: Int, x: Int, y: Int, w: Int) {
  require a_w != 0, b_w != 0, a * w == x * a_w, b * w == y * b_w
  require (a * b_w) * (a * b_w) + (b * a_w) * (b * a_w) == (a_w * b_w) * (a_w * b_w)
  claim x * x + y * y == w * w

  cancel(x * x + y * y, w * w, (a_w * b_w) * (a_w * b_w))
}
