import ./samples { number }

data Small { numerator: i8, denominator: u8 } where denominator != 0

fn Small.exact(self) -> Fraction { number("{@numerator}/{@denominator}") }

fn matrix_of(parts: [Small; 6]) -> Transform {
  exact = parts.map(part => part.exact())
  Transform.matrix(exact[0], exact[1], exact[2], exact[3], exact[4], exact[5])
}

fn moved(transform: Transform) -> Text { "{transform.apply(Point.whole(10, 20))}" }

test "shifts, scales, shears and rotates" {
  expect moved(Transform.identity()) == "10,20"
  expect moved(Transform.shift(number("0.5"), number("-1"))) == "21/2,19"
  expect moved(Transform.scale(number("1/3"), number("-2"))) == "10/3,-40"
  expect moved(Transform.shear(number("1/2"), number("3"))) == "20,50"
  expect Transform.rotation(number("3/5"), number("4/5")).map(turn => moved(turn)) == "-10,20"
}

test "a rounded cosine and sine aren't a rotation" {
  expect Transform.rotation(number("0.7071"), number("0.7071")) is none
}

test "a matrix is given row by row" (parts: [Small; 6], x: Small, y: Small) {
  row = [0, 3].map(at => {
    parts[at].exact()
      .mul(x.exact())
      .add(parts[at + 1].exact().mul(y.exact()))
      .add(parts[at + 2].exact())
  })

  expect matrix_of(parts).apply(Point(x.exact(), y.exact())).equals(Point(row[0], row[1]))
}

test "steps apply in the order that they're chained" {
  (double, right) = (Transform.scale(number("2"), number("2")), Transform.shift(one, zero))
  expect moved(double.then(right)) == "21,40"
  expect moved(right.then(double)) == "22,40"
  expect double.then(right).disputed_point(right.then(double)) is not none
}

test "a long chain, there and back, ends exactly where it began" (chain: List<[Small; 6]>) {
  steps = chain.map(parts => matrix_of(parts)).filter(step => not step.is_singular())
  var whole = Transform.identity()
  for step in steps { whole = whole.then(step) }
  for step in reverse steps { whole = whole.then(step.inverse()) }
  expect whole == Transform.identity()
}
