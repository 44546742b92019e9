import random
import ./fraction { Fraction }
import ./samples { number, points }
import ./transform { one, zero }

fn matched(from: Str, to: Str) -> List<Match> {
  goals = points(to)
  List.filled_by(goals.size, at => Match { from: points(from)[at], to: goals[at], line: at })
}

fn landings(matches: [Match]) -> Text {
  fit = best_fit(matches) else return "none"
  matches.map(each => "{fit.apply(each.from)}").join(" ")
}

test "three landmarks fit perfectly, however they're written" {
  expect landings(matched("0,0 0.5,1/3 -2/7,9", "1/3,5 7,-1/4 0,0")) == "1/3,5 7,-1/4 0,0"
}

test "a fourth landmark's miss is shared among them all" {
  expect landings(matched("0,0 100,0 100,100 0,100", "10,20 210,20 212,220 10,220"))
    == "19/2,20 421/2,20 423/2,220 21/2,220"
}

// Half of the numbers are 0 or 1, so that places often repeat or fall in a line.
fn random_number(edit rng: random.Rng) -> Fraction {
  if rng.below(2) == 0 { return Fraction.whole(rng.below(2)) }
  number("{rng.below(2001) - 1000}/{[1, 1, 3, 10, 100, 977][rng.below(6)]}")
}

fn random_matches(edit rng: random.Rng) -> List<Match> {
  List.filled_by(rng.below(8), line => Match {
    from: Point(random_number(edit rng), random_number(edit rng)),
    to: Point(random_number(edit rng), random_number(edit rng)),
    line,
  })
}

// The sum of squared misses, if the nudge is added to each of the transform's landings.
fn squared_misses(matches: [Match], fit: Transform, nudge: Transform) -> Fraction {
  var sum = zero
  for each in matches {
    (landing, extra) = (fit.apply(each.from), nudge.apply(each.from))
    across = landing.exact_x().add(extra.exact_x()).sub(each.to.exact_x())
    down = landing.exact_y().add(extra.exact_y()).sub(each.to.exact_y())
    sum = sum.add(across.mul(across)).add(down.mul(down)).reduced()
  }

  sum
}

test "the smallest change to any coefficient makes a fit worse" (seed: u64) {
  var rng = random.new(seed)
  matches = random_matches(edit rng)
  fit = best_fit(matches) else return
  least = squared_misses(matches, fit, Transform.scale(zero, zero))
  for size in [one, number("1/1000000000000000000000000000000")] {
    for amount in [size, size.neg()] {
      for changed in 0..6 {
        by = List.filled_by(6, at => if at == changed { amount } else { zero })
        nudge = Transform.matrix(by[0], by[1], by[2], by[3], by[4], by[5])
        expect least.is_below(squared_misses(matches, fit, nudge))
      }
    }
  }
}

test "the order of the landmarks makes no difference" (seed: u64) {
  var rng = random.new(seed)
  var matches = random_matches(edit rng)
  first = best_fit(matches)
  rng.shuffle(edit matches)
  expect best_fit(matches) == first
}

test "there's a fit just if three of the first layer's places aren't in a line" (seed: u64) {
  var rng = random.new(seed)
  matches = random_matches(edit rng)
  has_triangle =
    matches.any(a => matches.any(b => matches.any(c => turn(a.from, b.from, c.from) != 0)))
  expect (best_fit(matches) is not none) == has_triangle
}
