// Why solving the normal equations gives the least sum of squared misses.
//
// Once all of the places have one denominator, each axis is a problem in whole numbers. Any other
// row's sum is the solution's, plus a sum of squares, plus a term that the equations make zero.
part of fit

spec data Triple { x: Int, y: Int, w: Int }

spec fn Vector.model(self) -> Triple { Triple { x: @x.value(), y: @y.value(), w: @w.value() } }

spec fn triple(point: Point) -> Triple {
  Triple { x: point.x.value(), y: point.y.value(), w: point.denominator.value() }
}

spec fn coefficients(row: Row) -> Triple {
  Triple { x: row.x.value(), y: row.y.value(), w: row.shift.value() }
}

spec fn Triple.plus(self, other: Triple) -> Triple {
  Triple { x: @x + other.x, y: @y + other.y, w: @w + other.w }
}

spec fn Triple.times(self, factor: Int) -> Triple {
  Triple { x: @x * factor, y: @y * factor, w: @w * factor }
}

spec fn Triple.dot(self, other: Triple) -> Int { @x * other.x + @y * other.y + @w * other.w }

spec fn Triple.cross(self, other: Triple) -> Triple {
  Triple {
    x: @y * other.w - @w * other.y,
    y: @w * other.x - @x * other.w,
    w: @x * other.y - @y * other.x,
  }
}

// The left side of the normal equations, by its columns.
spec data Equations { by_x: Triple, by_y: Triple, by_w: Triple }

spec fn Equations.applied_to(self, row: Triple) -> Triple {
  @by_x.times(row.x).plus(@by_y.times(row.y)).plus(@by_w.times(row.w))
}

spec fn Equations.determinant(self) -> Int { @by_x.dot(@by_y.cross(@by_w)) }

spec fn Sums.equations(self) -> Equations {
  Equations { by_x: @by_x.model(), by_y: @by_y.model(), by_w: @by_w.model() }
}

spec fn Sums.are_solved_by(self, fit: Transform) -> Bool {
  w = fit.denominator.value()
  @equations().applied_to(coefficients(fit.new_x)) == @by_new_x.model().times(w)
    and @equations().applied_to(coefficients(fit.new_y)) == @by_new_y.model().times(w)
}

proof fn cramers_rule(left: Equations, goal: Triple, row: Triple) {
  require row.x == goal.dot(left.by_y.cross(left.by_w))
  require row.y == goal.dot(left.by_w.cross(left.by_x))
  require row.w == goal.dot(left.by_x.cross(left.by_y))
  claim left.applied_to(row) == goal.times(left.determinant())
}

// One of the five numbers that a match has, once its places have the same denominator.
spec type Weight = x | y | w | new_x | new_y

spec fn Match.weight(self, weight: Weight) -> Int {
  match weight {
    :x => @from.x.value()
    :y => @from.y.value()
    :w => @from.denominator.value()
    :new_x => @to.x.value()
    :new_y => @to.y.value()
  }
}

spec fn weighted_sum(samples: [Match], weight: Weight) -> Triple {
  last = samples.last() else return Triple { x: 0, y: 0, w: 0 }
  weighted_sum(samples[..samples.size - 1], weight)
    .plus(triple(last.from).times(last.weight(weight)))
}

spec fn equations_of(samples: [Match]) -> Equations {
  Equations {
    by_x: weighted_sum(samples, :x),
    by_y: weighted_sum(samples, :y),
    by_w: weighted_sum(samples, :w),
  }
}

spec fn Sums.are_of(self, samples: [Match]) -> Bool {
  @equations() == equations_of(samples)
    and @by_new_x.model() == weighted_sum(samples, :new_x)
    and @by_new_y.model() == weighted_sum(samples, :new_y)
}

// The miss along one axis of the row `row / w`, times `w` and the places' denominator.
spec fn Match.miss(self, axis: Weight, row: Triple, w: Int) -> Int {
  row.dot(triple(@from)) - w * @weight(axis)
}

spec fn axis_misses(samples: [Match], axis: Weight, row: Triple, w: Int) -> Int {
  last = samples.last() else return 0
  axis_misses(samples[..samples.size - 1], axis, row, w)
    + last.miss(axis, row, w) * last.miss(axis, row, w)
}

// The sum of the places, each times the row's miss there.
spec fn weighted_misses(samples: [Match], axis: Weight, row: Triple, w: Int) -> Triple {
  last = samples.last() else return Triple { x: 0, y: 0, w: 0 }
  weighted_misses(samples[..samples.size - 1], axis, row, w)
    .plus(triple(last.from).times(last.miss(axis, row, w)))
}

// That's the difference between the two sides of the normal equations.
proof fn misses_are_remainder(samples: [Match], axis: Weight, row: Triple, w: Int) {
  claim weighted_misses(samples, axis, row, w).plus(weighted_sum(samples, axis).times(w))
    == equations_of(samples).applied_to(row)

  if samples.last() is some(last) {
    (rest, place) = (samples[..samples.size - 1], triple(last.from))
    misses_are_remainder(rest, axis, row, w)
    prove equations_of(samples) == equations_of(rest).with_place(place)
    remainder_grows(
      equations_of(rest),
      weighted_sum(rest, axis),
      weighted_misses(rest, axis, row, w),
      place,
      last.weight(axis),
      row,
      w,
    )
  }
}

spec fn Equations.with_place(self, place: Triple) -> Equations {
  Equations {
    by_x: @by_x.plus(place.times(place.x)),
    by_y: @by_y.plus(place.times(place.y)),
    by_w: @by_w.plus(place.times(place.w)),
  }
}

proof fn remainder_grows(
  left: Equations,
  right: Triple,
  remainder: Triple,
  place: Triple,
  goal: Int,
  row: Triple,
  w: Int,
) {
  require remainder.plus(right.times(w)) == left.applied_to(row)
  claim remainder
      .plus(place.times(row.dot(place) - w * goal))
      .plus(right.plus(place.times(goal)).times(w))
    == left.with_place(place).applied_to(row)
}

proof fn square_of_sum(whole: Int, w: Int, miss: Int, other_w: Int, extra: Int) {
  require whole * w == miss * other_w + extra
  claim (whole * whole) * (w * w)
    >= (miss * miss) * (other_w * other_w) + 2 * other_w * (miss * extra)

  prove (whole * whole) * (w * w)
    == (miss * miss) * (other_w * other_w) + 2 * other_w * (miss * extra) + extra * extra
}

proof fn other_row_adds_squares(
  samples: [Match],
  axis: Weight,
  row: Triple,
  w: Int,
  other: Triple,
  other_w: Int,
  change: Triple,
) {
  require change == other.times(w).plus(row.times(-other_w))
  claim axis_misses(samples, axis, other, other_w) * (w * w)
    >= axis_misses(samples, axis, row, w) * (other_w * other_w)
      + 2 * other_w * change.dot(weighted_misses(samples, axis, row, w))

  if samples.last() is some(last) {
    other_row_adds_squares(samples[..samples.size - 1], axis, row, w, other, other_w, change)
    square_of_sum(
      last.miss(axis, other, other_w),
      w,
      last.miss(axis, row, w),
      other_w,
      change.dot(triple(last.from)),
    )
  }
}

proof fn row_is_best(
  samples: [Match],
  axis: Weight,
  row: Triple,
  w: Int,
  other: Triple,
  other_w: Int,
) {
  require equations_of(samples).applied_to(row) == weighted_sum(samples, axis).times(w)
  claim axis_misses(samples, axis, other, other_w) * (w * w)
    >= axis_misses(samples, axis, row, w) * (other_w * other_w)

  change = other.times(w).plus(row.times(-other_w))
  misses_are_remainder(samples, axis, row, w)

  // The row solves the equations, so its misses cancel out, whichever way it's changed.
  prove weighted_misses(samples, axis, row, w) == Triple { x: 0, y: 0, w: 0 }
  other_row_adds_squares(samples, axis, row, w, other, other_w, change)
}

spec fn Match.is_rewritten_as(self, sample: Match, denominator: Int) -> Bool {
  @from.place().is_at(sample.from.place())
    and @to.place().is_at(sample.to.place())
    and sample.from.denominator.value() == denominator
    and sample.to.denominator.value() == denominator
}

spec fn are_rewritten(matches: [Match], samples: [Match], denominator: Int) -> Bool {
  samples.size == matches.size
    and every at, each in matches { each.is_rewritten_as(samples[at], denominator) }
}

spec fn whole_misses(transform: Transform, samples: [Match]) -> Int {
  w = transform.denominator.value()
  axis_misses(samples, :new_x, coefficients(transform.new_x), w)
    + axis_misses(samples, :new_y, coefficients(transform.new_y), w)
}

// What a squared miss is multiplied by to make it whole.
spec fn scale_of(transform: Transform, denominator: Int) -> Int {
  (transform.denominator.value() * transform.denominator.value()) * (denominator * denominator)
}

proof fn one_miss_is_scaled(
  transform: Transform,
  given: Match,
  sample: Match,
  denominator: Int,
  across: Int,
  down: Int,
) {
  require given.is_rewritten_as(sample, denominator)
  require across
    == sample.miss(:new_x, coefficients(transform.new_x), transform.denominator.value())
  require down == sample.miss(:new_y, coefficients(transform.new_y), transform.denominator.value())
  claim {
    miss = transform.moved(given.from.place()).squared_distance(given.to.place())
    miss.top * scale_of(transform, denominator) == (across * across + down * down) * miss.bottom
  }

  (landing, same_landing) =
    (transform.moved(given.from.place()), transform.moved(sample.from.place()))
  moves_together(transform, given.from.place(), sample.from.place())
  w = transform.denominator.value()
  goal = Place { x: w * sample.to.x.value(), y: w * sample.to.y.value(), w: w * denominator }
  distance_over(landing, given.to.place(), same_landing, goal, across, down, w * denominator)
}

proof fn scaled_ratios_add(a: Ratio, b: Ratio, scale: Int, whole_a: Int, whole_b: Int) {
  require a.top * scale == whole_a * a.bottom, b.top * scale == whole_b * b.bottom
  claim a.plus(b).top * scale == (whole_a + whole_b) * a.plus(b).bottom
}

proof fn misses_are_scaled(
  transform: Transform,
  matches: [Match],
  samples: [Match],
  denominator: Int,
) {
  require are_rewritten(matches, samples, denominator)
  claim squared_misses(transform, matches).top * scale_of(transform, denominator)
    == whole_misses(transform, samples) * squared_misses(transform, matches).bottom

  if matches.size > 0 {
    (last, w) = (matches.size - 1, transform.denominator.value())
    across = samples[last].miss(:new_x, coefficients(transform.new_x), w)
    down = samples[last].miss(:new_y, coefficients(transform.new_y), w)
    misses_are_scaled(transform, matches[..last], samples[..last], denominator)
    one_miss_is_scaled(transform, matches[last], samples[last], denominator, across, down)
    prove whole_misses(transform, samples)
      == whole_misses(transform, samples[..last]) + (across * across + down * down)
    scaled_ratios_add(
      squared_misses(transform, matches[..last]),
      transform.moved(matches[last].from.place()).squared_distance(matches[last].to.place()),
      scale_of(transform, denominator),
      whole_misses(transform, samples[..last]),
      across * across + down * down,
    )
  }
}

proof fn solution_is_best(
  fit: Transform,
  sums: Sums,
  matches: [Match],
  samples: [Match],
  denominator: Int,
) {
  require are_rewritten(matches, samples, denominator),
    sums.are_of(samples),
    sums.are_solved_by(fit)
  claim is_best_fit(fit, matches)

  if matches.size > 0 {
    prove denominator > 0 by { prove matches[0].is_rewritten_as(samples[0], denominator) }
    prove every other: Transform {
      not squared_misses(other, matches).is_below(squared_misses(fit, matches))
    } by {
      (w, other_w) = (fit.denominator.value(), other.denominator.value())
      row_is_best(samples, :new_x, coefficients(fit.new_x), w, coefficients(other.new_x), other_w)
      row_is_best(samples, :new_y, coefficients(fit.new_y), w, coefficients(other.new_y), other_w)
      prove whole_misses(other, samples) * (w * w)
        >= whole_misses(fit, samples) * (other_w * other_w)
      misses_are_scaled(fit, matches, samples, denominator)
      misses_are_scaled(other, matches, samples, denominator)
      least = Ratio { top: whole_misses(fit, samples), bottom: scale_of(fit, denominator) }
      rival = Ratio { top: whole_misses(other, samples), bottom: scale_of(other, denominator) }
      prove not rival.is_below(least)
      order_is_kept(squared_misses(other, matches), squared_misses(fit, matches), rival, least)
    }
  }
}
