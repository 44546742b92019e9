// Restates what's proved about matrices in terms of where places land, for other modules' proofs.
part of transform

spec fn vector(place: Place) -> Vector { Vector { x: place.x, y: place.y, w: place.w } }

proof fn moved_is_image(transform: Transform, place: Place) {
  claim vector(transform.moved(place)) == image(transform.model(), vector(place))
}

// It doesn't matter how a place is written.
pub proof fn moves_together(transform: Transform, p: Place, q: Place) {
  require p.is_at(q)
  claim transform.moved(p).is_at(transform.moved(q))
  claim transform.moved_back(p).is_at(transform.moved_back(q))
}

proof fn adjugate_is_undone(matrix: Matrix) {
  claim is_identity(product(adjugate(matrix, 1), matrix))
}

pub proof fn moving_back_undoes(transform: Transform, place: Place) {
  require transform.is_invertible()
  claim transform.moved_back(transform.moved(place)).is_at(place)
  claim transform.moved(transform.moved_back(place)).is_at(place)

  (there, back) = (transform.model(), adjugate(transform.model(), 1))
  moved_is_image(transform, place)
  adjugate_undoes(there, 1)
  image_of_product(there, back, vector(place))
  adjugate_is_undone(there)
  image_of_product(back, there, vector(place))
}

proof fn identity_stays(transform: Transform) {
  require transform.is_matrix(one, zero, zero, zero, one, zero)
  claim transform.moves_nothing() and transform.is_invertible()

  prove is_identity(transform.model())
}

proof fn same_matrices_move_alike(a: Transform, b: Transform) {
  require is_same(a.model(), b.model())
  claim a.agrees_with(b)
}

proof fn product_chains(whole: Transform, first: Transform, next: Transform) {
  require is_same(whole.model(), product(first.model(), next.model()))
  claim whole.is_chain_of(first, next)

  prove every place: Place { whole.moved(place).is_at(next.moved(first.moved(place))) } by {
    moved_is_image(whole, place)
    moved_is_image(next, first.moved(place))
    same_matrices_agree(whole.model(), product(first.model(), next.model()), vector(place))
    image_of_product(first.model(), next.model(), vector(place))
  }
}

proof fn determinants_multiply(first: Matrix, next: Matrix) {
  claim determinant_of(product(first, next)) == determinant_of(first) * determinant_of(next)
}

proof fn same_determinant(a: Matrix, b: Matrix) {
  require is_same(a, b)
  claim determinant_of(a) * b.w * b.w == determinant_of(b) * a.w * a.w
}

proof fn product_is_invertible(whole: Matrix, first: Matrix, next: Matrix) {
  require is_same(whole, product(first, next)), whole.w != 0
  require determinant_of(first) != 0, determinant_of(next) != 0
  claim determinant_of(whole) != 0

  determinants_multiply(first, next)
  same_determinant(whole, product(first, next))
}

proof fn inverse_is_undoing(transform: Transform, inverse: Transform) {
  require transform.is_invertible(), is_identity(product(transform.model(), inverse.model()))
  claim inverse.undoes(transform) and inverse.is_invertible()

  determinants_multiply(transform.model(), inverse.model())
  prove every place: Place { inverse.moved(place).is_at(transform.moved_back(place)) } by {
    back = transform.moved_back(place)
    again = transform.moved(back)
    moving_back_undoes(transform, place)
    moves_together(inverse, place, again)
    moved_is_image(inverse, again)
    image_of_product(transform.model(), inverse.model(), vector(back))
    identity_moves_nothing(product(transform.model(), inverse.model()), vector(back))
    is_at_carries_on(inverse.moved(place), inverse.moved(again), back)
  }
}

pub proof fn chain_runs_backward(
  whole: Transform,
  first: Transform,
  next: Transform,
  place: Place,
) {
  require first.is_invertible(), whole.is_chain_of(first, next)
  claim next.moved(place).is_at(whole.moved(first.moved_back(place)))

  back = first.moved_back(place)
  moving_back_undoes(first, place)
  moves_together(next, first.moved(back), place)
  is_at_carries_on(whole.moved(back), next.moved(first.moved(back)), next.moved(place))
}

// An inverse can be moved to the other side of the equation.
pub proof fn inverse_changes_sides(
  whole: Transform,
  inverse: Transform,
  first: Transform,
  next: Transform,
) {
  require first.is_invertible(), inverse.undoes(first), whole.is_chain_of(inverse, next)
  claim next.is_chain_of(first, whole)

  prove every place: Place { next.moved(place).is_at(whole.moved(first.moved(place))) } by {
    there = first.moved(place)
    moving_back_undoes(first, place)
    moves_together(next, inverse.moved(there), place)
    is_at_carries_on(whole.moved(there), next.moved(inverse.moved(there)), next.moved(place))
  }
}

// A transform that has an inverse never takes two places to one.
pub proof fn moves_apart(transform: Transform, p: Place, q: Place) {
  require transform.is_invertible(), transform.moved(p).is_at(transform.moved(q))
  claim p.is_at(q)

  (p_again, q_again) =
    (transform.moved_back(transform.moved(p)), transform.moved_back(transform.moved(q)))
  moves_together(transform, transform.moved(p), transform.moved(q))
  moving_back_undoes(transform, p)
  moving_back_undoes(transform, q)
  is_at_carries_on(p, p_again, q_again)
}

pub proof fn inverse_cancels(
  whole: Transform,
  first: Transform,
  inverse: Transform,
  last: Transform,
) {
  require last.is_invertible(), inverse.undoes(last), whole.is_chain_of(first, inverse)
  claim first.is_chain_of(whole, last)

  prove every place: Place { first.moved(place).is_at(last.moved(whole.moved(place))) } by {
    there = first.moved(place)
    is_at_carries_on(whole.moved(place), inverse.moved(there), last.moved_back(there))
    moving_back_undoes(last, there)
    is_at_carries_on(last.moved(whole.moved(place)), last.moved(last.moved_back(there)), there)
  }
}
