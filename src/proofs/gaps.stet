// Why a gap is the same by any calibrated chains.
part of gaps

proof fn gap_is_kept(survey: Survey, gap: Gap, p: Place, q: Place, same_p: Place, same_q: Place) {
  require gap.is_between(survey, p, q), p.is_at(same_p), q.is_at(same_q)
  claim gap.is_between(survey, same_p, same_q)

  length = survey.reference.pixel_length.exact()
  (pixels, same_pixels) = (p.squared_distance(q), same_p.squared_distance(same_q))
  distance_is_kept(p, q, same_p, same_q)
  product_is_kept(pixels, same_pixels, length.times(length))
}

proof fn any_chains_give_gap(
  survey: Survey,
  gap: Gap,
  first: Sighting,
  second: Sighting,
  from_first: Transform,
  from_second: Transform,
) {
  require has_calibrated_chain(survey, first.layer),
    follows_every_chain(survey, from_first, first.layer)
  require has_calibrated_chain(survey, second.layer),
    follows_every_chain(survey, from_second, second.layer)
  require gap.is_between(
    survey,
    from_first.moved(first.point.place()),
    from_second.moved(second.point.place()),
  )
  claim gap.is_of(survey, first, second)

  (p, q) = (first.point.place(), second.point.place())
  prove every a: Chain {
    every b: Chain {
      if is_calibrated_chain(survey, first.layer, a)
          and is_calibrated_chain(survey, second.layer, b) {
        gap.is_between(survey, a.landing(survey, p), b.landing(survey, q))
      }
    }
  } by {
    gap_is_kept(
      survey,
      gap,
      from_first.moved(p),
      from_second.moved(q),
      a.landing(survey, p),
      b.landing(survey, q),
    )
  }
}
