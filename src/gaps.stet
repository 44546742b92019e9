// Carries each landmark to the reference from its layers, and finds how far apart it lands.
import ./chain { Chain }
import ./fraction { Fraction, order_is_kept, product_is_kept, ratios_chain }
import ./placement {
  Placement, Refusal, follows_every_chain, has_calibrated_chain, is_calibrated_chain,
}
import ./point { Place, distance_is_kept, squared_distance }
import ./survey { Landmark, Sighting, Survey }
import ./transform { Transform }

part proofs/gaps

// A gap is seldom a fraction, so it's kept and compared as its square, in the survey's unit.
pub data Gap { square: Fraction, is_too_wide: Bool }

// Two of a landmark's places. There's no gap if either one's layer can't be aligned.
pub data Pair { landmark: Size, first: Sighting, second: Sighting, gap: Gap? }

pub fn Pair.has_failed(self) -> Bool { @gap is some(gap) and gap.is_too_wide }

// Whether it's the gap between these two places on the reference, and is judged exactly.
spec fn Gap.is_between(self, survey: Survey, p: Place, q: Place) -> Bool {
  opaque
  tolerance = survey.tolerance else return false
  length = survey.reference.pixel_length.exact()
  square = p.squared_distance(q).times(length.times(length))
  @square.exact().equals(square)
    and @is_too_wide == tolerance.exact().times(tolerance.exact()).is_below(square)
}

// Whether both layers have calibrated chains, and it's the gap by whichever of them are picked.
spec fn Gap.is_of(self, survey: Survey, first: Sighting, second: Sighting) -> Bool {
  opaque
  has_calibrated_chain(survey, first.layer)
    and has_calibrated_chain(survey, second.layer)
    and every a: Chain {
      every b: Chain {
        if is_calibrated_chain(survey, first.layer, a)
            and is_calibrated_chain(survey, second.layer, b) {
          @is_between(
            survey,
            a.landing(survey, first.point.place()),
            b.landing(survey, second.point.place()),
          )
        }
      }
    }
}

// Whether the layer has no calibrated chain, or else is disputed.
spec fn cannot_align(survey: Survey, layer: Int) -> Bool {
  opaque
  any refusal: Refusal {
    refusal is not :stopped(_, _) and refusal.is_deserved(survey, layer)
  }
}

pub spec fn Pair.is_true_of(self, survey: Survey) -> Bool {
  opaque
  if @gap is some(gap) {
    gap.is_of(survey, @first, @second)
  } else {
    cannot_align(survey, @first.layer) or cannot_align(survey, @second.layer)
  }
}

// Whether the landmark pairs two of its places, which are given by their positions.
spec fn is_paired(survey: Survey, landmark: Landmark, i: Int, j: Int) -> Bool {
  reference = survey.reference.layer
  0 <= i < j < landmark.sightings.size
    and (landmark.sightings[i].layer == reference
      or landmark.sightings[j].layer == reference
      or every sighting in landmark.sightings { sighting.layer != reference })
}

spec fn has_pair(pairs: [Pair], landmark: Int, first: Sighting, second: Sighting) -> Bool {
  any pair in pairs {
    pair.landmark == landmark and pair.first == first and pair.second == second
  }
}

// Whether the pairs include all that a landmark's first `count` places make with later ones.
spec fn has_pairs_of(
  survey: Survey,
  pairs: [Pair],
  at: Int,
  landmark: Landmark,
  count: Int,
) -> Bool {
  every i in 0..count {
    every j in 0..landmark.sightings.size {
      if is_paired(survey, landmark, i, j) {
        has_pair(pairs, at, landmark.sightings[i], landmark.sightings[j])
      }
    }
  }
}

pub spec fn has_every_pair(survey: Survey, pairs: [Pair]) -> Bool {
  every at, landmark in survey.landmarks {
    has_pairs_of(survey, pairs, at, landmark, landmark.sightings.size)
  }
}

// Returns the pairs in the order of their landmarks.
pub fn check_landmarks(survey: Survey, placements: [Placement]) -> List<Pair> {
  proved require every layer, placement in placements { placement.is_true_of(survey, layer) }
  claim has_every_pair(survey, result)
  claim every pair in result { pair.is_true_of(survey) }

  var pairs = List<Pair>()
  for at, landmark in survey.landmarks {
    pairs.append(check_landmark(survey, placements, at, landmark))
  }

  pairs
}

fn check_landmark(
  survey: Survey,
  placements: [Placement],
  at: Size,
  landmark: Landmark,
) -> List<Pair> {
  proved require every layer, placement in placements { placement.is_true_of(survey, layer) }
  claim has_pairs_of(survey, result, at, landmark, landmark.sightings.size)
  claim every pair in result { pair.is_true_of(survey) }

  (reference, sightings) = (survey.reference.layer, landmark.sightings)
  is_on_reference = sightings.any(sighting => sighting.layer == reference)
  var pairs = List<Pair>()
  for i, first in sightings {
    invariant every pair in pairs { pair.is_true_of(survey) }

    for j in i + 1..sightings.size {
      second = sightings[j]
      if not is_on_reference or first.layer == reference or second.layer == reference {
        gap = gap_between(survey, placements, first, second)
        pairs.push(Pair { landmark: at, first, second, gap })
      }
    }
  }

  pairs
}

fn gap_between(survey: Survey, placements: [Placement], first: Sighting, second: Sighting) -> Gap? {
  proved require every layer, placement in placements { placement.is_true_of(survey, layer) }
  claim if result is some(gap) {
    gap.is_of(survey, first, second)
  } else {
    cannot_align(survey, first.layer) or cannot_align(survey, second.layer)
  }

  :aligned(_, from_first) = placements[first.layer] else return none
  :aligned(_, from_second) = placements[second.layer] else return none
  tolerance = survey.tolerance else panic("a survey with landmarks has a tolerance")
  pixel_length = survey.reference.pixel_length
  (p, q) = (from_first.apply(first.point), from_second.apply(second.point))
  square = squared_distance(p, q).mul(pixel_length.mul(pixel_length))
  gap = Gap { square, is_too_wide: tolerance.mul(tolerance).is_below(square) }
  prove gap.is_between(survey, p.place(), q.place())
  proof any_chains_give_gap(survey, gap, first, second, from_first, from_second)
  gap
}
