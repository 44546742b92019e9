// Carries each landmark to the reference from its layers, and finds how far apart it lands.
import ./fraction { Fraction }
import ./placement { Placement }
import ./point { squared_distance }
import ./survey { Sighting, Survey }

// A gap is seldom a fraction, so it's kept and compared as its square, in the survey's unit.
pub data Gap { square: Fraction, is_too_wide: Bool }

// Two of a landmark's places. There's no gap if either one's layer can't be aligned.
pub data Pair { landmark: Size, first: Sighting, second: Sighting, gap: Gap? }

pub fn Pair.has_failed(self) -> Bool { @gap is some(gap) and gap.is_too_wide }

// Returns the pairs in the order of their landmarks.
pub fn check_landmarks(survey: Survey, placements: [Placement]) -> List<Pair> {
  reference = survey.reference.layer
  var pairs = List<Pair>()
  for at, landmark in survey.landmarks {
    is_on_reference = landmark.sightings.any(sighting => sighting.layer == reference)
    for count, first in landmark.sightings {
      for second in landmark.sightings[count + 1..] {
        if not is_on_reference or first.layer == reference or second.layer == reference {
          gap = gap_between(survey, placements, first, second)
          pairs.push(Pair { landmark: at, first, second, gap })
        }
      }
    }
  }

  pairs
}

fn gap_between(survey: Survey, placements: [Placement], first: Sighting, second: Sighting) -> Gap? {
  :aligned(_, from_first) = placements[first.layer] else return none
  :aligned(_, from_second) = placements[second.layer] else return none
  tolerance = survey.tolerance else panic("a survey with landmarks has a tolerance")
  pixel_length = survey.reference.pixel_length
  pixels = squared_distance(from_first.apply(first.point), from_second.apply(second.point))
  square = pixels.mul(pixel_length.mul(pixel_length))
  Gap { square, is_too_wide: tolerance.mul(tolerance).is_below(square) }
}
