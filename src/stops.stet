// Refuses the layers that can't be trusted once a landmark has missed the tolerance.
import ./gaps { Pair }
import ./placement {
  Alignment, Placement, has_chain_around, has_chain_through, refusal_leaves_no_chain,
}
import ./survey { Survey }

// One of a failed pair's two layers.
pub data Suspect { layer: Size, landmark: Size }

// Whether the pair fails, and the layer has a calibrated chain through one of its two layers that
// isn't on every calibrated chain of the other. A chain goes through the layer that it starts from.
pub spec fn is_stopped_by(survey: Survey, layer: Int, pair: Pair) -> Bool {
  (first, second) = (pair.first.layer, pair.second.layer)
  pair.has_failed()
    and ((has_chain_through(survey, layer, first) and has_chain_around(survey, second, first))
      or (has_chain_through(survey, layer, second) and has_chain_around(survey, first, second)))
}

spec fn lists_suspects_of(survey: Survey, suspects: [Suspect], pair: Pair) -> Bool {
  (first, second, landmark) = (pair.first.layer, pair.second.layer, pair.landmark)
  if pair.has_failed() {
    (suspects.has(Suspect { layer: first, landmark })
        or not has_chain_around(survey, second, first))
      and (suspects.has(Suspect { layer: second, landmark })
        or not has_chain_around(survey, first, second))
  }
}

pub spec fn is_missed(pairs: [Pair], landmark: Size) -> Bool {
  any pair in pairs { pair.landmark == landmark and pair.has_failed() }
}

// A layer that's on every calibrated chain of the other moves both places alike, so its own
// registrations can't be what parts them.
pub fn find_suspects(alignment: Alignment, pairs: [Pair]) -> List<Suspect> {
  claim every pair in pairs { lists_suspects_of(alignment.forest.survey, result, pair) }
  claim every suspect in result { is_missed(pairs, suspect.landmark) }

  var suspects = List<Suspect>()
  for pair in pairs {
    if not pair.has_failed() { continue }

    (first, second, landmark) = (pair.first.layer, pair.second.layer, pair.landmark)
    if not alignment.always_passes(second, first) {
      suspects.push(Suspect { layer: first, landmark })
    }

    if not alignment.always_passes(first, second) {
      suspects.push(Suspect { layer: second, landmark })
    }
  }

  suspects
}

// Stops the layer if it's a suspect, or has a calibrated chain through one.
pub fn stop_if_suspect(
  alignment: Alignment,
  suspects: [Suspect],
  layer: Size,
  placement: Placement,
) -> Placement {
  proved require placement.is_true_of(alignment.forest.survey, layer)
  claim every suspect in suspects {
    if has_chain_through(alignment.forest.survey, layer, suspect.layer) {
      result is :refused(:stopped(named, _)) and named.has(suspect.landmark)
    }
  }

  claim if result is :refused(:stopped(named, _)) {
    every landmark in named {
      any suspect in suspects { suspect.landmark == landmark }
    }
  } else {
    result == placement
  }

  claim if result is :refused(refusal) { refusal.is_deserved(alignment.forest.survey, layer) }

  disputes: List<Size> = match placement {
    :aligned(_, _) => []
    :refused(:disputed(registrations)) => copy registrations
    :refused(no_chain) => {
      proof refusal_leaves_no_chain(alignment.forest.survey, layer, no_chain)
      return placement
    }
  }

  views = alignment.calibrated_views(layer)
  var landmarks =
    suspects.filter(suspect => views.has(suspect.layer)).map(suspect => suspect.landmark)
  landmarks.dedup()
  if landmarks.is_empty() { placement } else { :refused(:stopped(landmarks, disputes)) }
}
