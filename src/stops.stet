// Refuses the layers that can't be trusted once a landmark has missed the tolerance.
import ./gaps { Pair }
import ./placement { Alignment, Placement }

// One of a failed pair's two layers.
pub data Suspect { layer: Size, landmark: Size }

// A layer that's on every calibrated chain of the other moves both places alike, so its own
// registrations can't be what parts them.
pub fn find_suspects(alignment: Alignment, pairs: [Pair]) -> List<Suspect> {
  var suspects = List<Suspect>()
  for pair in pairs {
    if not pair.has_failed() { continue }

    (first, second, landmark) = (pair.first.layer, pair.second.layer, pair.landmark)
    if not alignment.always_passes(second, first) {
      suspects.push(Suspect { layer: first, landmark })
    }

    if not alignment.always_passes(first, second) {
      suspects.push(Suspect { layer: second, landmark })
    }
  }

  suspects
}

// Stops the layer if it's a suspect, or has a calibrated chain through one.
pub fn stop_if_suspect(
  alignment: Alignment,
  suspects: [Suspect],
  layer: Size,
  take placement: Placement,
) -> Placement {
  if suspects.is_empty() { return placement }
  disputes: List<Size> = match placement {
    :aligned(_, _) => []
    :refused(:disputed(registrations) | :stopped(_, registrations)) => copy registrations
    :refused(:unlinked | :uncalibrated(_, _)) => return placement
  }

  views = alignment.calibrated_views(layer)
  var landmarks =
    suspects.filter(suspect => views.has(suspect.layer)).map(suspect => suspect.landmark)
  landmarks.dedup()
  if landmarks.is_empty() { placement } else { :refused(:stopped(landmarks, disputes)) }
}
