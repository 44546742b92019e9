// Decides whether a layer may be measured, and if not, why.
import ./chain { Chain, is_calibrated, uncalibrated_count }
import ./forest {
  Forest, chain_stays_marked, chain_visits_gate, fitting_chain_ends_at_root, is_marked,
  no_chain_is_better,
}
import ./loops {
  Blocks, Loop, are_all_loops, find_loops, miss_no_disagreement, tied_registration_keeps_gate,
}
import ./point { Place }
import ./survey { Survey }
import ./transform { Transform }

part proofs/placement

pub type Placement = aligned(Chain, Transform) | refused(Refusal)

pub type Refusal =
  | unlinked
  // The uncalibrated views on any chain, and the fewest of them that would clear one chain.
  | uncalibrated(responsible: List<Size>, fewest: List<Size>)
  // The registrations that were found to disagree with the layer's other calibrated chains.
  | disputed(registrations: List<Size>)
  // The landmarks that stopped it, and any registrations that it would be disputed by anyway.
  | stopped(landmarks: List<Size>, disputes: List<Size>)

// Whether the chain leads from the layer to the reference, and all of its views are calibrated.
pub spec fn is_calibrated_chain(survey: Survey, layer: Int, chain: Chain) -> Bool {
  chain.leads(survey, layer, survey.reference.layer)
    and chain.visits_no_view_twice()
    and chain.is_all_calibrated(survey)
}

// Whether the transform takes every place just where the chain's registrations do.
pub spec fn follows(survey: Survey, transform: Transform, chain: Chain) -> Bool {
  every place: Place { transform.moved(place).is_at(chain.landing(survey, place)) }
}

// Whether that's so of each calibrated chain from the layer, so that none of them disagree.
pub spec fn follows_every_chain(survey: Survey, transform: Transform, layer: Int) -> Bool {
  every chain: Chain {
    if is_calibrated_chain(survey, layer, chain) { follows(survey, transform, chain) }
  }
}

// Whether the views are uncalibrated, and include all such views on any chain from the layer.
spec fn names_every_blocker(survey: Survey, layer: Int, named: [Size]) -> Bool {
  opaque
  (every view in named { not is_calibrated(survey, view) }) and every chain: Chain {
    if chain.leads(survey, layer, survey.reference.layer) and chain.visits_no_view_twice() {
      every view in chain.views { is_calibrated(survey, view) or named.has(view) }
    }
  }
}

// Whether they're the uncalibrated views on one of the layer's chains, and no chain has fewer.
spec fn are_fewest_blockers(survey: Survey, layer: Int, fewest: [Size]) -> Bool {
  opaque
  reference = survey.reference.layer
  (any chain: Chain {
    chain.leads(survey, layer, reference)
      and is_permutation(fewest, chain.views.filter(view => not is_calibrated(survey, view)))
  })
    and every chain: Chain {
      if chain.leads(survey, layer, reference) {
        uncalibrated_count(survey, chain.views) >= fewest.size
      }
    }
}

// Whether each of the registrations disagrees with another chain between its two layers.
spec fn all_disagree(survey: Survey, registrations: [Size]) -> Bool {
  opaque
  every at in registrations {
    any circuit: Loop {
      circuit.registration == at and circuit.is_true_of(survey) and circuit.disagreement is not none
    }
  }
}

pub spec fn Refusal.is_deserved(self, survey: Survey, layer: Int) -> Bool {
  match self {
    :unlinked => every chain: Chain { not chain.leads(survey, layer, survey.reference.layer) }
    :uncalibrated(responsible, fewest) => fewest.size > 0
      and are_fewest_blockers(survey, layer, fewest)
      and names_every_blocker(survey, layer, responsible)
    :disputed(registrations) => registrations.size > 0
      and all_disagree(survey, registrations)
      and any chain: Chain { is_calibrated_chain(survey, layer, chain) }
    :stopped(landmarks, disputes) => landmarks.size > 0 and all_disagree(survey, disputes)
  }
}

pub spec fn has_calibrated_chain(survey: Survey, layer: Int) -> Bool {
  any chain: Chain { is_calibrated_chain(survey, layer, chain) }
}

pub spec fn has_chain_through(survey: Survey, layer: Int, view: Size) -> Bool {
  opaque
  any chain: Chain {
    is_calibrated_chain(survey, layer, chain) and chain.views.has(view)
  }
}

pub spec fn has_chain_around(survey: Survey, layer: Int, view: Size) -> Bool {
  opaque
  any chain: Chain {
    is_calibrated_chain(survey, layer, chain) and not chain.views.has(view)
  }
}

// Whether it's right for the layer, going by the registrations alone.
pub spec fn Placement.is_true_of(self, survey: Survey, layer: Int) -> Bool {
  match self {
    :aligned(used, transform) =>
      is_calibrated_chain(survey, layer, used) and follows_every_chain(survey, transform, layer)
    :refused(refusal) => refusal is not :stopped(_, _) and refusal.is_deserved(survey, layer)
  }
}

pub type Alignment {
  pub readonly loops: List<Loop>,
  pub readonly forest: Forest,
  blocks: Blocks,
  calibrated_blocks: Blocks,
}
  claim are_all_loops(@forest, @loops) and miss_no_disagreement(@forest.survey, @loops)
  claim every circuit in @loops { @blocks.ties(circuit) }
  claim every circuit in @loops {
    if circuit.detour.is_all_calibrated(@forest.survey) { @calibrated_blocks.ties(circuit) }
  }

pub fn Alignment.new(survey: Survey) -> Alignment {
  claim identical(result.forest.survey, survey)

  forest = Forest(survey)
  loops = find_loops(forest)
  blocks = Blocks(survey, loops)
  calibrated_blocks = Blocks(survey, loops.filter(circuit => circuit.is_calibrated(survey)))
  Alignment { loops, forest, blocks, calibrated_blocks }
}

pub fn Alignment.place(self, layer: Size) -> Placement {
  claim if result is :aligned(used, _) { is_calibrated_chain(@forest.survey, layer, used) }
  claim if result is :aligned(used, transform) { follows(@forest.survey, transform, used) }
  claim if result is :aligned(_, transform) {
    follows_every_chain(@forest.survey, transform, layer)
  }

  claim if result is :refused(refusal) { refusal.is_deserved(@forest.survey, layer) }
  claim result is not :refused(:stopped(_, _))

  survey = @forest.survey
  chain = @forest.chain(layer)
  proof own_chain_is_best(@forest, layer)
  if chain.views.last() != survey.reference.layer { return :refused(:unlinked) }

  // No chain has fewer uncalibrated views than the forest's, so if it has one, they all do.
  fewest = @blockers(chain)
  if not fewest.is_empty() {
    return :refused(:uncalibrated(@uncalibrated_views(chain), fewest))
  }

  disputes = @disputes(chain)
  if not disputes.is_empty() { return :refused(:disputed(disputes)) }
  proof fitting_chains_are_followed(@forest, layer)
  :aligned(chain, @forest.to_root(layer))
}

// Returns the uncalibrated views on the forest's own chain.
fn Alignment.blockers(self, chain: Chain) -> List<Size> {
  proved require is_own_chain(@forest, chain)
  proved require uncalibrated_count(@forest.survey, chain.views)
    == @forest.route(chain.views[0]).cost
  claim are_fewest_blockers(@forest.survey, chain.views[0], result)
  claim result.is_empty() == chain.is_all_calibrated(@forest.survey)

  survey = @forest.survey
  views = chain.views.filter(view => not survey.layers[view].is_calibrated)
  prove views.size == uncalibrated_count(survey, chain.views)
  proof own_chain_is_best(@forest, chain.views[0])
  views.sorted()
}

// Returns the uncalibrated views on any chain that has the same ends as this one.
fn Alignment.uncalibrated_views(self, chain: Chain) -> List<Size> {
  proved require is_own_chain(@forest, chain)
  claim names_every_blocker(@forest.survey, chain.views[0], result)

  survey = @forest.survey
  is_used = @blocks.on_any_chain(chain.registrations)
  views = views_along(survey, chain, is_used)
  prove every other: Chain {
    if other.leads(survey, chain.views[0], survey.reference.layer)
        and other.visits_no_view_twice() {
      every view in other.views { views.has(view) }
    }
  } by {
    any_chain_is_marked(self, is_used, chain, other)
  }

  views.keys().filter(view => not survey.layers[view].is_calibrated).sorted()
}

// Returns the chain's own views, and those at both ends of each registration that's used.
fn views_along(survey: Survey, chain: Chain, is_used: [Bool]) -> Set<Size> {
  proved require chain.is_in(survey)
  claim every other: Chain {
    if other.is_in(survey)
        and other.views[0] == chain.views[0]
        and (every at in other.registrations { is_marked(is_used, at) }) {
      every view in other.views { result.has(view) }
    }
  }

  var views = Set.of(chain.views)
  for at in 0..is_used.size {
    invariant views.has(chain.views[0])
    invariant every earlier in 0..at {
      if is_used[earlier] {
        survey.registrations.get(earlier) is some(registration)
          and views.has(registration.from)
          and views.has(registration.to)
      }
    }

    if is_used[at] {
      views.extend([survey.registrations[at].from, survey.registrations[at].to])
    }
  }

  views
}

// Returns the views on any of the layer's calibrated chains. It has to have one.
pub fn Alignment.calibrated_views(self, layer: Size) -> Set<Size> {
  claim every view: Size {
    if has_chain_through(@forest.survey, layer, view) { result.has(view) }
  }

  chain = @forest.chain(layer)
  is_used = @calibrated_blocks.on_any_chain(chain.registrations)
  prove every other: Chain {
    if is_calibrated_chain(@forest.survey, layer, other) {
      every at in other.registrations { is_marked(is_used, at) }
    }
  } by {
    own_chain_is_best(@forest, layer)
    calibrated_chain_is_marked(self, is_used, chain, other)
  }

  views_along(@forest.survey, chain, is_used)
}

// Whether the view is on every one of the layer's calibrated chains. It has to have one.
pub fn Alignment.always_passes(self, layer: Size, view: Size) -> Bool {
  claim if result { not has_chain_around(@forest.survey, layer, view) }

  chain = @forest.chain(layer)
  at = chain.views.find(view) else return false
  if at == 0 { return true }

  // There's a way around a view in the middle of a block, but not around one between two blocks.
  block_of = @calibrated_blocks.block_of
  below = block_of[chain.registrations[at - 1]]
  if chain.registrations[at..].any(above => block_of[above] == below) { return false }
  proof block_ends_are_passed(self, layer, chain, at)
  true
}

// A block with a loop that disagrees has chains that disagree between any two of its layers.
fn Alignment.disputes(self, chain: Chain) -> List<Size> {
  proved require is_own_chain(@forest, chain)
  claim all_disagree(@forest.survey, result)
  claim if result.is_empty() { calibrated_chains_fit(@forest, chain.views[0]) }

  is_used = @calibrated_blocks.on_any_chain(chain.registrations)
  proof if (every circuit in @loops {
    circuit.disagreement is none or not is_marked(is_used, circuit.registration)
  }) {
    undisputed_chains_fit(self, is_used, chain)
  }

  @loops.filter_map(circuit => {
    if circuit.disagreement is not none and is_used[circuit.registration] {
      circuit.registration
    } else {
      none
    }
  })
}
