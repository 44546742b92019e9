// Decides whether a layer may be measured, and if not, why.
import ./chain { Chain, is_calibrated, uncalibrated_count }
import ./forest { Forest, no_chain_is_better }
import ./loops { Blocks, Loop, are_all_loops, find_loops, miss_no_disagreement }
import ./point { Place }
import ./survey { Survey }
import ./transform { Transform }

pub type Placement = aligned(Chain, Transform) | refused(Refusal)

pub type Refusal =
  | unlinked
  // The uncalibrated views on any chain, and the fewest of them that would clear one chain.
  | uncalibrated(responsible: List<Size>, fewest: List<Size>)
  // The registrations that were found to disagree with the layer's other calibrated chains.
  | disputed(registrations: List<Size>)

// Whether the chain leads from the layer to the reference, and all of its views are calibrated.
pub spec fn is_calibrated_chain(survey: Survey, layer: Int, chain: Chain) -> Bool {
  chain.is_in(survey)
    and chain.views[0] == layer
    and chain.views.last() == survey.reference.layer
    and every view in chain.views {
      view < survey.layers.size and survey.layers[view].is_calibrated
    }
}

// Whether the transform takes every place just where the chain's registrations do.
pub spec fn follows(survey: Survey, transform: Transform, chain: Chain) -> Bool {
  every place: Place { transform.moved(place).is_at(chain.landing(survey, place)) }
}

pub spec fn Refusal.is_deserved(self, survey: Survey, layer: Int) -> Bool {
  reference = survey.reference.layer
  match self {
    :unlinked => every chain: Chain { not chain.leads(survey, layer, reference) }
    :uncalibrated(_, fewest) => fewest.size > 0
      and (any chain: Chain {
        chain.leads(survey, layer, reference)
          and is_permutation(fewest, chain.views.filter(view => not is_calibrated(survey, view)))
      })
      and (every chain: Chain {
        if chain.leads(survey, layer, reference) {
          uncalibrated_count(survey, chain.views) >= fewest.size
        }
      })
    :disputed(_) => true
  }
}

pub type Alignment {
  pub readonly loops: List<Loop>,
  pub readonly forest: Forest,
  blocks: Blocks,
  calibrated_blocks: Blocks,
}
  claim are_all_loops(@forest, @loops) and miss_no_disagreement(@forest.survey, @loops)

pub fn Alignment.new(survey: Survey) -> Alignment {
  claim identical(result.forest.survey, survey)

  forest = Forest(survey)
  loops = find_loops(forest)
  blocks = Blocks(survey, loops)
  calibrated_blocks = Blocks(survey, loops.filter(circuit => circuit.is_calibrated(survey)))
  Alignment { loops, forest, blocks, calibrated_blocks }
}

pub fn Alignment.place(self, layer: Size) -> Placement {
  claim if result is :aligned(used, _) { is_calibrated_chain(@forest.survey, layer, used) }
  claim if result is :aligned(used, transform) { follows(@forest.survey, transform, used) }
  claim if result is :refused(refusal) { refusal.is_deserved(@forest.survey, layer) }

  prove every other: Chain {
    if other.leads(@forest.survey, layer, @forest.survey.reference.layer) {
      @forest.route(layer).root == @forest.survey.reference.layer
        and @forest.route(layer).cost <= uncalibrated_count(@forest.survey, other.views)
    }
  } by {
    no_chain_is_better(@forest, other, 0)
  }

  survey = @forest.survey
  chain = @forest.chain(layer)
  if chain.views.last() != survey.reference.layer { return :refused(:unlinked) }

  // No chain has fewer uncalibrated views than the forest's, so if it has one, they all do.
  fewest = chain.views.filter(view => not survey.layers[view].is_calibrated)
  prove every view in chain.views { view < survey.layers.size }
  prove fewest == chain.views.filter(view => not is_calibrated(survey, view))
  prove fewest.size == uncalibrated_count(survey, chain.views)
  if not fewest.is_empty() {
    return :refused(:uncalibrated(@uncalibrated_views(chain), fewest.sorted()))
  }

  disputes = @disputes(chain)
  if not disputes.is_empty() { return :refused(:disputed(disputes)) }
  :aligned(chain, @forest.to_root(layer))
}

// Returns the uncalibrated views on any chain that has the same ends as this one.
fn Alignment.uncalibrated_views(self, chain: Chain) -> List<Size> {
  survey = @forest.survey
  var views = Set.of(chain.views)
  for at, is_used in @blocks.on_any_chain(chain.registrations) {
    if is_used {
      views.extend([survey.registrations[at].from, survey.registrations[at].to])
    }
  }

  views.keys().filter(view => not survey.layers[view].is_calibrated).sorted()
}

// A block with a loop that disagrees has chains that disagree between any two of its layers.
fn Alignment.disputes(self, chain: Chain) -> List<Size> {
  is_used = @calibrated_blocks.on_any_chain(chain.registrations)
  @loops.filter_map(circuit => {
    if circuit.disagreement is not none and is_used[circuit.registration] {
      circuit.registration
    } else {
      none
    }
  })
}
