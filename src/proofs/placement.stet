// Why looking at the blocks of one chain covers all the others.
part of placement

// Whether it's the forest's chain from some layer to the reference.
spec fn is_own_chain(forest: Forest, chain: Chain) -> Bool {
  chain.is_in(forest.survey)
    and chain.leads(forest.survey, chain.views[0], forest.survey.reference.layer)
    and forest.is_along(chain)
}

spec fn calibrated_chains_fit(forest: Forest, layer: Int) -> Bool {
  every chain: Chain {
    if is_calibrated_chain(forest.survey, layer, chain) {
      every at in chain.registrations { forest.fits(at) }
    }
  }
}

proof fn own_chain_is_best(forest: Forest, layer: Size) {
  claim every other: Chain {
    if other.leads(forest.survey, layer, forest.survey.reference.layer) {
      forest.route(layer).root == forest.survey.reference.layer
        and forest.route(layer).cost <= uncalibrated_count(forest.survey, other.views)
    }
  } by {
    no_chain_is_better(forest, other, 0)
  }
}

proof fn any_chain_is_marked(alignment: Alignment, marks: [Bool], own: Chain, other: Chain) {
  require is_own_chain(alignment.forest, own), alignment.blocks.are_whole_in(marks)
  require every at in own.registrations { is_marked(marks, at) }
  require other.leads(
    alignment.forest.survey,
    own.views[0],
    alignment.forest.survey.reference.layer,
  ),
    other.visits_no_view_twice()
  claim every at in other.registrations { is_marked(marks, at) }

  forest = alignment.forest
  prove every at in other.registrations { forest.keeps_gate(marks, at) } by {
    tied_registration_keeps_gate(forest, alignment.loops, alignment.blocks, marks, at)
  }

  chain_stays_marked(forest, marks, own, other, own.views[0])
}

proof fn calibrated_chain_is_clear(forest: Forest, chain: Chain, layer: Int) {
  require is_calibrated_chain(forest.survey, layer, chain)
  claim every i in 0..chain.views.size { forest.is_clear(chain.views[i]) } by {
    no_chain_is_better(forest, chain, i)
  }
}

proof fn calibrated_chain_keeps_gate(
  alignment: Alignment,
  marks: [Bool],
  layer: Int,
  other: Chain,
) {
  require alignment.calibrated_blocks.are_whole_in(marks)
  require is_calibrated_chain(alignment.forest.survey, layer, other)
  claim every at in other.registrations { alignment.forest.keeps_gate(marks, at) }

  forest = alignment.forest
  calibrated_chain_is_clear(forest, other, layer)
  prove every i, at in other.registrations { forest.keeps_gate(marks, at) } by {
    prove forest.is_clear(other.views[i]) and forest.is_clear(other.views[i + 1])
    prove every circuit in alignment.loops {
      if circuit.registration == at { circuit.detour.is_all_calibrated(forest.survey) }
    } by {
      prove circuit.is_in(forest)
    }

    tied_registration_keeps_gate(forest, alignment.loops, alignment.calibrated_blocks, marks, at)
  }
}

proof fn calibrated_chain_is_marked(alignment: Alignment, marks: [Bool], own: Chain, other: Chain) {
  require is_own_chain(alignment.forest, own), alignment.calibrated_blocks.are_whole_in(marks)
  require every at in own.registrations { is_marked(marks, at) }
  require is_calibrated_chain(alignment.forest.survey, own.views[0], other)
  claim every at in other.registrations { is_marked(marks, at) }

  calibrated_chain_keeps_gate(alignment, marks, own.views[0], other)
  chain_stays_marked(alignment.forest, marks, own, other, own.views[0])
}

// No calibrated chain goes around the view where the forest's own chain leaves a block for good.
proof fn block_ends_are_passed(alignment: Alignment, layer: Size, own: Chain, at: Int) {
  require own.leads(alignment.forest.survey, layer, alignment.forest.route(layer).root)
  require alignment.forest.is_along(own), own.visits_no_view_twice(), 0 < at < own.views.size
  require own.registrations[at - 1] < alignment.calibrated_blocks.block_of.size
  require every above in own.registrations[at..] {
    alignment.calibrated_blocks.block_of.get(above) is some(block)
      and block != alignment.calibrated_blocks.block_of[own.registrations[at - 1]]
  }

  claim not has_chain_around(alignment.forest.survey, layer, own.views[at])

  (forest, block_of) = (alignment.forest, alignment.calibrated_blocks.block_of)
  marks = block_of.map(block => block != block_of[own.registrations[at - 1]])
  own_chain_is_best(forest, layer)
  prove every other: Chain {
    if is_calibrated_chain(forest.survey, layer, other) { other.views.has(own.views[at]) }
  } by {
    calibrated_chain_keeps_gate(alignment, marks, layer, other)
    chain_visits_gate(forest, marks, own, at, other, layer)
  }
}

pub proof fn refusal_leaves_no_chain(survey: Survey, layer: Int, refusal: Refusal) {
  require refusal is :unlinked | :uncalibrated(_, _), refusal.is_deserved(survey, layer)
  claim not has_calibrated_chain(survey, layer)
}

proof fn undisputed_chains_fit(alignment: Alignment, marks: [Bool], own: Chain) {
  require is_own_chain(alignment.forest, own), alignment.calibrated_blocks.are_whole_in(marks)
  require every at in own.registrations { is_marked(marks, at) }
  require every circuit in alignment.loops {
    circuit.disagreement is none or not is_marked(marks, circuit.registration)
  }

  claim calibrated_chains_fit(alignment.forest, own.views[0])

  forest = alignment.forest
  prove every other: Chain {
    if is_calibrated_chain(forest.survey, own.views[0], other) {
      every at in other.registrations { forest.fits(at) }
    }
  } by {
    calibrated_chain_is_marked(alignment, marks, own, other)
  }
}

proof fn fitting_chains_are_followed(forest: Forest, layer: Size) {
  require calibrated_chains_fit(forest, layer), layer < forest.survey.layers.size
  claim follows_every_chain(forest.survey, forest.to_root(layer), layer)

  prove every chain: Chain {
    if is_calibrated_chain(forest.survey, layer, chain) {
      follows(forest.survey, forest.to_root(layer), chain)
    }
  } by {
    prove every place: Place {
      forest.to_root(layer).moved(place).is_at(chain.landing(forest.survey, place))
    } by {
      fitting_chain_ends_at_root(forest, chain, place)
    }
  }
}
