// Why comparing one loop for each unused registration is enough.
part of loops

proof fn all_loops_suffice(forest: Forest, loops: [Loop]) {
  require are_all_loops(forest, loops)
  claim miss_no_disagreement(forest.survey, loops)

  survey = forest.survey
  prove every a: Chain {
    every b: Chain {
      if a.is_in(survey)
          and b.leads(survey, a.views[0], a.views[a.registrations.size])
          and not is_reported(loops, a)
          and not is_reported(loops, b) {
        a.agrees_with(survey, b)
      }
    }
  } by {
    fitting_chains_agree(forest, a, b, a.views[0], a.views[a.registrations.size])
  }
}

spec fn is_grouped(groups: UnionFind, first: Size, others: [Size]) -> Bool {
  every other in others {
    groups.smallest_in_set(other) == groups.smallest_in_set(first)
  }
}

pub proof fn tied_registration_keeps_gate(
  forest: Forest,
  loops: [Loop],
  blocks: Blocks,
  marks: [Bool],
  at: Int,
) {
  require are_all_loops(forest, loops),
    0 <= at < forest.survey.registrations.size,
    blocks.are_whole_in(marks)
  require every circuit in loops {
    if circuit.registration == at { blocks.ties(circuit) }
  }

  claim forest.keeps_gate(marks, at)

  if loops.first_where(circuit => circuit.registration == at) is some(circuit) {
    loop_keeps_gate(forest, marks, at, circuit.detour)
  }
}
