// Why every chain between a layer and its root stays within the blocks of the forest's own chain.
//
// Mark those blocks' registrations. A layer's gate is where its way to the root last leaves an
// unmarked link. A marked registration never changes the gate, and an unmarked one can only change
// it by passing through the gate itself. So a chain that strays has to come back through the view
// where it left, and visits that view twice.
part of forest

pub spec fn is_marked(marks: [Bool], at: Int) -> Bool { marks.get(at) == true }

spec fn Forest.gate(self, marks: [Bool], layer: Int) -> Int? {
  decreases @depth(layer)

  node = @nodes.get(layer) else return none
  link = node.link else return none
  if @gate(marks, link.next) is some(higher) { return higher }
  if is_marked(marks, link.registration) { none } else { link.next }
}

// What a marked step, or else an unmarked one, between the two layers has to keep.
spec fn Forest.shares_gate(self, marks: [Bool], is_by_marked: Bool, a: Int, b: Int) -> Bool {
  if is_by_marked {
    @gate(marks, a) == @gate(marks, b)
  } else {
    (@gate(marks, a) else a) == (@gate(marks, b) else b)
  }
}

pub spec fn Forest.keeps_gate(self, marks: [Bool], at: Int) -> Bool {
  opaque
  registration = @survey.registrations.get(at) else return false
  @shares_gate(marks, is_marked(marks, at), registration.from, registration.to)
}

proof fn link_keeps_gate(forest: Forest, marks: [Bool], at: Int) {
  require forest.is_link(at)
  claim forest.keeps_gate(marks, at)
}

proof fn path_keeps_gate(
  forest: Forest,
  marks: [Bool],
  is_by_marked: Bool,
  path: Chain,
  count: Int,
) {
  require path.is_in(forest.survey), forest.is_along(path), 0 <= count <= path.registrations.size
  require every at in path.registrations { is_marked(marks, at) == is_by_marked }
  claim forest.shares_gate(marks, is_by_marked, path.views[0], path.views[count])

  if count > 0 {
    path_keeps_gate(forest, marks, is_by_marked, path, count - 1)

    // Each link keeps what its mark asks for, so a path of links that are marked alike does too.
    link_keeps_gate(forest, marks, path.registrations[count - 1])
  }
}

// A registration that's marked as the rest of its loop is keeps what its detour does.
pub proof fn loop_keeps_gate(forest: Forest, marks: [Bool], at: Int, detour: Chain) {
  require forest.survey.registrations.get(at) is some(registration)
    and detour.leads(forest.survey, registration.from, registration.to)
  require forest.is_along(detour),
    every other in detour.registrations { is_marked(marks, other) == is_marked(marks, at) }
  claim forest.keeps_gate(marks, at)

  path_keeps_gate(forest, marks, is_marked(marks, at), detour, detour.registrations.size)
}

proof fn straying_is_remembered(forest: Forest, marks: [Bool], chain: Chain, count: Int) {
  require chain.is_in(forest.survey),
    chain.visits_no_view_twice(),
    0 <= count <= chain.registrations.size
  require forest.gate(marks, chain.views[0]) is none,
    every at in chain.registrations { forest.keeps_gate(marks, at) }
  claim if forest.gate(marks, chain.views[count]) is some(gate) {
    any i in 0..count { chain.views[i] == gate }
  } else {
    every i in 0..count { is_marked(marks, chain.registrations[i]) }
  }

  if count > 0 { straying_is_remembered(forest, marks, chain, count - 1) }
}

pub proof fn chain_stays_marked(
  forest: Forest,
  marks: [Bool],
  own: Chain,
  other: Chain,
  layer: Int,
) {
  require own.leads(forest.survey, layer, forest.survey.reference.layer), forest.is_along(own)
  require every at in own.registrations { is_marked(marks, at) }
  require other.leads(forest.survey, layer, forest.survey.reference.layer),
    other.visits_no_view_twice()
  require every at in other.registrations { forest.keeps_gate(marks, at) }
  claim every at in other.registrations { is_marked(marks, at) }

  path_keeps_gate(forest, marks, true, own, own.registrations.size)
  straying_is_remembered(forest, marks, other, other.registrations.size)
}

// Only by visiting a gate can a chain get from a layer that's behind it to one that isn't.
proof fn gate_holds_back(forest: Forest, marks: [Bool], chain: Chain, gate: Int, count: Int) {
  require chain.is_in(forest.survey), 0 <= count <= chain.registrations.size
  require every at in chain.registrations { forest.keeps_gate(marks, at) }
  require every i in 0..count + 1 { chain.views[i] != gate }
  claim (forest.gate(marks, chain.views[0]) == gate)
    == (forest.gate(marks, chain.views[count]) == gate)

  if count > 0 {
    gate_holds_back(forest, marks, chain, gate, count - 1)
    prove forest.keeps_gate(marks, chain.registrations[count - 1])
  }
}

proof fn marked_ending_has_no_gate(forest: Forest, marks: [Bool], own: Chain, from: Int) {
  require own.leads(forest.survey, own.views.first() else 0, forest.survey.reference.layer),
    forest.is_along(own)
  require 0 <= from < own.views.size,
    every i in from..own.registrations.size { is_marked(marks, own.registrations[i]) }
  decreases own.views.size - from
  claim forest.gate(marks, own.views[from]) is none

  if from < own.registrations.size {
    marked_ending_has_no_gate(forest, marks, own, from + 1)
    link_keeps_gate(forest, marks, own.registrations[from])
  }
}

// Every chain visits the view where the forest's own chain leaves its last unmarked link.
pub proof fn chain_visits_gate(
  forest: Forest,
  marks: [Bool],
  own: Chain,
  at: Int,
  other: Chain,
  layer: Int,
) {
  require own.leads(forest.survey, layer, forest.survey.reference.layer), forest.is_along(own)
  require own.visits_no_view_twice(),
    0 < at < own.views.size,
    not is_marked(marks, own.registrations[at - 1])
  require every i in at..own.registrations.size { is_marked(marks, own.registrations[i]) }
  require other.leads(forest.survey, layer, forest.survey.reference.layer)
  require every step in other.registrations { forest.keeps_gate(marks, step) }
  claim other.views.has(own.views[at])

  gate = own.views[at]
  marked_ending_has_no_gate(forest, marks, own, at)

  // The view is the gate of the one before it, and so of the layer, but the reference has none.
  prove forest.gate(marks, own.views[at - 1]) == gate

  gate_holds_back(forest, marks, own, gate, at - 1)
  if not other.views.has(gate) {
    gate_holds_back(forest, marks, other, gate, other.registrations.size)
  }
}
