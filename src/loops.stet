// Where a survey has more than one chain between two layers.
//
// Each registration that the forest doesn't use closes a loop. Every other loop is made up of
// those, so if they all agree, then any two chains between the same layers do.
import graph { UnionFind }
import ./chain { Chain, is_calibrated }
import ./forest {
  Forest, agreeing_transform_fits, is_marked, loop_keeps_gate, fitting_chains_agree,
  transform_follows_path,
}
import ./point { Point, coincide }
import ./survey { Survey }

part proofs/loops

// A registration, and the other chain between its two layers.
pub data Loop { registration: Size, detour: Chain, disagreement: Disagreement? }

// A point of the layer that the registration starts from, and the two places where it lands.
pub data Disagreement { point: Point, directly: Point, by_detour: Point }

// Whether the detour is a real chain, and any disagreement is true in every part.
pub spec fn Loop.is_true_of(self, survey: Survey) -> Bool {
  registration = survey.registrations.get(@registration) else return false
  @detour.leads(survey, registration.from, registration.to)
    and if @disagreement is some(found) {
      found.directly.place() == registration.transform.moved(found.point.place())
        and found.by_detour.place().is_at(@detour.landing(survey, found.point.place()))
        and not coincide(found.directly, found.by_detour)
    }
}

pub spec fn Loop.is_in(self, forest: Forest) -> Bool {
  opaque
  @is_true_of(forest.survey)
    and forest.is_along(@detour)
    and (@disagreement is not none or forest.fits(@registration))
    and if forest.is_clear(@detour.views[0])
        and forest.is_clear(@detour.views[@detour.registrations.size]) {
          @detour.is_all_calibrated(forest.survey)
        }
}

pub spec fn are_all_loops(forest: Forest, loops: [Loop]) -> Bool {
  (every circuit in loops { circuit.is_in(forest) })
    and every at in 0..forest.survey.registrations.size {
      forest.is_link(at) or any circuit in loops { circuit.registration == at }
    }
}

// Whether one of the chain's registrations was found to disagree.
pub spec fn is_reported(loops: [Loop], chain: Chain) -> Bool {
  any circuit in loops {
    circuit.disagreement is not none and chain.registrations.has(circuit.registration)
  }
}

// Wherever two chains between the same layers disagree, a registration on one of them is reported.
pub spec fn miss_no_disagreement(survey: Survey, loops: [Loop]) -> Bool {
  opaque
  every a: Chain {
    every b: Chain {
      if a.is_in(survey) and b.leads(survey, a.views[0], a.views[a.registrations.size]) {
        a.agrees_with(survey, b) or is_reported(loops, a) or is_reported(loops, b)
      }
    }
  }
}

pub fn find_loops(forest: Forest) -> List<Loop> {
  claim are_all_loops(forest, result)
  claim miss_no_disagreement(forest.survey, result) by { all_loops_suffice(forest, result) }

  var loops = List<Loop>()
  for at in 0..forest.survey.registrations.size {
    if loop_closed_by(forest, at) is some(circuit) { loops.push(circuit) }
  }

  loops
}

// Returns none if the forest uses the registration.
fn loop_closed_by(forest: Forest, at: Size) -> Loop? {
  claim if result is some(circuit) {
    circuit.registration == at and circuit.is_in(forest)
  } else {
    forest.is_link(at)
  }

  registration = forest.survey.registrations[at]
  detour = forest.path(registration.from, registration.to)
  if detour.registrations == [at] { return none }

  (direct, around) = (registration.transform, forest.transform(registration.from, registration.to))
  point = direct.disputed_point(around) else {
    proof agreeing_transform_fits(forest, direct, around, registration.from, registration.to)
    return Loop { registration: at, detour, disagreement: none }
  }

  proof transform_follows_path(
    forest,
    around,
    detour,
    registration.from,
    registration.to,
    point.place(),
  )
  found = Disagreement { point, directly: direct.apply(point), by_detour: around.apply(point) }
  Loop { registration: at, detour, disagreement: found }
}

pub fn Loop.is_calibrated(self, survey: Survey) -> Bool {
  claim result == @detour.is_all_calibrated(survey)

  @detour.views.all(view => survey.layers[view].is_calibrated)
}

// Groups of registrations that are tied together by loops, which graph theory calls blocks.
pub type Blocks { pub readonly block_of: List<Size> }

// Whether the whole of the loop is in one block.
pub spec fn Blocks.ties(self, circuit: Loop) -> Bool {
  every other in circuit.detour.registrations {
    @block_of.get(other) == @block_of.get(circuit.registration)
  }
}

// Whether the registrations that are marked make up whole blocks.
pub spec fn Blocks.are_whole_in(self, marks: [Bool]) -> Bool {
  marks.size == @block_of.size and every a in 0..marks.size {
    every b in 0..marks.size {
      if @block_of[a] == @block_of[b] { marks[a] == marks[b] }
    }
  }
}

pub fn Blocks.new(survey: Survey, loops: [Loop]) -> Blocks {
  claim result.block_of.size == survey.registrations.size
  claim every circuit in loops {
    if circuit.is_true_of(survey) { result.ties(circuit) }
  }

  var groups = UnionFind()
  for done, circuit in loops {
    for count, other in circuit.detour.registrations {
      invariant every earlier in loops[..done] {
        is_grouped(groups, earlier.registration, earlier.detour.registrations)
      }

      invariant is_grouped(groups, circuit.registration, circuit.detour.registrations[..count])

      _ = groups.union(circuit.registration, other)
    }
  }

  Blocks { block_of: groups.labels(survey.registrations.size) }
}

// Given one chain's registrations, marks those that are on any chain with the same two ends. Every
// such chain passes through the same blocks, and each registration in those is on one of them.
pub fn Blocks.on_any_chain(self, chain: [Size]) -> List<Bool> {
  claim @are_whole_in(result) and every at in chain { is_marked(result, at) }

  passed = Set.of(chain.map(registration => @block_of[registration]))
  @block_of.map(block => passed.has(block))
}
