// Where a survey has more than one chain between two layers.
//
// Each registration that the forest doesn't use closes a loop. Every other loop is made up of
// those, so if they all agree, then any two chains between the same layers do.
import graph { UnionFind }
import ./forest { Forest }
import ./point { Point }
import ./survey { Survey }

// A registration, and the other chain of registrations between its two layers.
pub data Loop { registration: Size, detour: List<Size>, disagreement: Disagreement? }

// A point of the layer that the registration starts from, and the two places where it lands.
pub data Disagreement { point: Point, directly: Point, by_detour: Point }

pub fn find_loops(forest: Forest) -> List<Loop> {
  var loops = List<Loop>()
  for at, registration in forest.survey.registrations {
    detour = forest.path(registration.from, registration.to)
    if detour == [at] { continue }

    direct = registration.transform
    around = forest.to_root(registration.from).then(forest.to_root(registration.to).inverse())
    disagreement = direct.disputed_point(around).map(point => Disagreement {
      point,
      directly: direct.apply(point),
      by_detour: around.apply(point),
    })

    loops.push(Loop { registration: at, detour, disagreement })
  }

  loops
}

pub fn Loop.is_calibrated(self, survey: Survey) -> Bool {
  @detour.all(at => {
    registration = survey.registrations[at]
    survey.layers[registration.from].is_calibrated and survey.layers[registration.to].is_calibrated
  })
}

// Groups of registrations that are tied together by loops, which graph theory calls blocks.
pub type Blocks { block_of: List<Size> }

pub fn Blocks.new(survey: Survey, loops: [Loop]) -> Blocks {
  var groups = UnionFind()
  for circuit in loops {
    for other in circuit.detour { _ = groups.union(circuit.registration, other) }
  }

  Blocks { block_of: groups.labels(survey.registrations.size) }
}

// Given one chain's registrations, marks those that are on any chain with the same two ends. Every
// such chain passes through the same blocks, and each registration in those is on one of them.
pub fn Blocks.on_any_chain(self, chain: [Size]) -> List<Bool> {
  passed = Set.of(chain.map(registration => @block_of[registration]))
  @block_of.map(block => passed.has(block))
}
