// Why a forest's transforms are those of its chains.
part of forest

// `above` is the node that this one's link leads to.
spec fn is_sound(survey: Survey, layer: Int, node: Node, above: Node?) -> Bool {
  if not node.to_root.is_invertible() { return false }
  link = node.link else return node.to_root.moves_nothing()
  parent = above else return false
  joins(survey, link.registration, layer, link.next) and node.depth == parent.depth + 1 and {
    registration = survey.registrations[link.registration]
    registration.transform.is_invertible()
      and if layer == registration.from {
        node.to_root.is_chain_of(registration.transform, parent.to_root)
      } else {
        parent.to_root.is_chain_of(registration.transform, node.to_root)
      }
  }
}

spec fn are_linked(survey: Survey, nodes: [Node?]) -> Bool {
  every layer, slot in nodes {
    if slot is some(node) {
      is_sound(
        survey,
        layer,
        node,
        if node.link is some(link) and link.next < nodes.size { nodes[link.next] } else { none },
      )
    }
  }
}

spec fn are_links_of(survey: Survey, links: [List<Link>]) -> Bool {
  every layer, own in links {
    every link in own { joins(survey, link.registration, layer, link.next) }
  }
}

// Following registrations that fit doesn't change where on the root a place ends up.
proof fn fitting_steps_keep_place(forest: Forest, chain: Chain, place: Place, count: Int) {
  require chain.is_in(forest.survey),
    chain.views[0] < forest.nodes.size,
    0 <= count <= chain.registrations.size
  require every at in chain.registrations { forest.fits(at) }
  claim chain.views[count] < forest.nodes.size
  claim forest.nodes[chain.views[0]].to_root.moved(place).is_at(
    forest.nodes[chain.views[count]].to_root.moved(chain.carried(forest.survey, place, count))
  )

  start = forest.nodes[chain.views[0]].to_root.moved(place)
  if count == 0 {
    is_at_itself(start)
  } else {
    fitting_steps_keep_place(forest, chain, place, count - 1)
    prove forest.fits(chain.registrations[count - 1])
    registration = forest.survey.registrations[chain.registrations[count - 1]]
    (here, there) =
      (forest.nodes[chain.views[count - 1]].to_root, forest.nodes[chain.views[count]].to_root)
    before = chain.carried(forest.survey, place, count - 1)
    after = registration.carry(chain.views[count - 1], before)
    if chain.views[count - 1] != registration.from {
      chain_runs_backward(there, registration.transform, here, before)
    }

    is_at_carries_on(start, here.moved(before), there.moved(after))
  }
}

proof fn fitting_chain_ends_at_root(forest: Forest, chain: Chain, place: Place) {
  require chain.is_in(forest.survey), chain.views[0] < forest.nodes.size
  require every at in chain.registrations { forest.fits(at) }
  require forest.nodes.get(chain.views[chain.registrations.size]) is some(node)
    and node.link is none
  claim forest.nodes[chain.views[0]].to_root.moved(place).is_at(chain.landing(forest.survey, place))

  fitting_steps_keep_place(forest, chain, place, chain.registrations.size)
  landing = chain.landing(forest.survey, place)
  last = forest.nodes[chain.views[chain.registrations.size]].to_root
  prove last.moves_nothing()
  is_at_carries_on(forest.nodes[chain.views[0]].to_root.moved(place), last.moved(landing), landing)
}
