// Why a forest's chains are the best that there are, and its transforms are those of its chains.
part of forest

spec fn toll(survey: Survey, layer: Int) -> Int {
  if is_calibrated(survey, layer) { 0 } else { 1 }
}

spec fn Route.extended(self, survey: Survey, layer: Int) -> Route {
  Route { root: @root, cost: @cost + toll(survey, layer) }
}

// Whether a layer would gain nothing by going to the reference through its neighbor.
spec fn is_no_shortcut(survey: Survey, neighbor: Route, layer: Int, own: Route) -> Bool {
  if neighbor.root == survey.reference.layer {
    own.root == neighbor.root and own.cost <= neighbor.cost + toll(survey, layer)
  }
}

spec fn Forest.depth(self, layer: Int) -> Int { @nodes.get(layer)?.depth else 0 }

spec fn node_above(nodes: [Node], node: Node) -> Node? {
  if node.link is some(link) { nodes.get(link.next) } else { none }
}

// `above` is the node that this one's link leads to.
spec fn is_sound(survey: Survey, layer: Int, node: Node, above: Node?) -> Bool {
  if not node.to_root.is_invertible() or node.route.cost < toll(survey, layer) { return false }
  link = node.link
    else return node.to_root.moves_nothing()
      and node.route == Route { root: layer, cost: toll(survey, layer) }
  parent = above else return false
  joins(survey, link.registration, layer, link.next)
    and node.depth == parent.depth + 1
    and node.route == parent.route.extended(survey, layer)
    and {
      registration = survey.registrations[link.registration]
      registration.transform.is_invertible()
        and if layer == registration.from {
          node.to_root.is_chain_of(registration.transform, parent.to_root)
        } else {
          parent.to_root.is_chain_of(registration.transform, node.to_root)
        }
    }
}

spec fn are_linked(survey: Survey, nodes: [Node?]) -> Bool {
  every layer, slot in nodes {
    if slot is some(node) {
      is_sound(
        survey,
        layer,
        node,
        if node.link is some(link) and link.next < nodes.size { nodes[link.next] } else { none },
      )
    }
  }
}

spec fn are_links_of(survey: Survey, links: [List<Link>]) -> Bool {
  every layer, own in links {
    every link in own { joins(survey, link.registration, layer, link.next) }
  }
}

spec fn is_listed(survey: Survey, links: [List<Link>], at: Int) -> Bool {
  registration = survey.registrations.get(at) else return false
  registration.from < links.size
    and registration.to < links.size
    and (any link in links[registration.from] { link.next == registration.to })
    and (any link in links[registration.to] { link.next == registration.from })
}

// Whether the only change is that layers were added to the root's tree.
spec fn is_grown_from(before: [Node?], nodes: [Node?], root: Int) -> Bool {
  nodes.size == before.size and every layer, slot in nodes {
    if before[layer] is not none {
      identical(slot, before[layer])
    } else {
      if slot is some(node) { node.route.root == root }
    }
  }
}

spec fn route_in(nodes: [Node?], layer: Int) -> Route {
  if nodes.get(layer) is some(some(node)) { node.route } else { Route { root: -1, cost: 0 } }
}

// Whether the root's tree is just as it was, whatever other trees were added.
spec fn keeps_tree(before: [Node?], nodes: [Node?], root: Int) -> Bool {
  nodes.size == before.size and every layer, slot in nodes {
    if before[layer] is not none {
      identical(slot, before[layer])
    } else {
      if slot is some(node) { node.route.root != root }
    }
  }
}

spec fn Queue.holds(self, layer: Int) -> Bool {
  (any item in @ready.items() { item == layer }) or (any item in @put_off.items() { item == layer })
}

// The search takes layers in order of cost, and has got as far as `level`.
spec fn Queue.is_in_order(self, nodes: [Node?], level: Route) -> Bool {
  later = @put_off.items()
  level.root >= 0
    and (every layer in @ready.items() { route_in(nodes, layer) == level })
    and (every layer in later {
      route_in(nodes, layer).root == level.root
        and level.cost <= route_in(nodes, layer).cost <= level.cost + 1
    })
    and (every j in 0..later.size {
      every i in 0..j {
        route_in(nodes, later[i]).cost <= route_in(nodes, later[j]).cost
      }
    })
}

// Each layer was reached from `level` or below it, and is either settled or still queued.
spec fn Queue.is_frontier(
  self,
  survey: Survey,
  links: [List<Link>],
  nodes: [Node?],
  level: Route,
) -> Bool {
  (every layer, slot in nodes {
    if slot is some(node) { node.route.cost <= level.cost + toll(survey, layer) }
  }) and (every layer in 0..nodes.size { is_settled(survey, links, nodes, layer) or @holds(layer) })
}

// Whether the only change is that layers were put under the parent, and queued in order.
spec fn has_branched(
  survey: Survey,
  parent: Int,
  nodes_before: [Node?],
  queue_before: Queue,
  nodes: [Node?],
  queue: Queue,
) -> Bool {
  level = route_in(nodes_before, parent)
  are_linked(survey, nodes)
    and is_grown_from(nodes_before, nodes, level.root)
    and queue.is_in_order(nodes, level)
    and queue_before.ready.items().is_prefix_of(queue.ready.items())
    and queue_before.put_off.items().is_prefix_of(queue.put_off.items())
    and every layer, slot in nodes {
      if nodes_before[layer] is none and slot is some(node) {
        node.route.cost == level.cost + toll(survey, layer) and queue.holds(layer)
      }
    }
}

// If the layer is in the tree, then so are its neighbors, and none would be better off through it.
spec fn is_settled(survey: Survey, links: [List<Link>], nodes: [Node?], layer: Int) -> Bool {
  if nodes.get(layer) is some(some(node)) and layer < links.size {
    every link in links[layer] {
      nodes.get(link.next) is some(some(neighbor))
        and neighbor.route.cost <= node.route.cost + toll(survey, link.next)
    }
  }
}

// No chain to the reference has fewer uncalibrated views than the forest's.
pub proof fn no_chain_is_better(forest: Forest, chain: Chain, from: Int) {
  require chain.leads(forest.survey, chain.views.first() else 0, forest.survey.reference.layer),
    0 <= from < chain.views.size
  decreases chain.views.size - from
  claim forest.route(chain.views[from]).root == forest.survey.reference.layer
  claim forest.route(chain.views[from]).cost
    <= uncalibrated_count(forest.survey, chain.views[from..])

  if from < chain.registrations.size {
    no_chain_is_better(forest, chain, from + 1)
    prove joins(forest.survey, chain.registrations[from], chain.views[from], chain.views[from + 1])
  }
}

// Following registrations that fit doesn't change where on the root a place ends up.
proof fn fitting_steps_keep_place(forest: Forest, chain: Chain, place: Place, count: Int) {
  require chain.is_in(forest.survey),
    chain.views[0] < forest.nodes.size,
    0 <= count <= chain.registrations.size
  require every at in chain.registrations { forest.fits(at) }
  claim chain.views[count] < forest.nodes.size
  claim forest.nodes[chain.views[0]].to_root.moved(place).is_at(
    forest.nodes[chain.views[count]].to_root.moved(chain.carried(forest.survey, place, count))
  )

  start = forest.nodes[chain.views[0]].to_root.moved(place)
  if count > 0 {
    fitting_steps_keep_place(forest, chain, place, count - 1)
    registration = forest.survey.registrations[chain.registrations[count - 1]]
    (here, there) =
      (forest.nodes[chain.views[count - 1]].to_root, forest.nodes[chain.views[count]].to_root)
    before = chain.carried(forest.survey, place, count - 1)
    after = registration.carry(chain.views[count - 1], before)
    if chain.views[count - 1] != registration.from {
      chain_runs_backward(there, registration.transform, here, before)
    }

    is_at_carries_on(start, here.moved(before), there.moved(after))
  }
}

pub proof fn fitting_chain_ends_at_root(forest: Forest, chain: Chain, place: Place) {
  require chain.is_in(forest.survey), chain.views[0] < forest.nodes.size
  require every at in chain.registrations { forest.fits(at) }
  require forest.nodes.get(chain.views[chain.registrations.size]) is some(node)
    and node.link is none
  claim forest.nodes[chain.views[0]].to_root.moved(place).is_at(chain.landing(forest.survey, place))

  fitting_steps_keep_place(forest, chain, place, chain.registrations.size)
  landing = chain.landing(forest.survey, place)
  last = forest.nodes[chain.views[chain.registrations.size]].to_root
  is_at_carries_on(forest.nodes[chain.views[0]].to_root.moved(place), last.moved(landing), landing)
}

// Two places on a layer are the same if they both end up at one place on its root.
proof fn meet_at_root(forest: Forest, layer: Size, goal: Place, p: Place, q: Place) {
  require layer < forest.nodes.size
  require goal.is_at(forest.nodes[layer].to_root.moved(p)),
    goal.is_at(forest.nodes[layer].to_root.moved(q))
  claim p.is_at(q)

  to_root = forest.nodes[layer].to_root
  is_at_both_ways(goal, to_root.moved(p))
  moves_apart(to_root, p, q)
}

pub proof fn fitting_chains_agree(forest: Forest, a: Chain, b: Chain, from: Size, to: Size) {
  require a.leads(forest.survey, from, to), every at in a.registrations { forest.fits(at) }
  require b.leads(forest.survey, from, to), every at in b.registrations { forest.fits(at) }
  claim a.agrees_with(forest.survey, b)

  survey = forest.survey
  prove every place: Place { a.landing(survey, place).is_at(b.landing(survey, place)) } by {
    if from < forest.nodes.size {
      fitting_steps_keep_place(forest, a, place, a.registrations.size)
      fitting_steps_keep_place(forest, b, place, b.registrations.size)
      meet_at_root(
        forest,
        to,
        forest.nodes[from].to_root.moved(place),
        a.landing(survey, place),
        b.landing(survey, place),
      )
    }
  }
}

// The transform between two layers is that of the forest's chain between them.
pub proof fn transform_follows_path(
  forest: Forest,
  transform: Transform,
  path: Chain,
  from: Size,
  to: Size,
  place: Place,
) {
  require forest.joins_frames(transform, from, to),
    path.leads(forest.survey, from, to),
    forest.is_along(path)
  claim transform.moved(place).is_at(path.landing(forest.survey, place))

  fitting_steps_keep_place(forest, path, place, path.registrations.size)
  meet_at_root(
    forest,
    to,
    forest.nodes[from].to_root.moved(place),
    transform.moved(place),
    path.landing(forest.survey, place),
  )
}

pub proof fn agreeing_transform_fits(
  forest: Forest,
  direct: Transform,
  around: Transform,
  from: Size,
  to: Size,
) {
  require forest.joins_frames(around, from, to), direct.agrees_with(around)
  claim forest.joins_frames(direct, from, to)

  (whole, next) = (forest.nodes[from].to_root, forest.nodes[to].to_root)
  prove every place: Place { whole.moved(place).is_at(next.moved(direct.moved(place))) } by {
    is_at_both_ways(direct.moved(place), around.moved(place))
    moves_together(next, around.moved(place), direct.moved(place))
    is_at_carries_on(
      whole.moved(place),
      next.moved(around.moved(place)),
      next.moved(direct.moved(place)),
    )
  }
}
