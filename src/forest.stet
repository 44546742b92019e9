// Picks one chain of registrations from each layer to the reference, through as few uncalibrated
// views as there can be. The chains make a tree. Layers with no chain make trees of their own.
import ./chain { Chain, is_calibrated, joins, uncalibrated_count }
import ./point { Place, is_at_both_ways, is_at_carries_on }
import ./survey { Survey }
import ./transform {
  Transform, chain_runs_backward, inverse_cancels, inverse_changes_sides, moves_apart,
  moves_together,
}

part proofs/forest, proofs/blocks

// The first step of a layer's chain.
data Link { registration: Size, next: Size }

data Node { link: Link?, depth: Size, to_root: Transform, route: ProofOnly<Route> }

// Where a layer's chain ends, and its cost, which is the number of uncalibrated views on it.
pub spec data Route { root: Int, cost: Int }

pub type Forest { pub readonly survey: read Survey, nodes: List<Node> }
  claim @nodes.size == @survey.layers.size
  claim every layer, node in @nodes { is_sound(@survey, layer, node, node_above(@nodes, node)) }
  claim @nodes.get(@survey.reference.layer) is some(node) and node.link is none
  claim every registration in @survey.registrations {
    @nodes.get(registration.from) is some(from)
      and @nodes.get(registration.to) is some(to)
      and is_no_shortcut(@survey, from.route, registration.to, to.route)
      and is_no_shortcut(@survey, to.route, registration.from, from.route)
  }

pub spec fn Forest.route(self, layer: Int) -> Route {
  if 0 <= layer < @nodes.size { @nodes[layer].route } else { Route { root: -1, cost: 0 } }
}

// Whether every view on the layer's chain is calibrated.
pub spec fn Forest.is_clear(self, layer: Int) -> Bool {
  is_calibrated(@survey, layer) and @route(layer).cost == 0
}

// Whether the registration is the first step of some layer's chain.
pub spec fn Forest.is_link(self, at: Int) -> Bool {
  registration = @survey.registrations.get(at) else return false
  @climbs(registration.from, at, registration.to) or @climbs(registration.to, at, registration.from)
}

spec fn Forest.climbs(self, layer: Int, at: Int, next: Int) -> Bool {
  @nodes.get(layer) is some(node)
    and node.link is some(link)
    and link.registration == at
    and link.next == next
}

pub spec fn Forest.is_along(self, chain: Chain) -> Bool {
  every at in chain.registrations { @is_link(at) }
}

// Whether moving from one layer to the other, and on to the root, is like going there at once.
pub spec fn Forest.joins_frames(self, transform: Transform, from: Size, to: Size) -> Bool {
  from < @nodes.size
    and to < @nodes.size
    and @nodes[from].to_root.is_chain_of(transform, @nodes[to].to_root)
}

// Whether the registration agrees with the forest's own chain between its layers.
pub spec fn Forest.fits(self, at: Int) -> Bool {
  registration = @survey.registrations.get(at) else return false
  registration.transform.is_invertible()
    and @joins_frames(registration.transform, registration.from, registration.to)
}

pub fn Forest.new(survey: Survey) -> Forest {
  claim identical(result.survey, survey)

  var links = List.filled(survey.layers.size, List<Link>())
  for at, registration in survey.registrations {
    invariant every earlier in 0..at { is_listed(survey, links, earlier) }

    links[registration.from].push(Link { registration: at, next: registration.to })
    links[registration.to].push(Link { registration: at, next: registration.from })
  }

  var nodes: List<Node?> = List.filled(survey.layers.size, none)
  grow_tree(survey, links, survey.reference.layer, edit nodes)
  spec first_tree = nodes
  for layer in 0..nodes.size {
    invariant are_linked(survey, nodes) and nodes.size == first_tree.size
    invariant keeps_tree(first_tree, nodes, survey.reference.layer)

    if nodes[layer] is none { grow_tree(survey, links, layer, edit nodes) }
  }

  placed = nodes.map(node => node else panic("every layer is in a tree"))
  prove every layer, node in placed { identical(nodes[layer], some(node)) }
  Forest { survey, nodes: placed }
}

// A breadth-first search that only goes past an uncalibrated view when it has nowhere else to go.
fn grow_tree(survey: Survey, links: [List<Link>], root: Size, edit nodes: List<Node?>) {
  proved require are_links_of(survey, links), are_linked(survey, nodes)
  proved require nodes.get(root) is not some(some(_))
  claim are_linked(survey, nodes) and is_grown_from(old nodes, nodes, root)
  claim nodes.get(root) is some(some(node)) and node.link is none
  claim if (old nodes).all(slot => slot is none) {
    every layer in 0..nodes.size { is_settled(survey, links, nodes, layer) }
  }

  spec var level = Route { root, cost: toll(survey, root) }
  nodes[root] = Node {
    link: none,
    depth: 0,
    to_root: Transform.identity(),
    route: proof_only(level),
  }

  var queue = Queue {}
  queue.ready.push_back(root)
  loop {
    invariant are_linked(survey, nodes) and is_grown_from(old nodes, nodes, root)
    invariant level.root == root and queue.is_in_order(nodes, level)
    invariant if (old nodes).all(slot => slot is none) {
      queue.is_frontier(survey, links, nodes, level)
    }

    parent = (queue.ready.pop_front() else queue.put_off.pop_front()) else break
    spec level = route_in(nodes, parent)
    branch_out(survey, links[parent], parent, edit nodes, edit queue)
  }
}

// The layers whose links are still to be followed. The uncalibrated ones are put off.
data Queue { ready: Deque<Size> = Deque(), put_off: Deque<Size> = Deque() }

// Adds and queues each of the parent's neighbors that isn't in a tree yet.
fn branch_out(
  survey: Survey,
  links: [Link],
  parent: Size,
  edit nodes: List<Node?>,
  edit queue: Queue,
) {
  proved require every link in links { joins(survey, link.registration, parent, link.next) }
  proved require are_linked(survey, nodes), nodes.get(parent) is some(some(_))
  proved require queue.is_in_order(nodes, route_in(nodes, parent))
  claim has_branched(survey, parent, old nodes, old queue, nodes, queue)
  claim every link in links { nodes.get(link.next) is some(some(_)) }

  for link in links {
    invariant has_branched(survey, parent, old nodes, old queue, nodes, queue)

    if nodes[link.next] is not none { continue }

    attach(survey, parent, link, edit nodes)
    if survey.layers[link.next].is_calibrated {
      queue.ready.push_back(link.next)
    } else {
      queue.put_off.push_back(link.next)
    }
  }
}

// Adds the layer at the far end of one of the parent's links.
fn attach(survey: Survey, parent: Size, link: Link, edit nodes: List<Node?>) {
  proved require are_linked(survey, nodes), joins(survey, link.registration, parent, link.next)
  proved require link.next < nodes.size, nodes[link.next] is none
  claim are_linked(survey, nodes) and nodes.size == old nodes.size
  claim every layer, slot in nodes { layer == link.next or identical(slot, (old nodes)[layer]) }
  claim nodes[link.next] is some(node)
    and (old nodes).get(parent) is some(some(above))
    and node.route == above.route.extended(survey, link.next)

  above = nodes[parent] else panic("a layer is in the tree before it's queued")
  registration = survey.registrations[link.registration]
  step = registration.transform_from(link.next)
  to_root = step.then(above.to_root)
  proof if link.next != registration.from {
    inverse_changes_sides(to_root, step, registration.transform, above.to_root)
  }

  nodes[link.next] = Node {
    link: Link { registration: link.registration, next: parent },
    depth: above.depth + 1,
    to_root,
    route: proof_only(above.route.extended(survey, link.next)),
  }
}

// The transform from a layer's coordinates to those of the last view of its chain.
pub fn Forest.to_root(self, layer: Size) -> Transform { @nodes[layer].to_root }

pub fn Forest.chain(self, layer: Size) -> Chain {
  claim result.leads(@survey, layer, @route(layer).root) and @is_along(result)
  claim result.visits_no_view_twice()
  claim uncalibrated_count(@survey, result.views) == @route(layer).cost
  claim every place: Place {
    @to_root(layer).moved(place).is_at(result.landing(@survey, place))
  } by {
    fitting_chain_ends_at_root(self, result, place)
  }

  var chain = Chain.at(layer)
  while @nodes[chain.end()].link is some(link) {
    invariant every i, view in chain.views { @depth(view) == @depth(layer) - i }

    invariant @route(chain.end()).root == @route(layer).root
    invariant uncalibrated_count(@survey, chain.views) + @route(chain.end()).cost
      == @route(layer).cost + toll(@survey, chain.end())

    chain.extend(link.registration, link.next)
  }

  chain
}

// Returns the transform of the chain from one layer to another in the same tree.
pub fn Forest.transform(self, from: Size, to: Size) -> Transform {
  claim @joins_frames(result, from, to) by {
    inverse_cancels(result, @to_root(from), @to_root(to).inverse(), @to_root(to))
  }

  @to_root(from).then(@to_root(to).inverse())
}

// Returns the chain from one layer to another in the same tree.
pub fn Forest.path(self, from: Size, to: Size) -> Chain {
  claim result.leads(@survey, from, to) and @is_along(result)
  claim if @is_clear(from) and @is_clear(to) {
    every view in result.views { @is_clear(view) }
  }

  var up = Chain.at(from), down = Chain.at(to)
  while up.end() != down.end() {
    invariant up.is_in(@survey) and up.views[0] == from and @is_along(up)
    invariant down.is_in(@survey) and down.views[0] == to and @is_along(down)
    invariant if @is_clear(from) {
      every view in up.views { @is_clear(view) }
    }

    invariant if @is_clear(to) {
      every view in down.views { @is_clear(view) }
    }

    if @nodes[up.end()].depth >= @nodes[down.end()].depth {
      link = @nodes[up.end()].link else panic("the layers are in one tree")
      up.extend(link.registration, link.next)
    } else {
      link = @nodes[down.end()].link else panic("only a root has no link")
      down.extend(link.registration, link.next)
    }
  }

  up.then_back_along(down)
}
