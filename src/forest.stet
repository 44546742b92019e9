// Picks one chain of registrations from each layer to the reference, through as few uncalibrated
// views as there can be. The chains make a tree. Layers with no chain make trees of their own.
import ./chain { Chain, joins }
import ./point { Place, is_at_both_ways, is_at_carries_on, is_at_itself }
import ./survey { Survey }
import ./transform { Transform, chain_runs_backward, inverse_changes_sides, moves_together }

part proofs/forest

// The first step of a layer's chain.
data Link { registration: Size, next: Size }

data Node { link: Link?, depth: Size, to_root: Transform }

pub type Forest { pub readonly survey: read Survey, nodes: List<Node> }
  claim @nodes.size == @survey.layers.size
  claim every layer, node in @nodes {
    is_sound(
      @survey,
      layer,
      node,
      if node.link is some(link) { @nodes.get(link.next) } else { none },
    )
  }

// Whether following the registration and then going to the root is the same as going there at once.
pub spec fn Forest.fits(self, at: Int) -> Bool {
  registration = @survey.registrations.get(at) else return false
  registration.from < @nodes.size
    and registration.to < @nodes.size
    and registration.transform.is_invertible()
    and @nodes[registration.from].to_root.is_chain_of(
      registration.transform,
      @nodes[registration.to].to_root,
    )
}

pub fn Forest.new(survey: Survey) -> Forest {
  claim identical(result.survey, survey)

  var links = List.filled(survey.layers.size, List<Link>())
  for at, registration in survey.registrations {
    links[registration.from].push(Link { registration: at, next: registration.to })
    links[registration.to].push(Link { registration: at, next: registration.from })
  }

  var nodes: List<Node?> = List.filled(survey.layers.size, none)
  grow_tree(survey, links, survey.reference.layer, edit nodes)
  for layer in 0..nodes.size {
    if nodes[layer] is none { grow_tree(survey, links, layer, edit nodes) }
  }

  Forest { survey, nodes: nodes.map(node => node else panic("every layer is in a tree")) }
}

// A breadth-first search that only goes past an uncalibrated view when it has nowhere else to go.
fn grow_tree(survey: Survey, links: [List<Link>], root: Size, edit nodes: List<Node?>) {
  proved require are_links_of(survey, links), are_linked(survey, nodes)
  proved require nodes.get(root) is not some(some(_))
  claim are_linked(survey, nodes) and nodes.size == old nodes.size

  nodes[root] = Node { link: none, depth: 0, to_root: Transform.identity() }
  var ready = Deque<Size>(), put_off = Deque<Size>()
  ready.push_back(root)
  while (ready.pop_front() else put_off.pop_front()) is some(parent) {
    invariant are_linked(survey, nodes)

    for link in links[parent] {
      invariant are_linked(survey, nodes)

      layer = link.next
      if nodes[layer] is not none { continue }

      attach(survey, parent, link, edit nodes)
      if survey.layers[layer].is_calibrated {
        ready.push_back(layer)
      } else {
        put_off.push_back(layer)
      }
    }
  }
}

// Adds the layer at the far end of one of the parent's links.
fn attach(survey: Survey, parent: Size, link: Link, edit nodes: List<Node?>) {
  proved require are_linked(survey, nodes), joins(survey, link.registration, parent, link.next)
  proved require link.next < nodes.size, nodes[link.next] is none
  claim are_linked(survey, nodes) and nodes.size == old nodes.size

  above = nodes[parent] else panic("a layer is in the tree before it's queued")
  registration = survey.registrations[link.registration]
  step = registration.transform_from(link.next)
  to_root = step.then(above.to_root)
  proof if link.next != registration.from {
    inverse_changes_sides(to_root, step, registration.transform, above.to_root)
  }

  nodes[link.next] = Node {
    link: Link { registration: link.registration, next: parent },
    depth: above.depth + 1,
    to_root,
  }
}

// The transform from a layer's coordinates to those of the last view of its chain.
pub fn Forest.to_root(self, layer: Size) -> Transform { @nodes[layer].to_root }

pub fn Forest.chain(self, layer: Size) -> Chain {
  claim result.is_in(@survey) and result.views[0] == layer
  claim every place: Place {
    @to_root(layer).moved(place).is_at(result.landing(@survey, place))
  } by {
    fitting_chain_ends_at_root(self, result, place)
  }

  var views: List<Size> = [layer], registrations = List<Size>()
  while @nodes[views[views.size - 1]].link is some(link) {
    invariant every at in registrations { @fits(at) }

    views.push(link.next)
    registrations.push(link.registration)
  }

  Chain { views, registrations }
}

// Returns the registrations that lead from one layer to another in the same tree.
pub fn Forest.path(self, from: Size, to: Size) -> List<Size> {
  var start = from, end = to, up = List<Size>(), down = List<Size>()
  while start != end {
    if @nodes[start].depth >= @nodes[end].depth {
      link = @nodes[start].link else panic("the layers are in one tree")
      up.push(link.registration)
      start = link.next
    } else {
      link = @nodes[end].link else panic("only a root has no link")
      down.push(link.registration)
      end = link.next
    }
  }

  up + down.reversed()
}
