// Picks one chain of registrations from each layer to the reference, through as few uncalibrated
// views as there can be. The chains make a tree. Layers with no chain make trees of their own.
import ./survey { Survey }
import ./transform { Transform }

// `registrations[i]` leads from `views[i]` to `views[i + 1]`, forward or backward.
pub data Chain { views: List<Size>, registrations: List<Size> }

// Whether each step of the chain is one of the survey's registrations.
pub spec fn Chain.is_in(self, survey: Survey) -> Bool {
  @views.size == @registrations.size + 1 and every i in 0..@registrations.size {
    joins(survey, @registrations[i], @views[i], @views[i + 1])
  }
}

spec fn joins(survey: Survey, at: Int, a: Int, b: Int) -> Bool {
  registration = survey.registrations.get(at) else return false
  (registration.from == a and registration.to == b)
    or (registration.from == b and registration.to == a)
}

// The first step of a layer's chain.
data Link { registration: Size, next: Size }

data Node { link: Link?, depth: Int, to_root: Transform }

spec fn leads_from(survey: Survey, layer: Int, link: Link?) -> Bool {
  if link is some(step) { joins(survey, step.registration, layer, step.next) }
}

spec fn are_linked(survey: Survey, nodes: [Node?]) -> Bool {
  every layer, slot in nodes {
    if slot is some(node) { leads_from(survey, layer, node.link) }
  }
}

spec fn are_links_of(survey: Survey, links: [List<Link>]) -> Bool {
  every layer, own in links {
    every link in own { leads_from(survey, layer, link) }
  }
}

pub type Forest { pub readonly survey: read Survey, nodes: List<Node> }
  claim every layer, node in @nodes { leads_from(@survey, layer, node.link) }

pub fn Forest.new(survey: Survey) -> Forest {
  claim identical(result.survey, survey)

  var links = List.filled(survey.layers.size, List<Link>())
  for at, registration in survey.registrations {
    links[registration.from].push(Link { registration: at, next: registration.to })
    links[registration.to].push(Link { registration: at, next: registration.from })
  }

  var nodes: List<Node?> = List.filled(survey.layers.size, none)
  grow_tree(survey, links, survey.reference.layer, edit nodes)
  for layer in 0..nodes.size {
    if nodes[layer] is none { grow_tree(survey, links, layer, edit nodes) }
  }

  Forest { survey, nodes: nodes.map(node => node else panic("every layer is in a tree")) }
}

// A breadth-first search that only goes past an uncalibrated view when it has nowhere else to go.
fn grow_tree(survey: Survey, links: [List<Link>], root: Size, edit nodes: List<Node?>) {
  proved require are_links_of(survey, links), are_linked(survey, nodes)
  claim are_linked(survey, nodes)

  nodes[root] = Node { link: none, depth: 0, to_root: Transform.identity() }
  var ready = Deque<Size>(), put_off = Deque<Size>()
  ready.push_back(root)
  while (ready.pop_front() else put_off.pop_front()) is some(parent) {
    for link in links[parent] {
      layer = link.next
      if nodes[layer] is not none { continue }

      above = nodes[parent] else panic("a layer is in the tree before it's queued")
      nodes[layer] = Node {
        link: Link { registration: link.registration, next: parent },
        depth: above.depth + 1,
        to_root: survey.registrations[link.registration].transform_from(layer).then(above.to_root),
      }

      if survey.layers[layer].is_calibrated {
        ready.push_back(layer)
      } else {
        put_off.push_back(layer)
      }
    }
  }
}

// The transform from a layer's coordinates to those of the last view of its chain.
pub fn Forest.to_root(self, layer: Size) -> Transform { @nodes[layer].to_root }

pub fn Forest.chain(self, layer: Size) -> Chain {
  claim result.is_in(@survey) and result.views[0] == layer

  var views: List<Size> = [layer], registrations = List<Size>()
  while @nodes[views[views.size - 1]].link is some(link) {
    views.push(link.next)
    registrations.push(link.registration)
  }

  Chain { views, registrations }
}

// Returns the registrations that lead from one layer to another in the same tree.
pub fn Forest.path(self, from: Size, to: Size) -> List<Size> {
  var start = from, end = to, up = List<Size>(), down = List<Size>()
  while start != end {
    if @nodes[start].depth >= @nodes[end].depth {
      link = @nodes[start].link else panic("the layers are in one tree")
      up.push(link.registration)
      start = link.next
    } else {
      link = @nodes[end].link else panic("only a root has no link")
      down.push(link.registration)
      end = link.next
    }
  }

  up + down.reversed()
}
