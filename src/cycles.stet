// Finds circles among declarations that use each other.
import graph
import ./source { Problem }
import ./syntax { Name }

// A declaration, and each place where it names another.
pub data Node { name: Text, uses: List<Name> }

// `order` has every node's position, after those of the nodes that it uses unless they're in a
// circle with it. There's one problem for each group of nodes that all lead to one another.
pub data Sorted { order: List<Int>, circles: List<Problem> }

pub spec fn are_distinct(nodes: [Node]) -> Bool {
  every j in 0..nodes.size {
    every i in 0..j { nodes[i].name != nodes[j].name }
  }
}

pub spec fn Node.leads_to(self, other: Node) -> Bool { @uses.any(used => used.text == other.name) }

// Whether these are the positions of nodes that each lead to the next.
pub spec fn is_walk(nodes: [Node], walk: [Size]) -> Bool {
  walk.all(at => at < nodes.size)
    and every i in 1..walk.size { nodes[walk[i - 1]].leads_to(nodes[walk[i]]) }
}

// Whether a walk comes back to where it began.
pub spec fn is_circle(nodes: [Node], walk: [Size]) -> Bool {
  is_walk(nodes, walk) and walk.size >= 2 and walk[0] == walk[walk.size - 1]
}

spec fn is_in_order(nodes: [Node], order: [Int]) -> Bool {
  every i, user in order {
    0 <= user < nodes.size and every used in 0..nodes.size {
      if nodes[user].leads_to(nodes[used]) { order[..i].has(used) }
    }
  }
}

// Each step of a walk goes to a node that's earlier in the order.
proof fn walks_go_back(nodes: [Node], order: [Int], walk: [Size], end: Int) {
  require is_in_order(nodes, order), is_walk(nodes, walk), walk.size >= 2
  require 0 <= end < order.size and order[end] == walk[0]
  claim order[..end].has(walk[walk.size - 1])
  decreases walk.size

  if walk.size > 2 and order[..end].find(walk[1]) is some(next) {
    walks_go_back(nodes, order, walk[1..], next)
  }
}

proof fn has_no_circle(nodes: [Node], order: [Int], walk: [Size]) {
  require is_in_order(nodes, order), every at in 0..nodes.size { order.has(at) }
  claim not is_circle(nodes, walk)

  if is_circle(nodes, walk) and order.find(walk[0]) is some(first) {
    walks_go_back(nodes, order, walk, first)
  }
}

// `what` names the mistake. A name that's declared twice means its first node, and one that isn't
// declared leads nowhere.
pub fn sort(nodes: [Node], what: Str) -> Sorted {
  claim if result.circles.is_empty() {
    every at in 0..nodes.size { result.order.has(at) }
  }

  // No circle is missed, however long it is.
  claim if result.circles.is_empty() and are_distinct(nodes) {
    every walk: List<Size> { not is_circle(nodes, walk) }
  }

  edges = graph.Graph.from_edges(nodes.size, links(nodes))
    else panic("there are over 2^30 declarations or uses")
  positions = edges.reverse_toposort() catch _ {
    circles = describe_circles(nodes, edges, what)
    if circles.is_empty() { panic("only a circle leaves the nodes with no order") }
    return Sorted { order: edges.strongly_connected_components().order.map(at => Int(at)), circles }
  }

  order = positions.map(at => Int(at))
  prove if are_distinct(nodes) { is_in_order(nodes, order) }
  prove every walk: List<Size> {
    if are_distinct(nodes) { not is_circle(nodes, walk) }
  } by {
    has_no_circle(nodes, order, walk)
  }

  Sorted { order, circles: [] }
}

// The positions of each node and of one that it uses.
fn links(nodes: [Node]) -> List<(Int, Int)> {
  claim if are_distinct(nodes) {
    every from in 0..nodes.size {
      every to in 0..nodes.size {
        if nodes[from].leads_to(nodes[to]) { result.has((from, to)) }
      }
    }
  }

  var positions = Map<Text, Int>(), found = List<(Int, Int)>()
  for at, node in nodes {
    invariant every name, first in positions { 0 <= first < at and nodes[first].name == name }
    invariant every i in 0..at { positions.has(nodes[i].name) }

    _ = positions.get_or_insert(node.name, at)
  }

  for at, node in nodes {
    invariant every from in 0..at {
      every used in nodes[from].uses {
        if positions.get(used.text) is some(to) { found.has((from, to)) }
      }
    }

    found.append(node.uses.filter_map(used => (at, try positions.get(used.text))))
  }

  found
}

fn describe_circles(nodes: [Node], edges: graph.Graph, what: Str) -> List<Problem> {
  var circles = List<Problem>(), reported = Set<Int>()
  for start, group in edges.cycles() {
    if not reported.add(group else continue) { continue }
    circle = edges.shortest_path(start, at => at == start) else panic("the node is on a cycle")
    names = circle.map(at => nodes[at].name)
    first_use = nodes[start].uses.first_where(used => used.text == names[1])
      else panic("each edge comes from a use")
    circles.push(Problem { span: first_use.span, message: "{what}: {names.join(" -> ")}" })
  }

  circles
}
