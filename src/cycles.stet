// Finds circles among declarations that use each other.
import graph
import ./source { Problem }
import ./syntax { Name }

// A declaration, and each place where it names another.
pub data Node { name: Text, uses: List<Name> }

// `order` has every node's position, after those of the nodes that it uses unless they're in a
// circle with it. There's one problem for each group of nodes that all lead to one another.
pub data Sorted { order: List<Int>, circles: List<Problem> }

// `what` names the mistake. A name that's declared twice means its first node, and one that isn't
// declared leads nowhere.
pub fn sort(nodes: [Node], what: Str) -> Sorted {
  var positions = Map<Text, Int>()
  for at, node in nodes { _ = positions.get_or_insert(node.name, at) }
  edges =
    graph.Graph.of_lists(nodes.map(node => node.uses.filter_map(used => positions.get(used.text))))

  var circles = List<Problem>(), reported = Set<Int>()
  for start, group in edges.cycles() {
    if not reported.add(group else continue) { continue }
    circle = edges.shortest_path(start, at => at == start) else panic("the node is on a cycle")
    names = circle.map(at => nodes[at].name)
    first_use = nodes[start].uses.first_where(used => used.text == names[1])
      else panic("each edge comes from a use")
    circles.push(Problem { span: first_use.span, message: "{what}: {names.join(" -> ")}" })
  }

  Sorted { order: edges.strongly_connected_components().order.map(at => Int(at)), circles }
}
