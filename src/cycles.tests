import ./source { Span }

const node_count = 5
type Position = Int where 0 <= it < node_count

fn nodes_of(edges: [(Position, Position)]) -> List<Node> {
  var nodes = List.filled_by(node_count, at => Node { name: "n{at}", uses: [] })
  for line, (from, to) in edges {
    nodes[from].uses.push(Name { text: "n{to}", span: Span { file: 0, line, start: 0, end: 0 } })
  }

  nodes
}

test "each circle is named once, at a use that's part of it" {
  found = sort(nodes_of([(0, 1), (1, 4), (1, 2), (2, 3), (3, 1), (4, 4)]), "circle")
  expect found.circles.map(circle => "{circle.span.line} {circle.message}")
    == ["2 circle: n1 -> n2 -> n3 -> n1", "5 circle: n4 -> n4"]
}

test "there's a circle exactly when a walk can go on forever" (edges: List<(Position, Position)>) {
  // Where a walk can be after as many steps as there are nodes.
  var ends = List.filled_by(node_count, at => at)
  for _ in 0..node_count {
    ends = Set.of(edges.filter(edge => ends.has(edge.0)).map(edge => Int(edge.1))).keys()
  }

  expect sort(nodes_of(edges), "").circles.is_empty() == ends.is_empty()
}

test "without a circle, a node comes after those that it uses" (pairs: List<(Position, Position)>) {
  edges = pairs.filter(((from, to)) => from < to)
  found = sort(nodes_of(edges), "")
  expect found.circles.is_empty() and found.order.sorted() == [0, 1, 2, 3, 4]
  for (from, to) in edges {
    expect found.order.find(to) is some(used)
      and found.order.find(from) is some(user)
      and used < user
  }
}
