const size = 6
type Node = Int where 0 <= it < size

fn derivation(edges: [(Node, Node)]) -> Derivation {
  var users = List.filled(size, List<Int>())
  for (input, user) in edges { users[input].push(user) }
  Derivation(users)
}

// A slow search, for the tests to compare with.
fn leads_to(edges: [(Node, Node)], start: Int, goal: Int) -> Bool {
  var reached = Set.of([start])
  for _ in 0..size {
    for (input, user) in edges {
      if reached.has(input) { reached.add(user) }
    }
  }

  reached.has(goal)
}

test "a value reaches what's derived from it, and nothing else" (
  edges: List<(Node, Node)>,
  values: [Int; size],
) {
  nodes = List.filled_by(size, at => at)
  for at, found in derivation(edges).highest_upstream(values) {
    expect nodes.filter(other => leads_to(edges, other, at)).map(other => values[other]).max()
      == found
  }
}

test "a mark is passed on to just what's derived from it" (
  edges: List<(Node, Node)>,
  is_marked: [Bool; size],
) {
  for at, is_derived in derivation(edges).derived_from_any(is_marked) {
    expect is_derived
      == edges.any(((input, user)) => is_marked[input] and leads_to(edges, user, at))
  }
}

test "one quantity comes before another if it leads to it, and not back" (
  edges: List<(Node, Node)>,
  is_marked: [Bool; size],
) {
  subject = derivation(edges)
  order = subject.in_order()
  for at, comes_after in subject.comes_after(is_marked) {
    earlier = order.filter(other => leads_to(edges, other, at) and not leads_to(edges, at, other))
    expect subject.before(at) == earlier
    expect subject.support([at]) == order.filter(other => leads_to(edges, other, at))
    expect comes_after == earlier.any(other => is_marked[other])
    expect earlier.all(other => order[..order.find(at) else panic("all are in order")].has(other))
  }
}

test "a quantity is one deeper than the deepest that it comes after" (edges: List<(Node, Node)>) {
  depths = derivation(edges).depths()
  nodes = List.filled_by(size, at => at)
  for at, depth in depths {
    earlier = nodes.filter(other => leads_to(edges, other, at) and not leads_to(edges, at, other))
    expect depth == (earlier.map(other => depths[other] + 1).max() else 0)
  }
}

test "when the teams derive two quantities from each other, both come first" {
  subject = derivation([(0, 1), (1, 0), (1, 2)])
  expect subject.comes_after([true; size]) == [false, false, true, false, false, false]
}
