// What is derived from what, with the two teams' graphs laid over each other. Quantities are
// numbered from 0. Neither team's graph has a cycle, but together they may, as when one team gets a
// stress from a strain and the other a strain from a stress.
import graph { Graph }

pub type Derivation {
  // For each quantity, the ones that either team derives directly from it.
  pub readonly users: List<List<Int>>,
  // It's higher for a quantity than for any that's derived from it, and equal within a cycle.
  ranks: List<Int>,
}

pub fn Derivation.new(take users: List<List<Int>>) -> Derivation {
  claim result.users == old users

  components = Graph.of_lists(users).strongly_connected_components()
  Derivation { users, ranks: components.labels.map(label => Int(label) + 1) }
}

// Whether nothing in `values` is lower than something that it's derived from.
pub spec fn never_falls(users: [List<Int>], values: [Int]) -> Bool {
  every input in 0..users.size { is_passed_on(users, values, input) }
}

spec fn is_passed_on(users: [List<Int>], values: [Int], input: Int) -> Bool {
  if 0 <= input < users.size and input < values.size {
    every user in users[input] { 0 <= user < values.size and values[user] >= values[input] }
  }
}

// Gives each quantity the highest value of its own and of all that it's derived from.
pub fn Derivation.highest_upstream(self, values: [Int]) -> List<Int> {
  require values.size == @users.size
  claim result.size == values.size and every at in 0..values.size { result[at] >= values[at] }
  claim never_falls(@users, result)

  // The highest values go first, so that no quantity is raised twice.
  var highest = copy values
  var pending = List.filled_by(values.size, at => at).sorted_by(at => values[at])
  while pending.pop() is some(input) {
    invariant every at in 0..values.size { pending.has(at) or is_passed_on(@users, highest, at) }

    for done, user in @users[input] {
      invariant every at in 0..values.size {
        at == input or pending.has(at) or is_passed_on(@users, highest, at)
      }

      invariant every other in @users[input][..done] {
        0 <= other < highest.size and highest[other] >= highest[input]
      }

      if highest[user] < highest[input] {
        highest[user] = highest[input]
        pending.push(user)
      }
    }
  }

  highest
}

// Whether each quantity is derived from one that's marked, directly or through others.
pub fn Derivation.derived_from_any(self, is_marked: [Bool]) -> List<Bool> {
  require is_marked.size == @users.size
  claim result.size == @users.size
  claim every input in 0..@users.size {
    every user in @users[input] {
      0 <= user < result.size and if is_marked[input] or result[input] { result[user] }
    }
  }

  highest = @highest_upstream(is_marked.map(marked => if marked { 1 } else { 0 }))
  var is_derived = List.filled(@users.size, false)
  for input, users in @users {
    if highest[input] <= 0 { continue }
    for count, user in users {
      invariant every at in 0..@users.size {
        if is_derived[at] { highest[at] > 0 }
      }

      invariant every done in 0..input {
        if highest[done] > 0 {
          every other in @users[done] { is_derived[other] }
        }
      }

      invariant every other in users[..count] { is_derived[other] }

      is_derived[user] = true
    }
  }

  is_derived
}

// Whether each quantity comes after one that's marked. Those in a cycle don't come after each
// other, so if any are marked, at least one of them comes first.
pub fn Derivation.comes_after(self, is_marked: [Bool]) -> List<Bool> {
  marked_ranks = List.filled_by(@ranks.size, at => if is_marked[at] { @ranks[at] } else { 0 })
  highest = @highest_upstream(marked_ranks)
  List.filled_by(@ranks.size, at => highest[at] > @ranks[at])
}

// All of the quantities, with inputs before what's derived from them.
pub fn Derivation.in_order(self) -> List<Int> {
  List.filled_by(@ranks.size, at => at).sorted_by(at => -@ranks[at])
}

// How many steps the longest chain that leads to each quantity has. A cycle counts as one quantity.
pub fn Derivation.depths(self) -> List<Int> {
  var by_rank = List.filled(@ranks.size + 1, 0)
  for input in @in_order() {
    for user in @users[input] {
      (from, to) = (@ranks[input], @ranks[user])
      if from != to { by_rank[to] = max(by_rank[to], by_rank[from] + 1) }
    }
  }

  @ranks.map(rank => by_rank[rank])
}

// These quantities and all that they're derived from, in order.
pub fn Derivation.support(self, quantities: [Int]) -> List<Int> {
  var is_goal = List.filled(@ranks.size, false)
  for at in quantities { is_goal[at] = true }
  is_support = Graph.of_lists(@users).ancestors(is_goal)
  @in_order().filter(at => is_support[at])
}

// The quantities that this one comes after, in order.
pub fn Derivation.before(self, quantity: Int) -> List<Int> {
  @support([quantity]).filter(at => @ranks[at] != @ranks[quantity])
}
