type Few = Int where 0 <= it <= 3
data Edit { number: Few, proposal: Few, holds_from: Few, is_removal: Bool }

fn proposed(number: Size, proposal: Micros, holds_from: Micros) -> Proposed {
  Proposed { proposal, id: ChangeId { number, coordinator: 0 }, holds_from }
}

test "it finds what looking at every change would" (edits: List<Edit>) {
  var tree = PendingTree.empty, plain = List<Proposed>()
  for step in edits {
    change = proposed(step.number, step.proposal, step.holds_from)
    if step.is_removal {
      tree.remove(change)
      plain.retain(other => other != change)
    } else {
      tree.add(change)
      plain.push(change)
    }

    for time in 0..=3 {
      expect tree.lowest_holding(time) == plain.filter(other => other.holds_from <= time).min()
    }
  }
}

fn PendingTree.depth(self) -> Int {
  if self is :branch(top) { 1 + max(top.lower.depth(), top.higher.depth()) } else { 0 }
}

test "changes that come in order leave it shallow" {
  var tree = PendingTree.empty
  for number in 0..2000 { tree.add(proposed(number, number, number)) }
  expect tree.depth() < 40
}
