// Follows a reason's path from the root, and returns its length.
fn depth(code: Code, reason: Reason) -> Int {
  leaf = code.leaves_of([reason])[0]
  var node = code.nodes[code.root()], steps = 1
  while node.children[node.branch_to(leaf)] is some(child) {
    node = code.nodes[child]
    steps += 1
  }

  expect code.reasons[node.firsts[node.branch_to(leaf)]] == reason
  steps
}

test "each reason's path leads to that reason, and each node knows its calls" (log: List<Reason>) {
  code = Code.new(log)
  expect code.reasons.sorted() == Set.of(log).keys().sorted()
  expect code.nodes[code.root()].calls == log.size
  expect code.nodes.sum(node => node.calls) == log.sum(reason => depth(code, reason))
}

test "equally common reasons have paths of one length" {
  log = List.filled_by(64, i => Reason(i))
  code = Code.new(log)
  expect log.all(reason => depth(code, reason) == 3)
}

test "common reasons have shorter paths than rare ones" {
  var log = List<Reason>()
  for reason, calls in [1, 50, 2, 9, 3, 40, 8, 30, 7] { log.grow_by(calls, Reason(reason)) }
  code = Code.new(log)
  expect List.filled_by(9, reason => depth(code, Reason(reason))) == [3, 1, 3, 2, 3, 1, 2, 1, 2]
}
