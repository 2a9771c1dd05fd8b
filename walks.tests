test "a walk visits each node that can be reached once, and goes through none that it avoids" {
  steps: List<List<Size>> = [[1, 2], [2], [0, 3, 5], [], [0], [4]]
  is_dense = each(true, false)
  var walk = Walk(steps.size, BitSet.of([5])), visited = List<Size>()
  walk.add(1)
  while walk.next() is some(node) {
    visited.push(node)
    if is_dense {
      walk.add_all(BitSet.of(steps[node]))
    } else {
      for next in steps[node] { walk.add(next) }
    }
  }

  expect visited.sorted() == [0, 1, 2, 3] and walk.seen.list() == [0, 1, 2, 3, 5]
}
