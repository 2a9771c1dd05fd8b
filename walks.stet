// Walks a graph whose nodes are numbered. It's written out since `graph.reachable` isn't proved to
// end.

import bitset { BitSet }

// The caller adds the starts, and then all that each `next` node leads to. No node comes twice, so
// a loop needs at most `node_count` passes.
pub type Walk { pub readonly node_count: Size, pub readonly seen: BitSet, pending: List<Size> }
  claim every node in @pending { node < @node_count }

// The nodes to avoid count as seen from the start.
pub fn Walk.new(node_count: Size, take avoided: BitSet) -> Walk {
  Walk { node_count, seen: avoided, pending: [] }
}

pub fn Walk.add(edit self, node: Size) {
  proved require node < @node_count

  if @seen.add(node) { @pending.push(node) }
}

// Adds those of the numbers that are nodes. In a dense graph most sets have nothing new, which this
// finds out a word at a time.
pub fn Walk.add_all(edit self, nodes: BitSet) {
  claim never panics

  if @seen.has_all(nodes) { return }
  var new = copy nodes
  new.remove_all(@seen)
  for node in new.iter() {
    if node < @node_count { @add(node) }
  }
}

pub fn Walk.next(edit self) -> Size? {
  claim if result is some(node) { node < @node_count }

  @pending.pop()
}
