// Disjoint groups of nodes, whose merges can be undone, latest first. Paths aren't compressed, as
// that couldn't be undone cheaply, so a lookup takes logarithmic time.

import ./mesh { Node }

internal type Groups {
  // A group's leader is its own parent.
  parents: List<Node>,
  sizes: List<Int>,
  // The leader that each merge put under another.
  history: List<Node>,
}

// Each node starts in a group of its own.
internal fn Groups.new(node_count: Size) -> Groups {
  Groups {
    parents: List.filled_by(node_count, node => node),
    sizes: List.filled(node_count, 1),
    history: [],
  }
}

internal fn Groups.leader(self, node: Node) -> Node {
  var at = node
  while @parents[at] != at { at = @parents[at] }
  at
}

internal fn Groups.merge(edit self, a: Node, b: Node) {
  var larger = @leader(a), smaller = @leader(b)
  if larger == smaller { return }
  if @sizes[larger] < @sizes[smaller] { (larger, smaller) = (smaller, larger) }
  @parents[smaller] = larger
  @sizes[larger] += @sizes[smaller]
  @history.push(smaller)
}

internal fn Groups.checkpoint(self) -> Size { @history.size }

// Undoes the merges that were made since the checkpoint.
internal fn Groups.roll_back(edit self, checkpoint: Size) {
  while @history.size > checkpoint and @history.pop() is some(smaller) {
    @sizes[@parents[smaller]] -= @sizes[smaller]
    @parents[smaller] = smaller
  }
}
