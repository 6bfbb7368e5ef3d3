// Disjoint groups of nodes, whose merges can be undone, latest first. Paths aren't compressed, as
// that couldn't be undone cheaply, so a lookup takes logarithmic time.

import ./mesh { Node }
import ./rules { follows_labels }

internal type Groups {
  // A group's leader is its own parent.
  parents: List<Node>,
  sizes: List<Int>,
  // The leader that each merge put under another.
  history: List<Node>,
  // For proofs, the groups before each of those merges, and then as they are now.
  internal readonly states: ProofOnly<List<Forest>>,
}
  claim @states.size == @history.size + 1 and @states[@history.size].parents == @parents
  claim @states[@history.size].sizes == @sizes
  claim every state in @states { is_forest(state, @parents.size) }
  claim every at, node in @history {
    node < @parents.size and @states[at].parents == @states[at + 1].parents.with_item_at(node, node)
  }
  claim every at, node in @history { @states[at].sizes == sizes_without(@states[at + 1], node) }

internal data Forest { parents: List<Node>, leaders: List<Node>, sizes: List<Int> }

spec fn is_forest(forest: Forest, size: Int) -> Bool {
  forest.parents.size == size
    and forest.leaders.size == size
    and forest.sizes.size == size
    and every node, parent in forest.parents {
      parent < size
        and forest.leaders[node] == forest.leaders[parent]
        and 1 <= forest.sizes[node] <= size
        and if parent == node {
          forest.leaders[node] == node
            and forest.sizes[node] <= forest.leaders.count(leader => leader == node)
        } else {
          forest.sizes[node] < forest.sizes[parent]
        }
    }
}

// The sizes once a node has been taken from under its parent.
spec fn sizes_without(forest: Forest, node: Node) -> [Int] {
  parent = forest.parents.get(node) else return []
  if max(node, parent) >= forest.sizes.size { return [] }
  forest.sizes.with_item_at(parent, forest.sizes[parent] - forest.sizes[node])
}

// Two groups have no node in common, so together they're no larger than the mesh.
proof fn merged_counts(leaders: [Node], larger: Node, smaller: Node, kept: Node) {
  require larger != smaller, kept != smaller
  claim leaders
      .map(leader => if leader == smaller { larger } else { leader })
      .count(leader => leader == kept)
    == leaders.count(leader => leader == kept)
      + if kept == larger { leaders.count(leader => leader == smaller) } else { 0 }
}

// Each node's leader.
internal spec fn Groups.leaders(self) -> [Node] { @states[@states.size - 1].leaders }

// Each node starts in a group of its own.
internal fn Groups.new(node_count: Size) -> Groups {
  claim result.leaders().size == node_count
  claim every node, leader in result.leaders() { leader == node }

  parents: List<Node> = List.filled_by(node_count, node => node)
  sizes = List.filled(node_count, 1)
  states: ProofOnly<List<Forest>> = proof_only([Forest { parents, leaders: parents, sizes }])
  Groups { parents, sizes, history: [], states }
}

internal fn Groups.leader(self, node: Node) -> Node {
  proved require node < @leaders().size
  claim @leaders().get(node) == result and @parents[result] == result
  claim @leaders().get(result) == result

  var at = node
  while @parents[at] != at {
    decreases @parents.size - @sizes[at]

    at = @parents[at]
  }

  at
}

internal fn Groups.merge(edit self, a: Node, b: Node) {
  proved require a < @leaders().size and b < @leaders().size
  claim (old @states).is_prefix_of(@states)
  claim @leaders().get(a) == @leaders().get(b)
  claim is_coarser(@leaders(), (old self).leaders())

  // Nothing else is merged.
  claim every groups: List<Node> {
    if follows_labels(groups, (old self).leaders()) and groups.get(a) == groups.get(b) {
      follows_labels(groups, @leaders())
    }
  }

  var larger = @leader(a), smaller = @leader(b)
  if larger == smaller { return }
  if @sizes[larger] < @sizes[smaller] { (larger, smaller) = (smaller, larger) }
  spec leaders = @leaders().map(leader => if leader == smaller { larger } else { leader })
  proof merged_counts(@leaders(), larger, smaller, larger)
  prove every node in 0..leaders.size {
    if node != smaller {
      leaders.count(leader => leader == node) >= @leaders().count(leader => leader == node)
    }
  } by {
    merged_counts(@leaders(), larger, smaller, node)
  }

  @parents[smaller] = larger
  @sizes[larger] += @sizes[smaller]
  @history.push(smaller)
  @states = proof_only(@states + [Forest { parents: @parents, leaders, sizes: @sizes }])
}

internal fn Groups.checkpoint(self) -> Size {
  claim result == @states.size - 1

  @history.size
}

// Undoes the merges that were made since the checkpoint.
internal fn Groups.roll_back(edit self, checkpoint: Size) {
  require checkpoint <= @history.size
  claim @states == (old @states)[..checkpoint + 1]

  while @history.size > checkpoint { @undo_merge() }
}

fn Groups.undo_merge(edit self) {
  proved require @history.size > 0
  claim @states == (old @states)[..old @states.size - 1]

  smaller = @history.pop() else never
  @sizes[@parents[smaller]] -= @sizes[smaller]
  @parents[smaller] = smaller
  @states = proof_only(@states[..@states.size - 1])
}

// Nodes that had the same leader still do.
internal spec fn is_coarser(leaders: [Node], before: [Node]) -> Bool {
  leaders.size == before.size and every a in 0..before.size {
    every b in 0..before.size {
      if before[a] == before[b] { leaders[a] == leaders[b] }
    }
  }
}
