// A radio mesh: its nodes, the links between them, and how fit each node is to relay.

part proofs/mesh

import ./requests {
  are_within, count_after, has_just_links, holds_just, is_barred_after, is_barred_under,
  is_changed_by, is_linked_after, is_valid_batch, is_valid_change, is_valid_mesh, worn,
}

// Nodes are numbered from 0.
pub type Node = Size

// A node's cost, or its remaining energy, in any unit.
pub type Level = Int where it >= 0

// What the levels of a mesh stand for.
pub type Measure = cost | energy

pub type Change =
  | link(Int, Int)
  | unlink(Int, Int)
  | isolate(Int)  // Removes all of a node's links.
  | bar(Int)
  | unbar(Int)
  | set_level(Int, Int)  // A node, and its new cost or energy.
  | add_node(Int)        // The cost or energy of a new node, which gets the next number.

// The first three hold a node, and the last two hold the number that was refused.
pub type Problem =
  | no_such_node(Int)
  | negative_level(Int)
  | cost_too_large(Int)
  | negative_rounds(Int)
  | negative_wear(Int)

Problem is Shown {
  fn text(self) -> Text {
    match self {
      :no_such_node(node) => "the mesh has no node {node}"
      :negative_level(node) => "the cost or energy of node {node} is negative"
      :cost_too_large(node) => "the cost of node {node} could outgrow an Int in that many rounds"
      :negative_rounds(rounds) => "the number of rounds, {rounds}, is negative"
      :negative_wear(wear) => "the wear, {wear}, is negative"
    }
  }
}

pub type Mesh {
  pub readonly measure: Measure,
  pub readonly levels: List<Level>,
  pub readonly is_barred: List<Bool>,
  // Each node's neighbors, in ascending order, so that no result depends on the order of the links.
  pub readonly neighbors: List<List<Node>>,
}
  claim @levels.size == @neighbors.size and @is_barred.size == @neighbors.size
  claim every list in @neighbors { is_ascending(list) }
  claim is_two_way(@neighbors)

// A mesh with a node for each cost. Cheaper nodes are preferred as relays.
pub fn Mesh.with_costs(costs: [Int], links: [(Int, Int)], barred: [Int] = []) -> Mesh
    fails Problem {
  claim terminates
  claim succeeds == is_valid_mesh(costs, links, barred)
  claim if succeeds {
    result.measure == :cost and holds_just(result, costs, links, barred)
  }

  build(:cost, costs, links, barred)
}

// A mesh with a node for each amount of energy. Nodes with more are preferred as relays, and a node
// with none can't be one.
pub fn Mesh.with_energy(energy: [Int], links: [(Int, Int)], barred: [Int] = []) -> Mesh
    fails Problem {
  claim terminates
  claim succeeds == is_valid_mesh(energy, links, barred)
  claim if succeeds {
    result.measure == :energy and holds_just(result, energy, links, barred)
  }

  build(:energy, energy, links, barred)
}

pub fn Mesh.node_count(self) -> Size { @neighbors.size }

pub fn Mesh.can_relay(self, node: Node) -> Bool {
  require node < @node_count()

  not @is_barred[node] and not @is_empty_at(@levels[node])
}

internal fn Mesh.are_linked(self, a: Node, b: Node) -> Bool {
  proved require a < @neighbors.size
  claim result == @neighbors[a].has(b)

  @neighbors[a].get(@neighbors[a].partition_point(other => other < b)) == b
}

// Whether a node with this level has run out of energy.
internal fn Mesh.is_empty_at(self, level: Int) -> Bool { @measure == :energy and level == 0 }

// Makes the changes in order, and returns the nodes that they touch, possibly with repeats. If one
// of them is refused, none is made.
pub fn Mesh.apply(edit self, changes: [Change]) -> ignorable List<Node> fails Problem {
  claim terminates
  claim succeeds == is_valid_batch(changes, old @neighbors.size)
  claim if succeeds { is_changed_by(changes, old self, self) } else { identical(self, old self) }
  claim if succeeds {
    every node in result { node < @neighbors.size }
  }

  @check(changes)
  var touched = List<Node>()
  for at, change in changes {
    invariant is_changed_by(changes[..at], old self, self)

    spec before = self
    touched.append(@apply_checked(change))
    proof one_more_change(changes[..at + 1], old self, before, self)
  }

  touched
}

fn Mesh.apply_checked(edit self, change: Change) -> List<Node> {
  proved require is_valid_change(change, @neighbors.size)
  claim is_changed_by([change], old self, self)
  claim every node in result { node < @neighbors.size }

  match change {
    :link(a, b) => {
      @link(a, b)
      [a, b]
    }
    :unlink(a, b) => {
      @unlink(a, b)
      [a, b]
    }
    :isolate(node) => {
      former = copy @neighbors[node]
      @unlink_all(node, former)
      former + [node]
    }
    :bar(node) | :unbar(node) => {
      @is_barred[node] = change is :bar(_)
      [node]
    }
    :set_level(node, level) => {
      @levels[node] = level
      [node]
    }
    :add_node(level) => {
      @levels.push(level)
      @is_barred.push(false)
      @neighbors.push([])
      [@node_count() - 1]
    }
  }
}

// The nodes that are new, have gained or lost a link, or have become able or unable to relay. A new
// level alone doesn't count, since it gives no reason to move a relay.
internal fn Mesh.altered_since(self, before: Mesh) -> List<Node> {
  is_altered = List.filled_by(@node_count(), node => {
    node >= before.node_count()
      or @neighbors[node] != before.neighbors[node]
      or @can_relay(node) != before.can_relay(node)
  })

  flagged_nodes(is_altered)
}

fn Mesh.link(edit self, a: Node, b: Node) {
  proved require a < @neighbors.size and b < @neighbors.size

  if a == b { return }
  insert_in_order(edit @neighbors[a], b)
  insert_in_order(edit @neighbors[b], a)
}

fn Mesh.unlink(edit self, a: Node, b: Node) {
  proved require a < @neighbors.size and b < @neighbors.size

  remove_in_order(edit @neighbors[a], b)
  remove_in_order(edit @neighbors[b], a)
}

fn Mesh.unlink_all(edit self, node: Node, others: [Node]) {
  proved require node < @neighbors.size and every other in others { other < @neighbors.size }
  claim @measure == old @measure and @levels == old @levels and @is_barred == old @is_barred
  claim every a in 0..@neighbors.size {
    every b: Node {
      @neighbors[a].has(b)
        == ((old @neighbors)[a].has(b)
          and not (a == node and others.has(b))
          and not (b == node and others.has(a)))
    }
  }

  // Taking the node's last link each time shifts none of its others, which keeps a hub quick.
  for other in reverse others { @unlink(node, other) }
}

// Adds to each node's cost, or takes from its energy until there's none left.
internal fn Mesh.wear_down(edit self, amounts: [Level]) {
  proved require amounts.size == @levels.size
  proved require @measure == :energy
    or every node, cost in @levels { cost + amounts[node] <= Int.max_value() }
  claim @measure == old @measure and @neighbors == old @neighbors and @is_barred == old @is_barred
  claim every node, level in old @levels { @levels[node] == worn(@measure, level, amounts[node]) }

  for node in 0..@node_count() {
    @levels[node] = match @measure {
      :cost => @levels[node] + amounts[node]
      :energy => max(@levels[node] - amounts[node], 0)
    }
  }
}

internal fn Mesh.bar_if_energy_under(edit self, needed: Level) {
  claim is_barred_under(needed, old self, self)

  if @measure != :energy { return }
  for node, energy in @levels {
    if energy < needed { @is_barred[node] = true }
  }
}

// The nodes that pass a test, in ascending order.
internal fn Mesh.nodes_where(self, passes: fn(Node) -> Bool) -> List<Node> {
  claim is_ascending(result)
  claim every node: Node {
    result.has(node) == (node < @neighbors.size and passes(node))
  }

  var nodes = List<Node>()
  for node in 0..@node_count() {
    if passes(node) { nodes.push(node) }
  }

  nodes
}

// The nodes whose flags are set, in ascending order.
internal fn flagged_nodes(flags: [Bool]) -> List<Node> {
  claim is_ascending(result)
  claim every node: Node { result.has(node) == (flags.get(node) == true) }

  var nodes = List<Node>()
  for node, flag in flags {
    if flag { nodes.push(node) }
  }

  nodes
}

// Orders nodes by how much it hurts to have them relay. It's higher for a node that costs more or
// has less energy.
internal fn Mesh.tiredness(self, node: Node) -> Int {
  proved require node < @levels.size

  match @measure {
    :cost => @levels[node]
    :energy => -@levels[node]
  }
}

// How fit a node is to relay, going by these fields in turn. The least fit is the first to rest.
internal data Fitness {
  freshness: Int,
  // Whether the caller would rather keep it than others that are as tired.
  is_favored: Bool,
  // A node with fewer links can serve fewer.
  links: Size,
}

Fitness is Ordered

internal fn Mesh.fitness(self, node: Node, is_favored: Bool = false) -> Fitness {
  proved require node < @levels.size

  Fitness { freshness: -@tiredness(node), is_favored, links: @neighbors[node].size }
}

internal fn Mesh.least_fit_first(self, nodes: [Node]) -> List<Node> {
  proved require every node in nodes { node < @levels.size }
  claim every node in nodes { result.has(node) }
  claim is_permutation(result, nodes)

  nodes.sorted_by(node => @fitness(node))
}

// The price of a node as a relay, to be weighed against the number of nodes that it would serve.
// Half the energy counts as twice the cost.
internal fn Mesh.price(self, node: Node) -> F64 {
  proved require node < @levels.size

  match @measure {
    :cost => F64(@levels[node])
    :energy => 1.0 / F64(@levels[node])
  }
}

fn build(measure: Measure, levels: [Int], links: [(Int, Int)], barred: [Int]) -> Mesh
    fails Problem {
  claim succeeds == is_valid_mesh(levels, links, barred)
  claim if succeeds {
    result.measure == measure and holds_just(result, levels, links, barred)
  }

  var checked_levels = List<Level>()
  for node, level in levels { checked_levels.push(checked_level(level, node)) }

  is_barred = checked_flags(barred, levels.size)
  Mesh { measure, levels: checked_levels, is_barred, neighbors: neighbor_lists(levels.size, links) }
}

fn neighbor_lists(node_count: Size, links: [(Int, Int)]) -> List<List<Node>> fails Problem {
  claim succeeds == are_within(links, node_count)
  claim if succeeds { result.size == node_count and is_two_way(result) }
  claim if succeeds { has_just_links(result, links) }
  claim if succeeds {
    every list in result { is_ascending(list) }
  }

  var lists = List.filled(node_count, List<Node>())
  for (one_end, other_end) in links {
    a = checked_node(one_end, node_count)
    b = checked_node(other_end, node_count)
    if a == b { continue }
    lists[a].push(b)
    lists[b].push(a)
  }

  for node in 0..node_count { put_in_order(edit lists[node]) }
  lists
}

fn put_in_order(edit nodes: List<Node>) {
  claim is_ascending(nodes)
  claim every node: Node { nodes.has(node) == (old nodes).has(node) }

  nodes.sort()
  nodes.dedup()
}

fn insert_in_order(edit nodes: List<Node>, node: Node) {
  proved require is_ascending(nodes)
  claim is_ascending(nodes)
  claim every other: Node {
    nodes.has(other) == (other == node or (old nodes).has(other))
  }

  at = nodes.partition_point(other => other < node)
  if nodes.get(at) != node { nodes.insert(at, node) }
}

fn remove_in_order(edit nodes: List<Node>, node: Node) {
  proved require is_ascending(nodes)
  claim is_ascending(nodes)
  claim every other: Node {
    nodes.has(other) == (other != node and (old nodes).has(other))
  }

  at = nodes.partition_point(other => other < node)
  if nodes.get(at) == node { _ = nodes.remove(at) }
}

fn Mesh.check(self, changes: [Change]) fails Problem {
  claim succeeds == is_valid_batch(changes, @neighbors.size)

  var node_count = @node_count()
  for change in changes {
    match change {
      :link(a, b) | :unlink(a, b) => {
        _ = checked_node(a, node_count)
        _ = checked_node(b, node_count)
      }
      :isolate(node) | :bar(node) | :unbar(node) => _ = checked_node(node, node_count)
      :set_level(node, level) => _ = checked_level(level, checked_node(node, node_count))
      :add_node(level) => {
        _ = checked_level(level, node_count)
        node_count += 1
      }
    }
  }
}

// A flag for each node, which is set for those in a caller's list.
internal fn checked_flags(nodes: [Int], node_count: Size) -> List<Bool> fails Problem {
  claim succeeds == every node in nodes { 0 <= node < node_count }
  claim if succeeds {
    result.size == node_count and every node, flag in result { flag == nodes.has(node) }
  }

  var flags = List.filled(node_count, false)
  for node in nodes { flags[checked_node(node, node_count)] = true }

  flags
}

fn checked_node(node: Int, node_count: Size) -> Node fails Problem {
  if not 0 <= node < node_count { fail :no_such_node(node) }
  node
}

fn checked_level(level: Int, node: Int) -> Level fails Problem {
  Level.of(level) else fail :negative_level(node)
}

internal spec fn is_ascending(nodes: [Node]) -> Bool {
  every later in 0..nodes.size {
    every earlier in 0..later { nodes[earlier] < nodes[later] }
  }
}

internal spec fn has_no_repeats(nodes: [Node]) -> Bool {
  every later in 0..nodes.size {
    every earlier in 0..later { nodes[earlier] != nodes[later] }
  }
}

// Each neighbor of a node is another node, which has it as a neighbor too.
internal spec fn is_two_way(neighbors: [List<Node>]) -> Bool {
  every a in 0..neighbors.size {
    every b in neighbors[a] { b < neighbors.size and b != a and neighbors[b].has(a) }
  }
}
