import random
import /bench/shapes
import /tests/model { random_world }

test "a link works both ways, and repeats and links from a node to itself add nothing" {
  mesh = Mesh.with_costs([1, 1, 1, 1], [(2, 0), (0, 1), (1, 0), (0, 2), (3, 3)])
  expect mesh.neighbors == [[1, 2], [0], [0], []]
}

test "a node that isn't in the mesh is refused" {
  node = each(-1, 2, Int.max_value())
  expect Mesh.with_costs([1, 1], [(0, node)]) fails :no_such_node(n) and n == node
  expect Mesh.with_costs([1, 1], [(node, 0)]) fails :no_such_node(n) and n == node
  expect Mesh.with_costs([1, 1], [(node, node)]) fails :no_such_node(n) and n == node
  expect Mesh.with_energy([1, 1], [], barred: [node]) fails :no_such_node(n) and n == node
}

test "a negative cost or energy is refused" {
  expect Mesh.with_costs([0, -1], []) fails :negative_level(1)
  expect Mesh.with_energy([-5, 1], []) fails :negative_level(0)
}

test "a node can relay unless it's barred or has no energy" {
  by_cost = Mesh.with_costs([0, 5, 5], [], barred: [2])
  expect by_cost.can_relay(0) and by_cost.can_relay(1) and not by_cost.can_relay(2)
  by_energy = Mesh.with_energy([0, 5, 5], [], barred: [2])
  expect not by_energy.can_relay(0) and by_energy.can_relay(1) and not by_energy.can_relay(2)
}

test "a problem names its node" {
  expect "{Problem.no_such_node(7)}" == "the mesh has no node 7"
  expect "{Problem.negative_level(2)}" == "the cost or energy of node 2 is negative"
  expect "{Problem.cost_too_large(3)}".starts_with("the cost of node 3 could outgrow an Int")
}

test "a changed mesh equals one that's built from the new links" (seed: u64) {
  var rng = random.new(seed)
  var world = random_world(edit rng, max_nodes: 8)
  var mesh = world.mesh()
  for _ in 0..20 {
    mesh.apply(world.disturb(edit rng))
    expect mesh == world.mesh()
  }
}

test "a batch returns every node that it has altered" (seed: u64) {
  var rng = random.new(seed)
  var world = random_world(edit rng, max_nodes: 8)
  var mesh = world.mesh()
  for _ in 0..20 {
    before = mesh
    touched = mesh.apply(world.disturb(edit rng))
    expect mesh.altered_since(before).all(node => touched.has(node))
  }
}

test "isolating a node touches its former neighbors too" {
  var mesh = Mesh.with_costs([1, 1, 1, 1], shapes.line(4))
  expect mesh.apply([:isolate(1)]).sorted() == [0, 1, 2]
}

test "a new node can be linked in the batch that adds it, but not before it's added" {
  var mesh = Mesh.with_costs([1], [])
  expect mesh.apply([:link(0, 1), :add_node(4)]) fails :no_such_node(1)
  mesh.apply([:add_node(4), :link(0, 1)])
  expect mesh == Mesh.with_costs([1, 4], [(0, 1)])
}

test "a batch with a bad change changes nothing" {
  before = Mesh.with_costs([1, 1], [(0, 1)])
  (bad, problem): (Change, Problem) = each(
    (:link(0, 2), :no_such_node(2)),
    (:unlink(-1, 0), :no_such_node(-1)),
    (:isolate(2), :no_such_node(2)),
    (:bar(2), :no_such_node(2)),
    (:unbar(2), :no_such_node(2)),
    (:set_level(2, 1), :no_such_node(2)),
    (:set_level(1, -1), :negative_level(1)),
    (:add_node(-1), :negative_level(2)),
  )

  var mesh = copy before
  expect mesh.apply([:unlink(0, 1), bad]) fails found and found == problem
  expect mesh == before
}
