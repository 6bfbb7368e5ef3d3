test "a link works both ways, and repeats and links from a node to itself add nothing" {
  mesh = Mesh.with_costs([1, 1, 1, 1], [(2, 0), (0, 1), (1, 0), (0, 2), (3, 3)])
  expect mesh.neighbors == [[1, 2], [0], [0], []]
}

test "a node that isn't in the mesh is refused" {
  node = each(-1, 2, Int.max_value())
  expect Mesh.with_costs([1, 1], [(0, node)]) fails :no_such_node(n) and n == node
  expect Mesh.with_costs([1, 1], [(node, node)]) fails :no_such_node(_)
  expect Mesh.with_energy([1, 1], [], barred: [node]) fails :no_such_node(_)
}

test "a negative cost or energy is refused" {
  expect Mesh.with_costs([0, -1], []) fails :negative_level(1)
  expect Mesh.with_energy([-5, 1], []) fails :negative_level(0)
}

test "a node can relay unless it's barred or has no energy" {
  by_cost = Mesh.with_costs([0, 5, 5], [], barred: [2])
  expect by_cost.can_relay(0) and by_cost.can_relay(1) and not by_cost.can_relay(2)
  by_energy = Mesh.with_energy([0, 5, 5], [], barred: [2])
  expect not by_energy.can_relay(0) and by_energy.can_relay(1) and not by_energy.can_relay(2)
}

test "a problem names its node" {
  expect "{Problem.no_such_node(7)}" == "the mesh has no node 7"
  expect "{Problem.negative_level(2)}" == "the cost or energy of node 2 is negative"
}
