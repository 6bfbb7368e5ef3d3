import /bench/shapes
import ./hops { hops_from }

// Two rows of relays, 0 to 3 and 4 to 7, which any one of the nodes 8, 9 and 10 could join. The
// first two are at the start of the rows, and the last is at the end.
const rows: List<(Int, Int)> = [
  (0, 1),
  (1, 2),
  (2, 3),
  (4, 5),
  (5, 6),
  (6, 7),
  (0, 8),
  (8, 4),
  (0, 9),
  (9, 4),
  (3, 10),
  (10, 7),
]

fn added_between_rows(costs: [Int], touched: [Node]) -> List<Node> {
  mesh = Mesh.with_costs(List.filled(8, 1) + costs, rows)
  var is_relay = List.filled_by(11, node => node < 8)
  join(mesh, List.filled(11, true), hops_from(mesh, touched), edit is_relay)
  mesh.nodes_where(node => node >= 8 and is_relay[node])
}

test "the bridge nearest to the change is taken, even if a distant one is cheaper" {
  expect added_between_rows([1, 1, 9], touched: [3]) == [10]
}

test "of two bridges that are equally near, the cheaper is taken" {
  expect added_between_rows([5, 4, 1], touched: [0]) == [9]
  expect added_between_rows([4, 5, 1], touched: [0]) == [8]
}

test "a bridge may need two nodes, and both have to be candidates" {
  mesh = Mesh.with_costs([1, 1, 1, 1, 1], shapes.ring(5), barred: [4])
  var is_relay: List<Bool> = [true, false, false, true, false]
  join(mesh, [true, true, true, true, false], hops_from(mesh, [0]), edit is_relay)
  expect is_relay == [true, true, true, true, false]
}
