import /bench/shapes

fn candidates_of(node_count: Size, links: [(Int, Int)], barred: [Int]) -> List<Int> {
  mesh = Mesh.with_costs(List.filled(node_count, 1), links, barred)
  nobody = List.filled(node_count, false)
  flags = candidates(mesh, piece_labels(mesh), was_relay: nobody, had_service: nobody)
  List.filled_by(node_count, node => node).filter(node => flags[node])
}

test "a component is labeled by its lowest member" {
  mesh = Mesh.with_costs([1, 1, 1, 1, 1], [(4, 1), (1, 2), (2, 3), (3, 0)])
  expect components(mesh, [true, true, false, true, true]) == [0, 1, 2, 0, 1]
}

test "without barred nodes, every node of every piece is a candidate" {
  expect candidates_of(4, shapes.line(3), barred: []) == [0, 1, 2, 3]
}

test "a piece in which every node is barred has no candidates" {
  expect candidates_of(3, [(0, 1)], barred: [0, 1]) == [2]
}

test "when a barred node cuts a piece in two, the larger side is chosen" {
  expect candidates_of(4, shapes.line(4), barred: [1]) == [2, 3]
}

test "a small side beats a large one if it serves more barred nodes" {
  links = [(0, 1), (1, 2), (2, 3), (3, 4), (3, 5)]
  expect candidates_of(6, links, barred: [2, 4, 5]) == [3]
}

test "a barred node counts once, however many links it has to a side" {
  links = [(0, 1), (0, 2), (1, 2), (2, 3), (3, 4), (4, 5)]
  expect candidates_of(6, links, barred: [2]) == [3, 4, 5]
}

test "a tie between equally tired sides goes to the one with the lowest node" {
  expect candidates_of(3, shapes.line(3), barred: [1]) == [0]
}
