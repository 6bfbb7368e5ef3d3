import ./islands { piece_labels }

// A line of four nodes, and one more by itself.
fn line_and_loner(barred: [Int]) -> Mesh {
  Mesh.with_costs([1, 1, 1, 1, 1], [(0, 1), (1, 2), (2, 3)], barred)
}

fn accepts_relays(mesh: Mesh, relays: [Int]) -> Bool {
  has_one_backbone_per_piece(mesh, piece_labels(mesh), List.filled_by(5, node => relays.has(node)))
}

test "the audit refuses split relays, and a piece that's needlessly without any" {
  expect accepts_relays(line_and_loner([]), [1, 2, 4])
  expect not accepts_relays(line_and_loner([]), [0, 2, 4])
  expect not accepts_relays(line_and_loner([]), [1, 2])
  expect accepts_relays(line_and_loner([4]), [1, 2])
}

test "the audit refuses a stranded node that one more relay would reach" {
  expect not strands_only_the_cut_off(line_and_loner([]), [1, 1, 1, none, 4])
  expect strands_only_the_cut_off(line_and_loner([2]), [1, 1, 1, none, 4])
}
