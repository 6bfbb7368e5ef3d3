import backbone { Backbone, Mesh }
import /bench/shapes
import ./model { relays_for }

const all_four: List<(Int, Int)> = [(0, 1), (0, 2), (0, 3), (1, 2), (1, 3), (2, 3)]

// A diamond with a barred node at one tip.
fn kite() -> Mesh {
  links = [(0, 1), (0, 2), (1, 2), (1, 3), (2, 3), (3, 4)]
  Mesh.with_energy([50, 90, 80, 70, 60], links, barred: [4])
}

test "the running relays are taken up, though others are fresher" {
  expect Backbone(kite()).relays() == [1, 3]

  running: List<Int> = each([2, 3], [3, 2, 3])
  backbone = Backbone.resume(kite(), running)
  expect backbone.relays() == [2, 3] and backbone.weak_points() == [2, 3]
  expect List.filled_by(5, node => backbone.relay_of(node)) == [2, 2, 2, 3, 3]
  for node in 0..5 { expect backbone.backup_of(node) is none }
}

test "a resumed backbone is mended like any other" {
  var backbone = Backbone.resume(kite(), [2, 3])
  repair = backbone.mend([:unlink(2, 3)])
  expect repair.promoted == [1] and repair.retired == [2] and repair.reassigned == [0, 1, 2]
}

test "a resumed sturdy backbone gives out backups, and stays sturdy" {
  mesh = Mesh.with_costs([1, 2, 3, 4], all_four)
  expect Backbone(mesh, sturdy: true).relays() == [0, 1]

  var backbone = Backbone.resume(mesh, [2, 3], sturdy: true)
  expect backbone.relays() == [2, 3] and backbone.weak_points() == []
  expect relays_for(backbone, 0) == (2, 3) and relays_for(backbone, 1) == (2, 3)

  repair = backbone.mend([:bar(3)])
  expect repair.promoted == [0] and repair.retired == [3]
  expect relays_for(backbone, 1) == (2, 0) and relays_for(backbone, 3) == (0, 2)
}

test "a resumed backbone stays on its own side of a cut piece" {
  mesh = Mesh.with_costs([1, 1, 1], shapes.line(3), barred: [1])
  expect Backbone(mesh).relays() == [0]

  backbone = Backbone.resume(mesh, [2], sturdy: each(false, true))
  expect backbone.relays() == [2] and backbone.relay_of(1) == 2 and backbone.stranded() == [0]
}

test "each piece takes up its own relays" {
  backbone = Backbone.resume(Mesh.with_costs(List.filled(7, 1), shapes.ring(6)), [2, 3, 4, 5, 6])
  expect backbone.relays() == [2, 3, 4, 5, 6] and backbone.weak_points() == [2, 3, 4, 5]
  expect backbone.relay_of(0) == 5 and backbone.relay_of(1) == 2
}

test "a relay that isn't in the mesh is refused, and of several the lowest is named" {
  sturdy = each(false, true)
  expect Backbone.resume(kite(), [2, 3, 5], sturdy) fails :no_such_node(5)
  expect Backbone.resume(kite(), [-1, 2, 3], sturdy) fails :no_such_node(-1)
  expect Backbone.resume(kite(), [7, 2, 5], sturdy) fails :no_such_node(5)
  expect Backbone.resume(kite(), [5, 2, 7], sturdy) fails :no_such_node(5)
  expect Backbone.resume(Mesh.with_costs([], []), [0], sturdy) fails :no_such_node(0)
}

test "an empty mesh is resumed from an empty list" {
  backbone = Backbone.resume(Mesh.with_costs([], []), [], sturdy: each(false, true))
  expect backbone.relays() == [] and backbone.stranded() == []
}
