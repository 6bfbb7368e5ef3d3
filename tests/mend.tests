import backbone { Backbone, Change, Mesh, Node, Repair }
import random
import /bench/shapes
import ./model { World, random_world, relays_for, relays_of }
import ./samples { every_world }

fn line(size: Size) -> Backbone {
  Backbone(Mesh.with_costs(List.filled(size, 1), shapes.line(size)))
}

fn assignments(backbone: Backbone) -> List<Node?> {
  List.filled_by(backbone.mesh.node_count(), node => backbone.relay_of(node))
}

test "a broken link between relays is bridged by a node beside it" {
  var backbone = line(7)
  _ = backbone.mend([:add_node(1), :link(7, 2), :link(7, 3)])
  expect backbone.relays() == [1, 2, 3, 4, 5]
  expect backbone.mend([:unlink(2, 3)]) == Repair { promoted: [7], reassigned: [7] }
}

test "a piece that splits gets a backbone on each side, and one again when it's rejoined" {
  var backbone = line(6)
  expect backbone.mend([:unlink(2, 3)]) == Repair { retired: [2, 3], reassigned: [2, 3] }
  expect backbone.relays() == [1, 4]
  expect backbone.mend([:link(0, 5)]) == Repair { promoted: [0, 5], reassigned: [0, 5] }
}

test "a shortcut retires the relay that it makes unnecessary" {
  var backbone = line(5)
  expect backbone.mend([:link(1, 3)]) == Repair { retired: [2], reassigned: [2] }
}

test "barring a relay strands the nodes behind it, until it's allowed again" {
  var backbone = line(6)
  repair = backbone.mend([:bar(2)])
  expect repair.retired == [1, 2] and repair.newly_stranded == [0, 1]
  expect backbone.mend([]) == Repair {} and backbone.stranded() == [0, 1]
  expect backbone.mend([:unbar(2)]).promoted == [1, 2] and backbone.stranded() == []
}

test "two pieces that are joined only through a barred node keep one backbone" {
  var backbone = Backbone(Mesh.with_costs([1, 1, 1, 1, 1], [(0, 1), (1, 2), (3, 4)], barred: [2]))
  expect backbone.relays() == [1, 3]
  expect backbone.mend([:link(2, 3)]).newly_stranded == [3, 4]
}

test "where either of two new relays would do, the cheaper stays" {
  // Without node 2, node 0 has to relay, and either 1 or 6 can serve node 3.
  around_0 = [(0, 1), (0, 2), (0, 4), (0, 5), (0, 6)]
  links = around_0[..] + [(1, 2), (1, 3), (2, 3), (2, 4), (2, 5), (3, 6), (4, 6)]
  var backbone = Backbone(Mesh.with_costs([7, 1, 1, 1, 2, 2, 3], links))
  expect backbone.mend([:bar(2)]).promoted == [0, 1]
}

test "a new relay doesn't stay in place of an old one" {
  // Without node 2, growth takes 0 and 5. Then either 0 or 4 could go.
  links = [(0, 2), (0, 3), (0, 4), (0, 5), (1, 2), (1, 5), (2, 3), (2, 4), (3, 5), (4, 5)]
  var backbone = Backbone(Mesh.with_costs([2, 1, 6, 5, 1, 7], links))
  repair = backbone.mend([:bar(2)])
  expect repair.promoted == [5] and repair.retired == [2]
}

test "a relay whose energy runs out is replaced" {
  var backbone = Backbone(Mesh.with_energy([9, 1], [(0, 1)]))
  expect backbone.mend([:set_level(0, 1), :set_level(1, 9)]) == Repair {}
  repair = backbone.mend([:set_level(0, 0)])
  expect repair == Repair { promoted: [1], retired: [0], reassigned: [0, 1] }
}

test "the backbone doesn't move to a side that's only as good as its own" {
  var backbone = Backbone(Mesh.with_costs([1, 1, 1], shapes.line(3), barred: [0, 1]))
  expect backbone.mend([:unbar(0)]) == Repair {} and backbone.relays() == [2]
}

test "the backbone doesn't move to such a side when it loses its only relay" {
  links = [(0, 1), (1, 2), (1, 3), (2, 3), (0, 4)]
  var backbone = Backbone(Mesh.with_costs([1, 1, 1, 1, 1], links, barred: [0, 1, 4]))
  expect backbone.mend([:unbar(0)]) == Repair {} and backbone.relays() == [2]

  // Node 0 would serve three nodes, and so would node 3.
  repair = backbone.mend([:bar(2)])
  expect repair.promoted == [3] and repair.newly_stranded == []
}

test "a refused batch leaves the backbone as it was" {
  var backbone = line(4)
  expect backbone.mend([:unlink(1, 2), :bar(4)]) fails :no_such_node(4)
  expect backbone.mesh == line(4).mesh and assignments(backbone) == assignments(line(4))
}

test "every repair keeps the rules, and moves nothing that it needn't" (seed: u64) {
  var rng = random.new(seed)
  var world = random_world(edit rng, max_nodes: 16, is_sturdy: each(false, true))
  var backbone = world.backbone()
  for _ in 0..20 {
    old_relays = relays_of(backbone)
    before = backbone
    _ = backbone.mend(world.disturb(edit rng))

    world.expect_rules(backbone)
    world.expect_choices(before, backbone)
    if world.broken_rule(old_relays) is none { expect relays_of(backbone) == old_relays }
  }
}

test "a repair reports exactly what changed" (seed: u64) {
  var rng = random.new(seed)
  var world = random_world(edit rng, max_nodes: 16, is_sturdy: each(false, true))
  var backbone = world.backbone()
  for _ in 0..20 {
    before = backbone
    repair = backbone.mend(world.disturb(edit rng))

    expect repair.promoted == backbone.relays().filter(node => not before.relays().has(node))
    expect repair.retired == before.relays().filter(node => not backbone.relays().has(node))
    expect repair.newly_stranded == backbone.stranded().filter(n => not before.stranded().has(n))
    nodes = world.nodes().map(node => Node(node))
    expect repair.reassigned == nodes.filter(node => {
      was = if node < before.mesh.node_count() { before.relay_of(node) } else { none }
      backbone.relay_of(node) != was
    })

    expect repair.backup_changed
      == nodes.filter(node => backbone.backup_of(node) != relays_for(before, node).1)
  }
}

// Random meshes seldom put just the right change beside a stranded node, or between two pieces.
test "every change to every mesh of four nodes keeps the rules" {
  set_time_limit(120s)
  var changes = List<Change>()
  for (a, b) in shapes.hall(4) { changes.append([:link(a, b), :unlink(a, b)]) }
  for node in 0..4 {
    changes.append([
      :isolate(node),
      :bar(node),
      :unbar(node),
      :set_level(node, 0),
      :set_level(node, 1),
    ])
  }

  for start in every_world(:energy, [2, each(0, 3), 1, 4], is_sturdy: each(false, true)) {
    before = start.backbone()
    old_relays = relays_of(before)
    had_service = start.served(old_relays)
    for change in changes {
      var world = copy start, backbone = copy before
      world.apply(change)
      _ = backbone.mend([change])
      world.expect_rules(backbone)
      world.expect_best_sides(backbone, old_relays, had_service)
    }
  }
}
