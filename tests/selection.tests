import backbone { Backbone, Mesh }
import random
import /bench/shapes
import ./model { World, random_world }
import ./samples { diamond, every_world }

test "an empty mesh has no relays" {
  backbone = Backbone(Mesh.with_costs([], []))
  expect backbone.relays() == [] and backbone.stranded() == []
}

test "a node with no links is its own relay, unless it's barred" {
  backbone = Backbone(Mesh.with_costs([1, 1], [], barred: [1]))
  expect backbone.relays() == [0] and backbone.stranded() == [1]
  expect backbone.relay_of(0) == 0 and backbone.relay_of(1) is none
}

test "the cheaper node relays, or the one with more energy" {
  expect Backbone(Mesh.with_costs([5, 6, 4, 5], diamond)).relays() == [2]
  expect Backbone(Mesh.with_energy([5, 6, 4, 5], diamond)).relays() == [1]
}

test "a barred node is served, but never relays" {
  backbone = Backbone(Mesh.with_costs([5, 1, 5, 5], diamond, barred: [1]))
  expect backbone.relays() == [2] and backbone.relay_of(1) == 2
}

test "the nodes behind a barred node are reported as stranded" {
  backbone = Backbone(Mesh.with_costs([1, 1, 1, 1, 1, 1], shapes.line(6), barred: [2]))
  expect backbone.relays() == [3, 4] and backbone.stranded() == [0, 1]
}

test "a node beside two relays gets the less tired one" {
  links = shapes.line(4) + [(4, 1), (4, 2)]
  expect Backbone(Mesh.with_costs([9, 2, 1, 9, 9], links)).relay_of(4) == 2
  expect Backbone(Mesh.with_energy([1, 9, 8, 1, 1], links)).relay_of(4) == 1
}

test "a cheap node that growth began from is dropped if it isn't needed" {
  expect Backbone(Mesh.with_costs([0, 9, 9], shapes.line(3))).relays() == [1]
}

test "where either of two relays could be dropped, the costlier is" {
  // Growth takes 2, 4 and 5, and node 1 needs only one of 2 and 5.
  links = [(0, 4), (1, 2), (1, 5), (2, 4), (3, 4), (3, 5), (4, 5)]
  expect Backbone(Mesh.with_costs([4, 2, 1, 7, 9, 3], links)).relays() == [2, 4]
}

test "a ring needs all but two of its nodes, and the two most costly rest" {
  expect Backbone(Mesh.with_costs([1, 1, 7, 8, 1, 1], shapes.ring(6))).relays() == [0, 1, 4, 5]
}

test "levels may be as small or as large as an Int allows" {
  most = Int.max_value()
  expect Backbone(Mesh.with_costs([most, most, 0, most], diamond)).relays() == [2]
  expect Backbone(Mesh.with_energy([0, 1, most, 0], diamond)).relays() == [2]
}

test "a relay is a weak point if it alone serves a node or joins relays, but not if it's alone" {
  // Node 2 serves nobody else, and node 5 has no links.
  backbone = Backbone(Mesh.with_costs([1, 1, 1, 1, 1, 1], shapes.line(5)))
  expect backbone.relays() == [1, 2, 3, 5] and backbone.weak_points() == [1, 2, 3]
  expect Backbone(Mesh.with_costs([], [])).weak_points() == []
}

test "every mesh of five nodes keeps the rules, whichever nodes are barred" {
  set_time_limit(120s)
  for world in every_world(:cost, [3, 1, 9, 1, 4], is_sturdy: each(false, true)) {
    world.expect_rules(world.backbone())
  }
}

test "a random mesh keeps the rules" (seed: u64) {
  var rng = random.new(seed)
  world = random_world(edit rng, max_nodes: 24, is_sturdy: each(false, true))
  world.expect_rules(world.backbone())
}

test "each node gets the least tired relay and backup, and of equals the lowest" (seed: u64) {
  var rng = random.new(seed)
  world = random_world(edit rng, max_nodes: 24, is_sturdy: each(false, true))
  world.expect_fresh_choices(world.backbone())
}

test "the order and direction of the links make no difference" (seed: u64) {
  var rng = random.new(seed)
  world = random_world(edit rng, max_nodes: 24, is_sturdy: each(false, true))
  var links = world.links.map(((a, b)) => (b, a))
  rng.shuffle(edit links)
  before = world.backbone()
  after = World { ..world, links }.backbone()
  expect world.nodes().all(node => before.relay_of(node) == after.relay_of(node))
}
