// The model judges the package, so it has to be seen to refuse wrong answers.

import /bench/shapes
import ./model { World }
import ./samples { every_world }

test "the model names the rule that a set of relays breaks" {
  line = World { measure: :energy, levels: [0, 1, 1, 1, 1], links: shapes.line(5) }
  expect line.broken_rule([1, 2, 3]) is none
  expect line.broken_rule([0, 1, 2, 3]) == "a relay is barred"
  expect line.broken_rule([1, 3]) == "the relays are split"
  expect line.broken_rule([1, 2]) == "a node is stranded needlessly"
  expect line.broken_rule([1, 2, 3, 4]) == "a relay is spare"
  expect line.broken_rule([]) == "a node is stranded needlessly"
}

test "the model names the sturdy rule that a set of relays breaks" {
  // A ring of five, with a tail at node 0 and a shortcut round node 2.
  links = shapes.ring(5) + [(0, 5), (1, 3)]
  world = World { measure: :cost, levels: [1, 1, 1, 1, 1, 1], links, is_sturdy: true }
  expect world.broken_rule([0, 1, 3, 4]) is none
  expect world.broken_rule([0, 1]) == "a node hears too few relays"
  expect world.broken_rule([0, 1, 3]) == "a loss would part relays needlessly"
  expect world.broken_rule([0, 1, 2, 3, 4]) == "a relay is spare"
  expect world.weak_points([0, 1, 3, 4]) == [0] and world.weak_points([0, 1, 3]) == [0, 1]
}

test "the small worlds have each choice of links and bars" {
  worlds = every_world(:cost, [1, 1, 1, 1], is_sturdy: false)
  expect Set.of(worlds.map(world => (world.links, world.barred))).size == 1 << (6 + 4)
}
