import random
import /bench/shapes
import /tests/model { World, random_world }

// Tries dropping each relay in turn, and searches the mesh to see what that would do.
fn plain_prune(world: World, order: [Int]) -> List<Int> {
  var relays = order.sorted()
  for relay in order {
    others = relays.filter(other => other != relay)
    keeps_serving = world.served(others) == world.served(relays)
    if keeps_serving and world.is_connected(world.reached(relay, relays).filter(r => r != relay)) {
      relays = others
    }
  }

  relays
}

test "it drops the same relays as a search for each one would" (seed: u64) {
  var rng = random.new(seed)
  world = random_world(edit rng, max_nodes: 24)
  var order = world.nodes().filter(_ => rng.chance(0.9))
  rng.shuffle(edit order)

  var is_relay = world.nodes().map(node => order.has(node))
  prune(world.mesh(), order.map(node => Node(node)), edit is_relay)
  expect world.nodes().filter(node => is_relay[node]) == plain_prune(world, order)
}

test "a relay that isn't in the order stays" {
  var is_relay: List<Bool> = [true, true, true]
  prune(Mesh.with_costs([1, 1, 1], shapes.line(3)), [0], edit is_relay)
  expect is_relay == [false, true, true]
}
