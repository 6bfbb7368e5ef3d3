import random
import /tests/model { World, random_world }

// Tries dropping each candidate in turn, and asks the model what that would do.
fn plain_prune(world: World, order: [Int]) -> List<Int> {
  var relays = order.sorted()
  for relay in order {
    others = relays.filter(other => other != relay)
    if world.unmet_need(others) is none { relays = others }
  }

  relays
}

test "it drops the same relays as a test of every rule for each one would" (seed: u64) {
  var rng = random.new(seed)
  world = random_world(edit rng, max_nodes: 16, is_sturdy: true)
  var order = world.pieces().flat_map(piece => world.best_side(piece))
  rng.shuffle(edit order)

  is_candidate = world.nodes().map(node => order.has(node))
  is_relay = prune_sturdily(world.mesh(), is_candidate, order.map(node => Node(node)))
  expect world.nodes().filter(node => is_relay[node]) == plain_prune(world, order)
}
