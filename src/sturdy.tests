import random
import /tests/model { World, random_world }

fn are_chained(world: World, relays: [Int], node: Int) -> Bool {
  beside = relays.filter(other => other != node and world.are_linked(node, other))
  for at in 1..beside.size {
    if not world.are_linked(beside[at - 1], beside[at]) { return false }
  }

  true
}

fn drop_if_allowed(world: World, edit relays: List<Int>, relay: Int) {
  others = relays.filter(other => other != relay)
  if world.unmet_need(others) is none { relays = others }
}

// Tries dropping each candidate in turn, and asks the model what that would do.
fn plain_prune(world: World, candidates: [Int], places: [Int]) -> List<Int> {
  var relays = candidates.sorted()
  for place in Set.of(places).keys().sorted() {
    var waiting = List<Int>()
    for relay in candidates.sorted().filter(node => places[node] == place) {
      if not are_chained(world, relays, relay) {
        waiting.push(relay)
      } else {
        drop_if_allowed(world, edit relays, relay)
      }
    }

    for relay in waiting { drop_if_allowed(world, edit relays, relay) }
  }

  relays
}

test "it drops the same relays as a test of every rule for each one would" (seed: u64) {
  var rng = random.new(seed)
  world = random_world(edit rng, max_nodes: 16, is_sturdy: true)
  candidates = world.pieces().flat_map(piece => world.best_side(piece))

  // With few places there are many equals, and with many there are next to none.
  place_count = each(3, 1000)
  places = world.nodes().map(_ => rng.below(place_count))
  ranks =
    places.map(place => Rank { fitness: Fitness { freshness: place, is_favored: false, links: 0 } })
  is_relay = prune_sturdily(world.mesh(), world.nodes().map(node => candidates.has(node)), ranks)
  expect world.nodes().filter(node => is_relay[node]) == plain_prune(world, candidates, places)
}
