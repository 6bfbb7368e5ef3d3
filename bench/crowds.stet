// Fails if a call on a sturdy backbone takes three seconds, on meshes where many nodes hear the
// same others. test/crowds.sh runs this.

import backbone { Backbone, Mesh, Node, Rotation, Wear }
import random
import ./shapes
import ./timing { time }

const limit = 3s

data WrongRelays { count: Int }

// Returns the relays that were selected.
fn time_each_call(name: Str, mesh: Mesh) -> List<Node> {
  Console.print(name)
  var backbone = Backbone(Mesh.with_costs([], []))
  time("selecting", () => { backbone = Backbone(mesh, sturdy: true) }).check_under(limit)
  relays = backbone.relays()
  time("resuming", () => { _ = Backbone.resume(mesh, relays, sturdy: true) }).check_under(limit)
  time("a round", () => {
    _ = Rotation(mesh, 1, Wear { relaying: 1 }, sturdy: true).count()
  }).check_under(limit)

  for relay in relays.first_items(1) + relays.last_items(1) {
    var mended = copy backbone
    time("barring {relay}", () => { _ = mended.mend([:bar(relay)]) }).check_under(limit)
  }

  relays
}

// The levels and the numbering decide the order in which relays are dropped, and so where the
// dropped ones lie in each node's links.
fn time_in_any_order(edit rng: random.Rng, name: Str, size: Size, links: [(Int, Int)]) {
  equal = Mesh.with_costs(List.filled(size, 1), links)
  _ = time_each_call("{name}, equal", equal)

  rising = List.filled_by(size, node => 1 + node)
  _ = time_each_call("{name}, dearer by number", Mesh.with_costs(rising, links))

  dear_hubs = equal.neighbors.map(neighbors => neighbors.size * neighbors.size)
  _ = time_each_call("{name}, dearer by links", Mesh.with_costs(dear_hubs, links))

  mixed = List.filled_by(size, _ => rng.between(1, 9))
  jumbled = shapes.renumbered(edit rng, size, links)
  _ = time_each_call("{name}, at random", Mesh.with_costs(mixed, jumbled))
}

fn time_drawn_crowds() {
  var rng = random.new(1)
  size = 60_000
  time_in_any_order(edit rng, "sensors that hear every gateway", size, shapes.gateways(size, 3))

  links = shapes.gateways(size, 20)
  time_in_any_order(edit rng, "sensors that hear a few", size, links.filter(_ => rng.chance(0.25)))

  nearest = links.filter(((gateway, sensor)) => 0 <= gateway - sensor * 18 / size <= 2)
  time_in_any_order(edit rng, "sensors along a row of gateways", size, nearest)

  time_in_any_order(edit rng, "a hall", 2000, shapes.hall(2000).filter(_ => rng.chance(0.95)))
  time_in_any_order(edit rng, "a dense scatter", 3000, shapes.scattered(edit rng, 3000, 1000.0))
}

fn main() {
  time_drawn_crowds()

  for (size, count) in [(100_000, 4), (10_000, 30)] {
    costs = List.filled_by(size, node => if node < count { 1 } else { 10 })
    mesh = Mesh.with_costs(costs, shapes.gateways(size, count))
    relays = time_each_call("{size} nodes, {count} of them gateways", mesh)
    if relays.size != 4 or relays.count(relay => relay < count) != 2 {
      fail WrongRelays { count: relays.size }
    }
  }

  hall = Mesh.with_energy(List.filled(3000, 1000), shapes.hall(3000))
  relays = time_each_call("3000 equal radios in a hall", hall)
  if relays.size != 2 { fail WrongRelays { count: relays.size } }
}
