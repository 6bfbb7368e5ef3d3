// The rules allow many backbones. These tests ask for small ones, and for small repairs. Their
// meshes come from fixed seeds, so the numbers are the same in every run.

import backbone { Backbone, Change, Mesh, Repair, Rotation, Wear }
import random
import /bench/shapes
import ./model { World, relays_of, subset }

fn cost_of(world: World, relays: [Int]) -> Int { relays.sum(relay => world.levels[relay]) }

// Tries every set of relays.
fn least_cost(world: World) -> Int {
  var least = cost_of(world, world.nodes())
  for bits in 0..1 << world.levels.size {
    relays = subset(world.nodes(), bits)
    if cost_of(world, relays) < least and world.broken_rule(relays) is none {
      least = cost_of(world, relays)
    }
  }

  least
}

test "on small meshes, backbones cost little more than the best possible" {
  set_time_limit(120s)
  (max_cost, is_sturdy) = (each(1, 9), each(false, true))
  var rng = random.new(1), found = 0, best = 0
  for _ in 0..50 {
    levels = List.filled_by(10, _ => rng.between(1, max_cost))
    world = World {
      measure: :cost,
      levels,
      links: shapes.scattered(edit rng, 10, degree: 7.0),
      is_sturdy,
    }

    found += cost_of(world, relays_of(world.backbone()))
    best += least_cost(world)
  }

  expect best <= found <= best * 105 / 100
}

test "a repair moves few relays, and many repairs don't swell the backbone" {
  set_time_limit(120s)
  var rng = random.new(1)
  links = shapes.scattered(edit rng, 500, degree: 15.0)
  mesh = Mesh.with_costs(List.filled(500, 1), links)
  sturdy = each(false, true)
  var backbone = Backbone(mesh, sturdy), moved = 0
  for _ in 0..300 {
    relay = rng.choice(backbone.relays()) else panic("the mesh has relays")
    repair = backbone.mend([:isolate(relay)])
    moved += repair.promoted.size + repair.retired.size
    _ = backbone.mend(mesh.neighbors[relay].map(neighbor => :link(relay, neighbor)))
  }

  expect moved <= 300 * 2
  expect backbone.relays().size <= Backbone(mesh, sturdy).relays().size * 110 / 100
}

test "on scattered radios, a sturdy backbone or round has at most twice the plain number of relays" {
  (degree, least_energy) = (each(8.0, 15.0, 40.0), each(1, 500, 1000))
  var rng = random.new(1)
  energy = List.filled_by(500, _ => rng.between(least_energy, 1000))
  mesh = Mesh.with_energy(energy, shapes.scattered(edit rng, 500, degree))
  expect Backbone(mesh, sturdy: true).relays().size <= 2 * Backbone(mesh).relays().size

  [plain, sturdy] = [false, true].map(is_sturdy => {
    Rotation(mesh, 3, Wear { relaying: 1 }, is_sturdy).map(round => round.relays().size).sum()
  }) else panic("there are two")

  expect sturdy <= 2 * plain
}

test "with rotation, the first battery lasts several times as long" {
  var rng = random.new(1)
  mesh = Mesh.with_energy(List.filled(100, 100), shapes.scattered(edit rng, 100, degree: 25.0))

  // A backbone that never changed would empty its relays in 10 rounds.
  plan = Rotation(mesh, 100, Wear { relaying: 10 })
  rounds = plan.filter(backbone => not backbone.mesh.levels.has(0)).size
  expect rounds >= 40
}

// Work that was quadratic in any of these shapes would run out of time.
test "long, thin meshes and huge hubs are handled quickly" {
  set_time_limit(120s)
  size = 100_000
  (links, relay_count) =
    each((shapes.line(size), size - 2), (shapes.ring(size), size - 2), (shapes.star(size), 1))

  mesh = Mesh.with_costs(List.filled(size, 1), links)
  var backbone = Backbone(mesh)
  expect backbone.relays().size == relay_count and backbone.weak_points().size == relay_count
  _ = backbone.mend([:isolate(size / 2)])
  _ = backbone.mend(mesh.neighbors[size / 2].map(neighbor => :link(size / 2, neighbor)))
  expect backbone.relays().size == relay_count
  expect Rotation(mesh, 1, Wear { relaying: 1 }).first()?.relays().size == relay_count
}

// Many relays here can only be got round by going all along the loop, and a search of the loop for
// each relay on the way would run out of time.
test "a sturdy backbone is quickly mended on a long loop, two nodes wide" {
  set_time_limit(30s)
  size = 8000
  links = shapes.grid(size, width: 2) + [(0, size - 2), (1, size - 1)]
  var backbone = Backbone(Mesh.with_costs(List.filled(size, 1), links), sturdy: true)
  _ = backbone.mend([:isolate(backbone.relays()[0])])
  expect backbone.weak_points() == []
}

test "sturdy backbones are quickly found on long lines and rings, and round a huge hub" {
  set_time_limit(120s)
  size = 100_000
  (links, relay_count) =
    each((shapes.line(size), size - 2), (shapes.ring(size), size), (shapes.star(size), 1))

  mesh = Mesh.with_costs(List.filled(size, 1), links)
  expect Backbone(mesh, sturdy: true).relays().size == relay_count
}

// A pass over the gateway's links for each piece would run out of time.
test "a new gateway joins many pieces quickly" {
  set_time_limit(30s)
  pairs = 100_000
  gateway = 2 * pairs
  links = List.filled_by(pairs, at => (2 * at, 2 * at + 1))
  var backbone = Backbone(Mesh.with_costs(List.filled(2 * pairs, 1), links))
  _ = backbone.mend([:add_node(1)] + links.map(((_, node)) => Change.link(node, gateway)))
  expect backbone.relays().size == pairs + 1
}

// A pass over the mesh for each of these changes would run out of time.
test "changes that don't concern the backbone are quick" {
  size = 40_000
  var backbone = Backbone(Mesh.with_energy(List.filled(size, 9), shapes.star(size)))
  for node in 2..size {
    expect backbone.mend([:link(node - 1, node), :set_level(node, 5)]) == Repair {}
    expect backbone.mend([:unlink(node - 1, node), :bar(node)]) == Repair {}
  }
}
