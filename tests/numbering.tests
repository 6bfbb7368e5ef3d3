// Installers number radios in order. That mustn't make a sturdy backbone large or short-lived.

import backbone { Backbone, Change, Mesh, Problem, Rotation, Wear }
import random
import /bench/shapes

fn equal_radios(size: Size, links: [(Int, Int)]) -> Mesh {
  Mesh.with_energy(List.filled(size, 100), links)
}

fn relay_count(mesh: Mesh) -> Int { Backbone(mesh, sturdy: true).relays().size }

// How many rounds go by before a node is stranded. Each radio can relay in ten.
fn lifetime(mesh: Mesh) -> Int {
  var rounds = 0
  for round in Rotation(mesh, Int.max_value(), Wear { relaying: 10 }, sturdy: true) {
    if not round.stranded().is_empty() { break }
    rounds += 1
  }

  rounds
}

test "a ring of equal radios, numbered in order, rests many of them" {
  ring = equal_radios(100, shapes.wide_ring(100, reach: 2))
  expect relay_count(ring) <= 65 and lifetime(ring) >= 15
  expect relay_count(equal_radios(1000, shapes.wide_ring(1000, reach: 2))) <= 650
}

test "a road of equal radios, numbered in order, rests half of them" {
  road = equal_radios(100, shapes.road(100, reach: 4))
  expect relay_count(road) <= 50 and lifetime(road) >= 20
}

// The middle one of three, since a random numbering can be lucky or unlucky.
fn median_at_random(
  edit rng: random.Rng,
  size: Size,
  reach: Size,
  measure: fn(Mesh) -> Int fails Problem,
) -> Int {
  links = shapes.wide_ring(size, reach)
  List
    .filled_by(3, _ => measure(equal_radios(size, shapes.renumbered(edit rng, size, links))))
    .sorted()[1]
}

test "any ring does about as well numbered in order as at random" (seed: u64) {
  var rng = random.new(seed)
  (size, reach) = (rng.between(40, 70), rng.between(2, 4))
  ring = equal_radios(size, shapes.wide_ring(size, reach))
  expect relay_count(ring) * 10 <= median_at_random(edit rng, size, reach, relay_count) * 11
  expect lifetime(ring) * 10 >= median_at_random(edit rng, size, reach, lifetime) * 8
}

// A ring needs one relay in each `reach` nodes, and a road needs two.
test "rings and roads in one mesh each get about their fewest relays, however they come to it" (
  seed: u64,
) {
  var rng = random.new(seed)
  var links = List<(Int, Int)>(), size = 0, limits = List<(Int, Int, Int)>()
  for _ in 0..3 {
    (count, reach, is_ring) = (rng.between(20, 60), rng.between(2, 5), rng.chance(0.7))
    shape = if is_ring { shapes.wide_ring(count, reach) } else { shapes.road(count, reach) }
    links += shape.map(((a, b)) => (size + a, size + b))
    limits.push((size, size + count, if is_ring { count / reach + 2 } else { 2 * count / reach }))
    size += count
  }

  mesh = equal_radios(size, links)
  var installed = Backbone(equal_radios(0, []), sturdy: true)
  _ = installed.mend(
    List.filled(size, Change.add_node(100)) + links.map(((a, b)) => Change.link(a, b))
  )
  all_running = Backbone.resume(mesh, List.filled_by(size, node => node), sturdy: true)
  for backbone in [Backbone(mesh, sturdy: true), installed, all_running] {
    for (from, to, limit) in limits {
      expect backbone.relays().count(relay => from <= relay < to) <= limit
    }
  }
}
