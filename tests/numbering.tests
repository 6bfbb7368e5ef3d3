// Installers number radios in order. That mustn't make a sturdy backbone large or short-lived.

import backbone { Backbone, Mesh, Rotation, Wear }
import /bench/shapes

fn equal_radios(size: Size, links: [(Int, Int)]) -> Mesh {
  Mesh.with_energy(List.filled(size, 100), links)
}

fn relay_count(mesh: Mesh) -> Int { Backbone(mesh, sturdy: true).relays().size }

// How many rounds go by before a node is stranded. Each radio can relay in ten.
fn lifetime(mesh: Mesh) -> Int {
  var rounds = 0
  for round in Rotation(mesh, Int.max_value(), Wear { relaying: 10 }, sturdy: true) {
    if not round.stranded().is_empty() { break }
    rounds += 1
  }

  rounds
}

test "a ring of equal radios, numbered in order, rests many of them" {
  ring = equal_radios(100, shapes.wide_ring(100, reach: 2))
  expect relay_count(ring) <= 65 and lifetime(ring) >= 15
  expect relay_count(equal_radios(1000, shapes.wide_ring(1000, reach: 2))) <= 650
}

test "a road of equal radios, numbered in order, rests half of them" {
  road = equal_radios(100, shapes.road(100, reach: 4))
  expect relay_count(road) <= 50 and lifetime(road) >= 20
}
