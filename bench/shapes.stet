// Links for large meshes of several shapes.

import math { pi }
import random

pub fn line(size: Size) -> List<(Int, Int)> { List.filled_by(size - 1, at => (at, at + 1)) }

pub fn ring(size: Size) -> List<(Int, Int)> { line(size) + [(size - 1, 0)] }

// Each node is linked to the next `reach` nodes, as far as the last.
pub fn road(size: Size, reach: Size) -> List<(Int, Int)> {
  wide_ring(size, reach).filter(((node, next)) => node < next)
}

// The same, with the last nodes linked on to the first.
pub fn wide_ring(size: Size, reach: Size) -> List<(Int, Int)> {
  List.filled_by(size * reach, at => (at / reach, (at / reach + at % reach + 1) % size))
}

pub fn star(size: Size) -> List<(Int, Int)> { List.filled_by(size - 1, at => (0, at + 1)) }

// Each node is linked to the next in its row, and to the one below it.
pub fn grid(size: Size, width: Size) -> List<(Int, Int)> {
  across = line(size).filter(((_, next)) => next % width != 0)
  across + List.filled_by(size - width, at => (at, at + width))
}

// The same mesh, numbered at random.
pub fn renumbered(edit rng: random.Rng, size: Size, links: [(Int, Int)]) -> List<(Int, Int)> {
  var numbers = List.filled_by(size, node => Int(node))
  rng.shuffle(edit numbers)
  links.map(((a, b)) => (numbers[a], numbers[b]))
}

// Radios at random places in a square, each linked to those in range. The square is sized so that
// a radio away from its edge has `degree` neighbors on average.
pub fn scattered(edit rng: random.Rng, size: Size, degree: F64) -> List<(Int, Int)> {
  side = (F64(size) * pi / degree).sqrt()
  var places = List.filled_by(size, _ => (rng.float() * side, rng.float() * side))
  places.sort()

  var links = List<(Int, Int)>()
  for a, (x, y) in places {
    for b in a + 1..size {
      (dx, dy) = (places[b].0 - x, places[b].1 - y)
      if dx > 1.0 { break }
      if dx * dx + dy * dy <= 1.0 { links.push((a, b)) }
    }
  }

  links
}

// The first `count` nodes are gateways, and each of the rest is linked to all of those.
pub fn gateways(size: Size, count: Size) -> List<(Int, Int)> {
  var links = List<(Int, Int)>()
  for gateway in 0..count {
    for sensor in count..size { links.push((gateway, sensor)) }
  }

  links
}

// Each node is linked to every other.
pub fn hall(size: Size) -> List<(Int, Int)> {
  var links = List<(Int, Int)>()
  for a in 0..size {
    for b in a + 1..size { links.push((a, b)) }
  }

  links
}
