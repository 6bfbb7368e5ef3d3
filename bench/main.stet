// Times each call on large meshes. Its argument is the number of nodes.

import backbone { Backbone, Mesh, Rotation, Wear }
import random
import ./shapes

const repairs = 10

fn measure(name: Str, size: Size, links: [(Int, Int)]) {
  var rng = random.new(2)
  energy = List.filled_by(size, _ => rng.between(500, 1000))
  mesh = Mesh.with_energy(energy, links)

  start = Clock.monotonic()
  var backbone = Backbone(mesh)
  selected = Clock.monotonic()
  relays = backbone.relays()

  var moved = 0
  for relay in rng.sample(relays, repairs) {
    repair = backbone.mend([:isolate(relay)])
    moved += repair.promoted.size + repair.retired.size
  }

  mended = Clock.monotonic()
  rounds = Rotation(mesh, 2, Wear { relaying: 100 }).count()
  planned = Clock.monotonic()

  repair_count = min(repairs, relays.size)
  Console.print("{name}: {links.size} links, {relays.size} relays in {(selected - start).ms()} ms")
  Console.print(
    "  a repair: {moved / repair_count} moved, {(mended - selected).ms() / repair_count} ms"
  )
  Console.print("  a round: {(planned - mended).ms() / rounds} ms")
}

fn main() -> u8 {
  [argument] = Env.args() else return usage()
  size = argument.to_int() else return usage()
  if size < 100 { return usage() }

  var rng = random.new(1)
  measure("scattered", size, shapes.scattered(edit rng, size, degree: 15.0))
  measure("grid", size, shapes.grid(size, width: size.isqrt()))
  measure("ring", size, shapes.ring(size))
  measure("star", size, shapes.star(size))
  0
}

fn usage() -> u8 {
  Log.line("give a number of nodes, 100 or more")
  2
}
