// Times each call on large meshes. Its arguments are the number of nodes, and `sturdy` or nothing.

import backbone { Backbone, Mesh, Rotation, Wear }
import random
import ./shapes

const repairs = 10
const restarts = 5

fn measure(name: Str, size: Size, links: [(Int, Int)], sturdy: Bool) {
  var rng = random.new(2)
  energy = List.filled_by(size, _ => rng.between(500, 1000))
  mesh = Mesh.with_energy(energy, links)

  start = Clock.monotonic()
  var backbone = Backbone(mesh, sturdy)
  selected = Clock.monotonic()
  relays = backbone.relays()

  var moved = 0
  for relay in rng.sample(relays, repairs) {
    repair = backbone.mend([:isolate(relay)])
    moved += repair.promoted.size + repair.retired.size
  }

  mended = Clock.monotonic()
  rounds = Rotation(mesh, 2, Wear { relaying: 100 }, sturdy).count()
  planned = Clock.monotonic()
  weak_points = backbone.weak_points()
  surveyed = Clock.monotonic()

  running = backbone.relays()
  for _ in 0..restarts { backbone = Backbone.resume(backbone.mesh, running, sturdy) }
  resumed = Clock.monotonic()

  repair_count = min(repairs, relays.size)
  Console.print("{name}: {links.size} links, {relays.size} relays in {(selected - start).ms()} ms")
  Console.print(
    "  a repair: {moved / repair_count} moved, {(mended - selected).ms() / repair_count} ms"
  )
  Console.print("  a round: {(planned - mended).ms() / rounds} ms")
  Console.print("  weak points: {weak_points.size} in {(surveyed - planned).ms()} ms")
  Console.print(
    "  resuming: {backbone.relays().size} relays in {(resumed - surveyed).ms() / restarts} ms"
  )
}

fn main() -> u8 {
  arguments = Env.args()
  [argument, ..] = arguments else return usage()
  size = argument.to_int() else return usage()
  sturdy = arguments is [_, "sturdy"]
  if size < 100 or (arguments.size > 1 and not sturdy) { return usage() }

  var rng = random.new(1)
  measure("scattered", size, shapes.scattered(edit rng, size, degree: 15.0), sturdy)
  measure("grid", size, shapes.grid(size, width: size.isqrt()), sturdy)
  measure("ring", size, shapes.ring(size), sturdy)
  measure("star", size, shapes.star(size), sturdy)
  0
}

fn usage() -> u8 {
  Log.line("give a number of nodes, 100 or more, and then `sturdy` or nothing")
  2
}
