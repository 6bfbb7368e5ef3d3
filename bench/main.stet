// Times each call on large meshes. Its arguments are the number of nodes, and `sturdy` or nothing.
// Given `check` instead, it fails if scattered radios take too long. test/scattered.sh runs that.

import backbone { Backbone, Mesh, Rotation, Wear }
import random
import ./shapes
import ./timing { Timing, time }

const repairs = 10
const rounds = 2
const restarts = 5

data Timings { selecting: Timing, repair: Timing, round: Timing, resuming: Timing }

fn time_each_call(name: Str, size: Size, links: [(Int, Int)], sturdy: Bool) -> ignorable Timings {
  Console.print("{name}: {size} nodes, {links.size} links")
  var rng = random.new(2)
  energy = List.filled_by(size, _ => rng.between(500, 1000))
  mesh = Mesh.with_energy(energy, links)

  var backbone = Backbone(Mesh.with_costs([], []))
  selecting = time("selecting", () => { backbone = Backbone(mesh, sturdy) })
  relays = backbone.relays()

  losses = rng.sample(relays, repairs)
  var lost = 0, moved = 0
  repair = time("a repair", times: losses.size, call: () => {
    report = backbone.mend([:isolate(losses[lost])])
    moved += report.promoted.size + report.retired.size
    lost += 1
  })

  var rotation = Rotation(mesh, rounds, Wear { relaying: 100 }, sturdy)
  round = time("a round", () => { _ = rotation.next() }, times: rounds)

  var weak_count = 0
  time("weak points", () => { weak_count = backbone.weak_points().size })

  running = backbone.relays()
  resuming = time("resuming", times: restarts, call: () => {
    backbone = Backbone.resume(copy backbone.mesh, running, sturdy)
  })

  Console.print(
    "  {relays.size} relays, {moved / lost} moved by a repair, {weak_count} weak points"
  )
  Timings { selecting, repair, round, resuming }
}

// Returns the timings for scattered radios.
fn time_each_shape(size: Size, sturdy: Bool) -> ignorable Timings {
  var rng = random.new(1)
  links = shapes.scattered(edit rng, size, degree: 15.0)
  scattered = time_each_call("scattered", size, links, sturdy)
  time_each_call("grid", size, shapes.grid(size, width: size.isqrt()), sturdy)
  time_each_call("ring", size, shapes.ring(size), sturdy)
  time_each_call("star", size, shapes.star(size), sturdy)
  scattered
}

fn check_limits() {
  plain = time_each_shape(100_000, sturdy: false)
  sturdy = time_each_shape(10_000, sturdy: true)
  sturdy.selecting.check_under(2s)
  sturdy.repair.check_under(2s)
  sturdy.round.check_under(2s)

  // Resuming takes about as long as a repair, but other work on the machine may slow just one.
  plain.resuming.check_under(plain.repair.taken * 3)
  sturdy.resuming.check_under(sturdy.repair.taken * 3)
}

fn main() -> u8 {
  arguments = Env.args()
  if arguments is ["check"] {
    check_limits()
    return 0
  }

  [argument, ..] = arguments else return usage()
  size = argument.to_int() else return usage()
  sturdy = arguments is [_, "sturdy"]
  if size < 100 or (arguments.size > 1 and not sturdy) { return usage() }

  time_each_shape(size, sturdy)
  0
}

fn usage() -> u8 {
  Log.line("give `check`, or a number of nodes, 100 or more, and then `sturdy` or nothing")
  2
}
