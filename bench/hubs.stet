// Fails if any call takes much longer on a mesh with huge hubs than a round does on a ring of the
// same size. Work that was quadratic in a hub's links would. test/hubs.sh runs this.

import backbone { Backbone, Change, Mesh, Problem, Rotation, Wear }
import random
import ./shapes

const size = 300_000

// Many copies of one small cluster, and two hubs, which each reach one node of every copy. The hubs
// have the lowest numbers or the highest, since ties go by those.
data Clusters { hubs: [Int; 2], links: List<(Int, Int)> }

fn random_clusters(edit rng: random.Rng, width: Size, are_hubs_first: Bool) -> Clusters {
  inside = List.filled_by(width - 1, at => (at + 1, rng.below(at + 1)))
  doors = [rng.below(width), rng.below(width)]
  (first, hubs) = if are_hubs_first { (2, [0, 1]) } else { (0, [size - 2, size - 1]) }

  var links = List<(Int, Int)>()
  for at in 0..(size - 2) / width {
    start = first + at * width
    links += inside.map(((a, b)) => (start + a, start + b))
    links += [(hubs[0], start + doors[0]), (hubs[1], start + doors[1])]
  }

  Clusters { hubs, links }
}

fn time_of(call: fn() fails Problem) -> Duration {
  start = Clock.monotonic()
  call()
  Clock.monotonic() - start
}

fn plan_a_round(mesh: Mesh) { _ = Rotation(mesh, 1, Wear { relaying: 1 }).count() }

// Plans a round, mends a backbone as the hubs go and come back, and resumes it.
fn slowest_call(clusters: Clusters) -> Duration {
  mesh = Mesh.with_costs(List.filled(size, 1), clusters.links)
  losses = clusters.hubs.map(hub => List.filled(1, Change.isolate(hub)))
  returns = clusters.hubs.map(hub => mesh.neighbors[hub].map(node => Change.link(hub, node)))

  var slowest = time_of(() => plan_a_round(mesh))
  var backbone = Backbone(mesh)
  for batch in losses + returns {
    slowest = max(slowest, time_of(() => { _ = backbone.mend(batch) }))
  }

  running = backbone.relays()
  max(slowest, time_of(() => { _ = Backbone.resume(mesh, running) }))
}

fn main() -> u8 {
  ring = Mesh.with_costs(List.filled(size, 1), shapes.ring(size))
  limit = time_of(() => plan_a_round(ring)) * 5

  var rng = random.new(1), status: u8 = 0
  for width in 1..=4 {
    for are_hubs_first in [true, false] {
      slowest = slowest_call(random_clusters(edit rng, width, are_hubs_first))
      Console.print("clusters of {width}, hubs first: {are_hubs_first}: {slowest.ms()} ms")
      if slowest > limit { status = 1 }
    }
  }

  Console.print("the limit: {limit.ms()} ms")
  status
}
