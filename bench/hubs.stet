// Fails if any call takes much longer on a mesh with huge hubs than a round does on a ring of the
// same size. Work that was quadratic in a hub's links would. test/hubs.sh runs this.

import backbone { Backbone, Change, Mesh, Rotation, Wear }
import random
import ./shapes
import ./timing { Timing, time }

const size = 300_000

// Many copies of one small cluster, and two hubs, which each reach one node of every copy. The hubs
// have the lowest numbers or the highest, since ties go by those.
data Clusters { hubs: [Int; 2], links: List<(Int, Int)> }

fn random_clusters(edit rng: random.Rng, width: Size, are_hubs_first: Bool) -> Clusters {
  inside = List.filled_by(width - 1, at => (at + 1, rng.below(at + 1)))
  doors = [rng.below(width), rng.below(width)]
  (first, hubs) = if are_hubs_first { (2, [0, 1]) } else { (0, [size - 2, size - 1]) }

  var links = List<(Int, Int)>()
  for at in 0..(size - 2) / width {
    start = first + at * width
    links += inside.map(((a, b)) => (start + a, start + b))
    links += [(hubs[0], start + doors[0]), (hubs[1], start + doors[1])]
  }

  Clusters { hubs, links }
}

fn time_a_round(mesh: Mesh) -> Timing {
  time("a round", () => { _ = Rotation(mesh, 1, Wear { relaying: 1 }).count() })
}

// Plans a round, mends a backbone as the hubs go and come back, and resumes it.
fn time_each_call(clusters: Clusters, limit: Duration) {
  mesh = Mesh.with_costs(List.filled(size, 1), clusters.links)
  time_a_round(mesh).check_under(limit)

  var backbone = Backbone(mesh)
  for hub in clusters.hubs {
    time("isolating {hub}", () => { _ = backbone.mend([:isolate(hub)]) }).check_under(limit)
  }

  for hub in clusters.hubs {
    links = mesh.neighbors[hub].map(node => Change.link(hub, node))
    time("linking {hub}", () => { _ = backbone.mend(links) }).check_under(limit)
  }

  running = backbone.relays()
  time("resuming", () => { _ = Backbone.resume(mesh, running) }).check_under(limit)
}

fn main() {
  Console.print("a ring")
  limit = time_a_round(Mesh.with_costs(List.filled(size, 1), shapes.ring(size))).taken * 5

  var rng = random.new(1)
  for width in 1..=4 {
    for are_hubs_first in [true, false] {
      Console.print("clusters of {width}, hubs first: {are_hubs_first}")
      time_each_call(random_clusters(edit rng, width, are_hubs_first), limit)
    }
  }
}
