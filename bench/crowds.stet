// Fails if a call on a sturdy backbone takes three seconds, on meshes where many nodes hear the
// same others. test/crowds.sh runs this.

import backbone { Backbone, Mesh, Node, Problem, Rotation, Wear }
import ./shapes

const limit = 3s

data TooSlow { call: Text, ms: Int }
data WrongRelays { count: Int }

fn time(name: Str, call: fn() fails Problem) {
  start = Clock.monotonic()
  call()
  taken = Clock.monotonic() - start
  Console.print("  {name}: {taken.ms()} ms")
  if taken >= limit { fail TooSlow { call: name, ms: taken.ms() } }
}

// Returns the relays that were selected.
fn time_each_call(name: Str, mesh: Mesh) -> List<Node> {
  Console.print(name)
  var backbone = Backbone(Mesh.with_costs([], []))
  time("selecting", () => { backbone = Backbone(mesh, sturdy: true) })
  relays = backbone.relays()
  time("resuming", () => { _ = Backbone.resume(mesh, relays, sturdy: true) })
  time("a round", () => {
    _ = Rotation(mesh, 1, Wear { relaying: 1 }, sturdy: true).count()
  })

  for relay in relays.first_items(1) + relays.last_items(1) {
    var mended = copy backbone
    time("barring {relay}", () => { _ = mended.mend([:bar(relay)]) })
  }

  relays
}

fn main() {
  for (size, count) in [(100_000, 4), (10_000, 30)] {
    costs = List.filled_by(size, node => if node < count { 1 } else { 10 })
    mesh = Mesh.with_costs(costs, shapes.gateways(size, count))
    relays = time_each_call("{size} nodes, {count} of them gateways", mesh)
    if relays.size != 4 or relays.count(relay => relay < count) != 2 {
      fail WrongRelays { count: relays.size }
    }
  }

  hall = Mesh.with_energy(List.filled(3000, 1000), shapes.hall(3000))
  relays = time_each_call("3000 equal radios in a hall", hall)
  if relays.size != 2 { fail WrongRelays { count: relays.size } }
}
