# backbone
In a radio mesh, it's wasteful for every node to repeat every message. This package selects a
*backbone*: a small connected set of relays, such that every other node sits beside one. It mends
the backbone when the mesh changes, and rotates the duty so that the same batteries don't always
pay.

## Select, mend and rotate
Add the package to a Stet program with `stet add PATH/TO/THIS/FOLDER mesh/backbone`, and then:

```stet
import mesh/backbone { Backbone, Mesh, Rotation, Wear }

fn main() {
  // Nodes are numbered from 0, and links work both ways. Node 4 may never relay.
  links = [(0, 1), (0, 2), (1, 2), (1, 3), (2, 3), (3, 4)]
  mesh = Mesh.with_energy([50, 90, 80, 70, 60], links, barred: [4])

  var backbone = Backbone(mesh)
  Console.print("relays: {backbone.relays()}, stranded: {backbone.stranded()}")
  if backbone.relay_of(0) is some(relay) { Console.print("0 uses {relay}") }

  repair = backbone.mend([:unlink(1, 3)])
  Console.print("{repair.promoted} in, {repair.retired} out")

  for round in Rotation(mesh, rounds: 3, wear: Wear { relaying: 15 }) {
    Console.print("a round: {round.relays()}")
  }
}
```
```text
relays: [1, 3], stranded: []
0 uses 1
[2] in, [1] out
a round: [1, 3]
a round: [2, 3]
a round: [1, 3]
```

demo/main.stet is a longer example, with named nodes. The rest of this page uses these words:
- A node's **level** is its remaining energy, or its cost if you build the mesh with
  `Mesh.with_costs`. It's a whole number from 0 up, in any unit.
- A node is more **tired** than another if it has less energy, or costs more.
- A node is **able** to relay unless you've barred it, or it's *flat*, with no energy left.
- A **piece** is a group of nodes that links connect, with no link to the rest of the mesh.
- A **side** is a group of able nodes that can reach each other through able nodes alone. A piece is
  usually one side, but barred or flat nodes can cut it into several. Just one gets relays.
- A node is **served** if it's a relay or is beside one, even if it isn't able. Otherwise it's
  **stranded**.

**To select,** call `Backbone(mesh)`. Each piece gets relays on the side that serves most nodes, and
less tired nodes are preferred. Read them with `relays()` or `is_relay(node)`. `relay_of(node)`
gives the relay that a node uses, which is itself for a relay, and none for a node in `stranded()`.

**To mend,** pass a batch of changes to `backbone.mend`. A change is `:link(a, b)`, `:unlink(a, b)`,
`:isolate(node)`, `:bar(node)`, `:unbar(node)`, `:set_level(node, level)` or `:add_node(level)`. The
repair changes `backbone.mesh`, keeps the relays that it can, and adds new ones near the change. It
returns the nodes that were `promoted`, `retired`, `reassigned` and `newly_stranded`. A new level
moves no relay, unless it makes a node flat or revives one. For a mesh that has no backbone yet,
`mesh.apply(changes)` makes the changes and returns the nodes that it touched.

**To rotate,** loop over a `Rotation`, or call its `next()`, for each round's backbone. A round
takes `wear.relaying` from each relay's energy and `wear.resting` from the others', or adds those to
their costs. A node rests whenever less tired ones can do its work, even if that takes more relays.
One without the energy to relay for a whole round is barred from it. Rounds are planned as you take
them, so with energy you can ask for `Int.max_value()` of them, and stop when one strands a node.

An unknown node or a negative level makes a call fail with a `Problem`, and then nothing has
changed. So does a rotation with negative rounds or wear, or one in which any node's cost could
outgrow an Int if it took the larger wear in every round. But asking about a node that isn't in the
mesh, as with `relay_of`, panics like a bad index.

## Surviving a lost relay or a restart
Losing a relay usually splits a plain backbone, or cuts nodes off, until it's mended. Pass
`sturdy: true` for one that carries on, as its `is_sturdy` then shows. In our samples it had 1.4 to
1.9 times as many relays. It keeps two more rules:
1. Each served non-relay is beside two relays, or one if it has only one neighbor on the backbone's
   side. It falls back on the second, which is its `backup_of(node)`.
2. Take away any one relay. Two others that the rest of their side still connects are connected
   through relays alone.

A mesh with bottlenecks isn't refused. For either kind of backbone, `weak_points()` lists the relays
whose loss would split the other relays of their piece, or leave another node unserved.

If your program restarts while the radios carry on, selecting afresh would reshuffle a working
network. `Backbone.resume` takes up the relays that are running, and mends them if it has to.

```stet
import mesh/backbone { Backbone, Mesh, Rotation, Wear }

fn main() {
  links = [(0, 1), (0, 2), (1, 2), (1, 3), (2, 3), (3, 4)]
  mesh = Mesh.with_energy([50, 90, 80, 70, 60], links, barred: [4])

  var sturdy = Backbone(mesh, sturdy: true)
  Console.print("relays: {sturdy.relays()}, weak: {sturdy.weak_points()}")
  if sturdy.backup_of(0) is some(backup) { Console.print("0 falls back on {backup}") }

  // Node 4 only hears node 3, so an installer adds node 5, in range of 1, 3 and 4.
  repair = sturdy.mend([:add_node(100), :link(5, 1), :link(5, 3), :link(5, 4)])
  Console.print("{repair.promoted} in, weak: {sturdy.weak_points()}")
  Console.print("new backups: {repair.backup_changed}")

  for round in Rotation(mesh, rounds: 1, wear: Wear { relaying: 15 }, sturdy: true) {
    Console.print("a round: {round.relays()}")
  }

  // After a restart, the radios say that 2 and 3 are relaying. Some may have to start or stop.
  running = [2, 3]
  var resumed = Backbone.resume(mesh, running)
  to_start = resumed.relays().filter(node => not running.has(node))
  to_stop = running.filter(node => not resumed.is_relay(node))
  Console.print("resumed: {resumed.relays()}, not {Backbone(mesh).relays()}")
  Console.print("start {to_start}, stop {to_stop}")

  next_repair = resumed.mend([:unlink(2, 3)])
  Console.print("{next_repair.promoted} in, {next_repair.retired} out")
}
```
```text
relays: [1, 2, 3], weak: [3]
0 falls back on 2
[5] in, weak: []
new backups: [4]
a round: [1, 2, 3]
resumed: [2, 3], not [1, 3]
start [], stop []
[1] in, [2] out
```

## Warnings
- **A backbone is usually small, but can be far from the best.** Two hubs that are joined only by
  many paths of two nodes may get half of all the nodes as relays, where four would do. Ties go by
  the nodes' numbers. A sturdy ring of 100 equal radios, each linked to the next two, has 50 relays
  if it's numbered in order. It can have 97 if the numbering is unlucky, or if two radios side by
  side are more tired than the rest or have lost their link.
- **A barred or flat node can strand working ones,** by cutting their piece into sides. A new link
  through such a node can too. If a change lets another side serve even one more node, the whole
  backbone moves. For a backbone on each side, leave out the links between them. Isolate flat
  radios, or they count among the nodes that a side serves. NOTES.md says how ties between sides are
  broken.
- **A backbone that's only ever mended can come to cost far more than a fresh one,** since a repair
  prefers a near node to a less tired one. Compare it with `Backbone(backbone.mesh, sturdy)` now and
  then.
- **A rotation carries on after nodes are stranded,** so look at each round's `stranded()`.
- **Resuming only knows what you tell it.** Give it your bars and `sturdy: true` again. It can't
  tell where the mesh changed, so it may move more relays than `mend` would, and more distant ones.
  It also gives each node its relay and backup afresh.
- **A repair usually reads the whole mesh,** so pass changes that come together in one call.
  Changing a hub's links one by one takes quadratic time, about 1 s for 100,000, and `:isolate`
  doesn't.
- **A large sturdy backbone is slow.** Its time grows almost with the square of the links, where a
  plain one's grows almost in proportion. These times are from bench/main.stet, for scattered radios
  with 15 neighbors each. Resuming takes about as long as mending.

| Backbone | Nodes | Selecting | Mending a lost relay | A round | Weak points |
|-|-:|-:|-:|-:|-:|
| Plain | 10,000 | 10 ms | 6 ms | 30 ms | 1 ms |
| Plain | 1,000,000 | 2.3 s | 1.7 s | 9 s | 0.3 s |
| Sturdy | 10,000 | 160 ms | 80 ms | 120 ms | 3 ms |
| Sturdy | 100,000 | 11 s | 5 s | 12 s | 40 ms |

## What's proved, and what's only tested
These are **proved** for every input, assuming that Stet's standard library keeps its own claims:
- A mesh holds just the levels, links and bars that you gave it, or that your changes asked for. A
  call is refused just for the reasons above, and a refused batch changes nothing.
- In every backbone, each piece's relays are able and connected. Every other node is given a relay
  beside it, or has none there and is listed as stranded. No other connected relays would strand
  fewer, so nobody is stranded in a piece whose nodes are all able. `weak_points()` is exact.
- No relay is spare. Dropping any one would leave a node unserved, split its piece's relays, or
  break a sturdy backbone's rules.
- A sturdy backbone keeps its two rules. Just its non-relays that are beside two relays have a
  backup, which is one of those and not the node's own. A plain backbone has no backups.
- A selection or a round never takes a side if another serves equally many nodes, and that one's
  most tired node is less tired.
- A repair moves no relay if the old ones still keep the rules, and its lists are exact. A non-relay
  keeps its relay and its backup while they're relays beside it, and moves to that backup if it
  loses its relay. Every list of nodes that a backbone returns is in ascending order.
- Resuming takes just the listed relays if they keep the rules. A backbone that's resumed from
  another's mesh and relays, as the same kind, has the same relays, stranded nodes and weak points,
  and promotes and retires the same nodes from then on.
- A rotation yields as many rounds as you ask for, and bars and wears nodes as described above. A
  node rests if the round's other relays and the less tired nodes could do its work.
- Building or changing a mesh, selecting, mending, resuming, planning a round and listing weak
  points all end, and can't panic, short of running out of memory or stack.

The promises' terms are in src/requests.stet, src/rules.stet, src/sturdy_rules.stet and
src/selection_rules.stet. proved.stet and src/proofs/resuming.stet have those that span several
calls.

These are **only tested**, mostly against a plain model, which tests the proved rules too:
- Backbones are small. Over samples of ten-node meshes, they cost at most 5% more than the best in
  total. Among scattered radios, sturdy ones have at most twice the relays of plain ones.
- Repairs are small and local. A piece that no change alters is left alone. In samples of 900 nodes,
  a plain backbone that loses a relay or a link adds relays within two hops, and retires them within
  six.
- Less tired nodes are preferred, and the other ties go as NOTES.md says.
- A `Problem` names the right node or number, and `mesh.apply` returns every node that it altered.
- Calls are quick on large meshes, including those with huge hubs and crowds. The scripts in test/
  hold them to time limits, and run this page's examples.
