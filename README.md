# backbone
Selects a small connected set of relays for a radio mesh, so that every other node sits beside one.
It mends the set when links change, and plans rotations that rest the most tired nodes. A
sturdy backbone also survives the loss of a relay. After a restart, either kind can be resumed from
the relays that are still running.

Add it to a Stet program with `stet add PATH/TO/THIS/FOLDER mesh/backbone`, and then:

```
import mesh/backbone { Backbone, Mesh, Rotation, Wear }

fn main() {
  // Nodes are numbered from 0, and links work both ways. Node 4 may never relay.
  links = [(0, 1), (0, 2), (1, 2), (1, 3), (2, 3), (3, 4)]
  mesh = Mesh.with_energy([50, 90, 80, 70, 60], links, barred: [4])

  var backbone = Backbone(mesh)
  Console.print("{backbone.relays()}, stranded: {backbone.stranded()}")  // [1, 3], stranded: []
  if backbone.relay_of(0) is some(relay) { Console.print("0 uses {relay}") }  // 0 uses 1

  repair = backbone.mend([:unlink(1, 3)])
  Console.print("{repair.promoted} in, {repair.retired} out")  // [2] in, [1] out

  for round in Rotation(mesh, rounds: 3, wear: Wear { relaying: 15 }) {
    Console.print("{round.relays()}")  // [1, 3], then [2, 3], then [1, 3]
  }
}
```

demo/main.stet is a longer example, with named nodes. `stet build demo/main.stet -o tmp/demo` builds it.

## Sturdy backbones
Losing a relay usually splits a plain backbone, or cuts nodes off, until it's mended. Pass
`sturdy: true` for one that carries on:

```
import mesh/backbone { Backbone, Mesh, Rotation, Wear }

fn main() {
  links = [(0, 1), (0, 2), (1, 2), (1, 3), (2, 3), (3, 4)]
  mesh = Mesh.with_energy([50, 90, 80, 70, 60], links, barred: [4])

  var backbone = Backbone(mesh, sturdy: true)
  Console.print("{backbone.relays()}, weak: {backbone.weak_points()}")  // [1, 2, 3], weak: [3]
  if backbone.backup_of(0) is some(backup) { Console.print("0 falls back on {backup}") }  // on 2

  // Node 4 only hears node 3, so an installer adds node 5, in range of 1, 3 and 4.
  repair = backbone.mend([:add_node(100), :link(5, 1), :link(5, 3), :link(5, 4)])
  Console.print("{repair.promoted} in, weak: {backbone.weak_points()}")  // [5] in, weak: []
  Console.print("new backups: {repair.backup_changed}")  // new backups: [4]

  for round in Rotation(mesh, rounds: 1, wear: Wear { relaying: 15 }, sturdy: true) {
    Console.print("{round.relays()}")  // [1, 2, 3]
  }
}
```

It keeps two more rules, in which "able" nodes are those that can relay and are on the backbone's
side of their piece:
1. Each served non-relay has at least two relays beside it, or one if it has only one able neighbor.
2. Take away any one relay. Two remaining relays that can still reach each other through able nodes
   can do so through relays alone.

A mesh with bottlenecks isn't refused, and `weak_points()` shows where they are. In our samples of
scattered radios, a sturdy backbone had 1.4 to 1.9 times as many relays as a plain one.

## Restarting
If your program restarts while the radios carry on, selecting afresh would reshuffle a working
network. Ask the radios for their links, their levels and whether they're relaying, and resume:

```
import mesh/backbone { Backbone, Mesh }

fn main() {
  // What the radios report after the restart. Bars are yours to give again.
  links = [(0, 1), (0, 2), (1, 2), (1, 3), (2, 3), (3, 4)]
  mesh = Mesh.with_energy([50, 90, 80, 70, 60], links, barred: [4])
  running = [2, 3]

  var backbone = Backbone.resume(mesh, running)
  Console.print("{backbone.relays()}, not {Backbone(mesh).relays()}")  // [2, 3], not [1, 3]

  // If the mesh changed while nobody was mending it, some radios may have to start or stop.
  to_start = backbone.relays().filter(node => not running.has(node))
  to_stop = running.filter(node => not backbone.is_relay(node))
  Console.print("start {to_start}, stop {to_stop}")  // start [], stop []

  repair = backbone.mend([:unlink(2, 3)])
  Console.print("{repair.promoted} in, {repair.retired} out")  // [1] in, [2] out
}
```

Pass `sturdy: true` again to resume a sturdy backbone. Running relays that keep the rules of that
kind are taken up as they are. If they don't, because one is barred, empty or spare, or they're split
or too few, they're mended. So compare `relays()` with your list, as the example does. Resuming can't
tell where the mesh changed, so it may move more relays than `mend` would have, and more distant ones.

Every other node is given its relay and backup afresh, so those may not be the ones that it was using.

## Calls
| Call | What it does |
|-|-|
| `Mesh.with_costs(costs, links, barred)` | Describes a mesh in which cheaper nodes are preferred. `barred` is optional. |
| `Mesh.with_energy(energy, links, barred)` | The same, preferring nodes with more energy. A node with none can't relay. |
| `mesh.apply(changes)` | Changes a mesh that has no backbone yet, and returns the nodes that it touched. |
| `Backbone(mesh, sturdy)` | Selects the relays, for each connected piece of the mesh. `sturdy` is optional, and `backbone.is_sturdy` says what it was. |
| `Backbone.resume(mesh, relays, sturdy)` | Takes up the relays that are already running, in any order, and mends them if they break a rule. `sturdy` is optional. |
| `backbone.relays()`, `is_relay(node)` | Say which nodes are relays. |
| `backbone.relay_of(node)` | Returns a node's relay: itself for a relay, and none if it's stranded. |
| `backbone.backup_of(node)` | Returns the relay that a node switches to if it loses its own. Only a sturdy backbone's non-relays have one, if they hear two or more relays. |
| `backbone.weak_points()` | Lists the relays whose loss would split the other relays, or leave another node with none. |
| `backbone.stranded()` | Lists the nodes that have no relay. |
| `backbone.mend(changes)` | Changes `backbone.mesh` and repairs the backbone. It returns the nodes that were `promoted`, `retired`, `reassigned` and `newly_stranded`, and those whose `backup_changed`. |
| `Rotation(mesh, rounds, wear, sturdy)` | Yields a `Backbone` for each round, to a `for` or from `next()`. `sturdy` is optional. |

A change is `:link(a, b)`, `:unlink(a, b)`, `:isolate(node)`, `:bar(node)`, `:unbar(node)`,
`:set_level(node, level)` or `:add_node(level)`. A level is a cost or an amount of energy: a whole
number from 0 up, in any unit.

An unknown node or a negative level makes a mesh or a batch of changes fail with a `Problem`, and
then nothing has changed. So does a rotation with a negative number of rounds or a negative wear, and
the `Problem` gives that number. A rotation also fails if its costs might overflow, so bar a node that
mustn't relay, and don't give it a huge cost. Resuming fails in the same way on an unknown node.
Asking about a node that isn't in the mesh panics, as a bad index does.

## What to expect
- **Selecting** is greedy, so a backbone is usually small and cheap, but there's no bound on how far
  it is from the best. If two hubs are joined only by many separate paths of two nodes each, it may
  take half of all the nodes, where four would do. Ties go by the nodes' numbers, so numbering
  can affect a backbone's size, and how long a rotation lasts. Take 100 equal radios in a ring, each
  linked to the next two. Numbered in order, they have 50 sturdy relays. Numbered at random, they
  usually have about 57, but an unlucky numbering can have 97. So does any numbering if two radios
  side by side are more tired than all the rest, or have lost the link between them.
- **Stranding** only happens when some nodes can't relay. If they cut a piece in two, the side that
  serves more nodes gets the backbone, and the nodes that it can't reach are stranded. That also
  goes for two pieces that a new link joins only through a barred node. Flat radios count among the
  nodes that a side serves, so live ones may be stranded for them, unless you isolate the flat ones.
- **Sides that tie** serve equally many nodes. A selection or a round takes the one whose most tired
  able node is least tired, and then the one with the lowest able node. That rule looks at just that
  one node of each side, even if it wouldn't relay, and not at the rest. A repair or a resume first
  prefers the side with more of the old relays, and then the one with more nodes that had service.
- **Mending** keeps the relays that it can, and adds new ones as near to the change as it can. A node
  keeps its relay for as long as it can. A new link or relay may make old relays spare, and then the
  nearest of those retire first. A distant one only does if it's still spare after that. But if a
  change lets another side of a cut piece serve more nodes, even one more, the whole backbone moves.
  A sturdy backbone stays sturdy, and a node that loses its relay moves to its backup if it can.
  Since a repair goes by nearness before price, a backbone that's only ever mended can come to cost
  far more than a fresh one. Compare it with `Backbone(backbone.mesh, sturdy)` now and then.
- **Rotating** takes `wear.relaying` from each relay's energy in each round, and `wear.resting` from
  the others', or adds those to their costs. A node rests whenever those fresher than it can do its
  work, even if that takes more relays. A node without the energy for a whole round is barred from
  it, so look at each round's `stranded()` to see when the mesh starts to fail. Rounds are planned as
  you take them, so with energy you can ask for `Int.max_value()` of them, and stop there.

## Speed
These are from bench/main.stet, for scattered radios with 15 neighbors each.

| Backbone | Nodes | Selecting | Mending a lost relay | A round | Weak points |
|-|-:|-:|-:|-:|-:|
| Plain | 10,000 | 10 ms | 6 ms | 30 ms | 1 ms |
| Plain | 1,000,000 | 2.3 s | 1.7 s | 9 s | 0.3 s |
| Sturdy | 10,000 | 160 ms | 80 ms | 120 ms | 3 ms |
| Sturdy | 100,000 | 11 s | 5 s | 12 s | 40 ms |

For a plain backbone, and for weak points, time grows almost in proportion to the links. For a sturdy
one it grows almost with their square, since showing that a relay is needed can take a search of its
whole piece. The slowest shape of 10,000 nodes that we tried took 4 s: 15 links each, to nodes drawn
at random and not to those nearby. Resuming takes about as long as mending a lost relay.

Crowds are quicker, since most of their nodes have a way round them within two links. A sturdy
selection, resume, repair or round takes about 0.1 s for 100,000 nodes round four gateways, and 0.7 s
for 3,000 radios that all hear each other. bench/crowds.stet times those and others.

A repair moves few relays, but it reads the whole mesh, so pass changes that come together in one
call. Many changes need no repair and skip that: a link that comes or goes between two served
non-relays in one piece, the loss of a non-relay's link to a relay that it doesn't use, and a new
level that neither empties nor revives a node. A sturdy backbone only skips it for those levels.

Adding or removing a link shifts the sorted lists of its two ends, so changing all of a node's links
one by one takes quadratic time. That's up to 10 ms for a node with 10,000 links, but 1 s for one
with 100,000. Isolating that node, or building the mesh afresh, doesn't have that cost.

## What's proved, and what's tested
These are **proved**, for every input.

Of a mesh:
- It holds just the levels, links and bars that you gave it. After a batch of changes, each of those
  is as the last change to it asked, or as it was if none did.
- A mesh or a batch is refused just when it has an unknown node or a negative level, and a refused
  batch changes nothing.

Of every backbone, whether it's new, resumed, mended or a round of a rotation:
- Its mesh is the one that you gave, with your changes or the rotation's. A node that's barred or
  has no energy is never a relay.
- Within each piece, the relays are connected.
- A relay is its own relay. Every other node is given a neighbor that's a relay, or else it has no
  such neighbor, and `stranded()` lists exactly those.
- No other connected relays would strand fewer nodes in any piece. So nobody is stranded in a piece
  where every node can relay.
- No relay is spare: dropping any one would leave a node unserved, or split its piece's relays, or
  in a sturdy backbone break one of its two rules.
- `weak_points()` lists exactly the relays whose loss would split their piece's other relays or
  leave another served node with no relay, in ascending order.
- It's sturdy just if you asked for that. A plain one gives no backups.

Of a new backbone or a round, besides:
- It never takes a side of a cut piece if another serves equally many nodes, and its most tired able
  node is less tired. How a repair or a resume breaks such a tie is only tested.

Of every sturdy backbone, besides:
- It keeps the two rules under "Sturdy backbones".
- Just the non-relays that hear two or more relays have a backup, which is one of those and not the
  node's own. So whichever relay dies, a non-relay with another able neighbor has a relay or a backup
  that's still alive.

Of a repair:
- The lists that `mend` returns are exact, and in ascending order: the nodes that were promoted,
  retired, reassigned or newly stranded, and those whose backup changed.
- It moves no relay if the old relays still meet all of the rules above in the changed mesh.
- A node that isn't a relay keeps the one it had, if that's still a relay and still its neighbor.
- Such a node keeps its backup too, if that's still a relay and its neighbor. If the node has lost
  its own relay, it moves to that backup.

Of resuming:
- It's refused just when the list has a number that isn't a node.
- The relays are exactly the listed ones, if those meet all of the rules above for that kind.
- Resuming from any backbone's own mesh and relays, as the same kind, gives the same relays, stranded
  nodes and weak points. From then on, the same changes promote and retire the same nodes in both.

Of a rotation:
- It yields as many rounds as you asked for. It's refused just when the rounds or a wear is negative,
  or when some node's cost, plus the larger of the two wears for every round, wouldn't fit in an Int,
  even if that node never relays.
- Each round has your links and bars, and also bars just the nodes with less energy than
  `wear.relaying`.
- Each round wears each node by `wear.relaying` or `wear.resting`, according to what it did.
- A node rests if the round's other relays, with help from nodes fresher than it, could do its work.
  That means staying connected and serving the same nodes, and if sturdy, keeping the two rules.

Building or changing a mesh, selecting, resuming, mending, planning a round and listing weak points
all end, and none of them can panic, short of running out of memory or stack. That goes for any Int as a
rotation's rounds or wear.

The proofs don't say that a backbone is small: one with no spare relay can still be far larger than
the best. Nor do they limit how many relays a repair or a resume moves, or how far away, once the old
relays break a rule anywhere in the mesh.

The proofs assume that Stet's standard library keeps its own claims. The rules' terms are defined in
src/requests.stet, src/rules.stet and src/sturdy_rules.stet. proved.stet follows a bar from the call
that sets it to the relays that you read, a node from a lost relay to a live one, and a rotation's
numbers from the caller's Ints to its last round.
src/proofs/resuming.stet compares a resumed backbone with its original.

The rest is **only tested**, mostly against a plain model, which also tests the rules above on random
meshes, every mesh of five nodes, and every change to the links or bars of a mesh of four:
- Repairs are local. A piece that no change alters is left alone, no relay is added more than two
  hops beyond where the nearest repair would reach, and none is retired if a nearer one could be. In
  two sample meshes of 900 nodes, a plain backbone that loses a relay or a link adds relays within
  two hops, and retires them within six. A sturdy repair promotes no node that had service if nearer
  ones could do its work, and none if one as near could, at a lower price for each node that it could
  newly serve. Changes that do nothing make no difference to a repair. New levels can
  change which nodes it picks, but if they neither empty nor revive a node, it makes no difference
  whether they come in the same batch or just before it.
- Backbones and repairs are small. Over samples of ten-node meshes, backbones cost at most 5% more
  than the best in total, and in a mesh of 500 a lost relay moves two or fewer on average. On
  samples of scattered radios, sturdy backbones have at most twice the relays of plain ones. On rings
  and roads of equal radios that are numbered in order, they have close to the fewest possible, and
  a ring's rotation lasts about as long as if it were numbered at random.
- Cheaper or fresher nodes are preferred, also for a vacant relay or backup. Ties go as NOTES.md
  says, and the order of the links makes no difference.
- Resuming gives each node the least tired relay and backup, and ignores the list's order and repeats.
  In mending a list, it adds no relay whose work the listed ones and its other additions could do.
  With an empty list, it's the same as selecting.
- A `Problem` names the right node or number, and `mesh.apply` returns every node that it altered.
- Large meshes take a plain backbone little time, even with huge hubs. Among 10,000 scattered radios,
  a sturdy selection, repair or round takes under two seconds. Among scattered radios, resuming takes
  at most three times as long as a repair. On the crowded meshes of bench/crowds.stet, each sturdy
  call takes under three seconds.
