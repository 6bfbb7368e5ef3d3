# backbone
Selects a small connected set of relays for a radio mesh, so that every other node sits beside one.
It mends the set when links change, and plans rotations that rest the most tired nodes.

Add it to a Stet program with `stet add PATH/TO/THIS/FOLDER mesh/backbone`, and then:

```
import mesh/backbone { Backbone, Mesh, Rotation, Wear }

fn main() {
  // Nodes are numbered from 0, and links work both ways. Node 4 may never relay.
  links = [(0, 1), (0, 2), (1, 2), (1, 3), (2, 3), (3, 4)]
  mesh = Mesh.with_energy([50, 90, 80, 70, 60], links, barred: [4])

  var backbone = Backbone(mesh)
  Console.print("{backbone.relays()}, stranded: {backbone.stranded()}")  // [1, 3], stranded: []
  if backbone.relay_of(0) is some(relay) { Console.print("0 uses {relay}") }  // 0 uses 1

  repair = backbone.mend([:unlink(1, 3)])
  Console.print("{repair.promoted} in, {repair.retired} out")  // [2] in, [1] out

  for round in Rotation(mesh, rounds: 3, wear: Wear { relaying: 15 }) {
    Console.print("{round.relays()}")  // [1, 3], then [2, 3], then [1, 3]
  }
}
```

demo/main.stet is a longer example, with named nodes. `stet build demo/main.stet -o tmp/demo` builds it.

## Calls
| Call | What it does |
|-|-|
| `Mesh.with_costs(costs, links, barred)` | Describes a mesh in which cheaper nodes are preferred. `barred` is optional. |
| `Mesh.with_energy(energy, links, barred)` | The same, preferring nodes with more energy. A node with none can't relay. |
| `mesh.apply(changes)` | Changes a mesh that has no backbone yet, and returns the nodes that it touched. |
| `Backbone(mesh)` | Selects the relays, for each connected piece of the mesh. |
| `backbone.relays()`, `is_relay(node)` | Say which nodes are relays. |
| `backbone.relay_of(node)` | Returns a node's relay: itself for a relay, and none if it's stranded. |
| `backbone.stranded()` | Lists the nodes that have no relay. |
| `backbone.mend(changes)` | Changes `backbone.mesh` and repairs the backbone. It returns the nodes that were `promoted`, `retired`, `reassigned` and `newly_stranded`. |
| `Rotation(mesh, rounds, wear)` | Yields a `Backbone` for each round, to a `for` or from `next()`. |

A change is `:link(a, b)`, `:unlink(a, b)`, `:isolate(node)`, `:bar(node)`, `:unbar(node)`,
`:set_level(node, level)` or `:add_node(level)`. A level is a cost or an amount of energy: a whole
number from 0 up, in any unit.

An unknown node or a negative level makes a mesh or a batch of changes fail with a `Problem`, and
then nothing has changed. So does a rotation whose costs might overflow, so bar a node that mustn't
relay, and don't give it a huge cost. Asking about a node that isn't in the mesh panics, as a bad
index does.

## What to expect
- **Selecting** is greedy, so a backbone is usually small and cheap, but there's no bound on how far
  it is from the best. If two hubs are joined only by many separate paths of two nodes each, it may
  take half of all the nodes, where four would do.
- **Stranding** only happens when some nodes can't relay. If they cut a piece in two, the side that
  serves more nodes gets the backbone, and the nodes that it can't reach are stranded. That also
  goes for two pieces that a new link joins only through a barred node.
- **Mending** keeps the relays that it can, and adds new ones as near to the change as it can. A node
  keeps its relay for as long as it can. A new link or relay may make old relays spare, and then the
  nearest of those retire first. A distant one only does if it's still spare after that. But if a
  change lets another side of a cut piece serve more nodes, even one more, the whole backbone moves.
- **Rotating** takes `wear.relaying` from each relay's energy in each round, and `wear.resting` from
  the others', or adds those to their costs. A node rests whenever those fresher than it can do its
  work, even if that takes more relays. A node without the energy for a whole round is barred from
  it, so look at each round's `stranded()` to see when the mesh starts to fail.

## Speed
Time grows almost in proportion to the links. These are from bench/main.stet, for scattered radios
with 15 neighbors each.

| Nodes | Selecting | Mending a lost relay | A round |
|-:|-:|-:|-:|
| 10,000 | 10 ms | 6 ms | 30 ms |
| 1,000,000 | 2.3 s | 1.7 s | 9 s |

A repair moves few relays, but it reads the whole mesh, so pass changes that come together in one
call. Many changes need no repair and skip that: a link that comes or goes between two served
non-relays in one piece, the loss of a non-relay's link to a relay that it doesn't use, and a new
level that neither empties nor revives a node.

Adding or removing a link shifts the sorted lists of its two ends, so changing all of a node's links
one by one takes quadratic time. That's up to 10 ms for a node with 10,000 links, but 1 s for one
with 100,000. Isolating that node, or building the mesh afresh, doesn't have that cost.

## What's proved, and what's tested
These are **proved**, for every input.

Of a mesh:
- It holds just the levels, links and bars that you gave it. After a batch of changes, each of those
  is as the last change to it asked, or as it was if none did.
- A mesh or a batch is refused just when it has an unknown node or a negative level, and a refused
  batch changes nothing.

Of every backbone, whether it's new, mended or a round of a rotation:
- Its mesh is the one that you gave, with your changes or the rotation's. A node that's barred or
  has no energy is never a relay.
- Within each piece, the relays are connected.
- A relay is its own relay. Every other node is given a neighbor that's a relay, or else it has no
  such neighbor, and `stranded()` lists exactly those.
- No other connected relays would strand fewer nodes in any piece. So nobody is stranded in a piece
  where every node can relay.
- No relay is spare: dropping any one would leave a node unserved, or split its piece's relays.

Of a repair:
- Its four lists hold exactly the nodes that changed in those ways, in ascending order.
- It moves no relay if the old relays still meet all of those rules in the changed mesh.
- A node that isn't a relay keeps the one it had, if that's still a relay and still its neighbor.

Of a rotation:
- It yields as many rounds as you asked for. It's refused just when some node's cost, plus the
  larger of the two wears for every round, wouldn't fit in an Int, even if that node never relays.
- Each round has your links and bars, and also bars just the nodes without the energy to last it.
- Each round wears each node by `wear.relaying` or `wear.resting`, according to what it did.
- A node doesn't relay if the round's other relays and the nodes that are fresher than it could stay
  connected and serve the same nodes without it.

Building or changing a mesh, selecting, mending and planning a round all end, and none of them can
panic, short of running out of memory or stack. The proofs assume that Stet's standard library keeps
its own claims. The rules' terms are defined in src/requests.stet and src/rules.stet, and
proved.stet follows a bar from the call that sets it to the relays that you read.

The rest is **only tested**, mostly against a plain model, which also tests the rules above on random
meshes, every mesh of five nodes, and every change to the links or bars of a mesh of four:
- Repairs are local. A piece that no change alters is left alone, no relay is added more than two
  hops beyond where the nearest repair would reach, and none is retired if a nearer one could be. In
  two sample meshes of 900 nodes, losing a relay or a link adds relays within two hops, and retires
  them within six. A repair is the same whether or not its batch also has changes that do nothing,
  or new levels that neither empty nor revive a node.
- Backbones and repairs are small. Over samples of ten-node meshes, backbones cost at most 5% more
  than the best in total, and in a mesh of 500 a lost relay moves two or fewer on average.
- Cheaper or fresher nodes are preferred, ties go as NOTES.md says, and the order of the links makes
  no difference.
- A `Problem` names the right node, and `mesh.apply` returns every node that it altered.
- Large meshes take little time, even with huge hubs.
