# Reviews

## 2027-01-09, of commit 8052569
One bug was found, and it's one of speed. No answer broke a rule, and no valid input caused a panic.

### What was tried
All of it went through an optimized build of a caller that isn't committed.
- 52,000 random meshes of up to 30 nodes, plain and sturdy, against a separate model in Python. They
  had bars, empty nodes, many ties, and levels up to the largest Int. Each was selected, resumed from
  a random list and mended eight times beside a resumed twin, and those with small levels were rotated.
  The model checked the relays, stranded nodes, weak points, and each node's relay and backup.
- Resuming after one relay ran flat, against mending that, on eight shapes of 2,500 nodes.
- Times on some twenty shapes of up to 100,000 nodes, with equal levels and with random ones: rings,
  grids, wheels, cliques, dense and sparse scatters, and sensors round gateways.

### Bug: a sturdy backbone takes minutes when many sensors hear the same few gateways
**Input.** `Mesh.with_costs` with 100,000 nodes. Nodes 0 to 7 are gateways of cost 1, and the rest
are sensors of cost 10. Each sensor is linked to every gateway, and there are no other links. Then
`Backbone(mesh, sturdy: true)`.

**Right answer.** Two gateways and two sensors, in seconds. A plain selection of this mesh takes
0.02 s, and README.md gives 11 s for a sturdy one of scattered radios with about as many nodes and
links. Resuming should take about as long as mending a lost relay, by the ticket and README.md.

**What it did.** It gave right relays, `[6, 7, 99998, 99999]`, after 246 s. These are single runs:

| Nodes | Gateways | Selecting | Resuming from its own four relays | Barring its first gateway |
|-:|-:|-:|-:|-:|
| 100,000 | 8 | 246 s | not run | not run |
| 100,000 | 4 | 94 s | 92 s | 29 s |
| 100,000 | 2 | 30 s | 29 s | 1.5 s |
| 10,000 | 30 | 13 s | 13 s | 0.8 s |

So resuming can take 16 to 19 times as long as a repair, though in the last mesh barring a sensor
that relays also takes 13 s. With the four gateways linked to each other too, selecting takes 0.03 s.
README.md does warn of quadratic time, but its slowest shape of 10,000 nodes takes 4 s.

### For the owner to decide
README.md or NOTES.md allows each of these, so they aren't counted as bugs. Each could hurt a user.
1. **A sturdy ring can have nearly every node relay, and then one repair halves it.** Take 1,000 nodes
   of cost 1 in a ring, each linked to the next two. A sturdy selection has 997 relays, though the 500
   even nodes keep every rule. `:bar(3)` then promotes 2 nodes and retires 498, though swapping 3 for
   0 would keep every rule. SPEC.md asks for a small set and local repairs, and README.md says that
   "a repair moves few relays".
2. **A flat radio can strand a working network.** Take nine nodes in a line, with energy 9. After
   `:set_level(4, 0)`, nodes 5 to 8 are stranded, but after `:isolate(4)` nobody is. Likewise, with
   node 4 barred and no link 3-4, adding that link strands nodes 0 to 3, which all had service.
3. **A repair takes a nearly flat node because it's nearest.** Take energy 100 on eight nodes, but 1
   on node 3, and links 0-1, 1-2, 0-3, 2-3, 1-3, 0-4, 4-5, 2-5, 0-6, 2-7. `:bar(1)` promotes node 3,
   where a fresh selection uses 4 and 5.
4. **Resuming from a stale list can move distant relays.** Among 2,500 nodes with one flat relay, a
   plain resume moved a relay 86 hops away on a grid, and 624 away on a ring like the one above. On a
   grid with diagonals, a sturdy one moved 39 relays where `mend` moved 3. Averages were much closer.
5. **Resuming doesn't say that it changed the list.** If the caller forgets `sturdy: true`, a sturdy
   backbone's relays are thinned to a plain one's: on a triangle, `[0, 1]` becomes `[1]`.
6. **A plain selection can be fifty times too large.** Join hubs 0 and 1 by 200 paths, with path `i`
   through nodes `2 + i` and `202 + i`, all of cost 1. It takes 202 relays, where four would do.
7. **A negative `rounds` or wear panics,** where a negative level fails with a `Problem`.

## 2027-01-09, a second review, of commit 0079806
Three bugs were found: one of speed, and two small ones. No answer broke a numbered rule of NOTES.md.
The code is as the first review left it, so that review's bug is still open.

### What was tried
It looked where the first review didn't, through optimized callers that aren't committed.
- The rules that are only tested, against a separate model in Python: how near a repair stays, which
  relays retire, which side wins a tie, and whether the fresher of two like nodes is chosen. That took
  24,000 random meshes of up to 60 nodes, each mended nine times and resumed from a spoiled list.
- Long histories on 400 scattered radios: 3,000 moves, 3,000 lost relays, and a mesh built up a node
  or a link at a time. Backbones ended with at most 1.3 times the relays of a fresh one.
- Rotations on eight shapes, run until a node was stranded, against selecting afresh in each round.
- Times for rounds and the other calls, on 19 shapes of up to 10,000 nodes, many of them dense, and
  for plain backbones on nine shapes of up to 1,000,000. No plain call took over 12 s.
- The demo, and the package in a new program, from `stet add` to `stet release`. Its attempts to
  change a backbone's or a rotation's mesh directly didn't compile.

### Bug 1: a sturdy backbone takes minutes when equal radios all hear each other
**Input.** `Mesh.with_energy` with 5,000 nodes of energy 1,000, each linked to every other, like new
radios in one hall. Then `Backbone(mesh, sturdy: true)`.

**Right answer.** Any two nodes, in seconds. With the same links and random energy from 500 to 1,000,
it takes under 4 s. Equal levels are how a new network starts, and make the choice no harder.

**What it did.** It gave right relays, `[4998, 4999]`, after 199 s. These are single runs:

| Nodes | Plain | Sturdy, random energy | Sturdy, equal energy |
|-:|-:|-:|-:|
| 1,000 | 0.02 s | 0.1 s | 0.7 s |
| 2,000 | 0.05 s | 0.5 s | 15 s |
| 5,000 | 0.5 s | 3.7 s | 199 s |

With 2,000 equal nodes, it also takes 13 to 14 s to resume, to plan a round, to mend a lost relay, or
to mend `[:link(2, 3)]`, a link that's already there. README.md does warn of quadratic time, but its
slowest shape of 10,000 nodes takes 4 s. Unlike in the first review's bug, the relays here all hear
each other, so try a fix on both inputs.

### Bug 2: a sturdy repair passes over a fresh replacement radio for a worn one
**Input.** A sturdy backbone of a triangle with energy 100, 60, 100, whose relays are 0 and 2. Radio 2
is replaced by a new one: `mend([:isolate(2), :add_node(100), :link(3, 0), :link(3, 1)])`.

**Right answer.** Promote node 3. Nodes 1 and 3 have the same neighbors and are both at the change,
and either could newly serve just node 3. NOTES.md says that of equally near nodes, a sturdy repair
"prefers the lowest price for each node that it could newly serve", and node 3 has more energy.

**What it did.** It promoted node 1, as it does down to an energy of 51. It promotes node 3 if that's
first added beside all three, and node 2 is isolated in a later batch. A fresh selection takes 3 too.

### Bug 3: asking for as many rounds as an Int can hold panics
**Input.** `Rotation(mesh, rounds: Int.max_value(), wear: Wear { relaying: 10 })`, on a triangle with
energy 50 each. A caller might write that to plan until a round strands someone, and then stop.

**Right answer.** The rounds, or at least a `Problem`. README.md says that a rotation yields as many
rounds as you ask for, and warns only that a negative `rounds` or wear panics.

**What it did.** It compiled, and then panicked with "not a valid Size". So does 2^56 + 1, while 2^56
works. README.md doesn't give that limit.

### For the owner to decide
README.md or NOTES.md allows each of these, so they aren't counted as bugs. Each could hurt a user.
1. **Gateways that only share barred sensors neither take turns nor back each other up.** Take energy
   30, 100, 9, 9, 9, with nodes 2 to 4 barred and each linked to 0 and 1. With a wear of 10, node 0
   relays until it's flat, while the fresher node 1 is stranded. A sturdy backbone gives no sensor a
   backup. With costs, node 0 is chosen at 1,000 over node 1 at 1.
2. **A sturdy rotation can last no longer than never rotating.** Take 100 nodes of energy 100 in a
   ring, each linked to the next two, and a wear of 10. Every round has 97 relays, and the eleventh
   strands nodes. Alternating the even and the odd nodes is sturdy for 20 rounds, and numbering the
   same ring at random gives 16 to 18. So the first review's item 1 also costs half the batteries' life.
3. **Flat radios count toward the side that serves most, so live ones are stranded for them.** Take
   energy 9, 9, 9, 0, 9, 0, 0, 0, and links 0-1, 1-2, 2-3, 3-4, 4-5, 4-6, 4-7. The only relay is 4,
   which serves four flat radios, and the live nodes 0, 1 and 2 are stranded.
4. **A backbone that's only ever mended can cost far more than a fresh one.** Take 400 scattered
   radios, about a quarter at cost 1,000 and the rest at 1. Added one at a time, they got a plain
   backbone that cost 11,060, where a fresh one cost 60. After 3,000 moves it was 6,070 against 67.
5. **Recharging a radio doesn't bring it back in a round.** Take a line with energy 100, 5, 100, and a
   wear of 10. In the first round's backbone, node 2 is still stranded after `:set_level(1, 100)`,
   until the caller also sends `:unbar(1)`, for a bar that it never set.
6. **In a tie between sides, barred nodes' service counts for nothing.** Take four nodes, links 1-2
   and 2-3, and nodes 1 and 2 barred. `:link(0, 1)` newly strands 2 and 3, where keeping relay 3 would
   newly strand only 0. NOTES.md's side "with more nodes that had service" could be read either way.
