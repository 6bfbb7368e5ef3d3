# Reviews

## 2027-01-09, of commit 8052569
One bug was found, and it's one of speed. No answer broke a rule, and no valid input caused a panic.

### What was tried
All of it went through an optimized build of a caller that isn't committed.
- 52,000 random meshes of up to 30 nodes, plain and sturdy, against a separate model in Python. They
  had bars, empty nodes, many ties, and levels up to the largest Int. Each was selected, resumed from
  a random list and mended eight times beside a resumed twin, and those with small levels were rotated.
  The model checked the relays, stranded nodes, weak points, and each node's relay and backup.
- Resuming after one relay ran flat, against mending that, on eight shapes of 2,500 nodes.
- Times on some twenty shapes of up to 100,000 nodes, with equal levels and with random ones: rings,
  grids, wheels, cliques, dense and sparse scatters, and sensors round gateways.

### Bug: a sturdy backbone takes minutes when many sensors hear the same few gateways
**Input.** `Mesh.with_costs` with 100,000 nodes. Nodes 0 to 7 are gateways of cost 1, and the rest
are sensors of cost 10. Each sensor is linked to every gateway, and there are no other links. Then
`Backbone(mesh, sturdy: true)`.

**Right answer.** Two gateways and two sensors, in seconds. A plain selection of this mesh takes
0.02 s, and README.md gives 11 s for a sturdy one of scattered radios with about as many nodes and
links. Resuming should take about as long as mending a lost relay, by the ticket and README.md.

**What it did.** It gave right relays, `[6, 7, 99998, 99999]`, after 246 s. These are single runs:

| Nodes | Gateways | Selecting | Resuming from its own four relays | Barring its first gateway |
|-:|-:|-:|-:|-:|
| 100,000 | 8 | 246 s | not run | not run |
| 100,000 | 4 | 94 s | 92 s | 29 s |
| 100,000 | 2 | 30 s | 29 s | 1.5 s |
| 10,000 | 30 | 13 s | 13 s | 0.8 s |

So resuming can take 16 to 19 times as long as a repair, though in the last mesh barring a sensor
that relays also takes 13 s. With the four gateways linked to each other too, selecting takes 0.03 s.
README.md does warn of quadratic time, but its slowest shape of 10,000 nodes takes 4 s.

### For the owner to decide
README.md or NOTES.md allows each of these, so they aren't counted as bugs. Each could hurt a user.
1. **A sturdy ring can have nearly every node relay, and then one repair halves it.** Take 1,000 nodes
   of cost 1 in a ring, each linked to the next two. A sturdy selection has 997 relays, though the 500
   even nodes keep every rule. `:bar(3)` then promotes 2 nodes and retires 498, though swapping 3 for
   0 would keep every rule. SPEC.md asks for a small set and local repairs, and README.md says that
   "a repair moves few relays".
2. **A flat radio can strand a working network.** Take nine nodes in a line, with energy 9. After
   `:set_level(4, 0)`, nodes 5 to 8 are stranded, but after `:isolate(4)` nobody is. Likewise, with
   node 4 barred and no link 3-4, adding that link strands nodes 0 to 3, which all had service.
3. **A repair takes a nearly flat node because it's nearest.** Take energy 100 on eight nodes, but 1
   on node 3, and links 0-1, 1-2, 0-3, 2-3, 1-3, 0-4, 4-5, 2-5, 0-6, 2-7. `:bar(1)` promotes node 3,
   where a fresh selection uses 4 and 5.
4. **Resuming from a stale list can move distant relays.** Among 2,500 nodes with one flat relay, a
   plain resume moved a relay 86 hops away on a grid, and 624 away on a ring like the one above. On a
   grid with diagonals, a sturdy one moved 39 relays where `mend` moved 3. Averages were much closer.
5. **Resuming doesn't say that it changed the list.** If the caller forgets `sturdy: true`, a sturdy
   backbone's relays are thinned to a plain one's: on a triangle, `[0, 1]` becomes `[1]`.
6. **A plain selection can be fifty times too large.** Join hubs 0 and 1 by 200 paths, with path `i`
   through nodes `2 + i` and `202 + i`, all of cost 1. It takes 202 relays, where four would do.
7. **A negative `rounds` or wear panics,** where a negative level fails with a `Problem`.
