# Notes

## Open questions
None.

## What must always hold
These use README.md's words. Rules 1 to 5 hold for every backbone, and 6 and 7 for every sturdy one,
whether it's new, mended, resumed or a round of a rotation.

1. Within each piece, a message can get from any relay to any other through relays alone.
2. Every node is a relay, or is given a neighbor that is one, or is reported as stranded.
3. Nobody is stranded needlessly: no other choice of connected relays would strand fewer nodes.
4. No relay is spare. Dropping any one would leave a node unserved, or split the relays, or in a
   sturdy backbone break rule 6 or 7.
5. A node that's barred, or has no energy left, is never a relay.
6. Each served non-relay has two relays beside it, or one if it has only one neighbor on the
   backbone's side. So losing a relay cuts off no non-relay that has another such neighbor.
7. Losing one relay parts no relays that the rest of their side could still join.
8. A repair moves no relay if the old ones still keep the rules of their kind, and resuming takes
   just the listed relays if they do. If they don't, they're mended, and neither refused nor kept.
9. Resuming from any backbone's own mesh and relays, as the same kind, gives the same relays,
   stranded nodes and weak points. From then on, the same changes promote and retire the same nodes
   in both.
10. In each round, the most tired node rests if others can do its work and keep the rules.
11. A selection or a round never takes a side of a cut piece if another serves equally many nodes,
    and its most tired node is less tired.
12. The weak points of any backbone are exactly the relays whose loss would split their piece's
    other relays, or leave another served node with no relay.
13. No number of rounds or wear stops the caller's program. A rotation runs, or is refused.

## Other rules
Meshes:
- A node with no links is a piece by itself, and so is its own relay, or is stranded if it isn't
  able. Nodes are never removed, so one that has left the mesh shows up in one of those two ways.
- A repeated link, a link from a node to itself and the removal of a link that isn't there do
  nothing. The same mesh always gets the same backbone, whatever the order of its links.
- Selecting and mending weigh levels as floats, so two that agree to 15 digits may count as equal.

Which nodes relay:
- Of sides that serve equally many nodes, the backbone takes the one with more of the old relays,
  then the one with more able nodes that had service, then the one whose most tired node is least
  tired, and last the one with the lowest node. The first two don't apply to a selection or a round.
- A repair adds no relay whose work the old ones and its other additions could do. It goes by
  nearness to a change before price. It joins split relays, or makes them sturdy, with the nearest
  nodes, even if distant ones are cheaper or fewer would do. Of spare relays, it retires the nearest
  first, even if distant ones are more tired. Nearness is measured from the nodes that the batch as
  a whole leaves with other links, or newly able or unable, so changes that do nothing or undo each
  other don't count. In a sturdy repair, a node that had no service counts as at the change, so a
  newly served area gets cheap relays.
- Of nodes that are equally near, a sturdy selection or repair prefers the lowest price for each
  node that it could newly serve. So a hub can win over a cheaper node with few links. A node counts
  itself only if it had no service, and one that could newly serve nobody is priced as if it served
  one.
- Of equally good nodes, a sturdy backbone rests the lowest first. But a node waits for the rest of
  its equals unless the relays beside it are each linked to the next in number, which spares a ring
  that's numbered in order from being opened into a road.

Mending:
- Some changes skip the repair and its pass over the mesh: a link that comes or goes between two
  served non-relays in one piece, the loss of a non-relay's link to a relay that it doesn't use, a
  bar on a served non-relay, and a new level that neither empties nor revives a node. A sturdy
  backbone only skips it for those levels.
- Such levels can change which nodes a repair picks. It makes no difference whether they come in the
  same batch or just before it.

Which relay a node uses:
- A non-relay takes its relay and then, if the backbone is sturdy, its backup from the relays beside
  it, in this order: its old relay, its old backup, the least tired, and of equals the lowest. A
  selection, a round and a resumed backbone have no old ones.

Resuming:
- A list is mended as a repair would if the listed nodes had been the relays, and they and their
  neighbors had had service. No change is known, so all nodes are equally near to one. With an empty
  list, it's the same as selecting.
- The order of the list makes no difference, and neither do repeats. So if it has several unknown
  nodes, the lowest is named.

Rotating:
- A round's mesh holds an ordinary bar on each node that can't last the round, so `:set_level` won't
  bring that node back there, and `:unbar` will. `rotation.mesh` has only the user's bars.
- Energy stops at 0.
- If a rotation has several faults, it's refused for the first of its rounds, its relaying wear, its
  resting wear and a cost that could overflow.
