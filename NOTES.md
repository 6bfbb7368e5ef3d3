# Notes

## Open questions
None.

## What must always hold
1. Within each connected piece, a message can get from any relay to any other through relays alone.
2. Every node is a relay, or is given a neighbor that is one, or is reported as stranded.
3. Nobody is stranded needlessly: no other choice of connected relays would strand fewer nodes.
4. No relay is spare. Dropping any one would leave a node unserved, or split the relays, or in a
   sturdy backbone break rule 8 or 9.
5. A node that's barred, or has no energy left, is never a relay.
6. A repair keeps rules 1 to 5, and changes no relay if the backbone still meets them. For a sturdy
   backbone that takes in rules 8 and 9.
7. Every round of a rotation keeps rules 1 to 5, and the most tired node rests if others can do its
   work. For a sturdy rotation, the rules and the work take in rules 8 and 9.
8. In a sturdy backbone, each served non-relay has two relays beside it, or one if it has only one
   able neighbor. So losing a relay cuts off no non-relay that has another. "Able" nodes are those
   that can relay and are on the backbone's side of their piece.
9. Losing one relay of a sturdy backbone parts no relays that able nodes could still join.
10. The weak points of any backbone are exactly the relays whose loss would split their piece's
    other relays, or leave another served node with no relay.
11. A resumed backbone keeps all the rules of its kind, and has just the listed relays if they do.
    If they don't, they're mended, and neither refused nor kept.
12. Resuming from any backbone's own mesh and relays, as the same kind, gives the same relays,
    stranded nodes and weak points. From then on, the same changes promote and retire the same nodes
    in both.
13. A selection or a round never takes a side of a cut piece if another serves equally many nodes,
    and its most tired node that can relay is less tired.
14. No number of rounds or wear stops the caller's program. A rotation runs, or is refused.

## Other rules
- A piece that barred nodes cut in two keeps one backbone, plain or sturdy, on the side that serves
  most. A caller who wants one on each side can leave out the links between the sides.
- "Locally" limits what a repair changes, and not its time. "Small" promises no bound for every
  mesh. Changing a huge hub's links may be slow.
- A node with no links is a piece by itself, and so is its own relay. If it's barred, it's stranded.
  Nodes are never removed, so one that has left the mesh shows up in one of those two ways.
- A node that's barred or has no energy is still given a relay.
- A repeated link, a link from a node to itself and the removal of a link that isn't there do nothing.
- The same mesh always gets the same backbone, whatever the order of its links.
- A node that needs a relay gets its old backup if that's still a relay beside it. Otherwise it gets
  the least tired one beside it, and of equals the lowest.
- In a sturdy backbone, just the non-relays that hear two or more relays have a backup. A node keeps
  its backup while that's a relay beside it and not its own. A vacancy is filled after the node's
  relay, with the least tired of the others, and of equals the lowest.
- A mesh is never refused for its bottlenecks. A sturdy backbone has weak points there.
- If two sides of a cut piece can serve equally many nodes, a repair leaves the backbone on the
  side with more of its relays, or failing that with more nodes that had service. After that it goes
  by rule 13, and last to the side with the lowest node that can relay.
- A repair joins split relays by the nodes nearest to a change, even if distant ones are cheaper.
  Of spare relays, it retires the nearest first, even if distant ones are more tired.
- A sturdy repair adds the nodes nearest to a change, even if distant ones are cheaper or fewer would
  do. A node that had no service counts as at the change, so a newly served area gets cheap relays.
- Of nodes that are equally near, a sturdy selection or repair prefers the lowest price for each node
  that it could newly serve. So a hub can win over a cheaper node with few links. A node counts itself
  only if it had no service, and one that could newly serve nobody is priced as if it served one.
- Of equally good nodes, a sturdy backbone rests the lowest first. But a node waits for the rest of
  its equals unless the relays beside it are each linked to the next in number, which spares a ring
  that's numbered in order from being opened into a road.
- Each round of a rotation gives out relays and backups afresh, and so does resuming.
- Resuming mends a list as a repair would if the listed nodes had been the relays, and they and their
  neighbors had had service. No change is known, so all nodes are equally near to one.
- The order of a list of running relays makes no difference, and neither do repeats. So if it has
  several unknown nodes, the lowest is named.
- "Nearest to a change" is measured from the nodes that a batch as a whole leaves with other links,
  or newly able or unable to relay. Changes that do nothing or undo each other don't count.
- A new cost or energy moves no relay, unless it empties a node or revives one. Rotation does that.
- Selecting and mending weigh levels as floats, so two that agree to 15 digits may count as equal.
- A round's mesh holds an ordinary bar on each node that can't last the round, so `:set_level` won't
  bring that node back there. `rotation.mesh` has only the user's bars.
- A rotation runs for all of its rounds, even once nodes are stranded. Energy stops at 0.
- If a rotation has several faults, it's refused for the first of its rounds, its relaying wear, its
  resting wear and a cost that could overflow.
