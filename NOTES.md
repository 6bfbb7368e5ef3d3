# Notes

## Open questions
- **What if barred nodes cut a piece in two?** Then no set of relays can both be connected and serve
  everyone. The spec says that a piece's relays are connected, so the piece keeps one backbone, on
  the side where it serves the most nodes, and the rest are reported as stranded. So even a new link
  can strand nodes, if it joins two pieces only through a barred node, and one new node can move the
  whole backbone to the other side. The other reading gives each side a backbone of its own. A
  caller can have that by leaving out the links between the sides.
- **Does "locally" limit the time that a repair takes, or what it changes?** It's taken to limit what
  changes. A new link can make a distant relay unnecessary, so a repair still reads the whole mesh,
  and takes about three quarters as long as selecting afresh.
- **Must "small" hold for every mesh?** It's taken to ask for the spec's method, growing and then
  pruning, which has no bound. Two hubs that are joined by 1,000 separate paths of two nodes can get
  1,002 relays, where 4 would do. A bound needs another method, such as serving every node first and
  then joining the relays, and that would change the backbones of ordinary meshes too.

## What must always hold
1. Within each connected piece, a message can get from any relay to any other through relays alone.
2. Every node is a relay, or is given a neighbor that is one, or is reported as stranded.
3. Nobody is stranded needlessly: no other choice of connected relays would strand fewer nodes.
4. No relay is spare. Dropping any one would leave a node unserved, or split the relays.
5. A node that's barred, or has no energy left, is never a relay.
6. A repair keeps rules 1 to 5, and changes no relay if the backbone still meets them.
7. Every round of a rotation keeps rules 1 to 5, and the most tired node rests if others can do its
   work.

## Other rules
- A node with no links is a piece by itself, and so is its own relay. If it's barred, it's stranded.
  Nodes are never removed, so one that has left the mesh shows up in one of those two ways.
- A node that's barred or has no energy is still given a relay.
- A repeated link, a link from a node to itself and the removal of a link that isn't there do nothing.
- The same mesh always gets the same backbone, whatever the order of its links.
- A node that needs a relay gets the least tired one beside it, and of equals the lowest.
- If two sides of a cut piece can serve equally many nodes, a repair leaves the backbone on the
  side with more of its relays, or failing that with more nodes that had service. A new backbone, or
  a round of a rotation, goes to the side with the lowest node that can relay, however tired it is.
- A repair joins split relays by the nodes nearest to a change, even if distant ones are cheaper.
  Of spare relays, it retires the nearest first, even if distant ones are more tired.
- "Nearest to a change" is measured from the nodes that a batch as a whole leaves with other links,
  or newly able or unable to relay. Changes that do nothing or undo each other don't count.
- A new cost or energy moves no relay, unless it empties a node or revives one. Rotation does that.
- Growing and joining weigh levels as floats, so two that agree to 15 digits may count as equal.
- A round's mesh holds an ordinary bar on each node that can't last the round, so `:set_level` won't
  bring that node back there. `rotation.mesh` has only the user's bars.
- A rotation runs for all of its rounds, even once nodes are stranded. Energy stops at 0.
