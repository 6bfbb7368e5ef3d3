// The rules in NOTES.md, written as plainly as possible, on a mesh that's kept apart from the
// package's own. Nothing here calls the package, other than to build it and read its answers.

import backbone { Backbone, Change, Measure, Mesh, Node }
import random

pub data World {
  measure: Measure,
  levels: List<Int>,
  links: List<(Int, Int)>,
  barred: List<Int> = [],
  // Whether its backbones have to be sturdy.
  is_sturdy: Bool = false,
}

// Up to `max_nodes` nodes, from scattered to dense. There are few levels, so that ties are common.
pub fn random_world(edit rng: random.Rng, max_nodes: Size, is_sturdy: Bool = false) -> World {
  size = rng.between(1, max_nodes)
  link_count = rng.between(0, 3 * size)
  barred_count = if rng.chance(0.5) { 0 } else { rng.between(0, size / 2) }
  World {
    measure: if rng.chance(0.5) { :cost } else { :energy },
    levels: List.filled_by(size, _ => rng.below(9)),
    links: List.filled_by(link_count, _ => (rng.below(size), rng.below(size))),
    barred: List.filled_by(barred_count, _ => rng.below(size)),
    is_sturdy,
  }
}

// The items whose bits are set.
pub fn subset<T: Copy>(items: [T], bits: Int) -> List<T> {
  var chosen = List<T>()
  for at, item in items {
    if (bits >> at) & 1 == 1 { chosen.push(item) }
  }

  chosen
}

pub fn World.mesh(self) -> Mesh {
  match @measure {
    :cost => Mesh.with_costs(@levels, @links, @barred)
    :energy => Mesh.with_energy(@levels, @links, @barred)
  }
}

pub fn World.backbone(self) -> Backbone { Backbone(@mesh(), sturdy: @is_sturdy) }

pub fn World.random_change(self, edit rng: random.Rng) -> Change {
  (a, b) = (rng.below(@levels.size), rng.below(@levels.size))
  match rng.below(12) {
    0..=3 => :link(a, b)
    4..=6 => {
      (from, to) = rng.choice(@links) else (a, b)
      :unlink(to, from)
    }
    7 => :isolate(a)
    8 => :bar(a)
    9 => :unbar(rng.choice(@barred) else a)
    10 => :set_level(a, rng.below(4))
    else => :add_node(rng.below(4))
  }
}

pub fn World.apply(edit self, change: Change) {
  match change {
    :link(a, b) => @links.push((a, b))
    :unlink(a, b) => @links.retain(link => link != (a, b) and link != (b, a))
    :isolate(node) => @links.retain(((a, b)) => a != node and b != node)
    :bar(node) => @barred.push(node)
    :unbar(node) => @barred.retain(other => other != node)
    :set_level(node, level) => @levels[node] = level
    :add_node(level) => @levels.push(level)
  }
}

// Makes a few random changes, and returns them.
pub fn World.disturb(edit self, edit rng: random.Rng) -> List<Change> {
  var changes = List<Change>()
  for _ in 0..rng.between(1, 3) {
    change = @random_change(edit rng)
    @apply(change)
    changes.push(change)
  }

  changes
}

pub fn World.nodes(self) -> List<Int> { List.filled_by(@levels.size, node => node) }

pub fn World.can_relay(self, node: Int) -> Bool {
  not @barred.has(node) and not (@measure == :energy and @levels[node] == 0)
}

pub fn World.are_linked(self, a: Int, b: Int) -> Bool { @links.has((a, b)) or @links.has((b, a)) }

// The nodes that a message from `start` gets to, if it may only visit `through`.
pub fn World.reached(self, start: Int, through: [Int]) -> List<Int> {
  var found: List<Int> = [start], at = 0
  while at < found.size {
    for node in through {
      if not found.has(node) and @are_linked(found[at], node) { found.push(node) }
    }

    at += 1
  }

  found.sorted()
}

// Splits some nodes into the groups that are connected among themselves.
pub fn World.groups(self, nodes: [Int]) -> List<List<Int>> {
  var groups = List<List<Int>>()
  for node in nodes {
    if not groups.any(group => group.has(node)) { groups.push(@reached(node, nodes)) }
  }

  groups
}

pub fn World.pieces(self) -> List<List<Int>> { @groups(@nodes()) }

pub fn World.served(self, relays: [Int]) -> List<Int> {
  @nodes().filter(node => relays.any(relay => relay == node or @are_linked(node, relay)))
}

pub fn World.is_connected(self, relays: [Int]) -> Bool {
  relays.is_empty() or @reached(relays[0], relays).size == relays.size
}

// The connected relays that would serve the most nodes in a piece. More relays never serve fewer,
// so it's enough to try all that each node can reach.
pub fn World.best_side(self, piece: [Int]) -> List<Int> {
  able = piece.filter(node => @can_relay(node))
  @groups(able).max_by(side => @served(side).size) else []
}

// It's higher for a node that costs more or has less energy.
pub fn World.tiredness(self, node: Int) -> Int {
  if @measure == :cost { @levels[node] } else { -@levels[node] }
}

// The nodes that can relay, on the same side as a piece's relays.
pub fn World.side_of(self, relays: [Int]) -> List<Int> {
  first = relays.first() else return []
  @reached(first, @nodes().filter(node => @can_relay(node)))
}

// Which rule of a sturdy backbone one piece's relays break, if it has to be one.
pub fn World.frailty(self, relays: [Int]) -> Str? {
  if not @is_sturdy { return none }
  able = @side_of(relays)
  for node in @served(relays).filter(node => not relays.has(node)) {
    beside = able.filter(other => other != node and @are_linked(node, other))
    if beside.count(other => relays.has(other)) < min(2, beside.size) {
      return "a node hears too few relays"
    }
  }

  for lost in relays {
    remaining = relays.filter(relay => relay != lost)
    var unchecked = copy remaining
    while unchecked.first() is some(start) {
      joinable = @reached(start, able.filter(node => node != lost)).filter(n => relays.has(n))
      if @reached(start, remaining) != joinable { return "a loss would part relays needlessly" }
      unchecked.retain(relay => not joinable.has(relay))
    }
  }

  none
}

// Whether the others could do the work of one piece's relays.
pub fn World.can_stand_in(self, others: [Int], relays: [Int]) -> Bool {
  @is_connected(others) and @served(others) == @served(relays) and @frailty(others) is none
}

// Which of the rules about the set of relays is broken, if any, apart from that none is spare.
pub fn World.unmet_need(self, relays: [Int]) -> Str? {
  if relays.any(relay => not @can_relay(relay)) { return "a relay is barred" }
  for piece in @pieces() {
    here = relays.filter(relay => piece.has(relay))
    if not @is_connected(here) { return "the relays are split" }
    if @served(here).size < @served(@best_side(piece)).size {
      return "a node is stranded needlessly"
    }

    if @frailty(here) is some(frailty) { return frailty }
  }

  none
}

// Which of the rules about the set of relays is broken, if any.
pub fn World.broken_rule(self, relays: [Int]) -> Str? {
  if @unmet_need(relays) is some(need) { return need }
  for piece in @pieces() {
    here = relays.filter(relay => piece.has(relay))
    if here.any(relay => @can_stand_in(here.filter(other => other != relay), here)) {
      return "a relay is spare"
    }
  }

  none
}

// Takes each relay away in turn, and looks at what's left of its piece.
pub fn World.weak_points(self, relays: [Int]) -> List<Int> {
  relays.filter(lost => {
    here = @reached(lost, @nodes()).filter(node => relays.has(node))
    others = here.filter(relay => relay != lost)
    still_served = @served(others)
    not @is_connected(others)
      or @served(here).any(node => node != lost and not still_served.has(node))
  })
}

// A node's relay and its backup. A node that the backbone doesn't have has neither.
pub fn relays_for(backbone: Backbone, node: Int) -> (Node?, Node?) {
  if node >= backbone.mesh.node_count() { return (none, none) }
  (backbone.relay_of(node), backbone.backup_of(node))
}

// Each non-relay has the relay and backup that it had, as far as it can, and then the least tired
// relays beside it.
pub fn World.expect_choices(self, before: Backbone, after: Backbone) {
  for node in @nodes() {
    @expect_choice(after, node, earlier: relays_for(before, node))
  }
}

// The same, where no node had a relay or a backup to keep.
pub fn World.expect_fresh_choices(self, backbone: Backbone) {
  for node in @nodes() { @expect_choice(backbone, node, earlier: (none, none)) }
}

fn World.expect_choice(self, backbone: Backbone, node: Int, earlier: (Node?, Node?)) {
  if backbone.is_relay(node) { return }
  (relay, backup) = earlier
  choices = backbone.relays()
    .filter(other => @are_linked(node, other))
    .sorted_by(other => (relay != other, backup != other, @tiredness(other), other))
  expect backbone.relay_of(node) == choices.get(0)
  expect backbone.backup_of(node) == if @is_sturdy { choices.get(1) } else { none }
}

// Each piece's relays are on the side that NOTES.md asks for.
pub fn World.expect_best_sides(self, backbone: Backbone, old_relays: [Int], had_service: [Int]) {
  for piece in @pieces() {
    sides = @groups(piece.filter(node => @can_relay(node)))
    best = sides.min_by(
      side => (
        -@served(side).size,
        -side.count(node => old_relays.has(node)),
        -side.count(node => had_service.has(node)),
        side.map(node => @tiredness(node)).max() else panic("no side is empty"),
        side[0],
      )
    )

    expect @side_of(relays_of(backbone).filter(relay => piece.has(relay))) == (best else [])
  }
}

pub fn relays_of(backbone: Backbone) -> List<Int> { backbone.relays().map(relay => Int(relay)) }

pub fn World.expect_rules(self, backbone: Backbone) {
  relays = relays_of(backbone)
  expect backbone.is_sturdy == @is_sturdy and @broken_rule(relays) is none

  expect backbone.weak_points().map(node => Int(node)) == @weak_points(relays)

  served = @served(relays)
  expect backbone.stranded().map(node => Int(node)) == @nodes().filter(node => not served.has(node))
  for node in @nodes() {
    expect backbone.is_relay(node) == relays.has(node)
    match backbone.relay_of(node) {
      some(relay) if relays.has(node) => expect relay == node
      some(relay) => expect relays.has(relay) and @are_linked(node, relay)
      none => expect not served.has(node)
    }

    heard = relays.filter(relay => @are_linked(node, relay))
    has_backup = @is_sturdy and not relays.has(node) and heard.size >= 2
    match backbone.backup_of(node) {
      some(backup) => expect has_backup and heard.has(backup) and backbone.relay_of(node) != backup
      none => expect not has_backup
    }
  }
}
