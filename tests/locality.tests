// How far from a change the relays that move are, counted in hops from the nodes that it alters.

import backbone { Backbone, Change, Mesh, Node, Repair }
import random
import /bench/shapes
import ./model { World, random_world, relays_for, relays_of }

const unreached = 1000

// The nodes that are new, have gained or lost a link, or have become able or unable to relay.
fn altered(before: World, after: World) -> List<Int> {
  after.nodes().filter(node => {
    node >= before.levels.size
      or before.served([node]) != after.served([node])
      or before.can_relay(node) != after.can_relay(node)
  })
}

fn distances(world: World, starts: [Int]) -> List<Int> {
  var hops = world.nodes().map(node => if starts.has(node) { 0 } else { unreached })
  loop {
    before = hops
    for (a, b) in world.links {
      hops[a] = min(hops[a], hops[b] + 1)
      hops[b] = min(hops[b], hops[a] + 1)
    }

    if hops == before { return hops }
  }
}

// A ladder whose ends are joined, with some links missing and a few barred nodes. Its paths and
// loops are long, where a mesh with random links has every node near every other.
fn random_ladder(edit rng: random.Rng, is_sturdy: Bool) -> World {
  size = rng.between(8, 40)
  ladder = shapes.grid(size, width: rng.between(2, 4)) + [(0, size - 1)]
  World {
    measure: :cost,
    levels: List.filled_by(size, _ => rng.below(9)),
    links: ladder.filter(_ => rng.chance(0.85)),
    barred: List.filled_by(rng.below(3), _ => rng.below(size)),
    is_sturdy,
  }
}

// One repair, as the model sees it.
data Mending { world: World, hops: List<Int>, before: Backbone, after: Backbone }

// Removes a link between two relays, which random changes seldom do, and returns that change.
fn World.break_a_link(edit self, backbone: Backbone, edit rng: random.Rng) -> List<Change> {
  between_relays = @links.filter(((a, b)) => backbone.is_relay(a) and backbone.is_relay(b))
  (a, b) = rng.choice(between_relays) else return []
  @apply(:unlink(a, b))
  [:unlink(a, b)]
}

// Gives some nodes new levels, without emptying or reviving any, and returns those changes.
fn World.report_levels(edit self, edit rng: random.Rng) -> List<Change> {
  nodes = @nodes().filter(node => @levels[node] > 0 and rng.chance(0.5))
  changes = nodes.map(node => Change.set_level(node, rng.between(1, 8)))
  for change in changes { @apply(change) }
  changes
}

// A few changes of any kind that, taken together, leave the mesh as it is.
fn World.idle_changes(self, edit rng: random.Rng) -> List<Change> {
  var changes = List<Change>()
  for _ in 0..rng.between(1, 8) {
    (a, b) = (rng.below(@levels.size), rng.below(@levels.size))
    detour: List<Change> = match rng.below(5) {
      0 => []
      1 => [:link(a, b), :link(a, a)]
      2 => [:isolate(a)]
      3 => [:bar(a)]
      else => [:unbar(a), :set_level(a, 0)]
    }

    changes += detour + @restate(a)
  }

  changes
}

// The changes that set everything about a node to what it is now.
fn World.restate(self, node: Int) -> List<Change> {
  links = @nodes().map(other => if @are_linked(node, other) {
    Change.link(node, other)
  } else {
    Change.unlink(node, other)
  })

  links
    + [:set_level(node, @levels[node]), if @barred.has(node) { :bar(node) } else { :unbar(node) }]
}

fn random_mendings(seed: u64, is_sturdy: Bool) -> List<Mending> {
  var rng = random.new(seed)
  var world = random_ladder(edit rng, is_sturdy)
  var backbone = world.backbone(), mendings = List<Mending>()
  for _ in 0..8 {
    (old_world, before) = (world, backbone)
    changes = if rng.chance(0.7) {
      world.break_a_link(backbone, edit rng)
    } else {
      world.disturb(edit rng)
    }

    _ = backbone.mend(changes)
    hops = distances(world, altered(old_world, world))
    mendings.push(Mending { world, hops, before, after: backbone })
  }

  mendings
}

test "a piece that no change alters is left alone" (seed: u64) {
  for mending in random_mendings(seed, is_sturdy: each(false, true)) {
    for node, hops in mending.hops {
      if hops == unreached {
        expect relays_for(mending.after, node) == relays_for(mending.before, node)
      }
    }
  }
}

// A node that's unserved may be one hop beyond the nearest repair, and its new relay one beyond
// that.
test "no relay is added more than two hops beyond where the nearest repair would reach" (
  seed: u64,
) {
  for Mending { world, hops, before, after } in random_mendings(
    seed,
    is_sturdy: each(false, true),
  ) {
    old_relays = relays_of(before)
    for piece in world.pieces() {
      here = relays_of(after).filter(relay => piece.has(relay))
      farthest = here.filter(relay => not old_relays.has(relay)).map(relay => hops[relay]).max()
        else continue
      nearer = piece.filter(
        node => world.can_relay(node) and (old_relays.has(node) or hops[node] < farthest - 2)
      )
      expect not world.groups(nearer).any(group => world.can_stand_in(group, here))
    }
  }
}

// Nodes that had no service are left out, since they need relays however far away they are.
test "a sturdy repair adds no relay if nearer nodes could do its work" (seed: u64) {
  for Mending { world, hops, before, after } in random_mendings(seed, is_sturdy: true) {
    old_relays = relays_of(before)
    for piece in world.pieces() {
      here = relays_of(after).filter(relay => piece.has(relay))
      for added in here.filter(relay => not old_relays.has(relay)) {
        if relays_for(before, added).0 is none { continue }
        others = world.side_of(here).filter(node => {
          node != added and (here.has(node) or old_relays.has(node) or hops[node] < hops[added])
        })

        expect not world.can_stand_in(others, here)
      }
    }
  }
}

// Puts a new radio in a node's place, with most of its links, and returns those changes.
fn World.swap_radio(edit self, node: Int, edit rng: random.Rng) -> List<Change> {
  links = @nodes()
    .filter(other => other != node and @are_linked(node, other) and rng.chance(0.8))
    .map(other => Change.link(@levels.size, other))
  changes = [Change.isolate(node), :add_node(rng.between(1, 8))] + links
  for change in changes { @apply(change) }
  changes
}

// Whether one node has a lower price than another, for each node that it could newly serve.
fn World.is_better_value(self, a: Int, b: Int, had_service: [Int]) -> Bool {
  gains = [a, b].map(node => max(@served([node]).count(other => not had_service.has(other)), 1))
  match @measure {
    :cost => @levels[a] * gains[1] < @levels[b] * gains[0]
    :energy => @levels[a] * gains[0] > @levels[b] * gains[1]
  }
}

test "a sturdy repair adds no relay if one as near, at a lower price, could do its work" (
  seed: u64,
) {
  var rng = random.new(seed)
  var world = random_world(edit rng, max_nodes: 8, is_sturdy: true)
  var backbone = world.backbone()
  for _ in 0..8 {
    (old_world, old_relays) = (world, relays_of(backbone))
    changes = world.swap_radio(rng.choice(old_relays) else 0, edit rng) + world.disturb(edit rng)
    repair = backbone.mend(changes)

    had_service = old_world.served(old_relays)
    hops = distances(world, altered(old_world, world))
    nearness = world.nodes().map(node => if had_service.has(node) { hops[node] } else { 0 })
    for added in repair.promoted {
      here = world.reached(added, relays_of(backbone))
      for rival in world.side_of(here).filter(node => not here.has(node)) {
        if nearness[rival] == nearness[added] and world.is_better_value(rival, added, had_service) {
          expect not world.can_stand_in(here.filter(relay => relay != added) + [rival], here)
        }
      }
    }
  }
}

test "no relay is retired if a nearer one could have been, or a costlier one as near" (seed: u64) {
  for Mending { world, hops, before, after } in random_mendings(
    seed,
    is_sturdy: each(false, true),
  ) {
    old_relays = relays_of(before)
    turns = world.nodes().map(node => (hops[node], -world.tiredness(node)))
    for piece in world.pieces() {
      here = relays_of(after).filter(relay => piece.has(relay))
      for retired in old_relays.filter(relay => piece.has(relay) and not here.has(relay)) {
        if not world.can_relay(retired) { continue }
        for kept in here.filter(relay => old_relays.has(relay) and turns[relay] < turns[retired]) {
          expect not world.can_stand_in(here.filter(relay => relay != kept) + [retired], here)
        }
      }
    }
  }
}

test "no relay is added if the old ones could have done its work" (seed: u64) {
  for Mending { world, before, after, .. } in random_mendings(seed, is_sturdy: each(false, true)) {
    old_relays = relays_of(before).filter(relay => world.can_relay(relay))
    for piece in world.pieces() {
      here = relays_of(after).filter(relay => piece.has(relay))
      for added in here.filter(relay => not old_relays.has(relay)) {
        others = piece.filter(node => node != added and (here.has(node) or old_relays.has(node)))
        expect not world.groups(others).any(group => world.can_stand_in(group, here))
      }
    }
  }
}

test "a repair is the same with or without changes that do nothing, and new levels" (seed: u64) {
  var rng = random.new(seed)
  var world = World {
    ..random_ladder(edit rng, is_sturdy: each(false, true)),
    measure: each(:cost, :energy),
  }

  var backbone = world.backbone()
  for _ in 0..8 {
    levels = world.report_levels(edit rng)
    changes = if rng.chance(0.5) {
      world.break_a_link(backbone, edit rng)
    } else {
      world.disturb(edit rng)
    }

    var in_one_batch = copy backbone
    repair = in_one_batch.mend(levels + changes + world.idle_changes(edit rng))
    expect backbone.mend(levels) == Repair {}
    expect backbone.mend(changes) == repair
  }
}

test "a link that closes a loop retires the relays beside it, and not costlier ones far away" {
  var backbone = Backbone(Mesh.with_costs([1, 1, 1, 1, 1, 9, 9, 1, 1, 1, 1, 1], shapes.line(12)))
  repair = backbone.mend([:link(1, 10)])
  expect repair.promoted == [] and repair.retired == [2, 3]
}

test "a change that does nothing, or a new level, doesn't draw a repair away from a new link" {
  far_away: Change = each(:link(5, 5), :link(5, 6), :unlink(5, 8), :unbar(5), :set_level(5, 8))
  var backbone = Backbone(Mesh.with_costs([1, 1, 1, 1, 1, 9, 9, 1, 1, 1, 1, 1], shapes.line(12)))
  expect backbone.mend([:link(1, 10), far_away]).retired == [2, 3]
}

test "a repair takes a nearly flat node that's near, where a selection takes fresh ones" {
  links = [(0, 1), (1, 2), (0, 3), (2, 3), (1, 3), (0, 4), (4, 5), (2, 5), (0, 6), (2, 7)]
  var backbone = Backbone(Mesh.with_energy([100, 100, 100, 1, 100, 100, 100, 100], links))
  expect backbone.relays() == [0, 1, 2]

  repair = backbone.mend([:bar(1)])
  expect repair.promoted == [3] and repair.retired == [1]
  expect Backbone(backbone.mesh).relays() == [0, 2, 4, 5]
}

test "in a large mesh, a lost relay or link only moves relays within a few hops" {
  set_time_limit(120s)
  var rng = random.new(1)
  links = each(shapes.grid(900, width: 30), shapes.scattered(edit rng, 900, degree: 15.0))
  world = World { measure: :cost, levels: List.filled_by(900, _ => rng.between(1, 9)), links }
  mesh = world.mesh()
  var backbone = Backbone(mesh)
  for _ in 0..400 {
    relay = rng.choice(backbone.relays()) else panic("the mesh has relays")
    neighbors = mesh.neighbors[relay]
    other =
      rng.choice(neighbors.filter(node => backbone.is_relay(node))) else panic("it has several")
    (loss, undoing): (Change, List<Change>) = match rng.below(3) {
      0 => (:bar(relay), [:unbar(relay)])
      1 => (:unlink(relay, other), [:link(relay, other)])
      else => (:isolate(relay), neighbors.map(neighbor => :link(relay, neighbor)))
    }

    repair = backbone.mend([loss])
    hops = distances(world, [relay])
    expect repair.promoted.all(node => hops[node] <= 2)
    expect repair.retired.all(node => hops[node] <= 6)
    _ = backbone.mend(undoing)
  }
}
