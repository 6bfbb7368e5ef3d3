import backbone { Backbone, Mesh, Node, Repair, Rotation, Wear }
import random
import /bench/shapes
import ./model { World, random_world, relays_of }

const triangle: List<(Int, Int)> = shapes.ring(3)

fn planned_relays(mesh: Mesh, rounds: Int, wear: Wear, sturdy: Bool = false) -> List<List<Node>> {
  Rotation(mesh, rounds, wear, sturdy).map(backbone => backbone.relays())
}

test "equal nodes take turns, whether they have costs or energy" {
  mesh = each(Mesh.with_costs([5, 5, 5], triangle), Mesh.with_energy([5, 5, 5], triangle))
  expect planned_relays(mesh, 6, Wear { relaying: 1 }) == [[0], [1], [2], [0], [1], [2]]
}

test "a plan of no rounds is empty" {
  expect planned_relays(Mesh.with_costs([1], []), 0, Wear { relaying: 1 }) == []
  mesh = Mesh.with_energy([50, 50, 50], triangle)
  expect planned_relays(mesh, 0, Wear { relaying: 10 }, sturdy: each(false, true)) == []
}

test "a tired hub rests, even though it takes more relays to replace it" {
  rim = shapes.ring(5).map(((a, b)) => (a + 1, b + 1))
  wheel = Mesh.with_energy([9, 10, 10, 10, 10, 10], rim + shapes.star(6))
  expect Backbone(wheel).relays() == [0]
  expect planned_relays(wheel, 1, Wear { relaying: 1 }) == [[3, 4, 5]]
}

test "a node that can't be spared relays until it can't last a round" {
  line = Mesh.with_energy([100, 25, 100], shapes.line(3))
  plan = Rotation(line, 3, Wear { relaying: 10 }).list()
  expect plan.map(backbone => backbone.relays()) == [[1], [1], [0]]
  expect plan.map(backbone => backbone.stranded()) == [[], [], [2]]
}

test "the rotation shows the levels that its rounds have left" {
  var rotation =
    Rotation(Mesh.with_energy([9, 5, 1], triangle), 1, Wear { relaying: 4, resting: 2 })
  expect rotation.next()?.mesh.levels == [9, 5, 1]
  expect rotation.mesh.levels == [5, 3, 0] and not rotation.mesh.is_barred.has(true)
}

test "a plan is refused just when the larger wear, in every round, would overflow a cost" {
  mesh = Mesh.with_costs([0, Int.max_value() - 6, 0], [])
  expect Rotation(mesh, 3, Wear { relaying: 2 }).count() == 3
  expect Rotation(mesh, 4, Wear { relaying: 2 }) fails :cost_too_large(1)
  expect Rotation(mesh, 4, Wear { relaying: 0, resting: 2 }) fails :cost_too_large(1)
  expect Rotation(Mesh.with_energy([1], []), 4, Wear { relaying: Int.max_value() }).count() == 4
}

test "the largest number of rounds is yielded as they're taken, unless a cost could overflow" {
  (rounds, wear) = (Int.max_value(), Wear { relaying: 10 })
  var rotation = Rotation(Mesh.with_energy([50, 50, 50], triangle), rounds, wear)
  for _ in 0..15 {
    expect rotation.next() is some(round) and round.relays().size == 1 and round.stranded() == []
  }

  expect rotation.next()?.stranded() == [0, 1, 2]
  expect Rotation(Mesh.with_costs([1, 1, 1], triangle), rounds, wear) fails :cost_too_large(0)
}

test "a negative number of rounds or a negative wear is refused, and the refusal gives it" {
  (rounds, relaying, resting, culprit) = each((-1, 10, 0, -1), (5, -2, 0, -2), (5, 10, -3, -3))
  mesh = Mesh.with_energy([50, 50, 50], triangle)
  expect Rotation(mesh, rounds, Wear { relaying, resting }, sturdy: each(false, true)) fails problem
    and "{problem}".contains("{culprit}")
}

test "a plan with several faults is refused for its rounds, then each wear, and then a cost" {
  sturdy = each(false, true)
  mesh = Mesh.with_costs([1, Int.max_value(), Int.max_value()], triangle)
  (rounds, relaying, resting, refusal) = each(
    (-1, -2, -3, "the number of rounds, -1, is negative"),
    (5, -2, -3, "the wear, -2, is negative"),
    (5, 1, -3, "the wear, -3, is negative"),
    (5, 1, 0, "the cost of node 1 could outgrow an Int in that many rounds"),
  )

  expect Rotation(mesh, rounds, Wear { relaying, resting }, sturdy) fails problem
    and "{problem}" == refusal
}

test "a node that's barred from a round comes back there when it's unbarred, and not recharged" {
  line = Mesh.with_energy([100, 5, 100], shapes.line(3))
  var rotation = Rotation(line, 1, Wear { relaying: 10 }, sturdy: each(false, true))
  var round = rotation.next() else panic("there's one round")
  expect round.relays() == [0] and round.stranded() == [2]
  expect round.mesh.is_barred == [false, true, false]

  expect round.mend([:set_level(1, 100)]) == Repair {} and round.stranded() == [2]
  repair = round.mend([:unbar(1)])
  expect repair.promoted == [1] and repair.retired == [0] and round.stranded() == []
}

test "nodes that are all equally tired get the usual backbone" (seed: u64) {
  var rng = random.new(seed)
  world = random_world(edit rng, max_nodes: 24)
  mesh = World { ..world, levels: world.levels.map(_ => 5) }.mesh()
  sturdy = each(false, true)
  expect planned_relays(mesh, 1, Wear { relaying: 1 }, sturdy) == [Backbone(mesh, sturdy).relays()]
}

// No relay's work could be done by the other relays and the nodes that are fresher than it.
fn expect_the_tired_rest(world: World, relays: [Int]) {
  for piece in world.pieces() {
    here = relays.filter(relay => piece.has(relay))
    for relay in here {
      others = piece.filter(
        node => node != relay
          and (here.has(node)
            or (world.can_relay(node) and world.tiredness(node) < world.tiredness(relay)))
      )
      for start in others {
        expect not world.can_stand_in(world.reached(start, others), here)
      }
    }
  }
}

test "every round keeps the rules, rests the most tired and wears each node" (seed: u64) {
  var rng = random.new(seed)
  var world = random_world(edit rng, max_nodes: 16, is_sturdy: each(false, true))
  wear = Wear { relaying: rng.below(4), resting: rng.below(2) }
  for backbone in Rotation(world.mesh(), 8, wear, sturdy: world.is_sturdy) {
    expect backbone.mesh.levels.map(level => Int(level)) == world.levels
    if world.measure == :energy {
      world.barred += world.nodes().filter(node => world.levels[node] < wear.relaying)
    }

    world.expect_rules(backbone)
    world.expect_fresh_choices(backbone)
    expect_the_tired_rest(world, relays_of(backbone))

    for node in world.nodes() {
      spent = if backbone.is_relay(node) { wear.relaying } else { wear.resting }
      level = world.levels[node]
      world.levels[node] = if world.measure == :cost {
        level + spent
      } else {
        max(level - spent, 0)
      }
    }
  }
}
