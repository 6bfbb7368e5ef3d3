// Meshes that several files of tests use. bench/shapes.stet has the regular ones.

import backbone { Measure, Mesh }
import /bench/shapes
import ./model { World, subset }

// Nodes 0 and 3 can only reach each other through 1 or 2, which are linked too.
pub const diamond: List<(Int, Int)> = [(0, 1), (0, 2), (1, 2), (1, 3), (2, 3)]

// README.md's mesh: a diamond with a barred node at one tip.
pub fn kite() -> Mesh {
  Mesh.with_energy([50, 90, 80, 70, 60], diamond + [(3, 4)], barred: [4])
}

// Every choice of links and bars for nodes with these levels.
pub fn every_world(measure: Measure, levels: [Int], is_sturdy: Bool) -> List<World> {
  pairs = shapes.hall(levels.size)
  nodes = List.filled_by(levels.size, node => node)
  var worlds = List<World>()
  for link_bits in 0..1 << pairs.size {
    links = subset(pairs, link_bits)
    for barred_bits in 0..1 << nodes.size {
      worlds.push(World { measure, levels, links, barred: subset(nodes, barred_bits), is_sturdy })
    }
  }

  worlds
}
