// Nine radios on a farm. It selects their relays, mends them twice, and plans a rotation.
//
//     gate --- barn ------ mill --- pond
//       |       |  \      / |        |
//       |       |   silo    |        |
//       |       |  /      \ |        |
//     house -- yard ------ well -----+
//                           |
//                         orchard

import backbone { Backbone, Mesh, Node, Repair, Rotation, Wear }

table Radio | energy: Int {
  gate      | 60
  barn      | 90
  mill      | 80
  pond      | 40
  silo      | 70
  house     | 100
  yard      | 75
  well      | 95
  orchard   | 30
}

const links: List<(Radio, Radio)> = [
  (:gate, :barn),
  (:gate, :house),
  (:barn, :mill),
  (:barn, :silo),
  (:barn, :yard),
  (:mill, :pond),
  (:mill, :silo),
  (:mill, :well),
  (:pond, :well),
  (:silo, :yard),
  (:silo, :well),
  (:house, :yard),
  (:yard, :well),
  (:well, :orchard),
]

fn names(nodes: [Node]) -> Text {
  if nodes.is_empty() { "none" } else { nodes.map(node => Radio.all[node].name).join(", ") }
}

fn print_repair(event: Str, repair: Repair) {
  Console.print("\n{event}")
  Console.print("  new relays: {names(repair.promoted)}")
  Console.print("  retired: {names(repair.retired)}")
  Console.print("  stranded: {names(repair.newly_stranded)}")
}

fn main() {
  mesh =
    Mesh.with_energy(Radio.all.map(radio => radio.energy), links.map(((a, b)) => (Int(a), Int(b))))

  var backbone = Backbone(mesh)
  Console.print("Relays: {names(backbone.relays())}")
  for node, radio in Radio.all {
    if backbone.relay_of(node) is some(relay) and relay != node {
      Console.print("  {radio.name} uses {Radio.all[relay].name}")
    }
  }

  lost_link = backbone.mend([:unlink(Int(Radio.yard), Int(Radio.well))])
  print_repair("The link from the yard to the well fails.", lost_link)
  print_repair("The well is barred from relaying.", backbone.mend([:bar(Int(Radio.well))]))

  Console.print("\nA plan for the original mesh, if a day of relaying takes 20 units of energy:")
  var day = 0
  for shift in Rotation(mesh, rounds: 5, wear: Wear { relaying: 20, resting: 1 }) {
    day += 1
    Console.print("  day {day}: {names(shift.relays())} (stranded: {names(shift.stranded())})")
  }
}
