import system { FakeLog, FakeStdout }

test "the demo selects, mends and rotates the farm's relays" {
  var stdout = FakeStdout.new()
  code = with Console = edit stdout, Log = FakeLog.new() { main() }
  expect code == 0
  expect stdout.out.utf8_lossy().trim() == """
    Relays: house, yard, well
      gate uses house
      barn uses yard
      mill uses well
      pond uses well
      silo uses well
      orchard uses well

    The link from the yard to the well fails.
      new relays: silo
      retired: none
      stranded: none

    The well is barred from relaying.
      new relays: mill
      retired: well
      stranded: orchard

    A plan for the original mesh, if a day of relaying takes 20 units of energy:
      day 1: house, yard, well (stranded: none)
      day 2: gate, barn, mill, well (stranded: none)
      day 3: house, yard, well (stranded: none)
      day 4: gate, barn, silo, well (stranded: none)
      day 5: barn, mill, yard (stranded: orchard)
    """
}
