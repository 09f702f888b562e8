import residency/simulated { SimulatedSites }
import residency/sites { Sites }
import ./helpers { add_written, marae, office, rule, settled, span, three_sites }

with Sites = SimulatedSites.new()

test "erasing a new disk doesn't complete a withdrawal from the old one" {
  var volume = three_sites()
  id = add_written(edit volume, span(0, 100), [marae, office], 2)
  Sites.replace_disk(marae)
  volume.mark_lost(marae)
  volume.set_rule(id, rule([office], 1))
  expect volume.range(id).withdrawal(marae) == :pending(100)

  expect settled(edit volume) != []
  expect volume.range(id).withdrawal(marae) != :complete
  expect not volume.range(id).history.has(:withdrawal_complete(marae))
}

test "a destroyed range's history shows the loss of a disk that it had room on" {
  var volume = three_sites()
  id = add_written(edit volume, span(0, 100), [marae], 1)
  volume.destroy(id)
  Sites.replace_disk(marae)
  volume.mark_lost(marae)
  expect volume.range(id).history.last() == :lost(marae)
}
