import residency/simulated { SimulatedSites }
import residency/sites { SiteId, Sites }
import ./helpers {
  add, add_written, bytes_in, city, marae, office, rule, settled, span, three_sites,
}

with Sites = SimulatedSites.new()

const note = "Shredded, certificate 12"

test "erasing a new disk doesn't complete a withdrawal from the old one" {
  var volume = three_sites()
  id = add_written(edit volume, span(0, 100), [marae, office], 2)
  Sites.replace_disk(marae)
  volume.mark_lost(marae)
  volume.set_rule(id, rule([office], 1))
  expect volume.range(id).withdrawal(marae) == :pending(100)

  expect settled(edit volume) == [(id, :no_sign_off(marae), 100)]
  expect volume.sign_off(marae, "") fails :empty_note
  expect volume.sign_off(SiteId(9), note) fails :unknown_site(SiteId(9))
  expect volume.range(id).withdrawal(marae) == :awaiting_sign_off
  expect not volume.range(id).history.has(:withdrawal_complete(marae))

  earlier = volume.range(id).history
  for _ in 0..2 {
    volume.sign_off(marae, note)
    expect volume.range(id).withdrawal(marae) == :complete and settled(edit volume) == []
    expect volume.range(id).history
      == earlier + [:signed_off(marae, note), :withdrawal_complete(marae)]
  }
}

test "a destroyed range's history shows the loss of a disk that it had room on" {
  var volume = three_sites()
  id = add_written(edit volume, span(0, 100), [marae], 1)
  volume.destroy(id)
  Sites.replace_disk(marae)
  volume.mark_lost(marae)
  expect volume.range(id).history.last() == :lost(marae)

  // A sign-off can come first, and doesn't stand in for the erase.
  volume.mark_down(marae)
  expect settled(edit volume) == [(id, :unerased(marae), 100), (id, :no_sign_off(marae), 100)]
  volume.sign_off(marae, note)
  expect volume.range(id).withdrawal(marae) == :pending(100) and Sites.erase never called
  volume.mark_up(marae)
  expect settled(edit volume) == [] and volume.range(id).withdrawal(marae) == :complete
}

test "repairs don't wait for a sign-off, which covers all earlier losses and no later one" {
  losses_signed_off = each(0, 1, 2)
  var volume = three_sites()
  id = add_written(edit volume, span(0, 100), [marae, office], 2)
  for loss in 1..=2 {
    Sites.replace_disk(marae)
    volume.mark_lost(marae)
    expect settled(edit volume) == [] and Sites.count_held(marae, 7) == 100
    if loss == losses_signed_off { volume.sign_off(marae, note) }
  }

  volume.set_rule(id, rule([office], 1))
  if losses_signed_off < 2 {
    expect settled(edit volume) == [(id, :no_sign_off(marae), 100)]
    expect volume.range(id).withdrawal(marae) == :awaiting_sign_off
    volume.sign_off(marae, note)
  } else {
    expect settled(edit volume) == []
  }

  expect volume.range(id).withdrawal(marae) == :complete
}

test "shortfalls for sign-offs stay in the order that the sites were first lost" {
  var volume = three_sites()
  id = add_written(edit volume, span(0, 100), [marae, office], 2)
  for site in [marae, office, marae] { volume.mark_lost(site) }
  volume.destroy(id)
  expect settled(edit volume) == [(id, :no_sign_off(marae), 100), (id, :no_sign_off(office), 100)]
}

test "a sign-off is recorded only for ranges that had room on that site's lost disk" {
  var volume = three_sites()
  affected = add_written(edit volume, span(0, 10), [marae], 1)
  elsewhere = add_written(edit volume, span(10, 20), [city], 1)
  for site in [marae, city] { volume.mark_lost(site) }
  later = add_written(edit volume, span(20, 30), [marae], 1)
  volume.sign_off(marae, note)
  expect [affected, elsewhere, later].map(
    id => volume.range(id).history.has(:signed_off(marae, note))
  ) == [true, false, false]
}

test "a new range reads zeros from a disk that was restored from a backup" {
  var volume = three_sites(), backup = List.filled(100, u8(0))
  first = add_written(edit volume, span(0, 100), [marae], 1)
  expect Sites.read(marae, 0, edit backup) == :done
  volume.set_rule(first, rule([office], 1))
  expect settled(edit volume) == [] and volume.range(first).withdrawal(marae) == :complete

  expect Sites.write(marae, 0, backup) == :done
  volume.mark_lost(marae)
  _ = add(edit volume, span(100, 200), [marae], 1)
  expect bytes_in(edit volume, span(100, 200)).all(byte => byte == 0)
  expect settled(edit volume) == [] and Sites.count_held(marae, 7) == 0
  expect bytes_in(edit volume, span(100, 200)).all(byte => byte == 0)

  expect volume.write(100, List.filled(100, u8(8))) == 1
  expect volume.range(first).withdrawal(marae) == :complete
  expect not volume.range(first).history.has(:lost(marae))
}
