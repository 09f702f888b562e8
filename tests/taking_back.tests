import codec
import residency { RangeId, StoredVolume }
import residency/simulated { SimulatedSites, SimulatedStore }
import residency/sites { SiteId, Sites }
import residency/store { Store }
import ./helpers { add_written, bytes_in, city, marae, office, rule, settled, span }
import ./stored { churn_until_rewritten, outline, restart, three_stored_sites }

with Sites = SimulatedSites.new(), Store = SimulatedStore.new()

const note = "Wrong site, disk checked (Ōtaki)"
const first = RangeId(0)
const whole = span(0, 100)

fn written_at(sites: [SiteId]) -> StoredVolume {
  var volume = three_stored_sites()
  _ = add_written(edit volume, whole, sites, sites.size)
  volume
}

// The test is run each way: going straight on, and restarting from changes and from a snapshot.
fn maybe_restart(edit volume: StoredVolume) {
  way = each(0..3)
  if way == 2 {
    churn_until_rewritten(edit volume, volume.add_site("idle", 0))
  }

  if way > 0 { restart(edit volume) }
}

test "a withdrawal that waited only for that loss is complete" {
  var volume = written_at([marae, office])
  volume.mark_lost(marae)
  volume.withdraw(first, marae)
  _ = volume.settle()
  expect volume.range(first).withdrawal(marae) == :awaiting_sign_off

  maybe_restart(edit volume)
  earlier = volume.range(first).history
  volume.take_back_loss(marae, note)
  maybe_restart(edit volume)
  expect volume.range(first).withdrawal(marae) == :complete
  expect volume.range(first).history
    == earlier + [:loss_taken_back(marae, note), :withdrawal_complete(marae)]
  expect volume.locations(first).map(each => (each.blocks, each.fresh, each.stale))
    == [(whole, [office], [])]
}

test "an earlier loss still needs its sign-off" {
  var volume = written_at([marae, office])
  Sites.replace_disk(marae)
  volume.mark_lost(marae)
  _ = volume.settle()
  volume.mark_lost(marae)
  volume.take_back_loss(marae, note)
  maybe_restart(edit volume)
  expect volume.take_back_loss(marae, note) fails :no_loss_to_take_back(marae)

  volume.withdraw(first, marae)
  expect settled(edit volume) == [(first, :too_few_sites, 100), (first, :no_sign_off(marae), 100)]
  expect volume.range(first).withdrawal(marae) == :awaiting_sign_off
  volume.sign_off(marae, "Shredded")
  expect volume.range(first).withdrawal(marae) == :complete
}

test "the shortfall for an earlier loss leaves out the room that only the mistake had" {
  var volume = written_at([office])
  volume.set_rule(first, rule([marae, office], 2))
  for _ in 0..3 { _ = volume.step() }
  volume.mark_lost(marae)
  _ = volume.settle()
  volume.mark_lost(marae)
  volume.set_rule(first, rule([office], 1))
  expect settled(edit volume) == [(first, :no_sign_off(marae), 100)]

  maybe_restart(edit volume)
  volume.take_back_loss(marae, note)
  maybe_restart(edit volume)
  expect settled(edit volume) == [(first, :no_sign_off(marae), 30)]
}

test "only the ranges that have the site's latest loss are told" {
  var volume = three_stored_sites()
  gone = add_written(edit volume, span(0, 10), [marae], 1)
  volume.mark_lost(marae)
  volume.destroy(gone)
  _ = volume.settle()
  affected = add_written(edit volume, span(10, 20), [marae], 1)
  elsewhere = add_written(edit volume, span(20, 30), [city], 1)
  for site in [marae, city] { volume.mark_lost(site) }
  later = add_written(edit volume, span(30, 40), [marae], 1)

  maybe_restart(edit volume)
  volume.take_back_loss(marae, note)
  expect [gone, affected, elsewhere, later].map(
    id => volume.range(id).history.has(:loss_taken_back(marae, note))
  ) == [false, true, false, false]
  expect volume.range(gone).withdrawal(marae) == :awaiting_sign_off
}

test "a loss that no range has can be taken back once, unless it's signed off" {
  var volume = three_stored_sites()
  for site in [marae, office] { volume.mark_lost(site) }
  volume.sign_off(office, "Shredded")
  maybe_restart(edit volume)
  volume.take_back_loss(marae, note)
  maybe_restart(edit volume)
  for site in [marae, office] {
    expect volume.take_back_loss(site, note) fails :no_loss_to_take_back(site)
  }
}

test "a refusal changes nothing" {
  var volume = written_at([marae])
  volume.mark_lost(marae)
  var before = (outline(volume), Store.bytes)
  expect volume.take_back_loss(SiteId(9), note) fails :unknown_site(SiteId(9))
  expect volume.take_back_loss(marae, "") fails :empty_note
  expect volume.take_back_loss(office, note) fails :no_loss_to_take_back(office)
  expect (outline(volume), Store.bytes) == before

  volume.sign_off(marae, note)
  before = (outline(volume), Store.bytes)
  expect volume.take_back_loss(marae, note) fails :no_loss_to_take_back(marae)
  expect (outline(volume), Store.bytes) == before
  expect bytes_in(edit volume, whole) fails :lost(0)
}

// It has the marae's loss in its snapshot, and the office's in a later entry.
test "the losses in an older version's record stand, and new ones can be taken back" {
  lines = [
    "iXJlc2lkZTGzAAAAAAAAAKdSmQPw9qv+gxRojYO9vaEG3zBdW4BbwKv9vK7LQUFHQ291bmNpbKEChE7Aq6IDx0pG",
    "x9/ZwDrJAADAv2IAAYIkH/RhGGQAgiQf9GEYZACCJHB0oAJCAAFmwe4yAsF0oADBdKABwnlkAIIkH/RhGGQAwnlk",
    "AYIkH/RhGGQAwQ+RAIN6BVHN7+0BGGQKowWQI98wujyRpdKzGGRFbWFyYWVgGGQBGGRGb2ZmaWNlYBhkAQBEY2l0",
    "eWAYZAEcAAAAAAAAAD/UgK6tBeJagvu/Y+xgYcIzuQJQTm90aGluZyB3YXMgbG9zdAsAAAAAAAAAh1+z49fLwuuC",
    "+79j7GBhwQ+RAQ==",
  ]

  Store.bytes = codec.from_base64(lines.join("")) else panic("it's base64")
  var volume = StoredVolume.open()
  maybe_restart(edit volume)
  for site in [marae, office] {
    expect volume.take_back_loss(site, note) fails :no_loss_to_take_back(site)
    volume.mark_lost(site)
    volume.take_back_loss(site, note)
  }

  expect bytes_in(edit volume, whole) fails :lost(0)
  volume.destroy(first)
  expect settled(edit volume)
    == [(first, :no_sign_off(marae), 100), (first, :no_sign_off(office), 100)]
}
