import codec
import residency { Keeper, Plan, Problem, StoredVolume, Volume }
import residency/simulated { SimulatedSites, SimulatedStore }
import residency/sites { SiteId, Sites }
import residency/store { Store }
import ./helpers {
  add, add_written, bytes_in, city, first, marae, office, rule, settled, sevens, site_calls, span,
  three_sites, whole,
}
import ./stored { churn_until_rewritten, outline, restart, three_stored_sites, written_at }

with Sites = SimulatedSites.new(), Store = SimulatedStore.new()

const note = "Wrong site, disk checked (Ōtaki)"
const eights = List.filled(10, u8(8))

// The test is run each way: going straight on, and restarting from changes and from a snapshot.
fn maybe_restart(edit volume: StoredVolume) {
  way = each(0..3)
  if way == 2 {
    churn_until_rewritten(edit volume, volume.add_site("idle", 0))
  }

  if way > 0 { restart(edit volume) }
}

fn is_lost<K: Keeper>(edit volume: Volume<K>, block: Size) -> Bool {
  _ = bytes_in(edit volume, span(block, 100)) catch Problem(problem) {
    return problem == :lost(block)
  }

  false
}

fn expect_only_copy_to_come_back<K: Keeper>(take volume: Volume<K>) {
  _ = add_written(edit volume, whole, [marae], 1)
  volume.mark_lost(marae)
  expect is_lost(edit volume, 0)

  calls = site_calls()
  volume.take_back_loss(marae, note)
  expect site_calls() == calls
  expect bytes_in(edit volume, whole) == sevens
  expect volume.plan() == Plan { moves: [], shortfalls: [] }
  history = volume.range(first).history
  expect history.last_items(2) == [:lost(marae), :loss_taken_back(marae, note)]
  expect "{history}".contains(note)
}

test "an only copy can be read again once its loss is taken back, with or without a store" {
  if each(true, false) {
    expect_only_copy_to_come_back(three_stored_sites())
  } else {
    expect_only_copy_to_come_back(three_sites(step_blocks: 10))
  }
}

test "after a loss is taken back, steps don't copy to the site what it already has" {
  var volume = written_at([marae, office])
  volume.mark_lost(marae)
  for _ in 0..3 { _ = volume.step() }
  maybe_restart(edit volume)
  volume.take_back_loss(marae, note)
  maybe_restart(edit volume)

  calls = site_calls()
  expect settled(edit volume) == [] and site_calls() == calls
  volume.mark_down(office)
  expect bytes_in(edit volume, whole) == sevens
}

test "a site that's down stays down when its loss is taken back" {
  var volume = written_at([marae])
  volume.mark_down(marae)
  volume.mark_lost(marae)
  volume.take_back_loss(marae, note)
  expect not volume.site(marae).is_up and bytes_in(edit volume, whole) fails :unreachable(0)
  volume.mark_up(marae)
  expect bytes_in(edit volume, whole) == sevens
}

test "a withdrawn copy that's brought back is moved" {
  var volume = written_at([marae])
  volume.set_rule(first, rule([office], 1))
  volume.mark_lost(marae)
  volume.take_back_loss(marae, note)
  expect settled(edit volume) == [] and volume.range(first).withdrawal(marae) == :complete
  expect [marae, office, city].map(site => Sites.count_held(site, 7)) == [0, 100, 0]
  expect bytes_in(edit volume, whole) == sevens
}

test "a range whose withdrawn copy is brought back is waiting for a first approved copy again" {
  var volume = written_at([marae])
  volume.mark_lost(marae)
  volume.set_rule(first, rule([office], 1))
  _ = add(edit volume, span(100, 101), [city], 1)
  volume.take_back_loss(marae, note)
  newest = add(edit volume, span(200, 210), [office, city], 2)
  expect volume.locations(newest).map(each => each.fresh.size) == [1]
}

test "taking a loss back doesn't restore what steps have erased, even in part" {
  var volume = written_at([marae])
  volume.set_rule(first, rule([office], 1))
  volume.mark_lost(marae)
  _ = volume.step()
  Sites.interrupt_next(marae)
  _ = volume.step()
  Sites.bring_up(marae)
  volume.mark_up(marae)

  maybe_restart(edit volume)
  volume.take_back_loss(marae, note)
  expect settled(edit volume) == [(first, :lost, 20)]
  for start in [0, 10] {
    expect bytes_in(edit volume, span(start, 100)) fails :lost(start)
  }

  expect bytes_in(edit volume, span(20, 100)) == sevens[20..]
}

test "a copy that has missed a write isn't brought back, even if it's the last" {
  var volume = written_at([marae, office])
  is_lost_first = each(true, false)
  volume.mark_down(marae)
  if is_lost_first { volume.mark_lost(marae) }
  volume.write(0, eights)
  if not is_lost_first { volume.mark_lost(marae) }
  volume.mark_up(marae)
  volume.mark_lost(office)

  maybe_restart(edit volume)
  volume.take_back_loss(marae, note)
  expect bytes_in(edit volume, whole) fails :lost(0)
  expect bytes_in(edit volume, span(10, 100)) == sevens[10..]
  volume.take_back_loss(office, note)
  expect bytes_in(edit volume, whole) == eights + sevens[10..]
}

test "an only copy comes back from a torn write with each byte old or new" {
  var volume = written_at([marae])
  volume.mark_lost(marae)
  Sites.interrupt_next(marae)
  expect volume.write(0, eights) fails :write_failed(0)
  Sites.bring_up(marae)
  volume.mark_up(marae)

  maybe_restart(edit volume)
  volume.take_back_loss(marae, note)
  expect bytes_in(edit volume, whole) == eights[..5] + sevens[5..]
}

test "after a torn write, a copy comes back only if it agrees with the one that's read" {
  var volume = written_at([marae, office])
  volume.mark_lost(marae)
  if each(true, false) { volume.mark_lost(office) }
  is_torn = [each(true, false), each(true, false)]
  for at, site in [marae, office] {
    if is_torn[at] { Sites.interrupt_next(site) } else { Sites.take_down(site) }
  }

  expect volume.write(0, eights) fails :write_failed(0)
  for site in [marae, office] {
    Sites.bring_up(site)
    volume.mark_up(site)
  }

  maybe_restart(edit volume)
  volume.take_back_loss(marae, note)
  volume.take_back_loss(office, note) catch :no_loss_to_take_back(_) {}
  expect volume.locations(first)[0].fresh.size == if is_torn.has(true) { 1 } else { 2 }
  bytes = bytes_in(edit volume, whole)
  expect settled(edit volume) == []
  volume.mark_down(each(marae, office))
  expect bytes_in(edit volume, whole) == bytes
}

test "a torn repair doesn't spoil the copy that it was repairing" {
  var volume = written_at([marae, office])
  volume.mark_lost(marae)
  Sites.interrupt_next(marae)
  _ = volume.step()
  Sites.bring_up(marae)
  volume.mark_up(marae)
  volume.mark_lost(office)

  maybe_restart(edit volume)
  volume.take_back_loss(marae, note)
  expect bytes_in(edit volume, whole) == sevens
}

test "what an earlier loss made unreadable stays so when a later one is taken back" {
  var volume = written_at([marae])
  volume.mark_lost(marae)
  volume.write(0, eights)
  if each(true, false) { volume.sign_off(marae, "Shredded") }
  volume.mark_lost(marae)

  maybe_restart(edit volume)
  volume.take_back_loss(marae, note)
  expect bytes_in(edit volume, span(0, 10)) == eights
  expect bytes_in(edit volume, whole) fails :lost(10)
}

test "a destroyed range gets no copy back when a loss is taken back" {
  var volume = written_at([marae])
  volume.mark_lost(marae)
  volume.destroy(first)
  maybe_restart(edit volume)
  volume.take_back_loss(marae, note)
  expect settled(edit volume) == [] and volume.range(first).withdrawal(marae) == :complete
  expect Sites.count_held(marae, 7) == 0
}

test "free room that's waiting is still scrubbed after its loss is taken back" {
  var volume = written_at([marae])
  volume.set_rule(first, rule([office], 1))
  _ = volume.settle()
  volume.mark_lost(marae)
  volume.take_back_loss(marae, note)
  maybe_restart(edit volume)
  expect volume.plan().moves.map(move => (move.action, move.blocks)) == [(:scrub(marae), whole)]
}

test "a loss joins the extents that differed only at that site, and taking it back parts them" {
  var volume = written_at([marae, office])
  volume.mark_down(marae)
  volume.write(45, eights)
  before = volume.locations(first)
  volume.mark_lost(marae)
  expect volume.locations(first).size == 1
  volume.take_back_loss(marae, note)
  expect volume.locations(first) == before
}

test "taking a loss back completes a withdrawal that waited only for its sign-off" {
  var volume = written_at([marae, office])
  volume.mark_lost(marae)
  volume.withdraw(first, marae)
  _ = volume.settle()
  expect volume.range(first).withdrawal(marae) == :awaiting_sign_off

  maybe_restart(edit volume)
  earlier = volume.range(first).history
  volume.take_back_loss(marae, note)
  maybe_restart(edit volume)
  expect volume.range(first).withdrawal(marae) == :complete
  expect volume.range(first).history
    == earlier + [:loss_taken_back(marae, note), :withdrawal_complete(marae)]
  expect volume.locations(first).map(each => (each.blocks, each.fresh, each.stale))
    == [(whole, [office], [])]
}

test "an earlier loss still needs its sign-off after a later one is taken back" {
  var volume = written_at([marae, office])
  Sites.replace_disk(marae)
  volume.mark_lost(marae)
  _ = volume.settle()
  volume.mark_lost(marae)
  volume.take_back_loss(marae, note)
  maybe_restart(edit volume)
  expect volume.take_back_loss(marae, note) fails :no_loss_to_take_back(marae)

  volume.withdraw(first, marae)
  expect settled(edit volume) == [(first, :too_few_sites, 100), (first, :no_sign_off(marae), 100)]
  expect volume.range(first).withdrawal(marae) == :awaiting_sign_off
  volume.sign_off(marae, "Shredded")
  expect volume.range(first).withdrawal(marae) == :complete
}

test "the shortfall for an earlier loss leaves out the room that only the mistake had" {
  var volume = written_at([office])
  volume.set_rule(first, rule([marae, office], 2))
  for _ in 0..3 { _ = volume.step() }
  volume.mark_lost(marae)
  _ = volume.settle()
  volume.mark_lost(marae)
  volume.set_rule(first, rule([office], 1))
  expect settled(edit volume) == [(first, :no_sign_off(marae), 100)]

  maybe_restart(edit volume)
  volume.take_back_loss(marae, note)
  maybe_restart(edit volume)
  expect settled(edit volume) == [(first, :no_sign_off(marae), 30)]
}

test "only the ranges that have a site's latest loss are told that it's taken back" {
  var volume = three_stored_sites()
  gone = add_written(edit volume, span(0, 10), [marae], 1)
  volume.mark_lost(marae)
  volume.destroy(gone)
  _ = volume.settle()
  affected = add_written(edit volume, span(10, 20), [marae], 1)
  elsewhere = add_written(edit volume, span(20, 30), [city], 1)
  for site in [marae, city] { volume.mark_lost(site) }
  later = add_written(edit volume, span(30, 40), [marae], 1)

  maybe_restart(edit volume)
  volume.take_back_loss(marae, note)
  expect [gone, affected, elsewhere, later].map(
    id => volume.range(id).history.has(:loss_taken_back(marae, note))
  ) == [false, true, false, false]
  expect volume.range(gone).withdrawal(marae) == :awaiting_sign_off
}

test "a loss that no range has can be taken back once, unless it's signed off" {
  var volume = three_stored_sites()
  for site in [marae, office] { volume.mark_lost(site) }
  volume.sign_off(office, "Shredded")
  maybe_restart(edit volume)
  volume.take_back_loss(marae, note)
  maybe_restart(edit volume)
  for site in [marae, office] {
    expect volume.take_back_loss(site, note) fails :no_loss_to_take_back(site)
  }
}

test "a refusal to take a loss back changes nothing" {
  var volume = written_at([marae])
  volume.mark_lost(marae)
  var before = (outline(volume), Store.bytes)
  expect volume.take_back_loss(SiteId(9), note) fails :unknown_site(SiteId(9))
  expect volume.take_back_loss(marae, "") fails :empty_note
  expect volume.take_back_loss(office, note) fails :no_loss_to_take_back(office)
  expect (outline(volume), Store.bytes) == before

  volume.sign_off(marae, note)
  before = (outline(volume), Store.bytes)
  expect volume.take_back_loss(marae, note) fails :no_loss_to_take_back(marae)
  expect (outline(volume), Store.bytes) == before
  expect bytes_in(edit volume, whole) fails :lost(0)
}

// It has the marae's loss in its snapshot, and the office's in a later entry.
test "the losses in an older version's record stand, and new ones can be taken back" {
  lines = [
    "iXJlc2lkZTGzAAAAAAAAAKdSmQPw9qv+gxRojYO9vaEG3zBdW4BbwKv9vK7LQUFHQ291bmNpbKEChE7Aq6IDx0pG",
    "x9/ZwDrJAADAv2IAAYIkH/RhGGQAgiQf9GEYZACCJHB0oAJCAAFmwe4yAsF0oADBdKABwnlkAIIkH/RhGGQAwnlk",
    "AYIkH/RhGGQAwQ+RAIN6BVHN7+0BGGQKowWQI98wujyRpdKzGGRFbWFyYWVgGGQBGGRGb2ZmaWNlYBhkAQBEY2l0",
    "eWAYZAEcAAAAAAAAAD/UgK6tBeJagvu/Y+xgYcIzuQJQTm90aGluZyB3YXMgbG9zdAsAAAAAAAAAh1+z49fLwuuC",
    "+79j7GBhwQ+RAQ==",
  ]

  Store.bytes = codec.from_base64(lines.join("")) else panic("it's base64")
  var volume = StoredVolume.open()
  maybe_restart(edit volume)
  for site in [marae, office] {
    expect volume.take_back_loss(site, note) fails :no_loss_to_take_back(site)
    volume.mark_lost(site)
    volume.take_back_loss(site, note)
  }

  expect bytes_in(edit volume, whole) fails :lost(0)
  volume.destroy(first)
  expect settled(edit volume)
    == [(first, :no_sign_off(marae), 100), (first, :no_sign_off(office), 100)]
}
