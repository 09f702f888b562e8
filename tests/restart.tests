import codec
import residency { Options, RangeId, StoredVolume, Volume }
import residency/simulated { SimulatedSites, SimulatedStore }
import residency/sites { SiteId, Sites }
import residency/store { Store }
import ./helpers {
  add, add_written, bytes_in, city, first, marae, office, rule, second, settled, sevens, site_calls,
  span,
}
import ./stored {
  churn_until_rewritten, expect_no_changed_byte_to_matter, outline, restart, three_stored_sites,
  written_at,
}

with Sites = SimulatedSites.new(), Store = SimulatedStore.new()

// Makes one of each kind of decision, by its number.
fn decide(edit volume: StoredVolume, decision: Int) {
  match decision {
    0 => volume.set_rule(first, rule([city, office], 3))
    1 => volume.withdraw(first, marae)
    2 => volume.destroy(first)
    3 => volume.mark_lost(office)
    4 => volume.sign_off(marae, "Shredded")
    5 => volume.take_back_loss(marae, "Wrong site")
    6 => _ = volume.add_site("Whare taonga", 50)
    7 => _ = volume.add_range("Mōteatea", "Te rūnanga", span(200, 350), rule([city, office], 2))
    8 => volume.mark_down(office)
    else => volume.mark_up(city)
  }
}

const decisions = 10

fn volume_to_decide_on() -> StoredVolume {
  var volume = three_stored_sites()
  _ = add(edit volume, span(0, 60), [marae, office], 2)
  volume.mark_lost(marae)
  volume.mark_down(city)
  volume
}

test "each decision is on record once its call returns" {
  var volume = volume_to_decide_on()
  before = outline(volume)
  decide(edit volume, each(0..decisions))
  expect outline(volume) != before
  restart(edit volume)
}

test "a decision whose save is torn didn't happen, and can be made again" {
  decision = each(0..decisions)
  var volume = volume_to_decide_on()
  before = outline(volume)
  Store.interrupt_next()
  expect decide(edit volume, decision) fails :store_failed
  if decision < 7 { expect outline(volume) == before }

  Store.bring_up()
  volume = StoredVolume.open()
  expect outline(volume) == before
  decide(edit volume, decision)
  restart(edit volume)
}

test "once the store has failed, so does every decision, even one that would do nothing" {
  var volume = volume_to_decide_on()
  volume.destroy(add(edit volume, span(500, 510), [], 1))
  Store.take_down()
  expect volume.mark_up(city) fails :store_failed
  Store.bring_up()

  held = Store.bytes
  expect decide(edit volume, each(0..decisions)) fails :store_failed
  expect volume.withdraw(first, city) fails :store_failed
  expect volume.destroy(RangeId(1)) fails :store_failed
  expect volume.mark_up(marae) fails :store_failed
  expect volume.mark_down(SiteId(9)) fails :store_failed
  expect Store.bytes == held
}

test "a call that's refused leaves the store alone" {
  var volume = volume_to_decide_on()
  held = Store.bytes
  expect add(edit volume, span(50, 70), [office], 1) fails :overlaps(first)
  expect volume.set_rule(first, rule([SiteId(9)], 1)) fails :unknown_site(SiteId(9))
  expect volume.sign_off(marae, "") fails :empty_note
  expect Store.bytes == held
  volume.mark_up(city)
  restart(edit volume)
}

test "an empty store and a foreign one are told apart, and a new volume needs an empty one" {
  expect StoredVolume.open() fails :empty_store
  Store.bytes = copy "hello".bytes
  expect StoredVolume.open() fails :bad_record
  expect StoredVolume.new() fails :store_in_use
  expect Store.bytes == "hello".bytes

  Store.bytes.clear()
  _ = StoredVolume.new(Options { step_blocks: 3 })
  expect StoredVolume.new() fails :store_in_use
  expect StoredVolume.open().options == Options { step_blocks: 3 }

  Store.take_down()
  expect StoredVolume.open() fails :store_failed
  expect StoredVolume.new() fails :store_failed
}

test "a store whose volume's creation was cut short counts as empty" {
  Store.interrupt_next()
  expect StoredVolume.new() fails :store_failed
  Store.bring_up()
  expect not Store.bytes.is_empty()
  expect StoredVolume.open() fails :empty_store

  var volume = three_stored_sites()
  restart(edit volume)
}

test "a volume without a store never calls one" {
  var volume = Volume.new(Options { block_size: 1 })
  _ = add_written(edit volume, span(0, 10), [volume.add_site("marae", 100)], 1)
  volume.destroy(first)
  expect settled(edit volume) == []
  expect Store.load never called and Store.save never called
}

test "a loss and its sign-off outlast restarts" {
  var volume = three_stored_sites()
  id = add_written(edit volume, span(0, 100), [marae, office], 2)
  Sites.replace_disk(marae)
  volume.mark_lost(marae)
  volume.set_rule(id, rule([office], 1))
  _ = volume.settle()
  volume.mark_down(city)

  calls = site_calls()
  restart(edit volume)
  expect site_calls() == calls and not volume.site(city).is_up
  expect bytes_in(edit volume, span(0, 100)) == sevens
  expect volume.range(id).withdrawal(marae) == :awaiting_sign_off
  expect settled(edit volume) == [(id, :no_sign_off(marae), 100)]

  note = "Kua whakakorehia, tiwhikete 12 (Ōtaki)"
  volume.sign_off(marae, note)
  restart(edit volume)
  expect volume.range(id).withdrawal(marae) == :complete
  expect volume.range(id).history.has(:signed_off(marae, note))
  expect "{volume.range(id).history}".contains(note)
}

test "after a restart, steps go on from where they were" {
  var volume = three_stored_sites()
  id = add_written(edit volume, span(0, 100), [marae], 1)
  volume.set_rule(id, rule([office], 1))
  for _ in 0..3 { _ = volume.step() }

  restart(edit volume)
  expect volume.site(office).used == 30 and Sites.count_held(office, 7) == 30
  expect volume.range(id).withdrawal(marae) == :pending(100)
  expect settled(edit volume) == [] and Sites.bytes_written(office) == 100
  expect volume.range(id).withdrawal(marae) == :complete
}

test "a copy that missed a write is still out of date after a restart" {
  var volume = three_stored_sites()
  _ = add_written(edit volume, span(0, 100), [marae, office], 2)
  Sites.take_down(marae)
  expect volume.write(0, List.filled(100, u8(8))) == 1

  restart(edit volume)
  Sites.bring_up(marae)
  volume.mark_up(marae)
  volume.mark_down(office)
  expect bytes_in(edit volume, span(0, 100)) fails :unreachable(0)
}

test "what a failed read or write found out is on record" {
  var volume = three_stored_sites()
  _ = add_written(edit volume, span(0, 100), [marae, office], 2)
  if each(true, false) {
    for site in [marae, office] { Sites.take_down(site) }
    expect bytes_in(edit volume, span(0, 100)) fails :unreachable(0)
  } else {
    for site in [marae, office] { Sites.interrupt_next(site) }
    expect volume.write(0, List.filled(100, u8(8))) fails :write_failed(0)
  }

  restart(edit volume)
  expect not volume.site(marae).is_up and not volume.site(office).is_up
}

test "a restored disk's free room is still scrubbed after a restart, and only once" {
  var volume = three_stored_sites()
  id = add_written(edit volume, span(0, 100), [marae], 1)
  volume.set_rule(id, rule([office], 1))
  _ = volume.settle()
  _ = Sites.write(marae, 0, sevens)
  volume.mark_lost(marae)

  restart(edit volume)
  _ = add(edit volume, span(100, 200), [marae], 1)
  expect bytes_in(edit volume, span(100, 200)) == List.filled(100, u8(0))

  erases = Sites.erase.calls.size
  for _ in 0..each(0, 4) { _ = volume.step() }
  restart(edit volume)
  expect settled(edit volume) == [] and Sites.erase.calls.size == erases + 10
  expect bytes_in(edit volume, span(100, 200)) == List.filled(100, u8(0))
  expect Sites.count_held(marae, 7) == 0
}

test "empty room is still given up after a restart" {
  var volume = three_stored_sites()
  unreachable = add_written(edit volume, span(0, 100), [marae], 1)
  volume.set_rule(unreachable, rule([marae, office], 1))
  moving = add_written(edit volume, span(100, 200), [city], 1)
  volume.mark_down(marae)
  _ = volume.settle()
  expect volume.site(office).used == 100

  restart(edit volume)
  volume.set_rule(moving, rule([office], 1))
  _ = volume.settle()
  expect volume.range(moving).withdrawal(city) == :complete
}

test "after a restart, a new range's second copy still leaves room for a waiting range's first" {
  var volume = written_at([marae])
  volume.set_rule(first, rule([office], 1))
  if each(false, true) { churn_until_rewritten(edit volume, city) }
  restart(edit volume)

  _ = add(edit volume, span(100, 200), [office, city], 2)
  expect volume.locations(second).map(each => each.fresh + each.stale) == [[office]]
  expect settled(edit volume) == [(second, :no_room, 100)]
  expect volume.range(first).withdrawal(marae) == :complete
}

test "a long note outlasts a restart whole, though a printed history cuts it off" {
  var volume = written_at([marae])
  note = "x".repeat(1100) + " (Ōtaki)"
  volume.mark_lost(marae)
  volume.sign_off(marae, note)
  restart(edit volume)

  history = volume.range(first).history
  expect history.last() == :signed_off(marae, note)
  expect "{history}".ends_with("signed_off(0, \"{note.first_bytes(1000)}...\")]")
}

test "a store that fails stops the volume until it's opened again" {
  var volume = three_stored_sites()
  id = add_written(edit volume, span(0, 100), [marae], 1)
  Store.take_down()
  expect volume.withdraw(id, marae) fails :store_failed

  Store.bring_up()
  calls = site_calls()
  expect bytes_in(edit volume, span(0, 100)) fails :store_failed
  expect volume.write(0, [8]) fails :store_failed
  expect volume.step() fails :store_failed
  expect volume.settle() fails :store_failed
  expect site_calls() == calls

  restart(edit volume)
  expect volume.range(id).approves(marae) and bytes_in(edit volume, span(0, 100)) == sevens
  expect_no_changed_byte_to_matter()
  expect StoredVolume.new() fails :store_in_use
}

test "the record is the same whatever the blocks hold" {
  var records = List<List<u8>>()
  for byte in [u8(0), 7, 255] {
    Store.bytes.clear()
    var volume = three_stored_sites()
    id = add(edit volume, span(0, 100), [marae, office], 2)
    volume.write(0, List.filled(100, byte))
    volume.set_rule(id, rule([city], 1))
    _ = volume.settle()
    records.push(Store.bytes)
  }

  expect records[0] == records[1] and records[1] == records[2]
}

test "a rewritten record has every kind of event, room and loss" {
  var volume = three_stored_sites()
  idle = volume.add_site("idle", 0)
  moved = add_written(edit volume, span(0, 60), [office, marae], 2)
  destroyed = add_written(edit volume, span(60, 80), [marae, office, city], 1)
  volume.set_rule(destroyed, rule([city, marae, office], 1))
  volume.destroy(destroyed)
  volume.mark_lost(office)
  volume.sign_off(office, "Shredded")
  volume.set_rule(moved, rule([city, office], 2))
  _ = volume.settle()
  volume.mark_lost(marae)
  volume.mark_lost(office)
  _ = add(edit volume, span(100, 400), [marae], 1)
  volume.withdraw(moved, office)
  for _ in 0..3 { _ = volume.step() }
  volume.mark_down(city)

  plan = volume.plan()
  churn_until_rewritten(edit volume, idle)
  restart(edit volume)
  expect volume.plan() == plan
  expect_no_changed_byte_to_matter()
}

test "the record's size doesn't follow the number of calls" {
  var volume = three_stored_sites()
  _ = add_written(edit volume, span(0, 100), [marae, office], 2)
  kind = each(0..4)
  for at in 0..1000 {
    match kind {
      0 => _ = volume.write(at % 100, [8])
      1 => volume.sign_off(marae, "Nothing was lost")
      2 => volume.set_rule(first, rule([marae, office], 2))
      else => {
        restart(edit volume)
        volume.mark_lost(city)
      }
    }

    expect Store.bytes.size < 6000
  }
}

test "the record shrinks again once scattered extents have been joined" {
  var volume = StoredVolume.new(Options { block_size: 1 })
  _ = add(
    edit volume,
    span(0, 2000),
    [volume.add_site("marae", 4000), volume.add_site("office", 4000)],
    2,
  )
  volume.mark_down(marae)
  for block in 0..2000 by 2 { volume.write(block, [8]) }
  expect Store.bytes.size > 30_000

  if each(true, false) {
    volume.mark_lost(marae)
    churn_until_rewritten(edit volume, office)
  }

  if each(true, false) { restart(edit volume) }
  volume.mark_up(marae)
  if each(true, false) { _ = volume.settle() } else { volume.write(0, List.filled(2000, u8(7))) }
  expect Store.bytes.size < 6000
}

// A snapshot and four later entries. If this fails, so would the records that guardians have.
test "a record from the first version that kept one still opens" {
  lines = [
    "iXJlc2lkZTGPAAAAAAAAAA98ZSMMWePWgxRojYO9vaEG3zBdW4BbwKv9vK7LRldhaWF0YUdDb3VuY2lsoQKETsCr",
    "oQPHSkbH39nAv2IAAIIkH/RhFACCJB/0YRQAgiRwdKABQQBjwe4yAcF0oADCeWQAgiQf9GEUAIN6BVHN7+0BGGQK",
    "ogWQI98wujyRpdKzFEVtYXJhZWAYZAEARm9mZmljZWAYZAETAAAAAAAAAJC2R8glCUdWgvu/Y+xgYcIvrQCCJHB0",
    "oAFBAR4AAAAAAAAAV8Rvc+Sm6XWC+79j7GBhw3lkAIIkH/RhCgCDx0pGx9/ZwDrJAAEVAAAAAAAAADR9ixsaQBye",
    "gvu/Y+xgYcMZfIIkH/RhCgABwL9iCwAAAAAAAADGv5yJBJTz3oL7v2PsYGHBD5EB",
  ]

  Store.bytes = codec.from_base64(lines.join("")) else panic("it's base64")
  var volume = StoredVolume.open()
  expect volume.range(first).name == "Waiata" and volume.range(first).rule == rule([office], 1)
  expect volume.locations(first).map(each => (each.blocks, each.fresh, each.stale))
    == [(span(0, 10), [marae], [office]), (span(10, 20), [marae], [])]
  expect volume.range(first).history.last() == :lost(office)
  expect settled(edit volume) == [] and volume.range(first).withdrawal(marae) == :complete
}
