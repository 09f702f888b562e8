import residency { Options, RangeId, StoredVolume, Volume }
import residency/simulated { SimulatedSites, SimulatedStore }
import residency/sites { SiteId, Sites }
import residency/store { Store }
import ./helpers { add, add_written, bytes_in, city, marae, office, rule, settled, span }
import ./stored { outline, restart, three_stored_sites }

with Sites = SimulatedSites.new(), Store = SimulatedStore.new()

const first = RangeId(0)

// Makes one of each kind of decision, by its number.
fn decide(edit volume: StoredVolume, decision: Int) {
  match decision {
    0 => volume.set_rule(first, rule([city, office], 3))
    1 => volume.withdraw(first, marae)
    2 => volume.destroy(first)
    3 => volume.mark_lost(office)
    4 => volume.sign_off(marae, "Shredded")
    5 => _ = volume.add_site("Whare taonga", 50)
    6 => _ = volume.add_range("Mōteatea", "Te rūnanga", span(200, 350), rule([city, office], 2))
    7 => volume.mark_down(office)
    else => volume.mark_up(city)
  }
}

const decisions = 9

fn volume_to_decide_on() -> StoredVolume {
  var volume = three_stored_sites()
  _ = add(edit volume, span(0, 60), [marae, office], 2)
  volume.mark_lost(marae)
  volume.mark_down(city)
  volume
}

test "each decision is on record once its call returns" {
  var volume = volume_to_decide_on()
  before = outline(volume)
  decide(edit volume, each(0..decisions))
  expect outline(volume) != before
  restart(edit volume)
}

test "a decision whose save is torn didn't happen, and can be made again" {
  decision = each(0..decisions)
  var volume = volume_to_decide_on()
  before = outline(volume)
  Store.interrupt_next()
  expect decide(edit volume, decision) fails :store_failed
  if decision < 6 { expect outline(volume) == before }

  Store.bring_up()
  volume = StoredVolume.open()
  expect outline(volume) == before
  decide(edit volume, decision)
  restart(edit volume)
}

test "once the store has failed, so does every decision, even one that would do nothing" {
  var volume = volume_to_decide_on()
  volume.destroy(add(edit volume, span(500, 510), [], 1))
  Store.take_down()
  expect volume.mark_up(city) fails :store_failed
  Store.bring_up()

  held = Store.bytes
  expect decide(edit volume, each(0..decisions)) fails :store_failed
  expect volume.withdraw(first, city) fails :store_failed
  expect volume.destroy(RangeId(1)) fails :store_failed
  expect volume.mark_up(marae) fails :store_failed
  expect volume.mark_down(SiteId(9)) fails :store_failed
  expect Store.bytes == held
}

test "a call that's refused leaves the store alone" {
  var volume = volume_to_decide_on()
  held = Store.bytes
  expect add(edit volume, span(50, 70), [office], 1) fails :overlaps(first)
  expect volume.set_rule(first, rule([SiteId(9)], 1)) fails :unknown_site(SiteId(9))
  expect volume.sign_off(marae, "") fails :empty_note
  expect Store.bytes == held
  volume.mark_up(city)
  restart(edit volume)
}

test "an empty store and a foreign one are told apart, and a new volume needs an empty one" {
  expect StoredVolume.open() fails :empty_store
  Store.bytes = copy "hello".bytes
  expect StoredVolume.open() fails :bad_record
  expect StoredVolume.new() fails :store_in_use
  expect Store.bytes == "hello".bytes

  Store.bytes.clear()
  _ = StoredVolume.new(Options { step_blocks: 3 })
  expect StoredVolume.new() fails :store_in_use
  expect StoredVolume.open().options == Options { step_blocks: 3 }

  Store.take_down()
  expect StoredVolume.open() fails :store_failed
  expect StoredVolume.new() fails :store_failed
}

test "a store whose volume's creation was cut short counts as empty" {
  Store.interrupt_next()
  expect StoredVolume.new() fails :store_failed
  Store.bring_up()
  expect not Store.bytes.is_empty()
  expect StoredVolume.open() fails :empty_store

  var volume = three_stored_sites()
  restart(edit volume)
}

test "a volume without a store never calls one" {
  var volume = Volume.new(Options { block_size: 1 })
  _ = add_written(edit volume, span(0, 10), [volume.add_site("marae", 100)], 1)
  volume.destroy(first)
  expect settled(edit volume) == []
  expect Store.load never called and Store.save never called
}
