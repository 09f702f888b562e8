// Opens records that no volume wrote, but whose checksums are right. Each has to be refused, or
// give a volume that works. A panic fails the test.

import bytes
import random
import residency { Options, RangeId, StoredVolume }
import residency/simulated { SimulatedSites, SimulatedStore }
import residency/sites { SiteId, Sites }
import residency/store { Store }
import ../core/extents { Replica }
import ../core/journal { Journal }
import ../core/record { Change, Entry, Snapshot }
import ./helpers { add, add_written, bytes_in, city, marae, office, rule, span }
import ./stored { outline, restart, three_stored_sites }

with Sites = SimulatedSites.new(), Store = SimulatedStore.new()

// Returns the entries of a record whose snapshot and later changes each have something of every
// kind.
fn true_entries() -> List<List<u8>> {
  var volume = three_stored_sites()
  for start in [0, 40] {
    moved = add_written(edit volume, span(start, start + 20), [marae, office], 2)
    volume.destroy(add(edit volume, span(start + 20, start + 25), [city, marae], 1))
    volume.set_rule(moved, rule([city, office], 2))
    _ = volume.settle()
    for site in [marae, office] { volume.mark_lost(site) }
    volume.sign_off(office, "Shredded")
    volume.mark_lost(city)
    volume.take_back_loss(city, "Wrong site")
    for _ in 0..3 { _ = volume.step() }
    volume.mark_down(city)
    volume.write(start + 5, [8])
    volume.mark_up(city)
    volume.mark_lost(office)
    while Store.truncate never called { volume.sign_off(city, "Nothing was lost") }
  }

  Journal.open(entries => entries.map(entry => copy entry)).1
}

// Returns whether they open.
fn try_entries(entries: [List<u8>]) -> Bool {
  var store = SimulatedStore.new()
  with Store = edit store {
    var journal = Journal.create(entries[0])
    for entry in entries[1..] { journal.append(entry) }
  }

  held = store.bytes
  var volume = with Store = edit store { StoredVolume.open() } catch problem {
    expect problem == :bad_record and store.bytes == held
    return false
  }

  with Store = edit store, Sites = SimulatedSites.new() { put_to_work(edit volume) }
  true
}

fn put_to_work(edit volume: StoredVolume) {
  opened = outline(volume)
  sites = List.filled_by(opened.sites.size, at => SiteId(u32(at)))
  for site in sites {
    volume.take_back_loss(site, "Wrong site") catch :no_loss_to_take_back(_) {}
  }

  for at, range in opened.ranges {
    _ = bytes_in(edit volume, span(range.span.start, range.span.start + 1)) catch _ { [] }
    _ = volume.write(range.span.start, [9]) catch _ { 0 }
    _ = volume.step()
    volume.set_rule(RangeId(u32(at)), rule(sites, 2)) catch :destroyed(_) {}
  }

  for _ in 0..20 { _ = volume.step() }
  for site in sites { volume.mark_lost(site) }
  for at in 0..opened.ranges.size { volume.destroy(RangeId(u32(at))) }
  _ = volume.plan()
  for _ in 0..40 { _ = volume.step() }
  restart(edit volume)
}

test "no change to a byte of an entry causes a panic" {
  set_time_limit(120s)
  entries = true_entries()
  expect try_entries(entries)
  expect bytes.try_decode<Snapshot>(entries[0])?.set_aside.is_empty() == false
  for at, entry in entries {
    for place, byte in entry {
      for changed in [byte +% 1, byte -% 1, 0] {
        var forged = copy entries
        forged[at][place] = changed
        _ = try_entries(forged)
      }
    }
  }
}

// Drops an item, repeats one or swaps two.
fn disturb<T: Copy + Owned>(edit items: List<T>, edit rng: random.Rng) {
  if items.is_empty() { return }
  (a, b) = (rng.below(items.size), rng.below(items.size))
  match rng.below(3) {
    0 => _ = items.remove(a)
    1 => items.insert(a, copy items[b])
    else => items.swap(a, b)
  }
}

test "a record whose parts are missing, repeated or out of order causes no panic" (seed: u64) {
  set_time_limit(120s)
  var rng = random.new(seed)
  entries = true_entries()
  for _ in 0..10 {
    var snapshot = bytes.try_decode<Snapshot>(entries[0]) else panic("it's a true record")
    var later = copy entries[1..]
    match rng.below(9) {
      0 => disturb(edit snapshot.sites, edit rng)
      1 => disturb(edit snapshot.ranges, edit rng)
      2 => disturb(edit snapshot.sites[rng.below(3)].suspect, edit rng)
      3 => disturb(edit snapshot.ranges[rng.below(2)].history, edit rng)
      4 => disturb(edit snapshot.ranges[0].extents, edit rng)
      5 => disturb(edit snapshot.ranges[0].extents[0].replicas, edit rng)
      6 => disturb(edit snapshot.latest_losses, edit rng)
      7 => disturb(edit snapshot.set_aside, edit rng)
      else => disturb(edit later, edit rng)
    }

    _ = try_entries([bytes.encode(snapshot)].list() + later)
  }
}

test "no entry that's added to a true record causes a panic" (entry: Entry) {
  _ = try_entries(true_entries() + [bytes.encode(entry)])
}

test "no forged snapshot causes a panic" (drawn: Snapshot) {
  // Losses that are drawn seldom fit the rest, so it's tried without them too.
  var snapshot = drawn
  if each(false, true) {
    snapshot = Snapshot { ..drawn, latest_losses: [], set_aside: [] }
  }

  // Blocks of any size have to open, but the simulated sites would take hours to erase vast ones.
  _ = Journal.create(bytes.encode(snapshot))
  _ = StoredVolume.open() catch :bad_record { return }
  options = Options { ..snapshot.options, block_size: 1, step_blocks: 10 }
  expect try_entries([bytes.encode(Snapshot { ..snapshot, options })])
}

test "room that's outside its site, or is another range's, is refused" {
  shift = each(Int.min_value(), -101, -100, -1, 0, Int.max_value())
  var volume = three_stored_sites()
  _ = add(edit volume, span(0, 10), [marae], 1)
  id = add(edit volume, span(100, 110), [office], 1)
  volume.set_rule(id, rule([marae], 1))
  entries = Journal.open(all => all.map(entry => copy entry)).1

  change = Change.placed(id, span(100, 110), Replica { shift, site: marae, state: :current })
  expect not try_entries(entries + [bytes.encode(Entry { changes: [change], if_stopped: [] })])
}
