// Steps keep what only taking a loss back could restore.

import residency { Location, Options, RangeId, StoredVolume }
import residency/simulated { SimulatedSites, SimulatedStore }
import residency/sites { Sites }
import residency/store { Store }
import ./helpers {
  add, add_written, bytes_in, city, first, marae, office, rule, second, settled, sevens, span,
  whole,
}
import ./stored { restart, written_at }

with Sites = SimulatedSites.new(), Store = SimulatedStore.new()

const note = "Wrong site"
const nines = List.filled(50, u8(9))

// The first range's only copy fills the marae, and it also approves the office, which is larger.
fn at_the_marae(full_percent: Int = 100) -> StoredVolume {
  var volume = StoredVolume.new(Options { block_size: 1, step_blocks: 10, full_percent })
  for capacity in [100, 1000, 100] { _ = volume.add_site("site", capacity) }
  _ = add_written(edit volume, whole, [marae], 1)
  volume.set_rule(first, rule([marae, office], 1))
  volume
}

test "empty room goes as surplus before a copy that could be brought back" {
  is_written = each(false, true)
  var volume = at_the_marae()
  volume.mark_down(marae)
  volume.mark_lost(marae)
  _ = volume.settle()
  if is_written { volume.write(0, nines) }
  volume.mark_up(marae)
  restart(edit volume)
  _ = volume.settle()
  expect volume.site(office).used == if is_written { 50 } else { 0 }

  volume.take_back_loss(marae, note)
  expect bytes_in(edit volume, whole) == if is_written { nines + sevens[50..] } else { sevens }
}

test "a full site stays full until its loss is taken back or signed off" {
  var volume = at_the_marae(full_percent: 90)
  volume.mark_lost(marae)
  _ = volume.settle()
  expect volume.site(marae).used == 100

  if each(true, false) {
    volume.take_back_loss(marae, note)
    expect bytes_in(edit volume, whole) == sevens
  } else {
    volume.sign_off(marae, "Shredded")
  }

  _ = volume.settle()
  expect volume.site(marae).used == 90
}

test "a withdrawal erases even a copy that could be brought back" {
  var volume = at_the_marae()
  volume.mark_lost(marae)
  volume.withdraw(first, marae)
  _ = volume.settle()
  expect Sites.count_held(marae, 7) == 0
  expect volume.range(first).withdrawal(marae) == :awaiting_sign_off
}

test "a copy that could be brought back is erased if another copy needs its room" {
  var volume = at_the_marae()
  volume.mark_lost(marae)
  _ = add(edit volume, span(100, 200), [marae], 1)
  expect settled(edit volume) == [(first, :lost, 100)]
  expect volume.locations(first).map(each => each.stale) == [[office]]
  expect volume.write(100, sevens) == 1
}

test "a copy that could be brought back is kept if other data can move out of the way" {
  var volume = at_the_marae()
  crowded = volume.add_site("crowded", 100)
  other = add_written(edit volume, span(100, 200), [crowded], 1)
  volume.set_rule(other, rule([crowded, city], 1))
  volume.mark_lost(marae)
  _ = add(edit volume, span(200, 300), [marae, crowded], 1)
  expect settled(edit volume) == [(first, :lost, 100)]

  volume.take_back_loss(marae, note)
  expect bytes_in(edit volume, whole) == sevens
}

test "a copy that could be brought back isn't erased to give room to other unreadable blocks" {
  var volume = at_the_marae()
  other = add_written(edit volume, span(100, 200), [city], 1)
  volume.mark_lost(marae)
  volume.mark_down(city)
  volume.set_rule(other, rule([marae, city], 1))
  expect settled(edit volume)
    == [(first, :lost, 100), (other, :no_room, 100), (other, :unreachable, 100)]

  volume.take_back_loss(marae, note)
  expect bytes_in(edit volume, whole) == sevens
}

test "a full site sheds its lost blocks once they've been written again" {
  var volume = at_the_marae(full_percent: 90)
  volume.mark_lost(marae)
  _ = volume.settle()
  volume.write(50, nines)
  _ = volume.settle()
  expect volume.site(marae).used == 90

  volume.take_back_loss(marae, note)
  expect bytes_in(edit volume, whole) == sevens[..50] + nines
}

test "lost blocks that are written again make way in place of those that the plan was to erase" {
  var volume = at_the_marae()
  volume.mark_lost(marae)
  _ = add(edit volume, span(100, 150), [marae], 1)
  expect volume.plan().moves[0].blocks == span(0, 50)
  volume.write(50, nines)
  _ = volume.settle()

  volume.take_back_loss(marae, note)
  expect bytes_in(edit volume, whole) == sevens[..50] + nines
}

test "copies that could be brought back are erased down to the rule's number, and no further" {
  var volume = at_the_marae()
  volume.set_rule(first, rule([marae, office, city], 3))
  _ = volume.settle()
  for site in [marae, office, city] { volume.mark_lost(site) }
  volume.set_rule(first, rule([marae, office, city], 2))
  _ = volume.settle()
  expect [marae, office, city].sum(site => Sites.count_held(site, 7)) == 200
}

// Each range is one block, which starts at its first list's site and is then given its second list.
fn one_block_ranges(capacities: [Size], lists: [(List<Int>, List<Int>)]) -> StoredVolume {
  var volume = StoredVolume.new(Options { block_size: 1, full_percent: 100 })
  sites = capacities.map(capacity => volume.add_site("site", capacity))
  for at, (start, approved) in lists {
    id = add(edit volume, span(at, at + 1), start.map(each => sites[each]), 1)
    volume.set_rule(id, rule(approved.map(each => sites[each]), 1))
  }

  volume
}

test "a longer chain of moves is taken if it erases fewer copies that could be brought back" {
  // The last range needs site 0, whose range can go to site 1 or 2. Room for it at site 1 would
  // erase another, while that at site 2 takes two harmless moves.
  var volume = one_block_ranges(
    [1, 1, 1, 1, 1],
    [([0], [0, 1, 2]), ([1], [1, 4]), ([2], [2, 3]), ([3], [3, 4]), ([], [0])],
  )
  for site in [marae, office] { volume.mark_lost(site) }
  expect settled(edit volume) == [(first, :lost, 1), (RangeId(1), :lost, 1)]
  volume.take_back_loss(office, note)
  expect settled(edit volume) == [(first, :lost, 1)]
}

test "a copy that could be brought back is kept if a later withdrawal will free enough room" {
  // The fourth range is leaving site 3 for site 0, and the last is waiting for that. The second
  // could make way, once the third has left site 1.
  var volume = one_block_ranges(
    [2, 1, 2, 1],
    [([0], [0, 2]), ([0], [0, 1]), ([1], [2]), ([3], [0]), ([], [3])],
  )
  volume.mark_lost(marae)
  volume.write(1, [9])
  expect settled(edit volume) == [(first, :lost, 1)]
  volume.take_back_loss(marae, note)
  expect settled(edit volume) == []
}

test "a lost copy's room moves to free room, before any empty room is given up for it" {
  var volume = at_the_marae()
  volume.mark_lost(marae)
  volume.set_rule(first, rule([marae, office, city], 2))
  _ = volume.settle()
  _ = add(edit volume, span(100, 200), [marae], 1)
  expect volume.plan().moves.map(move => move.action) == [:transfer(marae, city), :fill(marae)]
}

// The first range's only copy is at the marae, which is lost, and it also approves the office. The
// second is at the city.
fn lost_beside_another() -> StoredVolume {
  var volume = written_at([marae])
  volume.set_rule(first, rule([marae, office], 1))
  _ = add(edit volume, span(100, 200), [city], 1)
  volume.mark_lost(marae)
  volume
}

test "a copy that could be brought back is erased even for another range's second copy" {
  var volume = lost_beside_another()
  volume.set_rule(second, rule([marae, city], 2))
  expect settled(edit volume) == [(first, :lost, 100)]
  expect volume.locations(second).map(each => each.fresh) == [[marae, city]]
  expect volume.locations(first) == [Location { blocks: whole, fresh: [], stale: [office] }]

  volume.take_back_loss(marae, note)
  expect bytes_in(edit volume, whole) fails :lost(0)
}

test "unreadable blocks get the room of a lost copy once its loss is signed off" {
  var volume = lost_beside_another()
  volume.mark_down(city)
  volume.set_rule(second, rule([marae, city], 1))
  _ = volume.settle()
  expect volume.write(100, [8]) fails :no_approved_room(100)

  volume.sign_off(marae, "Shredded")
  expect settled(edit volume) == [(first, :lost, 100), (second, :unreachable, 100)]
  expect volume.locations(first) == [Location { blocks: whole, fresh: [], stale: [office] }]
  expect volume.write(100, [8]) == 1
}
