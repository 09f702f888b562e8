import random
import sim
import ./simulated { SimulatedSites }

with Sites = SimulatedSites.new()

fn Volume.planned(edit self) -> List<(Span, Action)> {
  @plan().moves.map(move => (move.blocks, move.action))
}

fn Volume.short(edit self) -> List<(Cause, i128)> {
  @plan().shortfalls.map(each => (each.cause, each.blocks))
}

test "a volume that meets its rules has nothing to do" {
  var volume = volume_with([10, 10])
  _ = volume.add(span(0, 5), [marae, office], 2)
  expect volume.plan() == Plan { moves: [], shortfalls: [] }
}

test "a withdrawn copy is replaced before it's erased" {
  var volume = volume_with([10, 10, 10])
  id = volume.add(span(0, 5), [marae, office, city], 2)
  volume.withdraw(id, marae)
  expect volume.plan().moves == [
    Move { range: id, blocks: span(0, 5), action: :fill(city), reason: :too_few_copies },
    Move { range: id, blocks: span(0, 5), action: :erase(marae), reason: :withdrawn },
  ]
}

test "without approved room, the last copy stays and the shortfall is reported" {
  var volume = volume_with([10, 2, 1000])
  id = volume.add(span(0, 5), [marae], 1)
  volume.set_rule(id, rule([office], 1))
  expect volume.planned() == [(span(0, 2), :fill(office)), (span(0, 2), :erase(marae))]
  expect volume.short() == [(:no_room, 3), (:unerased(marae), 3)]
}

test "a withdrawal doesn't wait for a second copy that can't be made" {
  var volume = volume_with([10, 10])
  id = volume.add(span(0, 5), [marae, office], 2)
  volume.withdraw(id, marae)
  expect volume.planned() == [(span(0, 5), :erase(marae))]
  expect volume.short() == [(:too_few_sites, 5)]
}

test "a site that's down is replaced, but can't be erased" {
  var volume = volume_with([10, 10, 10])
  id = volume.add(span(0, 5), [marae, office, city], 2)
  volume.mark_down(marae)
  volume.withdraw(id, marae)
  expect volume.planned() == [(span(0, 5), :fill(city))]
  expect volume.short() == [(:unerased(marae), 5)]
}

test "a site that comes back is sent only what it missed" {
  var volume = volume_with([10, 10])
  _ = volume.add(span(0, 5), [marae, office], 2)
  volume.mark_down(marae)
  volume.write(2, blocks_of([1]))
  volume.mark_up(marae)
  expect volume.planned() == [(span(2, 3), :fill(marae))]
}

test "scarce room goes to a first copy before another range's second" {
  var volume = volume_with([10, 10, 5])
  first = volume.add(span(0, 5), [marae], 1)
  second = volume.add(span(5, 10), [office], 1)
  volume.set_rule(first, rule([marae, city], 2))
  volume.set_rule(second, rule([city], 1))
  expect volume.planned() == [(span(5, 10), :fill(city)), (span(5, 10), :erase(office))]
  expect volume.plan().shortfalls == [Shortfall { range: first, cause: :no_room, blocks: 5 }]
}

test "blocks that can't be read are reported as unreachable or lost" {
  var volume = volume_with([10])
  _ = volume.add(span(0, 5), [marae], 1)
  volume.mark_down(marae)
  expect volume.short() == [(:too_few_sites, 5), (:unreachable, 5)]
  volume.mark_lost(marae)
  volume.mark_up(marae)
  expect volume.short() == [(:lost, 5)]
}

test "the largest shortfall is reported exactly" {
  var volume = volume_with([])
  _ = volume.add(span(0, block_limit), [], Int.max_value())
  expect volume.short() == [(:too_few_sites, i128(block_limit) * Int.max_value())]
}

// A range of five written blocks, with its only copy at the marae, which has just been withdrawn in
// favor of the office and the city.
fn leaving_the_marae() -> (Volume, RangeId) {
  var volume = volume_with([10, 20, 10, 1000])
  id = volume.add(span(0, 5), [marae], 1)
  volume.write(0, blocks_of([7, 7, 7, 7, 7]))
  volume.set_rule(id, rule([office, city], 1))
  (volume, id)
}

test "a withdrawal is complete only after the step that erases its last block" {
  var (volume, id) = leaving_the_marae()
  var seen = List<(Withdrawal?, Int)>()
  while volume.step() is not none {
    seen.push((volume.range(id).withdrawal(marae), Sites.count_held(marae, 7) / 2))
    expect volume.bytes_in(span(0, 5)) == blocks_of([7, 7, 7, 7, 7])
  }

  expect seen == [
    (:pending(5), 5),
    (:pending(5), 5),
    (:pending(5), 5),
    (:pending(3), 3),
    (:pending(1), 1),
    (:complete, 0),
  ]
  expect volume.range(id).history.last_items(4) == [
    :withdrawn(marae),
    :placed(office, span(0, 5)),
    :erased(marae, span(0, 5)),
    :withdrawal_complete(marae),
  ]

  expect volume.locations(id) == [Location { blocks: span(0, 5), fresh: [office], stale: [] }]
}

test "a change of mind partway through a move stops it, and erases what it had copied" {
  var (volume, id) = leaving_the_marae()
  _ = volume.step()
  volume.withdraw(id, office)
  expect volume.range(id).withdrawal(office) == :pending(2)
  expect volume.settle() == []
  expect Sites.bytes_written(office) == 4 and Sites.count_held(office, 7) == 0
  expect volume.range(id).withdrawal(office) == :complete
  expect Sites.count_held(city, 7) == 10
}

test "a write partway through a move isn't lost" {
  var (volume, _) = leaving_the_marae()
  _ = volume.step()
  volume.write(1, blocks_of([8]))
  expect volume.write(2, blocks_of([9])) fails :no_approved_room(2)
  expect volume.settle() == []
  expect volume.bytes_in(span(0, 5)) == blocks_of([7, 8, 7, 7, 7])
}

test "a torn copy keeps a withdrawal pending until its site comes back and erases it" {
  var (volume, id) = leaving_the_marae()
  Sites.interrupt_next(office)
  expect volume.settle() == []
  volume.withdraw(id, office)
  expect volume.settle() == [Shortfall { range: id, cause: :unerased(office), blocks: 2 }]
  expect Sites.count_held(office, 7) == 2

  Sites.bring_up(office)
  volume.mark_up(office)
  expect volume.settle() == []
  expect Sites.count_held(office, 7) == 0
}

test "the old copy is kept if the new one's site has failed unnoticed" {
  var (volume, id) = leaving_the_marae()
  volume.withdraw(id, city)
  for _ in 0..3 { _ = volume.step() }
  Sites.take_down(office)
  expect volume.step() is none
  expect volume.range(id).withdrawal(marae) == :pending(5)
  expect volume.bytes_in(span(0, 5)) == blocks_of([7, 7, 7, 7, 7])
}

test "destroying a range erases its last copy, and the next range there starts blank" {
  var (volume, id) = leaving_the_marae()
  volume.destroy(id)
  expect volume.settle() == []
  expect volume.range(id).withdrawal(marae) == :complete
  _ = volume.add(span(5, 15), [marae], 1)
  expect volume.bytes_in(span(5, 15)).all(byte => byte == 0)
}

test "a range that had no room gets it once a site is approved" {
  var volume = volume_with([2, 10])
  id = volume.add(span(0, 5), [marae], 1)
  expect volume.settle() == [Shortfall { range: id, cause: :no_room, blocks: 3 }]
  volume.set_rule(id, rule([marae, office], 1))
  expect volume.settle() == []
  volume.write(3, blocks_of([1]))
  expect volume.bytes_in(span(0, 5)) == blocks_of([0, 0, 0, 1, 0])
}

test "two ranges can trade sites with one free block, but never by way of a third site" {
  spare = each(0, 1)
  var volume = volume_with([5, 5 + spare, 1000])
  first = volume.add(span(0, 5), [marae], 1)
  second = volume.add(span(5, 10), [office], 1)
  data = blocks_of([1, 2, 3, 4, 5, 6, 7, 8, 9, 10])
  volume.write(0, data)
  volume.set_rule(first, rule([office], 1))
  volume.set_rule(second, rule([marae], 1))
  expect volume.settle().is_empty() == (spare == 1)
  expect volume.bytes_in(span(0, 10)) == data and Sites.bytes_written(city) == 0
}

test "the table is compact again after writes during an outage" {
  var volume = volume_with([100, 100, 100])
  id = volume.add(span(0, 50), [marae, office, city], 2)
  volume.mark_down(marae)
  for block in 0..50 by 3 { volume.write(block, blocks_of([1])) }
  expect volume.settle() == []
  volume.mark_up(marae)
  expect volume.settle() == []
  expect volume.locations(id)
    == [Location { blocks: span(0, 50), fresh: [office, city], stale: [] }]
}

test "room is made by a chain of moves, each to a site that its own guardians approve" {
  var volume = volume_with([5, 5, 5, 1000])
  first = volume.add(span(0, 5), [marae, office], 1)
  second = volume.add(span(5, 10), [office, city], 1)
  data = blocks_of([1, 2, 3, 4, 5, 6, 7, 8, 9, 10])
  volume.write(0, data)
  strict = volume.add(span(10, 15), [marae], 1)
  expect volume.plan().moves == [
    Move {
      range: second,
      blocks: span(5, 10),
      action: :transfer(office, city),
      reason: :making_room,
    },
    Move {
      range: first,
      blocks: span(0, 5),
      action: :transfer(marae, office),
      reason: :making_room,
    },
    Move { range: strict, blocks: span(10, 15), action: :fill(marae), reason: :too_few_copies },
  ]

  expect volume.settle() == []
  expect volume.bytes_in(span(0, 15)) == data + blocks_of([0, 0, 0, 0, 0])
  expect volume.range(first).history.last_items(3)
    == [:placed(marae, span(0, 5)), :placed(office, span(0, 5)), :erased(marae, span(0, 5))]
}

test "no range gives up a copy to make room for another" {
  var volume = volume_with([5, 5])
  _ = volume.add(span(0, 5), [marae, office], 2)
  _ = volume.add(span(5, 10), [marae], 1)
  expect volume.planned() == [] and volume.short() == [(:no_room, 5)]
}

test "a site that fills sheds only data that may go elsewhere, and only as much as it has to" {
  var volume = volume_with([20, 10, 1000], full_percent: 80)
  flexible = volume.add(span(0, 6), [marae, office], 1)
  _ = volume.add(span(6, 20), [marae], 1)
  expect volume.plan().moves == [
    Move {
      range: flexible,
      blocks: span(0, 4),
      action: :transfer(marae, office),
      reason: :site_full,
    },
  ]

  expect volume.settle() == [] and volume.usage() == [16, 4, 0]
}

test "a full site doesn't pass its trouble on to another" {
  var volume = volume_with([10, 10], full_percent: 50)
  _ = volume.add(span(0, 14), [marae, office], 1)
  expect volume.usage() == [9, 5] and volume.planned() == []
}

test "each new copy lets one withdrawn copy go" {
  var volume = volume_with([5, 5, 5, 5])
  id = volume.add(span(0, 5), [marae, office], 2)
  volume.set_rule(id, rule([city, overseas], 2))
  expect volume.plan().moves.map(move => move.action)
    == [:fill(city), :erase(marae), :fill(overseas), :erase(office)]
}

test "a block that's lost or unreachable is counted once, however many copies it should have" {
  var volume = volume_with([10, 10, 10])
  _ = volume.add(span(0, 5), [marae, office, city], 3)
  for site in [marae, office, city] { volume.mark_down(site) }
  expect volume.short() == [(:too_few_sites, 15), (:unreachable, 5)]

  for site in [marae, office, city] {
    volume.mark_lost(site)
    volume.mark_up(site)
  }

  expect volume.short() == [(:lost, 5)]
}

test "a transfer takes only as much new room as it frees in that step, even with nothing to copy" {
  var volume = volume_with([5, 5])
  id = volume.add(span(0, 5), [marae, office], 1)
  if each(false, true) { volume.mark_lost(marae) }
  _ = volume.add(span(5, 10), [marae], 1)
  expect volume.step() == Move {
    range: id,
    blocks: span(0, 2),
    action: :transfer(marae, office),
    reason: :making_room,
  }

  expect volume.usage() == [3, 2]
}

test "a range doesn't take the only room that another could use, when that one would make way" {
  var volume = volume_with([5, 5, 5])
  flexible = volume.add(span(0, 5), [marae], 1)
  strict = volume.add(span(5, 10), [city], 1)
  volume.set_rule(flexible, rule([office, city], 1))
  volume.set_rule(strict, rule([office], 1))
  expect volume.settle() == [] and volume.usage() == [0, 5, 5]
}

test "two ranges trade sites before a third takes the room that they need for it" {
  var volume = volume_with([5, 7, 2])
  third = volume.add(span(10, 12), if each(false, true) { [city] } else { [] }, 1)
  first = volume.add(span(0, 5), [marae], 1)
  second = volume.add(span(5, 10), [office], 1)
  data = blocks_of([1, 2, 3, 4, 5, 6, 7, 8, 9, 10])
  volume.write(0, data)
  volume.set_rule(third, rule([office], 1))
  volume.set_rule(first, rule([office], 1))
  volume.set_rule(second, rule([marae], 1))
  expect volume.settle() == [] and volume.usage() == [5, 7, 0]
  expect volume.bytes_in(span(0, 10)) == data
}

test "a surplus copy is kept if the other one's site has failed unnoticed" {
  var volume = volume_with([10, 10])
  id = volume.add(span(0, 2), [marae, office], 2)
  volume.write(0, blocks_of([1, 2]))
  volume.set_rule(id, rule([marae, office], 1))
  expect volume.plan().moves
    == [Move { range: id, blocks: span(0, 2), action: :erase(office), reason: :surplus }]

  Sites.take_down(marae)
  expect volume.settle() == []
  expect volume.bytes_in(span(0, 2)) == blocks_of([1, 2])
}

test "a write that brings a copy up to date saves the plan from copying it" {
  var volume = volume_with([10, 10])
  id = volume.add(span(0, 2), [marae, office], 2)
  volume.mark_lost(marae)
  expect volume.plan().moves
    == [Move { range: id, blocks: span(0, 2), action: :fill(marae), reason: :out_of_date }]

  volume.write(0, blocks_of([1, 2]))
  expect volume.settle() == [] and Sites.bytes_written(marae) == 4
}

test "the fullest withdrawn site is erased first" {
  var volume = volume_with([20, 5, 5, 5])
  id = volume.add(span(0, 5), [marae, office], 2)
  volume.set_rule(id, rule([city, overseas], 2))
  expect volume.plan().moves.map(move => move.action)
    == [:fill(city), :erase(office), :fill(overseas), :erase(marae)]
}

test "a repair goes on to another site once the first is full" {
  var volume = volume_with([10, 10], full_percent: 50)
  id = volume.add(span(0, 8), [], 1)
  volume.set_rule(id, rule([marae, office], 1))
  expect volume.planned() == [(span(0, 5), :fill(marae)), (span(5, 8), :fill(office))]
}

test "two ranges trade sites in large moves when one site is a block short of full" {
  var volume = volume_with([10_000, 10_000], full_percent: 90)
  first = volume.add(span(0, 9000), [marae], 1)
  second = volume.add(span(9000, 17_999), [office], 1)
  volume.set_rule(first, rule([office], 1))
  volume.set_rule(second, rule([marae], 1))

  // Each site has 1000 blocks free, so nine rounds of two fills and two erases are enough.
  plan = volume.plan()
  expect plan.shortfalls == [] and plan.moves.size <= 2 * 9 * 4
}

test "a step doesn't plan the whole of a long trade before it moves anything" {
  var volume = volume_with([10_000, 10_001])
  first = volume.add(span(0, 10_000), [marae], 1)
  second = volume.add(span(10_000, 20_000), [office], 1)
  volume.set_rule(first, rule([office], 1))
  volume.set_rule(second, rule([marae], 1))
  expect sim.bytes_allocated(() => _ = volume.step()) <= 100_000
  expect volume.settle() == [] and volume.usage() == [10_000, 10_000]
}

test "the moves that a step plans are the start of the whole plan" (seed: u64) {
  var rng = random.new(seed), volume = volume_with(List.filled_by(4, _ => 40 + rng.below(3)), 90)
  sites = [marae, office, city, overseas]
  for at in 0..4 {
    _ = volume.add(span(at * 40, at * 40 + 20), [sites[at], sites[(at + 1) % 4]], 2)
  }

  for at in 0..4 {
    volume.set_rule(RangeId(u32(at)), rule(rng.sample(sites, 1 + rng.below(3)), 1 + rng.below(2)))
  }

  var first = planner.first_moves(volume.sites, volume.ranges, volume.table, volume.set_aside).0
  whole = volume.plan().moves
  expect first.is_empty() == whole.is_empty()
  if first.pop() is some(last) {
    // The whole plan may carry the last of them on for more blocks.
    next = whole[first.size]
    expect last == Move { ..next, blocks: next.blocks.first(last.blocks.size()) }
    expect first == whole[..first.size]
  }
}

test "blocks that were lost and are written again get their turn at scarce room" {
  var volume = volume_with([2, 4, 4, 4])
  restored = volume.add(span(0, 2), [marae], 1)
  other = volume.add(span(2, 6), [office, overseas], 2)
  volume.mark_lost(marae)
  volume.set_rule(restored, rule([marae, city], 2))
  volume.set_rule(other, rule([office, overseas, city], 3))
  _ = volume.step()

  // The city's last two blocks are for these blocks' second copy, and not for others' third.
  volume.write(0, blocks_of([1, 2]))
  expect volume.settle() == [Shortfall { range: other, cause: :no_room, blocks: 2 }]
}

test "writing lost blocks again costs no new plan if they get all the copies that they can" {
  var volume = volume_with([2, 4, 4])
  _ = volume.add(span(0, 2), [marae], each(1, 2))
  other = volume.add(span(2, 6), [office], 1)
  volume.mark_lost(marae)
  volume.set_rule(other, rule([city], 1))
  _ = volume.step()
  volume.write(0, blocks_of([1, 2]))
  expect volume.schedule.next_task() is :make(_)
}

test "a history doesn't say that a block was copied before it was erased, when it was after" {
  var volume = volume_with([6, 6, 6])
  id = volume.add(span(0, 6), [marae, office], 2)
  volume.set_rule(id, rule([office, city], 3))
  _ = volume.step()

  // The marae misses this write, so its copy of those blocks goes before the city has one.
  volume.write(2, blocks_of([1, 2]))
  _ = volume.plan()
  expect volume.step()?.action == :erase(marae) and volume.step()?.action == :fill(city)
  expect volume.range(id).history.last_items(3)
    == [:placed(city, span(0, 2)), :erased(marae, span(2, 4)), :placed(city, span(2, 4))]
}

// The office can't read anything past its first block.
type BadOffice {}

BadOffice is Sites {
  fn read(self, site: SiteId, offset: Size, edit bytes: [u8]) -> Outcome {
    if site == office and offset + bytes.size > 2 { :interrupted } else { :done }
  }

  fn write(self, _site: SiteId, _offset: Size, _bytes: [u8]) -> Outcome { :done }
  fn erase(self, _site: SiteId, _offset: Size, _size: Size) -> Outcome { :done }
}

test "the old copy is kept if only some of the other one can be read" with Sites = BadOffice {} {
  var volume = volume_with([5, 5])
  id = volume.add(span(0, 2), [marae, office], 2)
  volume.withdraw(id, marae)
  _ = volume.settle()
  expect volume.range(id).withdrawal(marae) == :pending(2)
  expect volume.bytes_in(span(0, 2)) succeeds
}

// The marae has lost a disk on which blocks 0..2 and 4..9 were once used, and 2..4 still are.
fn with_suspect_room() -> Volume {
  var volume = volume_with([12, 10])
  first = volume.add(span(0, 2), [marae], 1)
  _ = volume.add(span(2, 4), [marae], 1)
  last = volume.add(span(4, 9), [marae], 1)
  for id in [first, last] { volume.destroy(id) }
  _ = volume.settle()
  volume.mark_lost(marae)
  volume
}

test "steps scrub just the free room that a lost disk has ever used, once for each loss" {
  var volume = with_suspect_room()
  for _ in 0..2 {
    var scrubbed = List<Span>()
    while volume.step() is some(move) {
      expect move.range is none and move.action == :scrub(marae) and move.reason == :disk_lost
      scrubbed.push(move.blocks)
    }

    expect scrubbed == [span(0, 2), span(4, 6), span(6, 8), span(8, 9)]
    expect volume.usage() == [2, 0]
    volume.mark_lost(marae)
  }
}

test "a new range gets a lost disk's unused room at once, and the rest as it's scrubbed" {
  var volume = with_suspect_room()
  _ = volume.add(span(10, 16), [marae], 1)
  expect volume.usage() == [5, 0]
  expect volume.write(13, blocks_of([1])) fails :no_approved_room(13)
  expect volume.planned() == [
    (span(0, 2), :scrub(marae)),
    (span(4, 5), :scrub(marae)),
    (span(13, 16), :fill(marae)),
    (span(5, 9), :scrub(marae)),
  ]
}

test "a scrub that's interrupted is done again when the site is back" {
  var volume = with_suspect_room()
  Sites.interrupt_next(marae)
  expect volume.step() is none and not volume.site(marae).is_up
  Sites.bring_up(marae)
  volume.mark_up(marae)
  expect volume.step()?.blocks == span(0, 2)
}
