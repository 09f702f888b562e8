import residency { Location, Options, Volume }
import residency/simulated { SimulatedSites, SimulatedStore }
import residency/sites { SiteId, Sites }
import residency/store { Store }
import ./helpers {
  add, add_written, bytes_in, city, first, marae, office, rule, second, settled, sevens, span,
  three_sites, whole, with_empty_room,
}
import ./stored { written_at }

with Sites = SimulatedSites.new(), Store = SimulatedStore.new()

test "empty room is given up for another range's withdrawal" {
  var volume = with_empty_room(three_sites(step_blocks: each(7, 256)))
  volume.set_rule(second, rule([office], 1))
  expect settled(edit volume) == [(first, :no_room, 100), (first, :unreachable, 100)]
  expect volume.range(second).withdrawal(city) == :complete
  expect volume.locations(second)
    == [Location { blocks: span(100, 200), fresh: [office], stale: [] }]

  volume.mark_up(marae)
  expect bytes_in(edit volume, span(0, 200)).all(byte => byte == 7)
}

test "room that was empty, and has since been written, isn't given up" {
  var volume = with_empty_room(three_sites(step_blocks: each(7, 256)))
  volume.write(0, List.filled(10, u8(8)))
  volume.set_rule(second, rule([office], 1))
  _ = volume.settle()
  expect volume.locations(first)[0]
    == Location { blocks: span(0, 10), fresh: [office], stale: [marae] }
  expect bytes_in(edit volume, span(0, 10)).all(byte => byte == 8)
  expect Sites.count_held(office, 7) == 90 and volume.range(second).withdrawal(city) == :pending(10)
}

test "room that's written after the plan chose to give it up is kept" {
  var volume = with_empty_room(three_sites(step_blocks: 10))
  volume.set_rule(second, rule([office], 1))
  expect volume.step()?.reason == :empty_room
  volume.write(15, List.filled(10, u8(8)))
  _ = volume.settle()
  expect bytes_in(edit volume, span(15, 25)).all(byte => byte == 8)
  expect volume.range(second).withdrawal(city) == :pending(10)
}

test "only as much empty room is given up as a copy needs" {
  var volume = with_empty_room(three_sites())
  _ = add(edit volume, span(200, 230), [office], 1)
  expect volume.plan().moves.map(move => (move.action, move.blocks.size()))
    == [(:erase(office), 30), (:fill(office), 30)]
  expect settled(edit volume) == [(first, :no_room, 30), (first, :unreachable, 100)]
}

test "room is no longer empty after a torn write, but is after one that its site never got" {
  var volume = with_empty_room(three_sites())
  is_torn = each(false, true)
  if is_torn { Sites.interrupt_next(office) } else { Sites.take_down(office) }
  expect volume.write(0, List.filled(10, u8(8))) fails :write_failed(0)
  Sites.bring_up(office)
  volume.mark_up(office)
  volume.set_rule(second, rule([office], 1))
  _ = volume.settle()
  expect volume.range(second).withdrawal(city) == if is_torn { :pending(10) } else { :complete }
}

test "room is no longer empty after a torn copy" {
  var volume = with_empty_room(three_sites(step_blocks: 10))
  volume.mark_up(marae)
  volume.set_rule(first, rule([office], 1))
  Sites.interrupt_next(office)
  _ = volume.settle()
  Sites.bring_up(office)
  volume.mark_up(office)
  volume.mark_down(marae)
  volume.set_rule(second, rule([office], 1))
  _ = volume.settle()
  expect volume.range(second).withdrawal(city) == :pending(10)
}

test "empty room stays empty through a new rule, a lost disk and a torn erase" {
  var volume = with_empty_room(three_sites())
  volume.set_rule(first, rule([office], 1))
  volume.mark_lost(office)
  volume.set_rule(second, rule([office], 1))
  Sites.interrupt_next(office)
  _ = volume.settle()
  Sites.bring_up(office)
  volume.mark_up(office)
  _ = volume.settle()
  expect volume.range(second).withdrawal(city) == :complete
}

test "room is empty if it was taken for a copy whose source turned out to be down" {
  var volume = three_sites()
  _ = add_written(edit volume, span(0, 100), [marae], 1)
  _ = add_written(edit volume, span(100, 200), [city], 1)
  Sites.take_down(marae)
  volume.set_rule(first, rule([office], 1))
  _ = volume.settle()
  volume.set_rule(second, rule([office], 1))
  _ = volume.settle()
  expect volume.range(second).withdrawal(city) == :complete
}

test "room that held a copy isn't given up, though its disk was lost" {
  var volume = three_sites()
  _ = add_written(edit volume, span(0, 100), [office], 1)
  _ = add_written(edit volume, span(100, 200), [city], 1)
  volume.mark_lost(office)
  volume.set_rule(second, rule([office], 1))
  expect volume.plan().moves == []
}

test "lost blocks that are written again take empty room for their second copy" {
  var volume = with_empty_room(three_sites())
  volume.mark_lost(city)
  volume.set_rule(second, rule([office, city], 2))
  expect volume.step() is none
  volume.write(100, List.filled(10, u8(8)))
  _ = volume.settle()
  expect Sites.count_held(office, 8) == 10
}

test "empty room doesn't keep other room from moving out of a copy's way" {
  var volume = three_sites()
  _ = add_written(edit volume, span(0, 100), [marae], 1)
  _ = add_written(edit volume, span(100, 200), [city], 1)
  volume.mark_lost(marae)
  volume.set_rule(first, rule([marae, office], 2))
  _ = volume.settle()

  // The marae's room isn't empty, so it's left where it is if the office's will do.
  approved: List<SiteId> = if each(false, true) { [marae] } else { [marae, office] }
  volume.set_rule(second, rule(approved, 1))
  expect settled(edit volume) == [(first, :no_room, 100), (first, :lost, 100)]
  expect volume.locations(first).map(each => each.stale)
    == [[if approved.has(office) { marae } else { office }]]
}

test "a new range's second copy leaves room for another range's first" {
  var volume = three_sites()
  _ = add_written(edit volume, span(0, 100), [marae], 1)
  volume.set_rule(first, rule([office], 1))
  _ = add(edit volume, span(100, 200), [office, city], 2)
  expect settled(edit volume) == [(second, :no_room, 100)]
  expect volume.range(first).withdrawal(marae) == :complete
  expect [first, second].map(id => volume.locations(id).map(each => each.fresh))
    == [[[office]], [[city]]]
}

// Adds a range of one block that asks for two copies, and counts those that it gets without a step.
fn copies_at_once(edit volume: Volume, block: Size) -> Int {
  id = add(edit volume, span(block, block + 1), [marae, city], 2)
  volume.locations(id)[0].fresh.size
}

test "a new range gets all of its copies at once unless another lacks a first that's up" {
  var volume = three_sites()
  _ = add_written(edit volume, span(0, 10), [marae, office], 2)
  volume.withdraw(first, marae)
  expect copies_at_once(edit volume, 10) == 2
  volume.mark_down(office)
  expect copies_at_once(edit volume, 11) == 1
  volume.mark_up(office)
  expect copies_at_once(edit volume, 12) == 2

  volume.set_rule(first, rule([city], 1))
  expect copies_at_once(edit volume, 13) == 1
  expect settled(edit volume) == [] and copies_at_once(edit volume, 14) == 2
}

test "a range is waiting again if its only approved copy moves to a site that then fails" {
  var volume = three_sites()
  overseas = volume.add_site("overseas", 100)
  _ = add_written(edit volume, span(0, 10), [city, overseas], 2)
  volume.mark_down(overseas)
  volume.set_rule(first, rule([city, office], 1))
  crowding = add(edit volume, span(100, 200), [city], 1)
  _ = volume.settle()
  volume.destroy(crowding)
  _ = volume.settle()
  expect volume.locations(first)[0].fresh == [office, overseas]
  expect copies_at_once(edit volume, 10) == 2

  volume.mark_up(overseas)
  volume.mark_down(office)
  expect copies_at_once(edit volume, 11) == 1
}

test "a range that gives up its empty room is waiting for a first copy again" {
  var volume = with_empty_room(three_sites())
  volume.set_rule(first, rule([office], 1))
  volume.set_rule(second, rule([office], 1))
  _ = volume.settle()
  overseas = volume.add_site("overseas", 100)
  id = add(edit volume, span(200, 201), [city, overseas], 2)
  expect volume.locations(id)[0].fresh.size == 1
}

test "withdrawals that are stuck on each other's room move again once one is lent a third site" {
  var volume = three_sites()
  _ = add_written(edit volume, span(0, 100), [marae], 1)
  _ = add_written(edit volume, span(100, 200), [office], 1)
  volume.set_rule(first, rule([office], 1))
  volume.set_rule(second, rule([marae], 1))
  expect settled(edit volume) == [
    (first, :no_room, 100),
    (first, :unerased(marae), 100),
    (second, :no_room, 100),
    (second, :unerased(office), 100),
  ]

  volume.set_rule(first, rule([office, city], 1))
  expect settled(edit volume) == []
  volume.withdraw(first, city)
  expect settled(edit volume) == [] and volume.site(city).used == 0
  expect bytes_in(edit volume, span(0, 200)).all(byte => byte == 7)
}

test "lending a site also frees a withdrawal that another order of moves would have completed" {
  var volume = Volume.new(Options { block_size: 1, full_percent: 100 })
  for capacity in [1, 1, 2] { _ = volume.add_site("site", capacity) }
  _ = add_written(edit volume, span(0, 1), [office], 1)
  _ = add_written(edit volume, span(1, 2), [city], 1)
  third = add_written(edit volume, span(2, 3), [marae], 1)
  volume.set_rule(first, rule([city], 1))
  volume.set_rule(second, rule([marae, office], 1))
  volume.set_rule(third, rule([office], 1))
  expect settled(edit volume) == [(third, :no_room, 1), (third, :unerased(marae), 1)]

  volume.set_rule(third, rule([office, city], 1))
  expect settled(edit volume) == []
  volume.withdraw(third, city)
  expect settled(edit volume) == [] and bytes_in(edit volume, span(0, 3)) == [7, 7, 7]
}

test "a withdrawal sticks if a new range takes its room first, until it's lent another site" {
  var volume = written_at([marae])
  volume.set_rule(first, rule([office], 1))
  _ = add(edit volume, span(100, 200), [office], 1)
  expect settled(edit volume) == [(first, :no_room, 100), (first, :unerased(marae), 100)]
  expect bytes_in(edit volume, whole) == sevens

  volume.set_rule(first, rule([office, city], 1))
  expect settled(edit volume) == [] and volume.range(first).withdrawal(marae) == :complete
}

test "a withdrawal sticks if a second copy takes its room while its own site is down" {
  var volume = written_at([marae])
  _ = add(edit volume, span(100, 200), [city], 1)
  volume.set_rule(first, rule([office], 1))
  volume.set_rule(second, rule([office, city], 2))
  volume.mark_down(marae)
  _ = volume.settle()
  volume.mark_up(marae)
  expect settled(edit volume) == [(first, :no_room, 100), (first, :unerased(marae), 100)]
  expect volume.locations(second).map(each => each.fresh) == [[office, city]]
  expect bytes_in(edit volume, whole) == sevens
}
