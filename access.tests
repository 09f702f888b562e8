import ./simulated { SimulatedSites }

with Sites = SimulatedSites.new()

test "a write that crosses two ranges sends each part to its own guardians' sites" {
  var volume = volume_with([10, 10, 10])
  _ = volume.add(span(0, 2), [marae, office], 2)
  _ = volume.add(span(2, 4), [city], 1)
  expect volume.write(1, blocks_of([1, 2])) == 1
  expect volume.bytes_in(span(0, 4)) == blocks_of([0, 1, 2, 0])
  expect [marae, office, city].map(site => Sites.count_held(site, 1)) == [2, 2, 0]
  expect [marae, office, city].map(site => Sites.count_held(site, 2)) == [0, 0, 2]
}

test "blocks that have no approved room read as zeros, and a write to them is refused whole" {
  var volume = volume_with([2, 100])
  _ = volume.add(span(0, 3), [marae], 1)
  expect volume.write(1, blocks_of([1, 2])) fails :no_approved_room(2)
  expect Sites.write never called
  expect volume.bytes_in(span(0, 3)) == blocks_of([0, 0, 0])
  expect volume.bytes_in(span(0, 4)) fails :unmapped(3)
}

test "blocks outside every range, and parts of blocks, are refused" {
  var volume = volume_with([10]), half = [u8(1)]
  _ = volume.add(span(1, 3), [marae], 1)
  block = each(Int.min_value(), -1, 0, 3, block_limit, Int.max_value())
  expect volume.write(block, blocks_of([1])) fails :unmapped(block)
  expect volume.write(2, blocks_of([1, 1])) fails :unmapped(3)
  expect volume.write(1, half) fails :partial_block
  expect volume.read(1, edit half) fails :partial_block
  expect volume.write(1, []) == 0
  expect Sites.write never called
}

test "a read goes on to the next copy when a site fails" {
  var volume = volume_with([10, 10])
  _ = volume.add(span(0, 2), [marae, office], 2)
  volume.write(0, blocks_of([1, 2]))
  Sites.take_down(marae)
  expect volume.bytes_in(span(0, 2)) == blocks_of([1, 2])
  expect not volume.site(marae).is_up
  Sites.take_down(office)
  expect volume.bytes_in(span(0, 2)) fails :unreachable(0)
}

test "a site that missed a write isn't read for those blocks, but is for the rest" {
  var volume = volume_with([10, 10])
  id = volume.add(span(0, 2), [marae, office], 2)
  volume.write(0, blocks_of([1, 2]))
  Sites.take_down(marae)
  expect volume.write(1, blocks_of([3])) == 1
  Sites.bring_up(marae)
  volume.mark_up(marae)
  expect volume.bytes_in(span(0, 2)) == blocks_of([1, 3])

  volume.mark_down(office)
  expect volume.bytes_in(span(0, 1)) == blocks_of([1])
  expect volume.bytes_in(span(0, 2)) fails :unreachable(1)

  volume.mark_up(office)
  expect volume.write(1, blocks_of([4])) == 2
  expect volume.locations(id).size == 1
}

test "after a write that no site finished, every read gives the same bytes" {
  var volume = volume_with([10, 10])
  _ = volume.add(span(0, 1), [marae, office], 2)
  volume.write(0, [1, 1])
  Sites.interrupt_next(marae)
  is_office_torn = each(false, true)
  if is_office_torn { Sites.interrupt_next(office) } else { Sites.take_down(office) }
  expect volume.write(0, [2, 2]) fails :write_failed(0)

  for site in [marae, office] {
    Sites.bring_up(site)
    volume.mark_up(site)
  }

  expect volume.bytes_in(span(0, 1)) == if is_office_torn { [2, 1] } else { [1, 1] }
  volume.mark_down(office)
  expect volume.bytes_in(span(0, 1)) fails :unreachable(0)
}

test "lost blocks fail to read, rather than read as zeros, until they're written again" {
  var volume = volume_with([10])
  id = volume.add(span(0, 2), [marae], 1)
  volume.write(0, blocks_of([1, 2]))
  Sites.replace_disk(marae)
  volume.mark_lost(marae)
  expect volume.range(id).history.last() == :lost(marae)
  expect volume.bytes_in(span(0, 2)) fails :lost(0)
  volume.write(0, blocks_of([3]))
  expect volume.bytes_in(span(0, 1)) == blocks_of([3])
  expect volume.bytes_in(span(0, 2)) fails :lost(1)
}

test "from the moment that a site is withdrawn, it's sent nothing, and is read only as a last resort" {
  var volume = volume_with([10, 10])
  id = volume.add(span(0, 2), [marae, office], 2)
  volume.write(0, blocks_of([1, 2]))
  volume.withdraw(id, marae)
  expect volume.write(1, blocks_of([3])) == 1
  expect Sites.count_held(marae, 3) == 0
  expect volume.bytes_in(span(0, 2)) == blocks_of([1, 3])
  expect Sites.read(site: marae) never called

  volume.mark_down(office)
  expect volume.write(0, blocks_of([4])) fails :no_approved_room(0)
  expect volume.bytes_in(span(0, 1)) == blocks_of([1])
  expect volume.bytes_in(span(1, 2)) fails :unreachable(1)
}

test "a destroyed range can't be read, written or brought back" {
  var volume = volume_with([10])
  id = volume.add(span(0, 2), [marae], 1)
  volume.destroy(id)
  expect volume.bytes_in(span(0, 1)) fails :destroyed(id)
  expect volume.write(0, blocks_of([1])) fails :destroyed(id)
  expect volume.set_rule(id, rule([marae], 1)) fails :destroyed(id)
  expect volume.add(span(0, 2), [marae], 1) fails :overlaps(id)
  expect volume.range(id).withdrawal(marae) == :pending(2)
}

test "a write that reaches no site leaves every copy good" {
  var volume = volume_with([10, 10])
  id = volume.add(span(0, 1), [marae, office], 2)
  for site in [marae, office] { Sites.take_down(site) }
  expect volume.write(0, blocks_of([1])) fails :write_failed(0)
  expect volume.locations(id)
    == [Location { blocks: span(0, 1), fresh: [marae, office], stale: [] }]
}

test "a site that's approved again is read before one that's withdrawn" {
  var volume = volume_with([10, 10])
  id = volume.add(span(0, 1), [marae, office], 2)
  volume.set_rule(id, rule([], 2))
  volume.set_rule(id, rule([office], 2))
  expect volume.bytes_in(span(0, 1)) == blocks_of([0])
  expect Sites.read(site: marae) never called
}
