import ./simulated { SimulatedSites }

with Sites = SimulatedSites.new()

fn Volume.planned(edit self) -> List<(Span, Action)> {
  @plan().moves.map(move => (move.blocks, move.action))
}

fn Volume.short(edit self) -> List<(Cause, i128)> {
  @plan().shortfalls.map(each => (each.cause, each.blocks))
}

test "a volume that meets its rules has nothing to do" {
  var volume = volume_with([10, 10])
  _ = volume.add(span(0, 5), [marae, office], 2)
  expect volume.plan() == Plan { moves: [], shortfalls: [] }
}

test "a withdrawn copy is replaced before it's erased" {
  var volume = volume_with([10, 10, 10])
  id = volume.add(span(0, 5), [marae, office, city], 2)
  volume.withdraw(id, marae)
  expect volume.plan().moves == [
    Move { range: id, blocks: span(0, 5), action: :fill(city), reason: :too_few_copies },
    Move { range: id, blocks: span(0, 5), action: :erase(marae), reason: :withdrawn },
  ]
}

test "without approved room, the last copy stays and the shortfall is reported" {
  var volume = volume_with([10, 2, 1000])
  id = volume.add(span(0, 5), [marae], 1)
  volume.set_rule(id, rule([office], 1))
  expect volume.planned() == [(span(0, 2), :fill(office)), (span(0, 2), :erase(marae))]
  expect volume.short() == [(:no_room, 3), (:unerased(marae), 3)]
}

test "a withdrawal doesn't wait for a second copy that can't be made" {
  var volume = volume_with([10, 10])
  id = volume.add(span(0, 5), [marae, office], 2)
  volume.withdraw(id, marae)
  expect volume.planned() == [(span(0, 5), :erase(marae))]
  expect volume.short() == [(:too_few_sites, 5)]
}

test "a site that's down is replaced, but can't be erased" {
  var volume = volume_with([10, 10, 10])
  id = volume.add(span(0, 5), [marae, office, city], 2)
  volume.mark_down(marae)
  volume.withdraw(id, marae)
  expect volume.planned() == [(span(0, 5), :fill(city))]
  expect volume.short() == [(:unerased(marae), 5)]
}

test "a site that comes back is sent only what it missed" {
  var volume = volume_with([10, 10])
  _ = volume.add(span(0, 5), [marae, office], 2)
  volume.mark_down(marae)
  volume.write(2, blocks_of([1]))
  volume.mark_up(marae)
  expect volume.planned() == [(span(2, 3), :fill(marae))]
}

test "scarce room goes to a first copy before another range's second" {
  var volume = volume_with([10, 10, 5])
  first = volume.add(span(0, 5), [marae], 1)
  second = volume.add(span(5, 10), [office], 1)
  volume.set_rule(first, rule([marae, city], 2))
  volume.set_rule(second, rule([city], 1))
  expect volume.planned() == [(span(5, 10), :fill(city)), (span(5, 10), :erase(office))]
  expect volume.plan().shortfalls == [Shortfall { range: first, cause: :no_room, blocks: 5 }]
}

test "blocks that can't be read are reported as unreachable or lost" {
  var volume = volume_with([10])
  _ = volume.add(span(0, 5), [marae], 1)
  volume.mark_down(marae)
  expect volume.short() == [(:too_few_sites, 5), (:unreachable, 5)]
  volume.mark_lost(marae)
  volume.mark_up(marae)
  expect volume.short() == [(:lost, 5)]
}

test "the largest shortfall is reported exactly" {
  var volume = volume_with([])
  _ = volume.add(span(0, block_limit), [], Int.max_value())
  expect volume.short() == [(:too_few_sites, i128(block_limit) * Int.max_value())]
}
