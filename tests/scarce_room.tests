import residency { Location, RangeId, Volume }
import residency/simulated { SimulatedSites }
import residency/sites { Sites }
import ./helpers { add_written, bytes_in, city, marae, office, rule, settled, span, three_sites }

with Sites = SimulatedSites.new()

// The first range's only copy is at the marae, which is down, so it has been given all of the
// office's room. The second is at the city.
fn with_empty_room(step_blocks: Size) -> (Volume, RangeId, RangeId) {
  var volume = three_sites(step_blocks)
  first = add_written(edit volume, span(0, 100), [marae], 1)
  volume.set_rule(first, rule([marae, office], 1))
  second = add_written(edit volume, span(100, 200), [city], 1)
  volume.mark_down(marae)
  expect settled(edit volume) == [(first, :unreachable, 100)] and volume.site(office).used == 100
  (volume, first, second)
}

test "empty room is given up for another range's withdrawal" {
  var (volume, first, second) = with_empty_room(each(7, 256))
  volume.set_rule(second, rule([office], 1))
  expect settled(edit volume) == [(first, :no_room, 100), (first, :unreachable, 100)]
  expect volume.range(second).withdrawal(city) == :complete
  expect volume.locations(second)
    == [Location { blocks: span(100, 200), fresh: [office], stale: [] }]

  volume.mark_up(marae)
  expect bytes_in(edit volume, span(0, 200)).all(byte => byte == 7)
}

test "room that has been written since isn't given up" {
  var (volume, first, second) = with_empty_room(each(7, 256))
  volume.write(0, List.filled(10, u8(8)))
  volume.set_rule(second, rule([office], 1))
  _ = volume.settle()
  expect volume.locations(first)[0]
    == Location { blocks: span(0, 10), fresh: [office], stale: [marae] }
  expect bytes_in(edit volume, span(0, 10)).all(byte => byte == 8)
  expect Sites.count_held(office, 7) == 90 and volume.range(second).withdrawal(city) == :pending(10)
}
