const marae = SiteId(0)
const office = SiteId(1)
const city = SiteId(2)
const overseas = SiteId(3)

// The sites are the constants above, in order. A block is two bytes, and a step is two blocks.
fn volume_with(capacities: [Size], full_percent: Percent = 100) -> Volume {
  var volume = Volume.new(Options { block_size: 2, step_blocks: 2, full_percent })
  for at, capacity in capacities { _ = volume.add_site("site {at}", capacity) }
  volume
}

fn span(start: Size, end: Size) -> Span { Span { start, end } }

fn rule(approved: [SiteId], copies: Copies) -> Rule { Rule { approved: copy approved, copies } }

fn Volume.add(edit self, blocks: Span, approved: [SiteId], copies: Copies) -> RangeId {
  @add_range("collection", "guardians", blocks, rule(approved, copies))
}

fn Volume.usage(self) -> List<Int> { @sites.map(site => site.space.capacity - site.space.free()) }

// Returns blocks that are each filled with one of these values.
fn blocks_of(values: [u8]) -> List<u8> { values.flat_map(value => [value, value]) }

fn Volume.bytes_in(edit self, blocks: Span) -> List<u8> {
  var bytes = List.filled(blocks.size() * 2, u8(255))
  @read(blocks.start, edit bytes)
  bytes
}

test "a range goes to the emptiest approved sites, and not to an emptier one that isn't approved" {
  var volume = volume_with([20, 10, 30, 1000])
  id = volume.add(span(5, 15), [marae, office, city], 2)
  expect volume.locations(id) == [Location { blocks: span(5, 15), fresh: [marae, city], stale: [] }]
  expect volume.site(city) == SiteStatus { name: "site 2", capacity: 30, used: 10, is_up: true }
  expect volume.range(id).history == [
    :copies_set(2),
    :approved(marae),
    :approved(office),
    :approved(city),
    :placed(city, span(5, 15)),
    :placed(marae, span(5, 15)),
  ]
}

test "a range that's larger than any site is spread over several" {
  var volume = volume_with([10, 10, 10])
  id = volume.add(span(0, 15), [marae, office, city], 2)
  expect volume.locations(id).map(location => location.fresh)
    == [[marae, office], [marae, city], [office, city]]
}

test "a site's spare room is used last" {
  var volume = volume_with([10, 10], full_percent: 50)
  _ = volume.add(span(0, 8), [marae, office], 1)
  expect volume.usage() == [5, 3]
  _ = volume.add(span(8, 20), [marae, office], 1)
  expect volume.usage() == [10, 10]
}

test "naming a site twice doesn't put two copies there" {
  var volume = volume_with([100])
  _ = volume.add(span(0, 10), [marae, marae], 2)
  expect volume.usage() == [10]
}

test "the largest range is one extent" {
  var volume = Volume.new(Options { block_size: 1 })
  site = volume.add_site("vast", block_limit)
  _ = volume.add(span(0, block_limit), [site], Int.max_value())
  expect volume.extent_count() == 1
}

test "bad sites and ranges are refused, and change nothing" {
  var volume = volume_with([100])
  first = volume.add(span(10, 20), [marae], 1)
  expect volume.add(
    each(span(0, 11), span(19, 30), span(12, 13), span(0, 30)),
    [marae],
    1,
  ) fails :overlaps(first)
  expect volume.add(span(5, 5), [marae], 1) fails :empty_range
  expect volume.add(span(0, 5), [marae, office], 1) fails :unknown_site(office)
  expect volume.add_site("vast", block_limit) fails :site_too_large
  expect volume.locations(RangeId(1)) fails :unknown_range(RangeId(1))
  expect volume.usage() == [10]
  expect volume.add(span(0, 10), [marae], 1) succeeds
  expect volume.add(span(20, 30), [marae], 1) succeeds
}

test "a withdrawal is pending while the site holds blocks, and complete at once if it has none" {
  var volume = volume_with([20, 10, 10])
  id = volume.add(span(0, 5), [marae, office], 1)
  expect volume.range(id).withdrawal(each(marae, city)) is none

  volume.set_rule(id, rule([city], 2))
  expect volume.range(id).withdrawal(marae) == :pending(5)
  expect volume.range(id).withdrawal(office) == :complete
  expect volume.range(id).history.last_items(5) == [
    :approved(city),
    :withdrawn(marae),
    :withdrawn(office),
    :withdrawal_complete(office),
    :copies_set(2),
  ]

  volume.set_rule(id, rule([marae], 2))
  expect volume.range(id).withdrawal(marae) is none
}

test "a rule that names an unknown site is refused whole" {
  var volume = volume_with([10])
  id = volume.add(span(0, 5), [marae], 1)
  expect volume.set_rule(id, rule([office], 1)) fails :unknown_site(office)
  expect volume.withdraw(id, office) fails :unknown_site(office)
  expect volume.range(id).rule == rule([marae], 1)
}

test "destroying a range withdraws every site, and its history says so once" {
  var volume = volume_with([20, 10])
  id = volume.add(span(0, 5), [marae, office], 1)
  earlier = volume.range(id).history
  for _ in 0..2 {
    volume.destroy(id)
    expect volume.range(id).is_destroyed and volume.range(id).rule == rule([], 1)
    expect volume.range(id).history
      == earlier + [:destroyed, :withdrawn(marae), :withdrawn(office), :withdrawal_complete(office)]
  }
}

test "each call refuses a site or a range that the volume doesn't have" {
  var volume = volume_with([10])
  expect volume.site(office) fails :unknown_site(office)
  expect volume.mark_down(office) fails :unknown_site(office)
  expect volume.mark_up(office) fails :unknown_site(office)
  expect volume.mark_lost(office) fails :unknown_site(office)
  expect volume.sign_off(office, "Shredded") fails :unknown_site(office)

  id = RangeId(0)
  expect volume.set_rule(id, rule([marae], 1)) fails :unknown_range(id)
  expect volume.withdraw(id, marae) fails :unknown_range(id)
  expect volume.destroy(id) fails :unknown_range(id)
}

test "a site is full at 90% by default" {
  var volume = Volume.new()
  for _ in 0..2 { _ = volume.add_site("site", 100) }
  _ = volume.add(span(0, 95), [marae, office], 1)
  expect volume.usage() == [90, 5]
}

test "a range that follows another at a site joins its extent, though a smaller gap would fit it" {
  var volume = volume_with([20])
  volume.sites[0].space.allocate(span(0, 2))
  _ = volume.add(span(0, 3), [marae], 1)
  volume.sites[0].space.release(span(0, 2))
  _ = volume.add(span(3, 5), [marae], 1)
  expect volume.table.first_in(span(0, 5)).span == span(0, 5)
}
