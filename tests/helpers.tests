// Three small sites, for tests that use a volume as a program would. A block is one byte.

import residency { Cause, Keeper, NoStore, Options, RangeId, Rule, Span, Volume }
import residency/sites { SiteId, Sites }

pub const marae = SiteId(0)
pub const office = SiteId(1)
pub const city = SiteId(2)

// The first two ranges that are added.
pub const first = RangeId(0)
pub const second = RangeId(1)

// As many blocks as fill a site, and what `add_written` puts in them.
pub const whole = span(0, 100)
pub const sevens = List.filled(100, u8(7))

pub fn three_sites(step_blocks: Size = 256) -> Volume { three_sites_kept_by<NoStore>(step_blocks) }

pub fn three_sites_kept_by<K: Keeper>(step_blocks: Size) -> Volume<K> {
  var volume = Volume<K>.new(Options { block_size: 1, step_blocks, full_percent: 100 })
  for name in ["marae", "office", "city"] { _ = volume.add_site(name, 100) }
  volume
}

pub fn span(start: Size, end: Size) -> Span { Span { start, end } }

pub fn rule(approved: [SiteId], copies: Int) -> Rule { Rule { approved: copy approved, copies } }

pub fn add<K: Keeper>(
  edit volume: Volume<K>,
  blocks: Span,
  approved: [SiteId],
  copies: Int,
) -> RangeId {
  volume.add_range("collection", "guardians", blocks, rule(approved, copies))
}

// Adds a range, and fills it with sevens.
pub fn add_written<K: Keeper>(
  edit volume: Volume<K>,
  blocks: Span,
  approved: [SiteId],
  copies: Int,
) -> RangeId {
  id = add(edit volume, blocks, approved, copies)
  volume.write(blocks.start, List.filled(blocks.size(), u8(7)))
  id
}

pub fn bytes_in<K: Keeper>(edit volume: Volume<K>, blocks: Span) -> List<u8> {
  var bytes = List.filled(blocks.size(), u8(255))
  volume.read(blocks.start, edit bytes)
  bytes
}

pub fn settled<K: Keeper>(edit volume: Volume<K>) -> List<(RangeId, Cause, i128)> {
  volume.settle().map(each => (each.range, each.cause, each.blocks))
}

pub fn site_calls() -> Int {
  Sites.read.calls.size + Sites.write.calls.size + Sites.erase.calls.size
}

// Adds two ranges. The first one's only copy is at the marae, which is down, so it has been given
// all of the office's room. The second is at the city.
pub fn with_empty_room<K: Keeper>(take volume: Volume<K>) -> Volume<K> {
  _ = add_written(edit volume, whole, [marae], 1)
  volume.set_rule(first, rule([marae, office], 1))
  _ = add_written(edit volume, span(100, 200), [city], 1)
  volume.mark_down(marae)
  expect settled(edit volume) == [(first, :unreachable, 100)] and volume.site(office).used == 100
  volume
}
