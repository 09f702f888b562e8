// Three small sites, for tests that use a volume as a program would. A block is one byte.

import residency { Cause, Keeper, Options, RangeId, Rule, Span, Volume }
import residency/sites { SiteId }

pub const marae = SiteId(0)
pub const office = SiteId(1)
pub const city = SiteId(2)

pub fn three_sites(step_blocks: Size = 256) -> Volume {
  var volume = Volume.new(Options { block_size: 1, step_blocks, full_percent: 100 })
  for name in ["marae", "office", "city"] { _ = volume.add_site(name, 100) }
  volume
}

pub fn span(start: Size, end: Size) -> Span { Span { start, end } }

pub fn rule(approved: [SiteId], copies: Int) -> Rule { Rule { approved: copy approved, copies } }

pub fn add<K: Keeper>(
  edit volume: Volume<K>,
  blocks: Span,
  approved: [SiteId],
  copies: Int,
) -> RangeId {
  volume.add_range("collection", "guardians", blocks, rule(approved, copies))
}

// Adds a range, and fills it with sevens.
pub fn add_written<K: Keeper>(
  edit volume: Volume<K>,
  blocks: Span,
  approved: [SiteId],
  copies: Int,
) -> RangeId {
  id = add(edit volume, blocks, approved, copies)
  volume.write(blocks.start, List.filled(blocks.size(), u8(7)))
  id
}

pub fn bytes_in<K: Keeper>(edit volume: Volume<K>, blocks: Span) -> List<u8> {
  var bytes = List.filled(blocks.size(), u8(255))
  volume.read(blocks.start, edit bytes)
  bytes
}

pub fn settled<K: Keeper>(edit volume: Volume<K>) -> List<(RangeId, Cause, i128)> {
  volume.settle().map(each => (each.range, each.cause, each.blocks))
}
