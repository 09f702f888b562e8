// The copies that would be up to date, if their site's latest loss hadn't been marked.
//
// The extent table has them as stale. They aren't a state of their own there, since that would keep
// extents apart which are otherwise joined, and so change what's planned for blocks that can be
// read.

import ../sites { SiteId }
import ./extents { ExtentTable, Extents, Replica, State }
import ./span { Span, block_limit }

// Only the sites of its replicas mean anything.
pub type SetAside { copies: ExtentTable }

pub const all_blocks = Span { start: 0, end: block_limit }

pub spec fn SetAside.has(self, block: Int, site: SiteId) -> Bool {
  @copies.replica_at(block, site) is not none
}

pub fn SetAside.new() -> SetAside { SetAside { copies: ExtentTable.new() } }

// Counts the extents that it takes. With no copies, that's 0.
pub fn SetAside.size(self) -> Int { @copies.size() - 1 }

// Cuts the blocks into runs that are set aside at the same sites, or at none.
pub fn SetAside.extents(self, blocks: Span) -> Extents { @copies.within(blocks) }

pub fn SetAside.within(self, blocks: Span) -> List<(Span, SiteId)> {
  var found = List<(Span, SiteId)>()
  for extent in @copies.within(blocks) {
    for replica in extent.replicas { found.push((extent.span, replica.site)) }
  }

  found
}

pub fn SetAside.has_any(self, blocks: Span, site: SiteId) -> Bool {
  @copies.within(blocks).any(extent => extent.replica_at(site) is not none)
}

// After a write that's torn or stopped, the copies that it reached may differ from each other, and
// from the rest. This lists those that may differ from the up-to-date one at `kept`. If there's no
// such copy, it spares those that weren't reached, or else the first.
pub fn SetAside.spoiled(
  self,
  blocks: Span,
  kept: SiteId?,
  was_reached: fn(SiteId) -> Bool,
) -> List<(Span, SiteId)> {
  var spoiled = List<(Span, SiteId)>()
  for extent in @copies.within(blocks) {
    best =
      kept else extent.replicas.min_by(replica => was_reached(replica.site))?.site else continue
    for replica in extent.replicas {
      if replica.site != best and (was_reached(best) or was_reached(replica.site)) {
        spoiled.push((extent.span, replica.site))
      }
    }
  }

  spoiled
}

// It mustn't have any of these yet.
pub fn SetAside.add(edit self, blocks: Span, site: SiteId) {
  @copies.add(blocks, Replica { shift: 0, site, state: :stale })
}

spec fn SetAside.has_added_fresh(
  self,
  earlier: SetAside,
  table: ExtentTable,
  blocks: Span,
  site: SiteId,
) -> Bool {
  every block in 0..block_limit {
    every other: SiteId {
      @has(block, other)
        == (earlier.has(block, other)
          or (other == site and blocks.has(block) and table.is_fresh_at(block, site)))
    }
  }
}

// Adds whichever of these blocks the table has up to date at the site.
pub fn SetAside.add_fresh(edit self, table: ExtentTable, blocks: Span, site: SiteId) {
  claim @has_added_fresh(old self, table, blocks, site)

  var rest = blocks
  while not rest.is_empty() {
    invariant blocks.start <= rest.start and rest.end == blocks.end
    invariant @has_added_fresh(old self, table, blocks.first(rest.start - blocks.start), site)

    extent = table.first_in(rest)
    if extent.is_fresh_at(site) { @add(extent.span, site) }
    rest = rest.rest_from(extent.span.end)
  }
}

pub fn SetAside.remove(edit self, blocks: Span, site: SiteId) {
  claim every block in 0..block_limit {
    every other: SiteId {
      @has(block, other)
        == ((old self).has(block, other) and not (other == site and blocks.has(block)))
    }
  }

  @copies.remove(blocks, site)
}

// Removes every site's copy of these blocks.
pub fn SetAside.clear(edit self, blocks: Span) {
  claim every block in 0..block_limit {
    every site: SiteId {
      @has(block, site) == ((old self).has(block, site) and not blocks.has(block))
    }
  }

  @copies.clear(blocks)
}

// `table` is `earlier`, except that the site's set-aside copies of these blocks have this state.
spec fn SetAside.is_brought_back(
  self,
  table: ExtentTable,
  earlier: ExtentTable,
  blocks: Span,
  site: SiteId,
  state: State,
) -> Bool {
  every block in 0..block_limit {
    every other: SiteId {
      was = earlier.replica_at(block, other)
      table.replica_at(block, other)
        == if other == site and blocks.has(block) and @has(block, site) and was is some(replica) {
          Replica { ..replica, state }
        } else {
          was
        }
    }
  }
}

// Gives this state to the site's copies of these blocks, if they're set aside.
pub fn SetAside.bring_back(
  self,
  edit table: ExtentTable,
  blocks: Span,
  site: SiteId,
  state: State,
) {
  claim @is_brought_back(table, old table, blocks, site, state)

  var rest = blocks
  while not rest.is_empty() {
    invariant blocks.start <= rest.start and rest.end == blocks.end
    invariant @is_brought_back(
      table,
      old table,
      blocks.first(rest.start - blocks.start),
      site,
      state,
    )

    extent = @copies.first_in(rest)
    if extent.replica_at(site) is not none { table.set_state(extent.span, site, state) }
    rest = rest.rest_from(extent.span.end)
  }
}
