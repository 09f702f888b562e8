// Finds out whether any range is waiting for room for a first approved copy, without going through
// the whole volume.
//
// Only two kinds of block can be: those that have never had room, and those whose data is at a
// withdrawn site. So just the ranges that have some are watched, and a block that's found to have
// approved room isn't looked at again until something could have taken that away.

import ../range { Range, RangeId }
import ./extents { Extent, ExtentTable }
import ./site { Site, index_of }

pub type Watchlist {
  // For each range that may be waiting, how many of its blocks are known not to be.
  unchecked: Map<RangeId, Size> = Map(),
  // The ranges that aren't waiting, but have a pending withdrawal, and so may be if a site fails.
  covered: Set<RangeId> = Set(),
  has_site_failed: Bool = false,
}

pub fn Watchlist.new() -> Watchlist { Watchlist {} }

// The range is new and short of room, has a new rule, or has given up some of its room.
pub fn Watchlist.watch(edit self, id: RangeId) { @unchecked[id] = 0 }

pub fn Watchlist.note_site_failure(edit self) { @has_site_failed = true }

pub fn Watchlist.is_any_waiting(
  edit self,
  sites: [Site],
  ranges: [Range],
  table: ExtentTable,
) -> Bool {
  if replace(edit @has_site_failed, false) {
    for id in @unchecked.keys() + replace(edit @covered, Set()).keys() { @watch(id) }
  }

  while not @unchecked.is_empty() {
    id = @unchecked.key_at(0)
    range = ranges[u32(id)]

    // A range that approves no site has no use for any room.
    if not range.rule.approved.is_empty() {
      if not range.unplaced().is_empty() { return true }
      if range.has_pending_withdrawal() {
        for extent in table.within(range.span.rest_from(range.span.start + @unchecked[id])) {
          if is_waiting(extent, range, sites) {
            @unchecked[id] = extent.span.start - range.span.start
            return true
          }
        }

        @covered.add(id)
      }
    }

    _ = @unchecked.swap_remove(id)
  }

  false
}

// As in a plan, room at a site that's down doesn't count.
fn is_waiting(extent: Extent, range: Range, sites: [Site]) -> Bool {
  extent.replicas.any(replica => replica.state is :withdrawn)
    and not extent.replicas.any(
      replica => range.approves(replica.site) and sites[index_of(replica.site)].is_up
    )
}
