// Finds out whether any range is waiting for room for a first approved copy, without going through
// the whole volume.
//
// Only two kinds of block can be: those that have never had room, and those whose data is at a
// withdrawn site. So just the ranges that have some are watched, and a block that's found to have
// approved room isn't looked at again until something could have taken that away.

import ../range { Range, RangeId }
import ../sites { SiteId }
import ./extents { ExtentTable }
import ./site { Site, index_of }

pub type Watchlist {
  // For each range that may be waiting, how many of its blocks are known not to be.
  unchecked: Map<RangeId, Size> = Map(),
  // By site, the ranges with blocks that were found not to be waiting because of their room there.
  relying: Map<SiteId, Set<RangeId>> = Map(),
}

pub fn Watchlist.new() -> Watchlist { Watchlist {} }

// Call this when a range is added without room, has a new rule, or gets lost copies back.
pub fn Watchlist.watch(edit self, id: RangeId) { @unchecked[id] = 0 }

pub fn Watchlist.note_failure(edit self, site: SiteId) {
  ranges = @relying.swap_remove(site) else return
  for id in ranges { @watch(id) }
}

pub fn Watchlist.note_erasure(edit self, id: RangeId, site: SiteId) {
  edit ranges = @relying.get(site) else return
  if ranges.swap_remove(id) { @watch(id) }
}

pub fn Watchlist.is_any_waiting(
  edit self,
  sites: [Site],
  ranges: [Range],
  table: ExtentTable,
) -> Bool {
  while not @unchecked.is_empty() {
    id = @unchecked.key_at(0)
    if @is_waiting(id, ranges[u32(id)], sites, table) { return true }
    @unchecked.swap_remove(id)
  }

  false
}

fn Watchlist.is_waiting(
  edit self,
  id: RangeId,
  range: Range,
  sites: [Site],
  table: ExtentTable,
) -> Bool {
  // A range that approves no site has no use for any room.
  if range.rule.approved.is_empty() { return false }
  if not range.unplaced().is_empty() { return true }
  if not range.has_pending_withdrawal() { return false }

  for extent in table.within(range.span.rest_from(range.span.start + @unchecked[id])) {
    if not extent.replicas.any(replica => replica.state is :withdrawn) { continue }

    // As in a plan, room at a site that's down doesn't count.
    holder = extent.replicas.first_where(
      each => range.approves(each.site) and sites[index_of(each.site)].is_up
    ) else {
      @unchecked[id] = extent.span.start - range.span.start
      return true
    }

    @relying.get_or_insert(holder.site, Set()).add(id)
  }

  false
}
