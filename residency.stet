// A block volume that keeps each range of its data at the sites that the range's guardians approve.
//
// This file has the volume's state, and the claims that every call keeps. The calls are in its
// parts.

pub module

part access, allocation, losses, moving, problems, range_calls, restart, site_calls, snapshot

import bytes as encoding
import sorted { SortedMap }
import ./core/delivery { Delivery, Miss }
import ./core/extents { Extent, ExtentTable, Replica, State }
import ./core/journal as journals { Journal }
import ./core/keeper as keepers
import ./core/placement
import ./core/plan as plans
import ./core/planner
import ./core/record {
  Change, Entry, SavedExtent, SavedLoss, SavedRange, SavedSite, Snapshot, no_longer_set_aside,
}
import ./core/schedule { Schedule }
import ./core/set_aside { SetAside, all_blocks }
import ./core/site { Site, index_of }
import ./core/space { Space }
import ./core/span as spans { block_limit }
import ./core/watchlist { Watchlist }
import ./range as ranges { is_held, lacks_sign_off, placements, unsigned_losses }
import ./sites { Outcome, SiteId, Sites }
import ./store { Store }

// There's one way each to write to a site, to read from one, to erase a copy and to erase free
// room, and one way for the table or a range to forget a copy. So the claims on those functions
// cover every call of a volume. Opening only replays what those functions have put on record.
claim never uses Sites.write except [Volume.store]
claim never uses Sites.read except [Volume.fetch]
claim never uses Volume.wipe except [Volume.erase]
claim never uses Sites.erase except [Volume.wipe, Volume.scrub]
claim never uses Space.trust except [Volume.scrub, replay]
claim never uses Volume.release except [Volume.wipe, replay]
claim never uses ExtentTable.remove except [Volume.release, restore, SetAside.remove]
claim never uses ExtentTable.clear except [SetAside.clear]
claim never uses Range.record_erasure except [Volume.release, restore]
claim never uses replay except [Volume.open]
claim never uses restore except [Volume.open]

pub type Span = spans.Span
pub type Range = ranges.Range
pub type RangeId = ranges.RangeId
pub type Rule = ranges.Rule
pub type Copies = ranges.Copies
pub type Event = ranges.Event
pub type Withdrawal = ranges.Withdrawal
pub type Plan = plans.Plan
pub type Move = plans.Move
pub type Action = plans.Action
pub type Reason = plans.Reason
pub type Shortfall = plans.Shortfall
pub type Cause = plans.Cause

pub type Positive = Size where it >= 1
pub type Percent = Int where 0 <= it <= 100

pub data Options {
  // In bytes.
  block_size: Positive = 4096,
  // The most blocks that one step copies or erases.
  step_blocks: Positive = 256,
  // A site counts as full once this much of it is used, and sheds any more if it can.
  full_percent: Percent = 90,
}

// It's unique because two copies of a volume would each give away the same room at the sites.
// A plain `Volume` is forgotten when the program stops, and a `StoredVolume` isn't.
pub unique type Volume<K: Keeper = NoStore> {
  keeper: K,
  pub readonly options: Options,
  sites: List<Site> = [],
  ranges: List<Range> = [],
  ranges_by_start: SortedMap<Size, RangeId> = SortedMap.new(),
  table: ExtentTable = ExtentTable.new(),
  // For each site whose latest loss can still be taken back, the ranges that have that loss.
  latest_losses: Map<SiteId, Set<RangeId>> = Map(),
  set_aside: SetAside = SetAside.new(),
  schedule: Schedule = Schedule.new(),
  watchlist: Watchlist = Watchlist.new(),
}
  // No block is in two ranges.
  claim every j in 0..@ranges.size {
    every i in 0..j { not @ranges[i].span.overlaps(@ranges[j].span) }
  }
  // The index has just the ranges.
  claim @ranges_by_start.is_valid()
  claim every at, range in @ranges {
    not range.span.is_empty()
      and @ranges_by_start.get(range.span.start) is some(id)
      and u32(id) == at
  }
  claim every entry in @ranges_by_start.entries() {
    u32(entry.value) < @ranges.size and @ranges[u32(entry.value)].span.start == entry.key
  }
  // The table has a block at a site just when the history of the block's range says so.
  claim every range in @ranges { agrees(@table, range) }
  claim every block in 0..block_limit {
    every site: SiteId {
      @table.replica_at(block, site) is none or any range in @ranges { range.span.has(block) }
    }
  }
  // A copy is set aside only while it's out of date, and its loss can still be taken back.
  claim every block in 0..block_limit {
    every site: SiteId {
      not @set_aside.has(block, site)
        or (@table.replica_at(block, site)?.state == :stale and @latest_losses.has(site))
    }
  }
  // A destroyed range approves no site, so nothing of it is ever written again.
  claim every range in @ranges { not range.is_destroyed or range.rule.approved.is_empty() }
  // Every approved site is one of the volume's.
  claim every range in @ranges {
    every site in range.rule.approved { u32(site) < @sites.size }
  }
  // No call makes a history forget a site that was given a block.
  claim every method except [range_at] { @keeps_histories(old self) }
  // Only `sign_off` and `take_back_loss` let a range stop waiting for a lost disk.
  claim every method except [sign_off, take_back_loss, range_at] { @keeps_losses(old self) }
  // A rule changes only when a call asks for that.
  claim every method except [add_range, add_unplaced_range, set_rule, withdraw, destroy, range_at] {
    @ranges.size == old @ranges.size and @keeps_rules(old self, changed: none)
  }
  // A copy becomes up to date only by a write, by a move's `fill`, as a new range's blank room, or
  // when its loss is taken back.
  claim every method except [
    add_range,
    reserve,
    occupy,
    set_state,
    write,
    write_first,
    trust_only_written,
    fill,
    carry_out,
    step,
    settle,
    take_back_loss,
    range_at,
  ] { @revives_nothing(old self) }
  // Only `mark_lost` sets a copy aside, so one that has been given up on stays so.
  claim every method except [mark_lost, range_at] {
    every block in 0..block_limit {
      every site: SiteId {
        not @set_aside.has(block, site) or (old @set_aside).has(block, site)
      }
    }
  }
  // No call succeeds until all the changes that it noted are on record.
  claim every pub method {
    if succeeds and (old @keeper).is_saved() { @keeper.is_saved() }
  }
  // Once the store has failed, so does every call but those that only look, and no site is called.
  claim every pub method except [plan, range, site, locations, extent_count] {
    if not (old @keeper).is_working() {
      fails
        and identical(self, old self)
        and Sites.read never called
        and Sites.write never called
        and Sites.erase never called
    }
  }

spec fn agrees(table: ExtentTable, range: Range) -> Bool {
  every site: SiteId {
    every block in range.span.start..range.span.end {
      is_held(range.history, site, block) == (table.replica_at(block, site) is not none)
    }
  }
}

// Nothing has changed, except that the store may have failed.
spec fn Volume.is_unchanged_from(self, earlier: Volume<K>) -> Bool {
  identical(self, Volume { ..earlier, keeper: @keeper })
    and (not @keeper.is_working() or identical(@keeper, earlier.keeper))
}

spec fn Volume.keeps_histories(self, earlier: Volume<K>) -> Bool {
  @ranges.size >= earlier.ranges.size and every at, was in earlier.ranges {
    every site: SiteId {
      every block in 0..block_limit {
        placements(@ranges[at].history, site, block) >= placements(was.history, site, block)
      }
    }
  }
}

spec fn Volume.keeps_losses(self, earlier: Volume<K>) -> Bool {
  @ranges.size >= earlier.ranges.size and every at, was in earlier.ranges {
    every site: SiteId {
      unsigned_losses(@ranges[at].history, site) >= unsigned_losses(was.history, site)
    }
  }
}

spec fn Volume.revives_nothing(self, earlier: Volume<K>) -> Bool {
  every block in 0..block_limit {
    every site: SiteId {
      not @table.is_fresh_at(block, site) or earlier.table.is_fresh_at(block, site)
    }
  }
}

// Each range that `earlier` had, other than `changed`, is still there with the same rule.
spec fn Volume.keeps_rules(self, earlier: Volume<K>, changed: RangeId?) -> Bool {
  @ranges.size >= earlier.ranges.size and every at, was in earlier.ranges {
    (changed is some(id) and at == u32(id))
      or (@ranges[at].rule == was.rule and @ranges[at].is_destroyed == was.is_destroyed)
  }
}

pub fn Volume.new(options: Options = Options {}) -> Volume<K> fails K.Failure {
  Volume { keeper: K.start(options), options }
}

// Counts the entries in the extent table, including those for gaps between ranges.
pub fn Volume.extent_count(self) -> Int { @table.size() }

// Unless this file has a method that edits a volume, check takes the spec functions of the
// `every method` claims to be unused, though they're proved of the methods in every part.
fn Volume.is_any_range_waiting(edit self) -> Bool {
  @watchlist.is_any_waiting(@sites, @ranges, @table)
}
