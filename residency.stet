// A block volume that keeps each range of its data at the sites that the range's guardians approve.

pub module

part access, losses, moving, restart, snapshot

import bytes as encoding
import sorted { SortedMap }
import ./core/delivery { Delivery, Miss }
import ./core/extents { Extent, ExtentTable, Replica, State }
import ./core/journal as journals { Journal }
import ./core/keeper as keepers
import ./core/placement
import ./core/plan as plans
import ./core/planner
import ./core/record {
  Change, Entry, SavedExtent, SavedLoss, SavedRange, SavedSite, Snapshot, no_longer_set_aside,
}
import ./core/schedule { Schedule }
import ./core/set_aside { SetAside, all_blocks }
import ./core/site { Site, index_of }
import ./core/space { Space }
import ./core/span as spans { block_limit }
import ./core/watchlist { Watchlist }
import ./range as ranges { is_held, lacks_sign_off, placements, unsigned_losses }
import ./sites { Outcome, SiteId, Sites }
import ./store { Store }

// There's one way each to write to a site, to read from one, to erase a copy and to erase free
// room, and one way for the table or a range to forget a copy. So the claims on those functions
// cover every call of a volume. Opening only replays what those functions have put on record.
claim never uses Sites.write except [Volume.store]
claim never uses Sites.read except [Volume.fetch]
claim never uses Volume.wipe except [Volume.erase]
claim never uses Sites.erase except [Volume.wipe, Volume.scrub]
claim never uses Space.trust except [Volume.scrub, replay]
claim never uses Volume.release except [Volume.wipe, replay]
claim never uses ExtentTable.remove except [Volume.release, restore, SetAside.remove]
claim never uses ExtentTable.clear except [SetAside.clear]
claim never uses Range.record_erasure except [Volume.release, restore]
claim never uses replay except [Volume.open]
claim never uses restore except [Volume.open]

pub type Span = spans.Span
pub type Range = ranges.Range
pub type RangeId = ranges.RangeId
pub type Rule = ranges.Rule
pub type Copies = ranges.Copies
pub type Event = ranges.Event
pub type Withdrawal = ranges.Withdrawal
pub type Plan = plans.Plan
pub type Move = plans.Move
pub type Action = plans.Action
pub type Reason = plans.Reason
pub type Shortfall = plans.Shortfall
pub type Cause = plans.Cause

pub type Positive = Size where it >= 1
pub type Percent = Int where 0 <= it <= 100

pub data Options {
  // In bytes.
  block_size: Positive = 4096,
  // The most blocks that one step copies or erases.
  step_blocks: Positive = 256,
  // A site counts as full once this much of it is used, and sheds any more if it can.
  full_percent: Percent = 90,
}

pub type Problem =
  | unknown_site(SiteId)
  | unknown_range(RangeId)
  | site_too_large
  | empty_range
  | overlaps(RangeId)
  | destroyed(RangeId)
  | partial_block
  | empty_note
  | no_loss_to_take_back(SiteId)
  | store_failed
  | empty_store
  | store_in_use
  | bad_record
  // Each of the rest names the first block that it's about.
  | unmapped(Int)
  | unreachable(Size)
  | lost(Size)
  | no_approved_room(Size)
  | write_failed(Size)

Problem is Shown {
  fn text(self) -> Text {
    match self {
      :unknown_site(site) => "the volume has no site {u32(site)}"
      :unknown_range(range) => "the volume has no range {u32(range)}"
      :site_too_large => "a site can hold at most 2^56 bytes"
      :empty_range => "a range needs at least one block"
      :overlaps(range) => "those blocks overlap range {u32(range)}"
      :destroyed(range) => "range {u32(range)} has been destroyed"
      :partial_block => "the data isn't a whole number of blocks"
      :empty_note => "a note of who vouches for this is needed"
      :no_loss_to_take_back(site) => "site {u32(site)} has no loss that can be taken back"
      :store_failed => "the store has failed, and has to be opened again"
      :empty_store => "the store holds no volume"
      :store_in_use => "the store isn't empty"
      :bad_record => "the store's record is damaged, or isn't a volume's"
      :unmapped(block) => "block {block} isn't in any range"
      :unreachable(block) => "every up-to-date copy of block {block} is at a site that's down"
      :lost(block) => "every up-to-date copy of block {block} has been lost"
      :no_approved_room(block) => "block {block} has no room at an approved site that's up"
      :write_failed(block) => "no approved site took block {block}"
    }
  }
}

// It's unique because two copies of a volume would each give away the same room at the sites.
// A plain `Volume` is forgotten when the program stops, and a `StoredVolume` isn't.
pub unique type Volume<K: Keeper = NoStore> {
  keeper: K,
  pub readonly options: Options,
  sites: List<Site> = [],
  ranges: List<Range> = [],
  ranges_by_start: SortedMap<Size, RangeId> = SortedMap.new(),
  table: ExtentTable = ExtentTable.new(),
  // For each site whose latest loss can still be taken back, the ranges that have that loss.
  latest_losses: Map<SiteId, Set<RangeId>> = Map(),
  set_aside: SetAside = SetAside.new(),
  schedule: Schedule = Schedule.new(),
  watchlist: Watchlist = Watchlist.new(),
}
  // No block is in two ranges.
  claim every j in 0..@ranges.size {
    every i in 0..j { not @ranges[i].span.overlaps(@ranges[j].span) }
  }
  // The index has just the ranges.
  claim @ranges_by_start.is_valid()
  claim every at, range in @ranges {
    not range.span.is_empty()
      and @ranges_by_start.get(range.span.start) is some(id)
      and u32(id) == at
  }
  claim every entry in @ranges_by_start.entries() {
    u32(entry.value) < @ranges.size and @ranges[u32(entry.value)].span.start == entry.key
  }
  // The table has a block at a site just when the history of the block's range says so.
  claim every range in @ranges { agrees(@table, range) }
  claim every block in 0..block_limit {
    every site: SiteId {
      @table.replica_at(block, site) is none or any range in @ranges { range.span.has(block) }
    }
  }
  // A copy is set aside only while it's out of date, and its loss can still be taken back.
  claim every block in 0..block_limit {
    every site: SiteId {
      not @set_aside.has(block, site)
        or (@table.replica_at(block, site)?.state == :stale and @latest_losses.has(site))
    }
  }
  // A destroyed range approves no site, so nothing of it is ever written again.
  claim every range in @ranges { not range.is_destroyed or range.rule.approved.is_empty() }
  // Every approved site is one of the volume's.
  claim every range in @ranges {
    every site in range.rule.approved { u32(site) < @sites.size }
  }
  // No call makes a history forget a site that was given a block.
  claim every method except [range_at] { @keeps_histories(old self) }
  // Only `sign_off` and `take_back_loss` let a range stop waiting for a lost disk.
  claim every method except [sign_off, take_back_loss, range_at] { @keeps_losses(old self) }
  // A rule changes only when a call asks for that.
  claim every method except [add_range, add_unplaced_range, set_rule, withdraw, destroy, range_at] {
    @ranges.size == old @ranges.size and @keeps_rules(old self, changed: none)
  }
  // A copy becomes up to date only by a write, by a move's `fill`, as a new range's blank room, or
  // when its loss is taken back.
  claim every method except [
    add_range,
    reserve,
    occupy,
    set_state,
    write,
    write_first,
    fill,
    carry_out,
    step,
    settle,
    take_back_loss,
    range_at,
  ] { @revives_nothing(old self) }
  // Only `mark_lost` sets a copy aside, so one that has been given up on stays so.
  claim every method except [mark_lost, range_at] {
    every block in 0..block_limit {
      every site: SiteId {
        not @set_aside.has(block, site) or (old @set_aside).has(block, site)
      }
    }
  }
  // No call succeeds until all the changes that it noted are on record.
  claim every pub method {
    if succeeds and (old @keeper).is_saved() { @keeper.is_saved() }
  }
  // Once the store has failed, so does every call but those that only look, and no site is called.
  claim every pub method except [plan, range, site, locations, extent_count] {
    if not (old @keeper).is_working() {
      fails
        and identical(self, old self)
        and Sites.read never called
        and Sites.write never called
        and Sites.erase never called
    }
  }

spec fn agrees(table: ExtentTable, range: Range) -> Bool {
  every site: SiteId {
    every block in range.span.start..range.span.end {
      is_held(range.history, site, block) == (table.replica_at(block, site) is not none)
    }
  }
}

// Nothing has changed, except that the store may have failed.
spec fn Volume.is_unchanged_from(self, earlier: Volume<K>) -> Bool {
  identical(self, Volume { ..earlier, keeper: @keeper })
    and (not @keeper.is_working() or identical(@keeper, earlier.keeper))
}

spec fn Volume.keeps_histories(self, earlier: Volume<K>) -> Bool {
  @ranges.size >= earlier.ranges.size and every at, was in earlier.ranges {
    every site: SiteId {
      every block in 0..block_limit {
        placements(@ranges[at].history, site, block) >= placements(was.history, site, block)
      }
    }
  }
}

spec fn Volume.keeps_losses(self, earlier: Volume<K>) -> Bool {
  @ranges.size >= earlier.ranges.size and every at, was in earlier.ranges {
    every site: SiteId {
      unsigned_losses(@ranges[at].history, site) >= unsigned_losses(was.history, site)
    }
  }
}

spec fn Volume.revives_nothing(self, earlier: Volume<K>) -> Bool {
  every block in 0..block_limit {
    every site: SiteId {
      not @table.is_fresh_at(block, site) or earlier.table.is_fresh_at(block, site)
    }
  }
}

// Each range that `earlier` had, other than `changed`, is still there with the same rule.
spec fn Volume.keeps_rules(self, earlier: Volume<K>, changed: RangeId?) -> Bool {
  @ranges.size >= earlier.ranges.size and every at, was in earlier.ranges {
    (changed is some(id) and at == u32(id))
      or (@ranges[at].rule == was.rule and @ranges[at].is_destroyed == was.is_destroyed)
  }
}

pub fn Volume.new(options: Options = Options {}) -> Volume<K> fails K.Failure {
  Volume { keeper: K.start(options), options }
}

// Adds a blank site with room for `capacity` blocks. It gets no data until a rule approves it.
pub fn Volume.add_site(edit self, name: Str, capacity: Size) -> SiteId fails Problem | K.Failure {
  @keeper.check()
  if capacity > block_limit / @options.block_size { fail :site_too_large }

  @commit_ahead(:site_added(name, capacity))
  spare = capacity - capacity * @options.full_percent / 100
  @sites.push(Site { name, space: Space.new(capacity), spare })
  SiteId(u32(@sites.size - 1))
}

// The capacity and the amount used are in blocks.
pub data SiteStatus { name: Text, capacity: Size, used: Size, is_up: Bool }

pub fn Volume.site(self, id: SiteId) -> SiteStatus fails Problem {
  @check_site(id)
  site = @sites[index_of(id)]
  capacity = site.space.capacity
  SiteStatus { name: site.name, capacity, used: capacity - site.space.free(), is_up: site.is_up }
}

// Stops using a site until `mark_up`. A site that fails a call is marked down without being asked.
pub fn Volume.mark_down(edit self, id: SiteId) fails Problem | K.Failure {
  @keeper.check()
  @check_site(id)
  @set_up(id, false)
  @commit()
}

// Starts using a site again, which must still have its data. If it doesn't, call `mark_lost` first.
pub fn Volume.mark_up(edit self, id: SiteId) fails Problem | K.Failure {
  @keeper.check()
  @check_site(id)
  @set_up(id, true)
  @commit()
}

// Puts `span` in the care of its guardians, and gives its copies the blank room that's free at the
// sites they approve. Its blocks read as zeros until they're written. If another range is waiting
// for room for a first approved copy, this one gets only its own first, and steps make the rest.
pub fn Volume.add_range(edit self, name: Str, guardians: Str, span: Span, rule: Rule) -> RangeId
    fails Problem | K.Failure {
  claim if succeeds {
    u32(result) == old @ranges.size
      and @ranges.size == old @ranges.size + 1
      and @ranges[u32(result)].span == span
      and @ranges[u32(result)].rule.is_same_as(rule)
  }

  claim @keeps_rules(old self, changed: none)
  claim if fails and @keeper.is_working() { identical(self, old self) }

  @keeper.check()
  id = @add_unplaced_range(name, guardians, span, rule)
  copies = if @is_any_range_waiting() { 1 } else { rule.copies }
  for chosen in placement.place(@sites, span, @range_at(id).rule.approved, copies) {
    var rest = chosen.blocks
    while not rest.is_empty() {
      // Blank room is already a good copy of a range that's new.
      placed = @reserve(id, chosen.site, rest, rest.size(), :current)
      rest = rest.rest_from(placed.end)
    }
  }

  if not @range_at(id).unplaced().is_empty() { @watchlist.watch(id) }
  @commit()
  id
}

fn Volume.add_unplaced_range(
  edit self,
  name: Str,
  guardians: Str,
  span: Span,
  rule: Rule,
) -> RangeId fails Problem {
  if span.is_empty() { fail :empty_range }
  for site in rule.approved { @check_site(site) }
  if @range_overlapping(span) is some(other) { fail :overlaps(other) }

  @schedule.discard()
  id = RangeId(u32(@ranges.size))
  @ranges.push(Range.new(name, guardians, span, rule))
  _ = @ranges_by_start.put(span.start, id)
  @keeper.note(:range_added(name, guardians, span, rule))
  id
}

// Replaces a range's rule. It binds every write from now on, whether or not there's room to meet
// it.
pub fn Volume.set_rule(edit self, id: RangeId, rule: Rule) fails Problem | K.Failure {
  claim if succeeds { @ranges[u32(id)].rule.is_same_as(rule) }
  claim @keeps_rules(old self, changed: id)
  claim if fails { @is_unchanged_from(old self) }

  // It makes no old copy count as up to date, and no good one count as old.
  claim every block in 0..block_limit {
    every site: SiteId {
      @table.is_fresh_at(block, site) == (old @table).is_fresh_at(block, site)
    }
  }

  // A lack of room is never a reason to refuse.
  claim succeeds
    == (u32(id) < old @ranges.size
      and not (old @ranges)[u32(id)].is_destroyed
      and every site in rule.approved { u32(site) < old @sites.size }
      and @keeper.is_working())

  @keeper.check()
  if @range(id).is_destroyed { fail :destroyed(id) }
  for site in rule.approved { @check_site(site) }

  @commit_ahead(:rule_set(id, rule))
  @schedule.discard()
  @watchlist.watch(id)
  @range_at(id).set_rule(rule)
  @table.set_states(@range_at(id).span, replica => {
    if not replica.is_fresh() { return replica.state }
    if rule.approved.has(replica.site) { :current } else { :withdrawn }
  })
}

// Takes one site off a range's list, if it's on it. `Range.withdrawal` says when that's complete.
pub fn Volume.withdraw(edit self, id: RangeId, site: SiteId) fails Problem | K.Failure {
  claim if succeeds { not @ranges[u32(id)].rule.approved.has(site) }
  claim if succeeds {
    was = (old @ranges)[u32(id)].rule
    now = @ranges[u32(id)].rule
    now.copies == was.copies and every other: SiteId {
      other == site or now.approved.has(other) == was.approved.has(other)
    }
  }

  claim @keeps_rules(old self, changed: id)
  claim if fails { @is_unchanged_from(old self) }
  claim succeeds
    == (u32(id) < old @ranges.size and u32(site) < old @sites.size and @keeper.is_working())

  @keeper.check()
  @check_site(site)
  rule = @range(id).rule
  if rule.approved.has(site) {
    @set_rule(id, Rule { ..rule, approved: rule.approved.filter(other => other != site) })
  }
}

// Withdraws a range from every site, and lets even its last copy be erased. This can't be undone.
// The range keeps its history, and its blocks, so that an old address can't reach others' data.
pub fn Volume.destroy(edit self, id: RangeId) fails Problem | K.Failure {
  claim if succeeds {
    @ranges[u32(id)].is_destroyed and @ranges[u32(id)].rule.approved.is_empty()
  }

  claim @keeps_rules(old self, changed: id)
  claim succeeds == (u32(id) < old @ranges.size and @keeper.is_working())

  @keeper.check()
  if @range(id).is_destroyed { return }

  @commit_ahead(:destroyed(id))
  @schedule.discard()
  @range_at(id).destroy()
  @set_aside.clear(@range_at(id).span)
  @table.set_states(@range_at(id).span, _ => :stale)
}

// Gives a range's name, guardians, rule, withdrawals and history.
pub fn Volume.range(self, id: RangeId) -> read Range fails Problem {
  @check_range(id)
  @range_at(id)
}

// Blocks that lie side by side at each of their sites. The `fresh` sites have the latest data. The
// `stale` ones have room for the blocks, and may hold older data, but aren't read.
pub data Location { blocks: Span, fresh: List<SiteId>, stale: List<SiteId> }

// Says where each part of a range is held now.
pub fn Volume.locations(self, id: RangeId) -> List<Location> fails Problem {
  @table.within(@range(id).span).map(extent => Location {
    blocks: extent.span,
    fresh: extent.replicas.filter(replica => replica.is_fresh()).map(replica => replica.site),
    stale: extent.replicas.filter(replica => not replica.is_fresh()).map(replica => replica.site),
  })
}

// Counts the entries in the extent table, including those for gaps between ranges.
pub fn Volume.extent_count(self) -> Int { @table.size() }

fn Volume.is_up(self, site: SiteId) -> Bool { @sites[index_of(site)].is_up }

fn Volume.set_up(edit self, site: SiteId, is_up: Bool) {
  if @is_up(site) == is_up { return }
  @sites[index_of(site)].is_up = is_up
  @keeper.note(:site_marked(site, is_up))
  @schedule.discard()
  if not is_up { @watchlist.note_failure(site) }
}

fn Volume.set_state(edit self, blocks: Span, site: SiteId, state: State) {
  // On record, this change also means that the copy isn't set aside.
  proved require every block in blocks.start..blocks.end { not @set_aside.has(block, site) }

  @table.set_state(blocks, site, state)
  @keeper.note(:state_set(blocks, site, state))
}

fn Volume.is_any_range_waiting(edit self) -> Bool {
  @watchlist.is_any_waiting(@sites, @ranges, @table)
}

// Gives a site the first of `blocks`, up to `limit` of them, and returns those that it got. The
// site has to have some blank room, and none of the blocks yet.
fn Volume.reserve(
  edit self,
  id: RangeId,
  site: SiteId,
  blocks: Span,
  limit: Size,
  state: State,
) -> Span {
  require u32(id) < @ranges.size, @ranges[u32(id)].span.covers(blocks)
  claim result.start == blocks.start and result.size() <= limit
  claim every block in result.start..result.end {
    @table.replica_at(block, site) == @table.replica_at(result.start, site)
  }

  claim every block in 0..block_limit {
    every other: SiteId {
      other == site or @table.replica_at(block, other) == (old @table).replica_at(block, other)
    }
  }

  continuing = @continuation(site, blocks.start)
  space = @sites[index_of(site)].space
  run = space.best_run(blocks.size(), continuing) else panic("a site is only chosen if it has room")
  placed = blocks.first(min(limit, run.size()))
  @occupy(id, placed, Replica { shift: run.start - placed.start, site, state })
  placed
}

// The replica's room has to be the start of a blank run.
fn Volume.occupy(edit self, id: RangeId, blocks: Span, replica: Replica) {
  require u32(id) < @ranges.size, @ranges[u32(id)].span.covers(blocks)

  room = replica.room_for(blocks) else panic("a blank run is within its site")
  @sites[index_of(replica.site)].space.allocate(room)
  @table.add(blocks, replica)

  // allow(slow-guard): the loop is only over one range's approved sites.
  @ranges[u32(id)].record_placement(replica.site, blocks)
  @keeper.note(:placed(id, blocks, replica))
}

// Returns where `block` would have to go at a site to lie right after the block before it.
fn Volume.continuation(self, site: SiteId, block: Size) -> Size? {
  if block == 0 { return none }
  before = @table.first_in(Span { start: block - 1, end: block })
  block + (try before.replica_at(site)).shift
}

// Returns the last range that has any of these blocks.
fn Volume.range_overlapping(self, blocks: Span) -> RangeId? {
  claim if result is some(id) {
    u32(id) < @ranges.size and @ranges[u32(id)].span.overlaps(blocks)
  } else {
    every range in @ranges { not range.span.overlaps(blocks) }
  }

  id = (try @ranges_by_start.iter().less_than(blocks.end).descending().first()).value
  if @range_at(id).span.end > blocks.start { id } else { none }
}

fn Volume.range_at(self, id: RangeId) -> edit Range { @ranges[u32(id)] }

fn Volume.check_range(self, id: RangeId) fails Problem {
  if u32(id) >= @ranges.size { fail :unknown_range(id) }
}

fn Volume.check_site(self, id: SiteId) fails Problem {
  if index_of(id) >= @sites.size { fail :unknown_site(id) }
}
