// Judges who has what room, and what shortfalls are reported, once a random run's steps are done.

import residency { Cause, Keeper, Location, Shortfall }
import residency/sites { SiteId, Sites }
import residency/store { Store }
import ../stoppable { Program, StoppableStore }
import ./disks { Watcher, block_size, restored }
import ./model { World, blocks_in, id_of, most_copies }

with Store, Program = StoppableStore {}, Sites = Watcher {}

// How things stood before steps were taken.
pub type Outset {
  // A site may fail in those steps, so less can be asked of them.
  pub will_fail: Bool,
  standings: List<Standing>,
  displaced: Int,
  unreplaced: Unerased,
}

pub fn Outset.of<K: Keeper>(world: World<K>) -> Outset {
  Outset {
    will_fail: world.will_fail(),
    standings: world.standings(),
    displaced: world.displaced,
    unreplaced: world.unreplaced(),
  }
}

// Steps have reached the end, and left these shortfalls.
pub fn check_room<K: Keeper>(world: World<K>, outset: Outset, shortfalls: [Shortfall]) {
  missing =
    shortfalls.filter(each => each.cause is :no_room | :too_few_sites).sum(each => each.blocks)
  var demands = Demands()
  for each in world.standings() {
    demands.increment((each.range, world.collections[each.range].copies, each.pinned))
  }

  expect missing == world.fewest_missing(demands, unerased_in(shortfalls))
  world.check_fair(if outset.will_fail { world.standings() } else { outset.standings }, shortfalls)
  if world.displaced > outset.displaced and not outset.will_fail {
    world.check_room_was_needed(outset.standings, outset.unreplaced)
  }

  world.check_balanced()
  world.check_free_room_is_blank()
  for range in 0..world.collections.size {
    world.check_settled(range, shortfalls.filter(each => each.range == id_of(range)))
  }
}

// The newest range was added just before the outset. As many first copies have been made as if it
// had got only one.
pub fn check_first_copies_came_first<K: Keeper>(
  world: World<K>,
  outset: Outset,
  shortfalls: [Shortfall],
) {
  var before = copy outset.standings
  for edit was in before {
    if was.range == world.collections.size - 1 { was.copies = min(was.copies, 1) }
  }

  world.check_turn(Turn { is_readable: true, copies: 1 }, before, world.standings(), shortfalls)
}

// So many of a range's blocks that each want so many copies, and have to keep those at these sites.
type Demands = Map<(Int, Int, List<SiteId>), Int>

// By site, how many blocks are taken up by withdrawn copies, and so can't meet any demand.
type Unerased = Map<SiteId, i128>

fn unerased_in(shortfalls: [Shortfall]) -> Unerased {
  var unerased = Unerased()
  for each in shortfalls {
    if each.cause is :unerased(site) { unerased.get_or_insert(site, 0) += each.blocks }
  }

  unerased
}

// Rule 5. Take any group of sites. The copies that can't go outside it, less its room, have to be
// missing. By the max-flow min-cut theorem, the worst group gives the fewest that can be missing.
fn World.fewest_missing(self, demands: Demands, unerased: Unerased) -> i128 {
  up = @sites.filter(site => @is_up(site))
  var worst: i128 = 0
  for bits in 0..1 << @sites.size {
    group = up.filter(site => (bits >> Int(u32(site))) % 2 == 1)
    var missing: i128 = 0
    for (range, copies, pinned), blocks in demands {
      outside = Sites.approved[range].count(site => up.has(site) and not group.has(site))
      missing += blocks * max(copies - outside, pinned.count(site => group.has(site)))
    }

    for site in group {
      missing -= @volume.site(site).capacity
      missing += unerased.get(site) else 0
    }

    worst = max(worst, missing)
  }

  worst
}

// How well one block is held. `copies` counts any room, but none beyond its rule's number. `kept`
// leaves out the room that has to be given up if a copy needs it. If the block can't be read,
// `pinned` has the sites where taking a loss back might restore it.
data Standing { range: Int, copies: Int, kept: Int, is_readable: Bool, pinned: List<SiteId> }

// There's one for each block of each range that isn't destroyed.
fn World.standings(self) -> List<Standing> {
  var standings = List<Standing>()
  for at, place in @places(@window) {
    :held(range, location) = place else continue
    block = @window.start + at
    holders = @holders(range, location)
    copies = min(holders.size, @collections[range].copies)
    is_readable = @is_readable(block, location)
    filled = holders.count(site => @emptiness.get((site, block)) != :empty)
    kept = if is_readable { copies } else { min(copies, filled) }
    pinned = holders.filter(site => not is_readable and @may_be_restored(site, block))
    standings.push(Standing { range, copies, kept, is_readable, pinned })
  }

  standings
}

// Scarce room goes to first copies, then to second and third ones, and then in the same order to
// blocks that can't be read. So if all the later turns' copies were left out, there would still be
// no way to find room for more of the earlier ones. No block gives up a copy for another. Empty
// room stands in the way of no copy, and no more of it is given up than the copies that are made.
// What taking a loss back might restore makes way for copies, but not for unreadable blocks.
fn World.check_fair(self, before: [Standing], shortfalls: [Shortfall]) {
  after = @standings()
  var given_up = 0, made = 0
  for at, was in before {
    gain = after[at].copies - was.copies
    if was.is_readable {
      expect gain >= 0
      made += gain
    } else {
      given_up += max(-gain, 0)
    }
  }

  expect given_up <= made
  for is_readable in [true, false] {
    for copies in 1..=most_copies {
      @check_turn(Turn { is_readable, copies }, before, after, shortfalls)
    }
  }
}

// In a turn at scarce room, the blocks that can or can't be read are brought up to so many copies.
data Turn { is_readable: Bool, copies: Int }

// Counts the copies that a block may have by the end of this turn, if its rule asks for so many.
fn Turn.due_to(self, block: Standing) -> Int {
  if block.is_readable == @is_readable { return @copies }
  if block.is_readable { most_copies } else { 0 }
}

fn World.check_turn(
  self,
  turn: Turn,
  before: [Standing],
  after: [Standing],
  shortfalls: [Shortfall],
) {
  var demands = Demands(), missing = 0
  for at, was in before {
    due = turn.due_to(was)
    had = if due == 0 { after[at].kept } else { min(was.copies, after[at].copies) }
    wanted = due.clamp(had, @collections[was.range].copies)
    demands.increment((was.range, wanted, if turn.is_readable { [] } else { after[at].pinned }))
    missing += max(wanted - after[at].copies, 0)
  }

  expect missing == @fewest_missing(demands, unerased_in(shortfalls))
}

// A site stays past full only if none of its data may go to a site that isn't full, apart from what
// only taking a loss back could restore.
fn World.check_balanced(self) {
  percent = @volume.options.full_percent
  headroom =
    @sites.map(id => @volume.site(id)).map(site => site.capacity * percent / 100 - site.used)
  for range, approved in copy Sites.approved {
    for location in @volume.locations(id_of(range)) {
      holders = @holders(range, location)
      others = approved.filter(site => @is_up(site) and not holders.has(site))
      expect holders.all(site => headroom[u32(site)] >= 0 or @is_pinned(site, location))
        or others.all(site => headroom[u32(site)] <= 0)
    }
  }
}

fn World.is_pinned(self, site: SiteId, location: Location) -> Bool {
  blocks_in(location.blocks)
    .all(block => not @is_readable(block, location) and @may_be_restored(site, block))
}

// Counts the withdrawn copies that keep their room until they've been replaced.
fn World.unreplaced(self) -> Unerased {
  var unerased = Unerased()
  for place in @places(@window) {
    :held(range, location) = place else continue
    if not @holders(range, location).is_empty() { continue }
    for site in location.fresh { unerased.get_or_insert(site, 0) += 1 }
  }

  unerased
}

// Rule 13. Steps have erased something to make room, which taking a loss back would have restored.
// So with all of that left in place, there can't have been room for the copies that there are now.
fn World.check_room_was_needed(self, before: [Standing], unreplaced: Unerased) {
  var demands = Demands()
  for at, now in @standings() {
    was = before[at]
    demands.increment((was.range, if was.is_readable { now.copies } else { was.kept }, was.pinned))
  }

  expect @fewest_missing(demands, unreplaced) > 0
}

// Once steps are done, what came back from a backup is left only in room that's held and not read.
fn World.check_free_room_is_blank(self) {
  locations = List.filled_by(@collections.size, id_of).flat_map(id => @volume.locations(id))
  for site in @sites.filter(each => @is_up(each)) {
    unread = locations.filter(each => each.stale.has(site)).sum(each => each.blocks.size())
    is_restored = Sites.disks[u32(site)].bytes.chunks(block_size).map(block => block.has(restored))
    expect is_restored.count(each => each) <= unread
  }
}

// A range's shortfalls are just what it lacks, and a withdrawn copy is left only if it has to be.
fn World.check_settled(self, range: Int, shortfalls: [Shortfall]) {
  approved = Sites.approved[range]
  collection = @collections[range]
  possible = min(collection.copies, approved.count(site => @is_up(site)))
  var lacks = Map<Cause, Int>()
  for location in @volume.locations(id_of(range)) {
    fresh = location.fresh.filter(site => @is_up(site))
    stale = location.stale.filter(site => @is_up(site))
    holders = @holders(range, location).size
    expect holders <= collection.copies
    expect stale.all(site => approved.has(site) and fresh.is_empty())
    expect holders == 0 or fresh.all(site => approved.has(site))

    size = location.blocks.size()
    for site in location.fresh + location.stale {
      if not approved.has(site) { lacks.get_or_insert(:unerased(site), 0) += size }
    }

    if not collection.is_destroyed {
      lacks.get_or_insert(:no_room, 0) += (possible - holders) * size
      lacks.get_or_insert(:too_few_sites, 0) += (collection.copies - possible) * size
      if @is_unreachable(location) { lacks.get_or_insert(:unreachable, 0) += size }
    }
  }

  if not collection.is_destroyed {
    lacks[:lost] = @lost.count(block => @range_of(block) == range)
  }

  for (owner, site), blocks in @unsigned {
    if owner == range and not approved.has(site) { lacks[:no_sign_off(site)] = blocks.size }
  }

  lacks.retain((_, blocks) => blocks != 0)
  expect Map.of(shortfalls, each => (each.cause, Int(each.blocks))) == lacks
  expect shortfalls.size == lacks.size
  for site in @sites {
    withdrawal = @volume.range(id_of(range)).withdrawal(site)
    expect lacks.get(:unerased(site))
      == if withdrawal is some(:pending(left)) { left } else { none }
  }
}
