// Checks each rule in NOTES.md after every call in long random runs, with sites that fail at any
// time. It judges by the bytes on its own disks, each of which says what range it belongs to.

import random
import residency { Options, RangeId, Rule, Shortfall, Span, Volume }
import residency/sites { Outcome, SiteId, Sites }

const site_count = 5
const most_ranges = 5
const block_size = 2
const all_sites = List.filled_by(site_count, at => SiteId(u32(at)))

fn byte_for(range: Int, version: Int) -> u8 { u8(1 + range + most_ranges * (version % 50)) }

fn owner_of(byte: u8) -> Int? {
  if byte == 0 { none } else { (Int(byte) - 1) % most_ranges }
}

type Health = up | down | failing

data Disk { bytes: List<u8>, health: Health = :up }

// `approved` is by range. The other two have each range and site that a write has brought together.
shared type Watcher {
  disks: List<Disk> = [],
  approved: List<List<SiteId>> = [],
  visits: Set<(Int, SiteId)> = Set(),
  trespasses: List<(Int, SiteId)> = [],
}

fn Disk.change(edit self, offset: Size, bytes: [u8]) -> Outcome {
  if @health is :down { return :down }
  size = if @health is :failing { bytes.size / 2 } else { bytes.size }
  @bytes[offset..][..size].copy_from(bytes[..size])
  if @health is :up { return :done }
  @health = :down
  :interrupted
}

Watcher is Sites {
  fn read(edit self, site: SiteId, offset: Size, edit bytes: [u8]) -> Outcome {
    disk = @disks[u32(site)]
    if disk.health is :down { return :down }
    bytes.copy_from(disk.bytes[offset..][..bytes.size])
    :done
  }

  fn write(edit self, site: SiteId, offset: Size, bytes: [u8]) -> Outcome {
    for range in bytes.filter_map(owner_of) {
      @visits.add((range, site))
      if not @approved[range].has(site) { @trespasses.push((range, site)) }
    }

    @disks[u32(site)].change(offset, bytes)
  }

  fn erase(edit self, site: SiteId, offset: Size, size: Size) -> Outcome {
    @disks[u32(site)].change(offset, List.filled(size, u8(0)))
  }
}

with Sites = Watcher {}

data Collection { span: Span, copies: Int, is_destroyed: Bool = false }

data World {
  rng: random.Rng,
  volume: Volume,
  collections: List<Collection> = [],
  // By byte, the values that a read may give. There are several after a write has failed.
  contents: List<List<u8>> = [],
  // The blocks whose last copy was on a disk that was replaced.
  lost: Set<Int> = Set(),
  version: Int = 0,
}

fn id_of(range: Int) -> RangeId { RangeId(u32(range)) }

fn World.new(seed: i128) -> World {
  var rng = random.new(seed)
  options = Options {
    block_size,
    step_blocks: 1 + rng.below(4),
    full_percent: 100 - 25 * rng.below(3),
  }

  var volume = Volume.new(options)
  for _ in 0..site_count {
    capacity = rng.below(20)
    _ = volume.add_site("site", capacity)
    Sites.disks.push(Disk { bytes: List.filled(capacity * block_size, u8(0)) })
  }

  World { rng, volume }
}

fn World.any_rule(edit self) -> Rule {
  Rule { approved: all_sites.filter(_ => @rng.chance(0.6)), copies: 1 + @rng.below(3) }
}

fn World.any_blocks(edit self) -> Span {
  end = @contents.size / block_size
  start = @rng.below(end)
  Span { start, end: min(end, start + 1 + @rng.below(4)) }
}

fn World.range_of(self, block: Int) -> Int {
  @collections.find_where(each => block < each.span.end) else panic("the block is in a range")
}

fn World.add_range(edit self) {
  start = @contents.size / block_size
  span = Span { start, end: start + 1 + @rng.below(10) }
  rule = @any_rule()
  Sites.approved.push(rule.approved)
  _ = @volume.add_range("collection", "guardians", span, rule)
  @collections.push(Collection { span, copies: rule.copies })
  @contents.grow_by(span.size() * block_size, [0])
}

fn World.change_rule(edit self, range: Int) {
  if @collections[range].is_destroyed { return }
  if @rng.chance(0.04) {
    Sites.approved[range] = []
    @collections[range].is_destroyed = true
    @volume.destroy(id_of(range))
  } else if @rng.chance(0.5) {
    site = all_sites[@rng.below(site_count)]
    Sites.approved[range].retain(other => other != site)
    @volume.withdraw(id_of(range), site)
  } else {
    rule = @any_rule()
    Sites.approved[range] = rule.approved
    @collections[range].copies = rule.copies
    @volume.set_rule(id_of(range), rule)
  }
}

fn World.write(edit self, blocks: Span) {
  @version += 1
  first = blocks.start * block_size
  bytes = List.filled_by(
    blocks.size() * block_size,
    at => byte_for(@range_of((first + at) / block_size), @version),
  )
  var written_to = blocks.end
  _ = @volume.write(blocks.start, bytes) catch problem {
    :write_failed(block) = problem else {
      expect problem is :no_approved_room(_) | :destroyed(_)
      return
    }

    written_to = block
  }

  for at, byte in bytes {
    block = (first + at) / block_size
    if block < written_to {
      @contents[first + at].clear()
      _ = @lost.swap_remove(block)
    }

    @contents[first + at].push(byte)
  }
}

// Rules 3 and 4.
fn World.check_read(edit self, blocks: Span) {
  var bytes = List.filled(blocks.size() * block_size, u8(255))
  @volume.read(blocks.start, edit bytes) catch problem {
    match problem {
      :lost(block) => expect @lost.has(block)
      :unreachable(_) => expect all_sites.any(site => not @volume.site(site).is_up)
      else => expect problem is :destroyed(id) and @collections[u32(id)].is_destroyed
    }

    return
  }

  for at, byte in bytes {
    edit allowed = @contents[blocks.start * block_size + at]
    expect allowed.has(byte)
    allowed = [byte]
  }
}

fn World.replace_disk(edit self, site: SiteId) {
  for range in 0..@collections.size {
    for location in @volume.locations(id_of(range)) {
      if location.fresh == [site] {
        @lost.extend(List.filled_by(location.blocks.size(), at => location.blocks.start + at))
      }
    }
  }

  Sites.disks[u32(site)].bytes.fill(0)
  @volume.mark_lost(site)
}

fn World.bring_up(edit self, site: SiteId) {
  Sites.disks[u32(site)].health = :up
  @volume.mark_up(site)
}

// Rules 1, 2 and 6.
fn World.check_disks(self) {
  expect Sites.trespasses == []
  for site in all_sites {
    owners = Sites.disks[u32(site)].bytes.filter_map(owner_of)
    for at in 0..@collections.size {
      range = @volume.range(id_of(at))
      if range.withdrawal(site) == :complete { expect not owners.has(at) }
      if Sites.visits.has((at, site)) {
        expect range.history.any(event => event is :placed(where_to, _) and where_to == site)
        expect range.approves(site) or range.withdrawal(site) is not none
      }
    }
  }
}

// Rule 6. Going through a range's history leads to where it is now.
fn World.check_history(self, range: Int) {
  var approved = Set<SiteId>(), held = Set<(SiteId, Int)>()
  for event in @volume.range(id_of(range)).history {
    match event {
      :approved(site) => expect approved.add(site)
      :withdrawn(site) => _ = approved.swap_remove(site)
      :withdrawal_complete(site) =>
        expect not approved.has(site) and held.all(((holder, _)) => holder != site)
      :placed(site, blocks) => for block in blocks.start..blocks.end {
        expect approved.has(site) and held.add((site, block))
      }
      :erased(site, blocks) => for block in blocks.start..blocks.end {
        expect held.has((site, block))
        _ = held.swap_remove((site, block))
      }
      :copies_set(_) | :destroyed | :lost(_) => {}
    }
  }

  var located = Set<(SiteId, Int)>()
  for location in @volume.locations(id_of(range)) {
    for site in location.fresh + location.stale {
      for block in location.blocks.start..location.blocks.end { located.add((site, block)) }
    }
  }

  expect held == located and approved == Set.of(Sites.approved[range])
}

// Rule 5. Take any group of sites. The copies that can't go outside it, less its room, have to be
// missing. By the max-flow min-cut theorem, the worst group gives the fewest that can be missing.
fn World.fewest_missing(self, shortfalls: [Shortfall]) -> i128 {
  up = all_sites.filter(site => @volume.site(site).is_up)
  var worst: i128 = 0
  for bits in 0..1 << site_count {
    group = up.filter(site => (bits >> Int(u32(site))) % 2 == 1)
    var missing: i128 = 0
    for at, collection in @collections {
      outside = Sites.approved[at].count(site => up.has(site) and not group.has(site))
      if not collection.is_destroyed {
        missing += collection.span.size() * max(collection.copies - outside, 0)
      }
    }

    for site in group {
      missing -= @volume.site(site).capacity
      missing += shortfalls.filter(each => each.cause == :unerased(site)).sum(each => each.blocks)
    }

    worst = max(worst, missing)
  }

  worst
}

fn World.check_settles(edit self) {
  will_fail =
    all_sites.any(site => @volume.site(site).is_up and Sites.disks[u32(site)].health is not :up)
  plan = @volume.plan()
  if @rng.chance(0.3) {
    // A program that asks for the plan before every step still gets to the end.
    var steps = 0
    while @volume.step() is not none {
      _ = @volume.plan()
      steps += 1
      expect steps < 2000
    }
  } else if not will_fail {
    expect Set.of(@volume.settle()) == Set.of(plan.shortfalls)
  }

  shortfalls = @volume.settle()
  expect @volume.plan().moves == []
  missing =
    shortfalls.filter(each => each.cause is :no_room | :too_few_sites).sum(each => each.blocks)
  expect missing == @fewest_missing(shortfalls)
  for range in 0..@collections.size {
    @check_settled(range, shortfalls.filter(each => each.range == id_of(range)))
  }
}

// A range's shortfalls are just what it lacks, and a withdrawn copy is left only if it has to be.
fn World.check_settled(self, range: Int, shortfalls: [Shortfall]) {
  approved = Sites.approved[range]
  var missing = 0
  for location in @volume.locations(id_of(range)) {
    fresh = location.fresh.filter(site => @volume.site(site).is_up)
    stale = location.stale.filter(site => @volume.site(site).is_up)
    holders = (fresh + stale).count(site => approved.has(site))
    expect holders <= @collections[range].copies
    expect stale.all(site => approved.has(site) and fresh.is_empty())
    expect holders == 0 or fresh.all(site => approved.has(site))
    if not @collections[range].is_destroyed {
      missing += (@collections[range].copies - holders) * location.blocks.size()
    }
  }

  expect shortfalls.filter(each => each.cause is :no_room | :too_few_sites).sum(each => each.blocks)
    == missing
  for site in all_sites {
    unerased = shortfalls.filter(each => each.cause == :unerased(site)).sum(each => each.blocks)
    expect unerased
      == if @volume.range(id_of(range)).withdrawal(site) is some(:pending(blocks)) {
        blocks
      } else {
        0
      }
  }
}

fn World.act(edit self) {
  site = all_sites[@rng.below(site_count)]
  match @rng.below(100) {
    0..=7 => if @collections.size < most_ranges { @add_range() }
    8..=19 => @change_rule(@rng.below(@collections.size))
    20..=39 => @write(@any_blocks())
    40..=49 => @check_read(@any_blocks())
    50..=51 => Sites.disks[u32(site)].health = :down
    52..=55 => if Sites.disks[u32(site)].health is :up { Sites.disks[u32(site)].health = :failing }
    56 => @volume.mark_down(site)
    57 => @replace_disk(site)
    58..=72 => @bring_up(site)
    73..=77 => @check_settles()
    else => _ = @volume.step()
  }
}

test "every rule holds through failures, moves and changes of mind" (seed: u64) {
  set_time_limit(120s)
  var world = World.new(seed)
  world.add_range()
  for _ in 0..300 {
    world.act()
    world.check_disks()
  }

  for site in all_sites { world.bring_up(site) }
  world.check_settles()
  for block in 0..world.contents.size / block_size {
    world.check_read(Span { start: block, end: block + 1 })
  }

  for range in 0..world.collections.size { world.check_history(range) }
}
