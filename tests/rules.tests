// Checks each rule in NOTES.md after every call in long random runs, with sites that fail at any
// time. It judges by the bytes on its own disks, each of which says what range it belongs to. In
// the runs that have a store, the program stops at any time too.

import random
import residency { InStore, Rule, Span, StoredVolume }
import residency/sites { SiteId, Sites }
import residency/store { Store }
import ./runs/disks {
  Health, Watcher, block_size, byte_for, most_ranges, owner_of, reached_bytes, restored,
}
import ./runs/model { Collection, Scale, World, id_of, most_copies, most_sites }
import ./runs/room { Outset, check_first_copies_came_first, check_room }
import ./stoppable { Program, StoppableStore }
import ./stored { outline, restart }

with Store, Program = StoppableStore {}, Sites = Watcher {}

fn World.any_site(edit self) -> SiteId { @sites[@rng.below(@sites.size)] }

fn World.any_rule(edit self) -> Rule {
  Rule { approved: @sites.filter(_ => @rng.chance(0.6)), copies: 1 + @rng.below(most_copies) }
}

// They begin in a range or just before one, and may run on into the next range or into a gap.
fn World.any_blocks(edit self) -> Span {
  span = @collections[@rng.below(@collections.size)].span
  @blocks_near(span.start - 1 + @rng.below(span.size() + 1), 1 + @rng.below(@scale.call))
}

// It's anywhere in the window, and often right before or after a range.
fn World.any_span(edit self) -> Span {
  size = 1 + @rng.below(@scale.range)
  neighbor = @rng.choice(@collections)?.span
  start = match @rng.below(4) {
    0 => neighbor?.end else @window.start
    1 => (neighbor?.start else @window.end) - size
    else => @window.start + @rng.below(@window.size())
  }

  @blocks_near(start, size)
}

fn World.add_any_range(edit self) {
  for _ in 0..5 {
    if @add_range(@any_span(), @any_rule()) {
      if not @will_fail() and @rng.chance(0.5) {
        outset = Outset.of(self)
        @check_settles()
        shortfalls = @volume.plan().shortfalls
        check_first_copies_came_first(self, outset, shortfalls)
      }

      return
    }
  }
}

fn World.change_rule(edit self, range: Int) {
  if @collections[range].is_destroyed { return }
  if @rng.chance(0.04) {
    Sites.approved[range] = []
    @collections[range].is_destroyed = true
    @volume.destroy(id_of(range))
  } else if @rng.chance(0.5) {
    site = @any_site()
    Sites.approved[range] = Sites.approved[range].filter(other => other != site)
    @volume.withdraw(id_of(range), site)
  } else {
    rule = @any_rule()
    Sites.approved[range] = rule.approved
    @collections[range].copies = rule.copies
    @volume.set_rule(id_of(range), rule)
  }
}

// A read asks only one site. This reads each site alone, so that a bad copy can't hide behind a
// good one. Every site has to be up.
fn World.check_every_copy(edit self) {
  for site in copy @sites {
    for other in @sites.filter(each => each != site) { @mark_down(other) }
    for range in 0..@collections.size {
      for location in @volume.locations(id_of(range)) {
        if location.fresh.has(site) { @check_read(location.blocks) }
      }
    }

    for other in copy @sites { @bring_up(other) }
  }
}

// Any part of the site's data is blanked or corrupted, and the rest is still there to be erased.
// Any part of what it has erased comes back.
fn World.lose_disk(edit self, site: SiteId) {
  var bytes = copy Sites.disks[u32(site)].bytes
  is_blanked = @rng.chance(0.5)
  for at, is_reached in reached_bytes(edit @rng, bytes.size) {
    if is_reached and owner_of(bytes[at]) is some(range) {
      bytes[at] = if is_blanked { 0 } else { byte_for(range, @rng.below(100)) }
    }
  }

  for at, is_reached in reached_bytes(edit @rng, bytes.size) {
    if is_reached and bytes[at] == 0 and Sites.disks[u32(site)].was_written[at] {
      bytes[at] = restored
    }
  }

  Sites.disks[u32(site)].bytes = bytes
  @mark_lost(site, is_mistake: false)
}

fn World.try_taking_back(edit self, site: SiteId) {
  if @take_back_loss(site, "inspection {@rng.below(1000)}") and @rng.chance(0.3) {
    for other in copy @sites { @bring_up(other) }
    @check_every_copy()
  }
}

fn weaken(site: SiteId, health: Health) {
  if Sites.disks[u32(site)].health is :up { Sites.disks[u32(site)].health = health }
}

// Rules 1, 2 and 6.
fn World.check_disks(self) {
  expect Sites.trespasses == []
  for site in @sites {
    expect @is_up(site) == not Sites.known_down.has(site)
    owners = Sites.disks[u32(site)].bytes.filter_map(owner_of)
    for at in 0..@collections.size {
      range = @volume.range(id_of(at))
      if range.withdrawal(site) is some(:complete | :awaiting_sign_off) {
        expect not owners.has(at)
        expect (range.withdrawal(site) == :awaiting_sign_off) == @unsigned.has((at, site))
      }

      if Sites.visits.has((at, site)) {
        expect range.history.any(event => event is :placed(where_to, _) and where_to == site)
        expect range.approves(site) or range.withdrawal(site) is not none
      }
    }
  }
}

// Rule 6. Going through a range's history leads to its rule, its withdrawals and where it is now.
fn World.check_history(self, range: Int) {
  span = @collections[range].span
  var approved = Set<SiteId>()
  var held = Set<(SiteId, Int)>()
  var replayed = Collection { span, copies: 0 }
  var pending = Set<SiteId>(), complete = Set<SiteId>()
  for event in @volume.range(id_of(range)).history {
    match event {
      :approved(site) => {
        expect approved.add(site)
        _ = pending.swap_remove(site)
        _ = complete.swap_remove(site)
      }
      :withdrawn(site) => expect approved.swap_remove(site) and pending.add(site)
      :withdrawal_complete(site) => {
        expect pending.swap_remove(site) and complete.add(site)
        expect held.all(((holder, _)) => holder != site)
      }
      :placed(site, blocks) => for block in blocks.start..blocks.end {
        expect approved.has(site) and held.add((site, block))
      }
      :erased(site, blocks) => for block in blocks.start..blocks.end {
        expect held.has((site, block))
        _ = held.swap_remove((site, block))
      }
      :copies_set(copies) => expect replace(edit replayed.copies, copies) != copies
      :destroyed => expect not replace(edit replayed.is_destroyed, true)
      :lost(_) | :signed_off(_, _) | :loss_taken_back(_, _) => replayed.losses.push(event)
    }
  }

  expect replayed == @collections[range]
  for site in @sites {
    withdrawal = @volume.range(id_of(range)).withdrawal(site)
    if pending.has(site) {
      left = held.count(((holder, _)) => holder == site)
      expect left > 0 or @unsigned.has((range, site))
      expect withdrawal == if left > 0 { :pending(left) } else { :awaiting_sign_off }
    } else {
      expect withdrawal == if complete.has(site) { :complete } else { none }
    }
  }

  var located = Set<(SiteId, Int)>()
  for location in @volume.locations(id_of(range)) {
    for site in location.fresh + location.stale {
      for block in location.blocks.start..location.blocks.end { located.add((site, block)) }
    }
  }

  expect held == located and approved == Set.of(Sites.approved[range])
}

fn World.check_settles(edit self) {
  outset = Outset.of(self)

  // A program gets to the end whether it asks for the plan before every step, once or never.
  if @rng.chance(0.3) {
    var steps = 0
    while @step() is not none {
      _ = @volume.plan()
      steps += 1
      expect steps < 2000
    }
  } else if not outset.will_fail and @rng.chance(0.6) {
    plan = @volume.plan()
    while @step() is not none {}
    expect Set.of(@volume.settle()) == Set.of(plan.shortfalls)
  } else {
    while @step() is not none {}
  }

  expect @volume.plan().moves == []
  shortfalls = @volume.settle()
  check_room(self, outset, shortfalls)
}

// Unless a site fails in it, a step does just what it says, and no more than a step's work.
fn World.check_step(edit self) {
  (written, erased, down) = (Sites.written, Sites.erased, Sites.known_down.size)
  var usage = @usage()
  step = @step()
  if Sites.known_down.size > down { return }

  size = step?.blocks.size() else 0
  limit = min(size, @volume.options.step_blocks) * block_size
  expect Sites.written - written <= limit and Sites.erased - erased <= limit
  match step?.action {
    none => {}
    some(:scrub(_)) => expect Sites.erased - erased == size * block_size
    // The site may have had the room already.
    some(:fill(to)) => if @usage() != usage { usage[u32(to)] += size }
    some(:erase(from)) => usage[u32(from)] -= size
    some(:transfer(from, to)) => {
      usage[u32(from)] -= size
      usage[u32(to)] += size
    }
  }

  expect @usage() == usage
}

fn World.act(edit self) {
  site = @any_site()
  match @rng.below(110) {
    0..=5 => if @collections.size < most_ranges { @add_any_range() }
    6..=7 => if @sites.size < most_sites { @add_site(@rng.below(@scale.site)) }
    8..=19 => @change_rule(@rng.below(@collections.size))
    20..=39 => @write(@any_blocks())
    40..=49 => @check_read(@any_blocks())
    50..=51 => Sites.disks[u32(site)].health = :down
    52..=55 => weaken(site, :failing_to_change)
    56..=57 => weaken(site, :failing_to_read)
    58 => @mark_down(site)
    59..=60 => @lose_disk(site)
    61 => @sign_off(site, "certificate {@rng.below(1000)}")
    62..=78 => @bring_up(site)
    79..=83 => @check_settles()
    84..=86 => @mark_lost(site, is_mistake: true)
    87..=91 => @try_taking_back(site)
    else => @check_step()
  }
}

fn World.run(edit self, acts: Int) {
  for _ in 0..acts {
    @act()
    @check_disks()
  }

  for range in 0..@collections.size { @check_history(range) }
  for site in copy @sites { @bring_up(site) }
  @check_settles()
  for block in @window.start..@window.end { @check_read(Span { start: block, end: block + 1 }) }
  @check_every_copy()
  for range in 0..@collections.size { @check_history(range) }

  for range in 0..@collections.size { @volume.destroy(id_of(range)) }
  _ = @volume.settle()
  expect Sites.disks.all(disk => disk.bytes.all(byte => byte == 0))
}

test "every rule holds through failures, moves and changes of mind" (seed: u64) {
  set_time_limit(120s)
  var world = World.new(seed, Scale { range: 10, site: 20, call: 4 })
  for _ in 0..=world.rng.below(most_sites) { world.add_site(world.rng.below(world.scale.site)) }
  world.add_any_range()
  world.run(300)
}

test "every rule holds in a table of several pages" (seed: u64) {
  set_time_limit(120s)
  var world = World.new(seed, Scale { range: 100, site: 200, call: 16 })
  for _ in 0..2 { world.add_site(160 + world.rng.below(100)) }
  span = world.blocks_near(world.window.start + world.rng.below(400), 160)
  expect world.add_range(span, Rule { approved: world.sites, copies: 2 })

  // Each write that a site misses makes two more extents, and a page has at most 64.
  absent = world.any_site()
  world.mark_down(absent)
  for block in span.start..span.end by 2 { world.write(Span { start: block, end: block + 1 }) }
  expect world.volume.extent_count() > 2 * 64
  if world.rng.chance(0.5) { world.bring_up(absent) }
  world.run(200)
}

// Does `work`, but the program stops at one of its calls, or else just after it. It may stop again
// while the store is being opened.
fn stop_in<E>(edit world: World<InStore>, work: fn(edit StoredVolume) fails E) {
  was_down = world.sites.filter(site => not world.is_up(site))
  Store.calls_left = world.rng.below([4, 12, 40][world.rng.below(3)])
  work(edit world.volume) catch _ {}
  Store.calls_left = world.rng.below(4)
  _ = StoredVolume.open() catch problem { expect problem == :store_failed }
  Store.calls_left = none
  world.volume = StoredVolume.open()

  // It may have forgotten that a site failed in that work, and nothing else.
  is_down = world.sites.filter(site => not world.is_up(site))
  expect Sites.known_down.has_all(Set.of(is_down)) and was_down.all(site => is_down.has(site))
  Sites.known_down = Set.of(is_down)
  world.lose_track_of_empty_room()
}

fn stop_in_write(edit world: World<InStore>) {
  blocks = world.any_blocks()
  if world.why_unwritable(blocks) is not none { return }

  bytes = world.bytes_to_write(blocks)
  before = world.places(world.window)
  stop_in(edit world, volume => _ = volume.write(blocks.start, bytes))
  for at, place in world.places(world.window) {
    :held(_, now) = place else continue
    :held(_, was) = before[at] else panic("a write adds no range")
    block = world.window.start + at
    if not blocks.start <= block < blocks.end {
      expect now.fresh == was.fresh and now.stale == was.stale
      continue
    }

    is_revived = not now.fresh.is_empty() and world.lost.swap_remove(block)
    for byte in 0..block_size {
      edit allowed = world.contents[at * block_size + byte]
      if is_revived { allowed.clear() }
      allowed.push(bytes[(block - blocks.start) * block_size + byte])
    }
  }
}

// No block has fewer copies up to date than its rule calls for, unless it had fewer before.
fn stop_in_steps(edit world: World<InStore>) {
  before = world.places(world.window)
  stop_in(edit world, volume => _ = volume.settle())
  Sites.half_erased.extend(world.sites)
  for at, place in world.places(world.window) {
    :held(range, now) = place else continue
    :held(_, was) = before[at] else panic("a step adds no range")
    usable = was.fresh.count(site => Sites.approved[range].has(site))
    expect now.fresh.size >= min(usable, world.collections[range].copies)
  }
}

// Rule 8.
test "every rule holds through restarts, wherever the program stops" (seed: u64) {
  set_time_limit(120s)
  Store.last_share = :drawn(random.stream(seed, 2))
  var world = World<InStore>.new(seed, Scale { range: 10, site: 20, call: 4 })
  for _ in 0..=world.rng.below(most_sites) { world.add_site(world.rng.below(world.scale.site)) }
  world.add_any_range()
  for _ in 0..300 {
    match world.rng.below(16) {
      0 => stop_in_write(edit world)
      1 => stop_in_steps(edit world)
      2 => {
        plan = world.volume.plan()
        restart(edit world.volume)
        expect world.volume.plan() == plan
      }
      else => world.act()
    }

    world.check_disks()
  }

  world.run(0)
  expect outline(StoredVolume.open()) == outline(world.volume)
}
