// Draws what happens next in a random run: a call, a fault at a site, or a stop of the program.

import residency { InStore, Keeper, Rule, Span, StoredVolume }
import residency/sites { SiteId, Sites }
import residency/store { Store }
import ../stoppable { Program, StoppableStore }
import ../stored { restart }
import ./disks {
  Health, Watcher, block_size, byte_for, most_ranges, owner_of, reached_bytes, restored,
}
import ./model { World, id_of, most_copies, most_sites }
import ./room { Outset, check_first_copies_came_first, check_room }

with Store, Program = StoppableStore {}, Sites = Watcher {}

// Adds some sites, and a first range.
pub fn populate<K: Keeper>(edit world: World<K>) {
  for _ in 0..=world.rng.below(most_sites) { world.add_site(world.rng.below(world.scale.site)) }
  world.add_any_range()
}

pub fn act<K: Keeper>(edit world: World<K>) {
  site = world.any_site()
  match world.rng.below(110) {
    0..=5 => if world.collections.size < most_ranges { world.add_any_range() }
    6..=7 => if world.sites.size < most_sites { world.add_site(world.rng.below(world.scale.site)) }
    8..=19 => world.change_rule(world.rng.below(world.collections.size))
    20..=39 => world.write(world.any_blocks())
    40..=49 => world.check_read(world.any_blocks())
    50..=51 => Sites.disks[u32(site)].health = :down
    52..=55 => weaken(site, :failing_to_change)
    56..=57 => weaken(site, :failing_to_read)
    58 => world.mark_down(site)
    59..=60 => world.lose_disk(site)
    61 => world.sign_off(site, "certificate {world.rng.below(1000)}")
    62..=78 => world.bring_up(site)
    79..=83 => check_settles(edit world)
    84..=86 => world.mark_lost(site, is_mistake: true)
    87..=91 => world.try_taking_back(site)
    else => world.check_step()
  }
}

pub fn act_or_stop(edit world: World<InStore>) {
  match world.rng.below(16) {
    0 => stop_in_write(edit world)
    1 => stop_in_steps(edit world)
    2 => {
      plan = world.volume.plan()
      restart(edit world.volume)
      expect world.volume.plan() == plan
    }
    else => act(edit world)
  }
}

fn World.any_site(edit self) -> SiteId { @sites[@rng.below(@sites.size)] }

fn World.any_rule(edit self) -> Rule {
  Rule { approved: @sites.filter(_ => @rng.chance(0.6)), copies: 1 + @rng.below(most_copies) }
}

// They begin in a range or just before one, and may run on into the next range or into a gap.
fn World.any_blocks(edit self) -> Span {
  span = @collections[@rng.below(@collections.size)].span
  @blocks_near(span.start - 1 + @rng.below(span.size() + 1), 1 + @rng.below(@scale.call))
}

// It's anywhere in the window, and often right before or after a range.
fn World.any_span(edit self) -> Span {
  size = 1 + @rng.below(@scale.range)
  neighbor = @rng.choice(@collections)?.span
  start = match @rng.below(4) {
    0 => neighbor?.end else @window.start
    1 => (neighbor?.start else @window.end) - size
    else => @window.start + @rng.below(@window.size())
  }

  @blocks_near(start, size)
}

fn World.add_any_range(edit self) {
  for _ in 0..5 {
    if @add_range(@any_span(), @any_rule()) {
      if not @will_fail() and @rng.chance(0.5) {
        outset = Outset.of(self)
        check_settles(edit self)
        shortfalls = @volume.plan().shortfalls
        check_first_copies_came_first(self, outset, shortfalls)
      }

      return
    }
  }
}

fn World.change_rule(edit self, range: Int) {
  if @collections[range].is_destroyed { return }
  if @rng.chance(0.04) {
    Sites.approved[range] = []
    @collections[range].is_destroyed = true
    @volume.destroy(id_of(range))
  } else if @rng.chance(0.5) {
    site = @any_site()
    Sites.approved[range] = Sites.approved[range].filter(other => other != site)
    @volume.withdraw(id_of(range), site)
  } else {
    rule = @any_rule()
    Sites.approved[range] = rule.approved
    @collections[range].copies = rule.copies
    @volume.set_rule(id_of(range), rule)
  }
}

fn weaken(site: SiteId, health: Health) {
  if Sites.disks[u32(site)].health is :up { Sites.disks[u32(site)].health = health }
}

// Any part of the site's data is blanked or corrupted, and the rest is still there to be erased.
// Any part of what it has erased comes back.
fn World.lose_disk(edit self, site: SiteId) {
  var bytes = copy Sites.disks[u32(site)].bytes
  is_blanked = @rng.chance(0.5)
  for at, is_reached in reached_bytes(edit @rng, bytes.size) {
    if is_reached and owner_of(bytes[at]) is some(range) {
      bytes[at] = if is_blanked { 0 } else { byte_for(range, @rng.below(100)) }
    }
  }

  for at, is_reached in reached_bytes(edit @rng, bytes.size) {
    if is_reached and bytes[at] == 0 and Sites.disks[u32(site)].was_written[at] {
      bytes[at] = restored
    }
  }

  Sites.disks[u32(site)].bytes = bytes
  @mark_lost(site, is_mistake: false)
}

fn World.try_taking_back(edit self, site: SiteId) {
  if @take_back_loss(site, "inspection {@rng.below(1000)}") and @rng.chance(0.3) {
    for other in copy @sites { @bring_up(other) }
    @check_every_copy()
  }
}

pub fn check_settles<K: Keeper>(edit world: World<K>) {
  outset = Outset.of(world)

  // A program gets to the end whether it asks for the plan before every step, once or never.
  if world.rng.chance(0.3) {
    var steps = 0
    while world.step() is not none {
      _ = world.volume.plan()
      steps += 1
      expect steps < 2000
    }
  } else if not outset.will_fail and world.rng.chance(0.6) {
    plan = world.volume.plan()
    while world.step() is not none {}
    expect Set.of(world.volume.settle()) == Set.of(plan.shortfalls)
  } else {
    while world.step() is not none {}
  }

  expect world.volume.plan().moves == []
  shortfalls = world.volume.settle()
  check_room(world, outset, shortfalls)
}

// Unless a site fails in it, a step does just what it says, and no more than a step's work.
fn World.check_step(edit self) {
  (written, erased, down) = (Sites.written, Sites.erased, Sites.known_down.size)
  var usage = @usage()
  step = @step()
  if Sites.known_down.size > down { return }

  size = step?.blocks.size() else 0
  limit = min(size, @volume.options.step_blocks) * block_size
  expect Sites.written - written <= limit and Sites.erased - erased <= limit
  match step?.action {
    none => {}
    some(:scrub(_)) => expect Sites.erased - erased == size * block_size
    // The site may have had the room already.
    some(:fill(to)) => if @usage() != usage { usage[u32(to)] += size }
    some(:erase(from)) => usage[u32(from)] -= size
    some(:transfer(from, to)) => {
      usage[u32(from)] -= size
      usage[u32(to)] += size
    }
  }

  expect @usage() == usage
}

// Does `work`, but the program stops at one of its calls, or else just after it. It may stop again
// while the store is being opened.
fn stop_in<E>(edit world: World<InStore>, work: fn(edit StoredVolume) fails E) {
  was_down = world.sites.filter(site => not world.is_up(site))
  Store.calls_left = world.rng.below([4, 12, 40][world.rng.below(3)])
  work(edit world.volume) catch _ {}
  Store.calls_left = world.rng.below(4)
  _ = StoredVolume.open() catch problem { expect problem == :store_failed }
  Store.calls_left = none
  world.volume = StoredVolume.open()

  // It may have forgotten that a site failed in that work, and nothing else.
  is_down = world.sites.filter(site => not world.is_up(site))
  expect Sites.known_down.has_all(Set.of(is_down)) and was_down.all(site => is_down.has(site))
  Sites.known_down = Set.of(is_down)
  world.lose_track_of_empty_room()
}

fn stop_in_write(edit world: World<InStore>) {
  blocks = world.any_blocks()
  if world.why_unwritable(blocks) is not none { return }

  bytes = world.bytes_to_write(blocks)
  before = world.places(world.window)
  stop_in(edit world, volume => _ = volume.write(blocks.start, bytes))
  for at, place in world.places(world.window) {
    :held(_, now) = place else continue
    :held(_, was) = before[at] else panic("a write adds no range")
    block = world.window.start + at
    if not blocks.start <= block < blocks.end {
      expect now.fresh == was.fresh and now.stale == was.stale
      continue
    }

    is_revived = not now.fresh.is_empty() and world.lost.swap_remove(block)
    for byte in 0..block_size {
      edit allowed = world.contents[at * block_size + byte]
      if is_revived { allowed.clear() }
      allowed.push(bytes[(block - blocks.start) * block_size + byte])
    }
  }
}

// No block has fewer copies up to date than its rule calls for, unless it had fewer before.
fn stop_in_steps(edit world: World<InStore>) {
  before = world.places(world.window)
  stop_in(edit world, volume => _ = volume.settle())
  Sites.half_erased.extend(world.sites)
  for at, place in world.places(world.window) {
    :held(range, now) = place else continue
    :held(_, was) = before[at] else panic("a step adds no range")
    usable = was.fresh.count(site => Sites.approved[range].has(site))
    expect now.fresh.size >= min(usable, world.collections[range].copies)
  }
}
