// Checks each rule in NOTES.md after every call in long random runs, with sites that fail at any
// time. It judges by the bytes on its own disks, each of which says what range it belongs to. In
// the runs that have a store, the program stops at any time too.
//
// The disks, the drawn actions, the model and the judging of room are in runs/.

import random
import residency { InStore, Rule, Span, StoredVolume }
import residency/sites { SiteId, Sites }
import residency/store { Store }
import ./runs/actions { act, act_or_stop, check_settles, populate }
import ./runs/disks { Watcher, owner_of }
import ./runs/model { Collection, Scale, World, id_of }
import ./stoppable { Program, StoppableStore }
import ./stored { outline }

with Store, Program = StoppableStore {}, Sites = Watcher {}

// Rules 1, 2 and 6.
fn World.check_disks(self) {
  expect Sites.trespasses == []
  for site in @sites {
    expect @is_up(site) == not Sites.known_down.has(site)
    owners = Sites.disks[u32(site)].bytes.filter_map(owner_of)
    for at in 0..@collections.size {
      range = @volume.range(id_of(at))
      if range.withdrawal(site) is some(:complete | :awaiting_sign_off) {
        expect not owners.has(at)
        expect (range.withdrawal(site) == :awaiting_sign_off) == @unsigned.has((at, site))
      }

      if Sites.visits.has((at, site)) {
        expect range.history.any(event => event is :placed(where_to, _) and where_to == site)
        expect range.approves(site) or range.withdrawal(site) is not none
      }
    }
  }
}

// Rule 6. Going through a range's history leads to its rule, its withdrawals and where it is now.
fn World.check_history(self, range: Int) {
  span = @collections[range].span
  var approved = Set<SiteId>()
  var held = Set<(SiteId, Int)>()
  var replayed = Collection { span, copies: 0 }
  var pending = Set<SiteId>(), complete = Set<SiteId>()
  for event in @volume.range(id_of(range)).history {
    match event {
      :approved(site) => {
        expect approved.add(site)
        _ = pending.swap_remove(site)
        _ = complete.swap_remove(site)
      }
      :withdrawn(site) => expect approved.swap_remove(site) and pending.add(site)
      :withdrawal_complete(site) => {
        expect pending.swap_remove(site) and complete.add(site)
        expect held.all(((holder, _)) => holder != site)
      }
      :placed(site, blocks) => for block in blocks.start..blocks.end {
        expect approved.has(site) and held.add((site, block))
      }
      :erased(site, blocks) => for block in blocks.start..blocks.end {
        expect held.has((site, block))
        _ = held.swap_remove((site, block))
      }
      :copies_set(copies) => expect replace(edit replayed.copies, copies) != copies
      :destroyed => expect not replace(edit replayed.is_destroyed, true)
      :lost(_) | :signed_off(_, _) | :loss_taken_back(_, _) => replayed.losses.push(event)
    }
  }

  expect replayed == @collections[range]
  for site in @sites {
    withdrawal = @volume.range(id_of(range)).withdrawal(site)
    if pending.has(site) {
      left = held.count(((holder, _)) => holder == site)
      expect left > 0 or @unsigned.has((range, site))
      expect withdrawal == if left > 0 { :pending(left) } else { :awaiting_sign_off }
    } else {
      expect withdrawal == if complete.has(site) { :complete } else { none }
    }
  }

  var located = Set<(SiteId, Int)>()
  for location in @volume.locations(id_of(range)) {
    for site in location.fresh + location.stale {
      for block in location.blocks.start..location.blocks.end { located.add((site, block)) }
    }
  }

  expect held == located and approved == Set.of(Sites.approved[range])
}

fn World.run(edit self, acts: Int) {
  for _ in 0..acts {
    act(edit self)
    @check_disks()
  }
}

// Brings every site up and reads everything back. Then destroying every range has to leave the
// disks blank.
fn World.make_final_checks(edit self) {
  for range in 0..@collections.size { @check_history(range) }
  for site in copy @sites { @bring_up(site) }
  check_settles(edit self)
  for block in @window.start..@window.end { @check_read(Span { start: block, end: block + 1 }) }
  @check_every_copy()
  for range in 0..@collections.size { @check_history(range) }

  for range in 0..@collections.size { @volume.destroy(id_of(range)) }
  _ = @volume.settle()
  expect Sites.disks.all(disk => disk.bytes.all(byte => byte == 0))
}

test "every rule holds through failures, moves and changes of mind" (seed: u64) {
  set_time_limit(120s)
  var world = World.new(seed, Scale { range: 10, site: 20, call: 4 })
  populate(edit world)
  world.run(300)
  world.make_final_checks()
}

test "every rule holds in a table of several pages" (seed: u64) {
  set_time_limit(120s)
  var world = World.new(seed, Scale { range: 100, site: 200, call: 16 })
  for _ in 0..2 { world.add_site(160 + world.rng.below(100)) }
  span = world.blocks_near(world.window.start + world.rng.below(400), 160)
  expect world.add_range(span, Rule { approved: world.sites, copies: 2 })

  // Each write that a site misses makes two more extents, and a page has at most 64.
  absent = world.sites[world.rng.below(2)]
  world.mark_down(absent)
  for block in span.start..span.end by 2 { world.write(Span { start: block, end: block + 1 }) }
  expect world.volume.extent_count() > 2 * 64
  if world.rng.chance(0.5) { world.bring_up(absent) }
  world.run(200)
  world.make_final_checks()
}

// Rule 8.
test "every rule holds through restarts, wherever the program stops" (seed: u64) {
  set_time_limit(120s)
  Store.last_share = :drawn(random.stream(seed, 2))
  var world = World<InStore>.new(seed, Scale { range: 10, site: 20, call: 4 })
  populate(edit world)
  for _ in 0..300 {
    act_or_stop(edit world)
    world.check_disks()
  }

  world.make_final_checks()
  expect outline(StoredVolume.open()) == outline(world.volume)
}
