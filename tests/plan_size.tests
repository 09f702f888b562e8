// Checks that the work of planning follows how a volume is laid out, and not how much it holds.

import random
import residency { Options, RangeId, Rule, Span, Volume }
import sim
import residency/simulated { SimulatedSites }
import residency/sites { Sites }

with Sites = SimulatedSites.new()

// Each of the sites holds one range, and has the capacity that `capacity_for` gives for its size.
// Then every range is given a new rule.
fn reshuffled(
  edit rng: random.Rng,
  sites: Size,
  options: Options,
  capacity_for: fn(Size, edit random.Rng) -> Size,
) -> Volume {
  var volume = Volume.new(options), start = 0
  ids = List.filled_by(sites, _ => {
    span = Span { start, end: start + 10_000 + rng.below(5000) }
    start = span.end
    site = volume.add_site("site", capacity_for(span.size(), edit rng))
    _ = volume.add_range("collection", "guardians", span, Rule { approved: [site], copies: 1 })
    site
  })

  for at in 0..sites {
    rule = Rule { approved: rng.sample(ids, 1 + rng.below(sites - 1)), copies: 1 + rng.below(2) }
    volume.set_rule(RangeId(u32(at)), rule)
  }

  volume
}

test "where there's plenty of room, a plan is short, however near to full its sites are" (
  seed: u64,
) {
  var rng = random.new(seed)
  sites = 2 + rng.below(4)

  // Every site is within a few blocks of full, and yet could hold all of the ranges.
  var volume = reshuffled(
    edit rng,
    sites,
    Options { full_percent: 10 },
    (size, edit draw) => 10 * (size - 2 + draw.below(8)),
  )
  expect volume.plan().moves.size <= 20 * sites
}

test "a step takes little memory, however little room there is to move through" (seed: u64) {
  var rng = random.new(seed)
  var volume = reshuffled(
    edit rng,
    2 + rng.below(4),
    Options { block_size: 1, step_blocks: 4, full_percent: 100 - 10 * rng.below(2) },
    (size, edit draw) => size + draw.below(4),
  )
  for _ in 0..30 {
    expect sim.bytes_allocated(() => _ = volume.step()) <= 100_000
  }
}

// Makes so many runs of four blocks unreadable, on roomy sites. It returns the memory that's asked
// for by writing each again with a step after it, which a new plan adds to.
fn cost_of_restoring(seed: u64, runs: Size) -> Int {
  var rng = random.new(seed), volume = Volume.new(Options { block_size: 1, full_percent: 50 })

  // The first site may be past full, though it's never out of room.
  lost = volume.add_site("lost", runs * [5, 100][rng.below(2)])
  others = List.filled_by(2 + rng.below(3), _ => volume.add_site("site", runs * 100))
  held = [lost].list() + others[..rng.below(2)]
  rules = List.filled_by(3, _ => Rule {
    approved: held + rng.sample(others, rng.below(others.size + 1)),
    copies: held.size + rng.below(2),
  })

  // Another range may be short of room, in a corner of its own.
  corner = List.filled_by(2, _ => volume.add_site("corner", 2 + rng.below(3)))
  span = Span { start: 4 * runs, end: 4 * runs + 4 }
  _ = volume.add_range("corner", "guardians", span, Rule { approved: corner, copies: 2 })
  for site in corner { volume.mark_lost(site) }

  size = [4, 4 * runs][rng.below(2)]
  for start in 0..4 * runs by size {
    id = volume.add_range(
      "collection",
      "guardians",
      Span { start, end: start + size },
      Rule { approved: held, copies: held.size },
    )
    volume.set_rule(id, rules[start % 3])
  }

  volume.mark_lost(lost)
  for site in held[1..] { volume.mark_down(site) }
  if rng.chance(0.5) { _ = volume.settle() }

  written = List.filled(1 + rng.below(4), u8(9))
  var order = List.filled_by(runs, at => at)
  match rng.below(3) {
    0 => order.reverse()
    1 => rng.shuffle(edit order)
    else => {}
  }

  sim.bytes_allocated(() => {
    for at in order {
      volume.write(4 * at, written)
      _ = volume.step()
    }

    // The plan that follows the last move counts, whether or not those steps got that far.
    _ = volume.settle()
  })
}

test "restoring blocks between steps costs in proportion to the writes" (seed: u64) {
  set_time_limit(120s)
  expect cost_of_restoring(seed, 240) <= 2 * 8 * cost_of_restoring(seed, 30)
}
