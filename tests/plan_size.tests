// Checks that the work of planning follows how a volume is laid out, and not how much it holds.

import random
import residency { Options, RangeId, Rule, Span, Volume }
import sim
import residency/simulated { SimulatedSites }
import residency/sites { Sites }

with Sites = SimulatedSites.new()

// Each of the sites holds one range, and has the capacity that `capacity_for` gives for its size.
// Then every range is given a new rule.
fn reshuffled(
  edit rng: random.Rng,
  sites: Size,
  options: Options,
  capacity_for: fn(Size, edit random.Rng) -> Size,
) -> Volume {
  var volume = Volume.new(options), start = 0
  ids = List.filled_by(sites, _ => {
    span = Span { start, end: start + 10_000 + rng.below(5000) }
    start = span.end
    site = volume.add_site("site", capacity_for(span.size(), edit rng))
    _ = volume.add_range("collection", "guardians", span, Rule { approved: [site], copies: 1 })
    site
  })

  for at in 0..sites {
    rule = Rule { approved: rng.sample(ids, 1 + rng.below(sites - 1)), copies: 1 + rng.below(2) }
    volume.set_rule(RangeId(u32(at)), rule)
  }

  volume
}

test "where there's plenty of room, a plan is short, however near to full its sites are" (
  seed: u64,
) {
  var rng = random.new(seed)
  sites = 2 + rng.below(4)

  // Every site is within a few blocks of full, and yet could hold all of the ranges.
  var volume = reshuffled(
    edit rng,
    sites,
    Options { full_percent: 10 },
    (size, edit draw) => 10 * (size - 2 + draw.below(8)),
  )
  expect volume.plan().moves.size <= 20 * sites
}

test "a step takes little memory, however little room there is to move through" (seed: u64) {
  var rng = random.new(seed)
  var volume = reshuffled(
    edit rng,
    2 + rng.below(4),
    Options { block_size: 1, step_blocks: 4, full_percent: 100 - 10 * rng.below(2) },
    (size, edit draw) => size + draw.below(4),
  )
  for _ in 0..30 {
    expect sim.bytes_allocated(() => _ = volume.step()) <= 100_000
  }
}
