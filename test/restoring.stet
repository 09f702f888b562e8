// Writes unreadable blocks again with a step after each write, at size, in a built program.

import residency { Cause, Options, Rule, Span, Volume }
import residency/simulated { SimulatedSites }
import residency/sites { SiteId, Sites }

fn with_sites(count: Size) -> (Volume, List<SiteId>) {
  var volume = Volume.new(Options { block_size: 1 })
  sites = List.filled_by(count, _ => volume.add_site("site", 10_000_000))
  (volume, sites)
}

// The range starts with its two copies at the first two of `at`.
fn add(edit volume: Volume, span: Span, at: [SiteId], approved: [SiteId]) {
  id = volume.add_range("range", "guardians", span, Rule { approved: copy at[..2], copies: 2 })
  volume.set_rule(id, Rule { approved: copy approved, copies: 2 })
  volume.write(span.start, List.filled(span.size(), u8(7)))
}

fn one_large_range() -> List<(Cause, i128)> {
  var (volume, sites) = with_sites(3)
  add(edit volume, Span { start: 0, end: 1_000_000 }, sites, sites)
  volume.mark_lost(sites[0])
  volume.mark_down(sites[1])
  for block in 0..1_000_000 by 25 {
    volume.write(block, [9])
    _ = volume.step()
  }

  volume.settle().map(each => (each.cause, each.blocks))
}

fn many_ranges() -> List<(Cause, i128)> {
  var (volume, sites) = with_sites(4)
  for at in 0..20_000 {
    add(edit volume, Span { start: at * 8, end: at * 8 + 8 }, sites[at % 2 * 2..], sites)
  }

  volume.mark_lost(sites[0])
  volume.mark_down(sites[1])
  _ = volume.step()
  for at in reverse 0..10_000 {
    volume.write(at * 16, List.filled(8, u8(9)))
    _ = volume.step()
  }

  volume.settle().map(each => (each.cause, each.blocks))
}

fn check<E>(name: Str, expected: [(Cause, i128)], work: fn() -> List<(Cause, i128)> fails E)
    fails E {
  start = Clock.monotonic()
  if work() != expected { panic("{name} ended with the wrong shortfalls") }
  taken = Clock.monotonic() - start
  if taken > 10s { panic("{name} took {taken}") }
  Console.print("{name} took {taken}")
}

fn main() {
  with Sites = SimulatedSites.new() { check("many ranges", [], () => many_ranges()) }
  with Sites = SimulatedSites.new() {
    check("one large range", [(:unreachable, 960_000)], () => one_large_range())
  }
}
