// Many calls on a small volume, and then a large volume, in a built program.

import random
import residency { Options, RangeId, Rule, Span, StoredVolume }
import residency/simulated { SimulatedSites, SimulatedStore }
import residency/sites { Sites }
import residency/store { Store }

// Watches what goes to the store outside it.
type Spy { secret: List<u8>, most_held: Int = 0 }

Spy is Store {
  forward load, truncate

  fn save(edit self, offset: Size, bytes: [u8]) -> Store.save {
    if bytes.contains(@secret) { panic("the store was sent a collection's bytes") }
    @most_held = max(@most_held, offset + bytes.size)
    Store.save(offset, bytes)
  }
}

const ranges = 20_000

fn span_of(at: Int) -> Span { Span { start: 100 + at * 5, end: 105 + at * 5 } }

fn run() {
  var rng = random.new(8)
  secret = List.filled_by(32, _ => u8(rng.below(256)))
  var spy = Spy { secret }
  var volume = StoredVolume.new(Options { block_size: 1, step_blocks: 10, full_percent: 100 })
  with Store = edit spy {
    sites = List.filled_by(3, at => volume.add_site("site {at}", 100))
    rule = Rule { approved: sites[..2], copies: 2 }
    _ = volume.add_range("A", "guardians", Span { start: 0, end: 100 }, rule)
    volume.write(0, List.filled(100, u8(7)))
    for _ in 0..200_000 { volume.write(0, secret) }
  }

  if spy.most_held > 1_000_000 { panic("the store held {spy.most_held} bytes") }

  rule = Rule { approved: [volume.add_site("large", 100_000)], copies: 1 }
  for at in 0..ranges {
    _ = volume.add_range("range {at}", "guardians", span_of(at), rule)
  }

  volume.mark_lost(rule.approved[0])
  volume = StoredVolume.open()
  volume.take_back_loss(rule.approved[0], "Wrong site")
  if not volume.settle().is_empty() { panic("every range has its copy back") }

  opened = StoredVolume.open()
  for at in 0..ranges {
    id = RangeId(u32(at + 1))
    range = opened.range(id)
    if range.name != "range {at}"
        or range.span != span_of(at)
        or range.history != volume.range(id).history
        or opened.locations(id) != volume.locations(id) {
      panic("range {at} has changed")
    }
  }
}

fn main() {
  start = Clock.monotonic()
  with Sites = SimulatedSites.new(), Store = SimulatedStore.new() { run() }
  taken = Clock.monotonic() - start
  if taken > 10s { panic("it took {taken}") }
  Console.print("it took {taken}")
}
