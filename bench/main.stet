// Times a volume at size. Only the first trial keeps data, so the others time just the mapping.

import random
import residency { Keeper, Options, RangeId, Rule, Span, StoredVolume, Volume }
import residency/simulated { SimulatedSites, SimulatedStore }
import residency/sites { Outcome, SiteId, Sites }
import residency/store { Store }

type NoStorage {}

NoStorage is Sites {
  fn read(self, _site: SiteId, _offset: Size, edit _bytes: [u8]) -> Outcome { :done }
  fn write(self, _site: SiteId, _offset: Size, _bytes: [u8]) -> Outcome { :done }
  fn erase(self, _site: SiteId, _offset: Size, _size: Size) -> Outcome { :done }
}

const million = 1_000_000

fn timed<E>(label: Str, work: fn() fails E) fails E {
  start = Clock.monotonic()
  work()
  Console.print("  {label}: {(Clock.monotonic() - start).ms()} ms")
}

fn settle_fully<K: Keeper>(edit volume: Volume<K>) {
  if not volume.settle().is_empty() { panic("there's room for everything") }
}

fn with_data() {
  Console.print("1 GiB in two copies, on simulated sites")
  blocks = 1 << 18
  var volume = Volume.new()
  sites = List.filled_by(3, at => volume.add_site("site {at}", 2 * blocks))
  id = volume.add_range(
    "all",
    "guardians",
    Span { start: 0, end: blocks },
    Rule { approved: sites, copies: 2 },
  )

  var bytes = List.filled(1 << 20, u8(0))
  timed(
    "write it",
    () => for start in 0..blocks by 256 {
      bytes.fill(u8.wrap(start / 256))
      volume.write(start, bytes)
    },
  )

  volume.withdraw(id, sites[0])
  timed("withdraw a site", () => settle_fully(edit volume))
  volume.mark_down(sites[1])
  timed(
    "read it from the new copy",
    () => for start in 0..blocks by 256 {
      volume.read(start, edit bytes)
      if bytes.last() != u8.wrap(start / 256) { panic("the data is as it was written") }
    },
  )
}

fn scattered() {
  Console.print("One range of 16 GiB, scattered by writes while a site is down")
  blocks = 1 << 22
  var volume = Volume.new(), rng = random.new(1), bytes = List.filled(4096, u8(1))
  sites = List.filled_by(2, at => volume.add_site("site {at}", 2 * blocks))
  _ = volume.add_range(
    "all",
    "guardians",
    Span { start: 0, end: blocks },
    Rule { approved: sites, copies: 2 },
  )
  timed("a million reads", () => for _ in 0..million { volume.read(rng.below(blocks), edit bytes) })
  timed("a million writes", () => for _ in 0..million { volume.write(rng.below(blocks), bytes) })

  volume.mark_down(sites[0])
  timed(
    "a million more, with a step after each",
    () => for _ in 0..million {
      volume.write(rng.below(blocks), bytes)
      _ = volume.step()
    },
  )

  timed(
    "a million reads in {volume.extent_count()} extents",
    () => for _ in 0..million { volume.read(rng.below(blocks), edit bytes) },
  )

  volume.mark_up(sites[0])
  timed("plan the repair", () => _ = volume.plan())
  timed("repair", () => settle_fully(edit volume))
  Console.print("  {volume.extent_count()} extents are left")
}

fn crowded() {
  Console.print("100,000 ranges on 200 sites that are 98% used, each with 3 copies among 5 sites")
  var volume = Volume.new(Options { block_size: 512 }), rng = random.new(2)
  sites = List.filled_by(200, at => volume.add_site("site {at}", 98_000))
  timed(
    "add them",
    () => for at in 0..100_000 {
      rule = Rule { approved: rng.sample(sites, 5), copies: 3 }
      _ = volume.add_range("range", "guardians", Span { start: at * 64, end: (at + 1) * 64 }, rule)
    },
  )

  timed("settle", () => settle_fully(edit volume))
  timed("plan with nothing to do", () => _ = volume.plan())
  for site in sites[..2] { volume.mark_down(site) }
  timed("repair after two sites fail", () => settle_fully(edit volume))
  for at in 0..100_000 {
    volume.set_rule(RangeId(u32(at)), Rule { approved: rng.sample(sites[2..], 5), copies: 3 })
  }

  for site in sites[..2] { volume.mark_up(site) }
  timed("plan after every rule changes", () => _ = volume.plan())
  timed("move everything", () => settle_fully(edit volume))
}

fn trading_places() {
  Console.print("Two full sites trade 100,000 ranges each, through one free block")
  var volume = Volume.new(Options { block_size: 512 })
  sites = [volume.add_site("first", 400_000), volume.add_site("second", 400_001)]
  ids = List.filled_by(200_000, at => {
    rule = Rule { approved: [sites[at % 2]], copies: 1 }
    volume.add_range("range", "guardians", Span { start: at * 4, end: (at + 1) * 4 }, rule)
  })

  for at, id in ids {
    volume.set_rule(id, Rule { approved: [sites[1 - at % 2]], copies: 1 })
  }

  timed("move everything", () => settle_fully(edit volume))
}

fn with_store(writes: Int) {
  Console.print("With a simulated store, one range scattered by {writes.with_commas()} writes")
  blocks = 4 * writes
  var volume = StoredVolume.new(), rng = random.new(3)
  bytes = List.filled(4096, u8(1))
  sites = List.filled_by(2, at => volume.add_site("site {at}", 2 * blocks))
  rule = Rule { approved: sites, copies: 2 }
  _ = volume.add_range("all", "guardians", Span { start: 0, end: blocks }, rule)

  volume.mark_down(sites[0])
  timed("scatter it", () => for _ in 0..writes { volume.write(rng.below(blocks), bytes) })
  timed(
    "a million changes to a site, beside {volume.extent_count()} extents",
    () => for _ in 0..million / 2 {
      volume.mark_up(sites[0])
      volume.mark_down(sites[0])
    },
  )

  :loaded(record) = Store.load() else panic("the store is up")
  timed("open {record.size.with_commas()} bytes", () => volume = StoredVolume.open())
  timed("mark the wrong site lost", () => volume.mark_lost(sites[0]))
  timed("open it again", () => volume = StoredVolume.open())
  timed("take the loss back", () => volume.take_back_loss(sites[0], "Wrong site"))
  volume.mark_up(sites[0])
  timed("repair", () => settle_fully(edit volume))
  timed("a million writes", () => for _ in 0..million { volume.write(rng.below(blocks), bytes) })
}

fn main() {
  with Sites = SimulatedSites.new() { with_data() }
  with Sites = NoStorage {} {
    scattered()
    crowded()
    trading_places()
    for writes in [100, million] {
      with Store = SimulatedStore.new() { with_store(writes) }
    }
  }
}
