// Helpers for tests of a volume that has a store.

import residency {
  Event, InStore, Keeper, Location, Options, RangeId, Rule, SiteStatus, Span, StoredVolume, Volume,
  Withdrawal,
}
import residency/simulated { SimulatedStore }
import residency/sites { SiteId }
import residency/store { Store }
import ./helpers { add_written, three_sites_kept_by, whole }

pub fn three_stored_sites() -> StoredVolume { three_sites_kept_by<InStore>(step_blocks: 10) }

// The first range has a copy at each of these sites, and fills them.
pub fn written_at(sites: [SiteId]) -> StoredVolume {
  var volume = three_stored_sites()
  _ = add_written(edit volume, whole, sites, sites.size)
  volume
}

// All that a volume says about itself.
pub data Outline { options: Options, sites: List<SiteStatus>, ranges: List<RangeOutline> }

pub data RangeOutline {
  name: Text,
  guardians: Text,
  span: Span,
  rule: Rule,
  is_destroyed: Bool,
  history: List<Event>,
  withdrawals: List<Withdrawal?>,
  locations: List<Location>,
}

pub fn outline<K: Keeper>(volume: Volume<K>) -> Outline {
  var sites = List<SiteStatus>(), ranges = List<RangeOutline>()
  loop {
    sites.push(volume.site(SiteId(u32(sites.size))) catch _ { break })
  }

  loop {
    id = RangeId(u32(ranges.size))
    range = volume.range(id) catch _ { break }
    ranges.push(RangeOutline {
      name: range.name,
      guardians: range.guardians,
      span: range.span,
      rule: range.rule,
      is_destroyed: range.is_destroyed,
      history: range.history,
      withdrawals: List.filled_by(sites.size, at => range.withdrawal(SiteId(u32(at)))),
      locations: volume.locations(id),
    })
  }

  Outline { options: volume.options, sites, ranges }
}

// Drops the volume, and opens the store, which has to give the same one back.
pub fn restart(edit volume: StoredVolume) {
  before = outline(volume)
  volume = StoredVolume.open()
  expect outline(volume) == before
}

// Makes calls that change nothing in the end, until the record has been rewritten.
pub fn churn_until_rewritten(edit volume: StoredVolume, site: SiteId) {
  cuts = Store.truncate.calls.size
  while Store.truncate.calls.size == cuts {
    volume.mark_down(site)
    volume.mark_up(site)
  }
}

// Changes each byte of the store in turn. Opening has to give the same volume, or change nothing.
pub fn expect_no_changed_byte_to_matter() {
  :loaded(held) = Store.load() else panic("the store is up")
  var store = SimulatedStore.new()
  store.bytes = held
  expected = with Store = edit store { outline(StoredVolume.open()) }
  for at in 0..held.size {
    store.bytes = held
    store.bytes[at] ^= u8(1 + at * 37 % 255)
    changed = store.bytes
    opened = with Store = edit store { outline(StoredVolume.open()) } catch problem {
      expect problem == :bad_record and store.bytes == changed
      continue
    }

    expect opened == expected
  }
}
