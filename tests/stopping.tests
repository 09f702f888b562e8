// Stops the program at every call that it makes to a site or the store, and opens the store again.

import residency { StoredVolume }
import residency/simulated { SimulatedSites }
import residency/sites { Outcome, SiteId, Sites }
import residency/store { Store }
import ./helpers {
  bytes_in, city, first, marae, office, rule, second, settled, sevens, span, whole, with_empty_room,
}
import ./stoppable { Program, StoppableStore }
import ./stored { outline, restart, three_stored_sites, written_at }

// The program stops in the call after the next `calls`, which does so many halves of its work.
data Stop { calls: Int, halves: Int }

shared type StoppableSites { sites: SimulatedSites = SimulatedSites.new() }

StoppableSites is Sites {
  fn read(edit self, site: SiteId, offset: Size, edit bytes: [u8]) -> Outcome {
    share = Program.share_of(bytes.size)
    with Sites = edit @sites { Sites.read(site, offset, edit bytes[..share]) }
  }

  fn write(edit self, site: SiteId, offset: Size, bytes: [u8]) -> Outcome {
    share = Program.share_of(bytes.size)
    with Sites = edit @sites { Sites.write(site, offset, bytes[..share]) }
  }

  fn erase(edit self, site: SiteId, offset: Size, size: Size) -> Outcome {
    share = Program.share_of(size)
    with Sites = edit @sites { Sites.erase(site, offset, share) }
  }
}

with Store, Program = StoppableStore {}, Sites = StoppableSites {}

// Returns whether the program stopped before the work was over.
fn stops_in<E>(stop: Stop, work: fn() fails E) -> Bool {
  Store.calls_left = stop.calls
  Store.last_share = :halves(stop.halves)
  work() catch _ { expect Store.has_stopped() }
  has_stopped = Store.has_stopped()
  Store.calls_left = none
  has_stopped
}

// From a fresh start each time, stops at every point of `work`, opens the store and runs `check`.
fn stop_everywhere<E>(
  start: fn() -> StoredVolume fails E,
  work: fn(edit StoredVolume) fails E,
  check: fn(edit StoredVolume) fails E,
) {
  var calls = 0
  loop {
    for halves in 0..=2 {
      Sites.sites = SimulatedSites.new()
      Store.record = []
      var volume = start()
      if not stops_in(Stop { calls, halves }, () => work(edit volume)) {
        expect calls > 0
        return
      }

      volume = reopened()
      check(edit volume)
      restart(edit volume)
    }

    calls += 1
  }
}

// Opens the store, which gives the same volume even if that's stopped at any point and begun again.
fn reopened() -> StoredVolume {
  held = Store.record
  expected = outline(StoredVolume.open())
  for calls in 0..4 {
    for halves in 0..=2 {
      Store.record = held
      _ = stops_in(Stop { calls, halves }, () => _ = StoredVolume.open())
      expect outline(StoredVolume.open()) == expected
    }
  }

  StoredVolume.open()
}

fn with_rule(take volume: StoredVolume, sites: [SiteId], copies: Int) -> StoredVolume {
  volume.set_rule(first, rule(sites, copies))
  volume
}

fn read_without(edit volume: StoredVolume, site: SiteId) -> List<u8> {
  volume.mark_down(site)
  bytes = bytes_in(edit volume, whole)
  volume.mark_up(site)
  bytes
}

test "a move that's stopped loses nothing, and leaves nothing behind" {
  set_time_limit(120s)
  stop_everywhere(
    () => with_rule(written_at([marae]), [office], 1),
    volume => _ = volume.settle(),
    volume => {
      expect bytes_in(edit volume, whole) == sevens
      placed = volume.range(first).history.sum(event => match event {
        :placed(site, blocks) if site == office => blocks.size()
        else => 0
      })

      expect Sites.sites.count_held(office, 7) <= placed

      volume.set_rule(first, rule([city], 1))
      expect settled(edit volume) == []
      for site in [marae, office] {
        expect volume.range(first).withdrawal(site) == :complete
        expect Sites.sites.count_held(site, 7) == 0
      }

      expect Sites.sites.count_held(city, 7) == 100 and bytes_in(edit volume, whole) == sevens
    },
  )
}

test "a copy that may be partly made or partly erased is never read, and only one step is lost" {
  set_time_limit(120s)
  stop_everywhere(
    () => with_rule(written_at([marae]), [office], 1),
    volume => _ = volume.settle(),
    volume => {
      for site in [marae, office] {
        volume.mark_down(site)
        for start in 0..100 by 10 {
          bytes = bytes_in(edit volume, span(start, start + 10)) catch problem {
            expect problem == :unreachable(start)
            continue
          }

          expect bytes == sevens[..10]
        }

        volume.mark_up(site)
      }

      expect settled(edit volume) == [] and Sites.sites.bytes_written(office) <= 110
    },
  )
}

test "after a write that's stopped, each byte is old or new, and the copies agree" {
  stop_everywhere(
    () => written_at([marae, office]),
    volume => _ = volume.write(0, List.filled(10, u8(8))),
    volume => {
      bytes = bytes_in(edit volume, whole)
      expect bytes[..10].all(byte => byte is 7 | 8) and bytes[10..] == sevens[10..]
      expect volume.locations(first).all(each => each.blocks.end <= 10 or each.fresh.size == 2)

      expect settled(edit volume) == []
      for site in [marae, office] { expect read_without(edit volume, site) == bytes }
    },
  )
}

test "a write that's stopped keeps a copy at a site that hasn't failed it" {
  stop_everywhere(
    () => {
      volume = written_at([marae, office])
      Sites.sites.take_down(marae)
      volume
    },
    volume => _ = volume.write(0, List.filled(100, u8(8))),
    volume => if Sites.sites.count_held(office, 8) > 0 {
      expect bytes_in(edit volume, whole).count(byte => byte == 8)
        == Sites.sites.count_held(office, 8)
    },
  )
}

test "room that a stopped write or fill may have reached isn't given up, and the rest is" {
  is_write = each(true, false)
  stop_everywhere(
    () => {
      var volume = with_empty_room(three_stored_sites())
      if not is_write {
        volume.set_rule(first, rule([marae, office], 2))
        volume.mark_up(marae)
      }

      volume
    },
    volume => if is_write { _ = volume.write(0, sevens[..10]) } else { _ = volume.step() },
    volume => {
      sent = Sites.sites.bytes_written(office)
      volume.mark_down(marae)
      volume.set_rule(second, rule([office], 1))
      _ = volume.settle()
      withdrawal = volume.range(second).withdrawal(city)
      expect withdrawal == :pending(10) or (sent == 0 and withdrawal == :complete)
    },
  )
}

test "a scrub that's stopped is made again" {
  stop_everywhere(
    () => {
      var volume = with_rule(written_at([marae]), [office], 1)
      _ = volume.settle()
      _ = Sites.write(marae, 0, sevens)
      volume.mark_lost(marae)
      volume
    },
    volume => _ = volume.settle(),
    volume => expect settled(edit volume) == [] and Sites.sites.count_held(marae, 7) == 0,
  )
}

const checked = "Wrong site, disk checked (Ōtaki)"

fn with_loss(take volume: StoredVolume, site: SiteId) -> StoredVolume {
  volume.mark_lost(site)
  volume
}

test "a loss is taken back wholly or not at all" {
  stop_everywhere(
    () => with_loss(written_at([marae]), marae),
    volume => volume.take_back_loss(marae, checked),
    volume => {
      if not volume.range(first).history.has(:loss_taken_back(marae, checked)) {
        expect bytes_in(edit volume, whole) fails :lost(0)
        volume.take_back_loss(marae, checked)
      }

      expect bytes_in(edit volume, whole) == sevens
    },
  )
}

test "a lost copy that a stopped write may have missed isn't brought back" {
  stop_everywhere(
    () => {
      var volume = with_loss(written_at([marae, office]), marae)
      volume.mark_down(marae)
      volume
    },
    volume => _ = volume.write(0, List.filled(10, u8(8))),
    volume => {
      bytes = bytes_in(edit volume, whole)
      volume.mark_up(marae)
      volume.take_back_loss(marae, checked)
      expect settled(edit volume) == [] and Sites.sites.bytes_written(marae) <= 110
      for site in [marae, office] { expect read_without(edit volume, site) == bytes }
    },
  )
}

test "a lost copy that a stopped step may have partly erased isn't brought back" {
  stop_everywhere(
    () => with_loss(with_rule(written_at([marae]), [office], 1), marae),
    volume => _ = volume.step(),
    volume => {
      volume.take_back_loss(marae, checked)
      expect bytes_in(edit volume, span(10, 100)) == sevens[10..]
      bytes = bytes_in(edit volume, whole) catch :lost(0) { return }
      expect bytes == sevens
    },
  )
}

test "a write to lost blocks that's stopped leaves a copy to bring back, and no two that differ" {
  sites = each([marae][..], [marae, office][..])
  stop_everywhere(
    () => {
      var volume = written_at(sites)
      for site in sites { volume.mark_lost(site) }
      volume
    },
    volume => _ = volume.write(0, List.filled(10, u8(8))),
    volume => {
      for site in sites { volume.take_back_loss(site, checked) }
      bytes = bytes_in(edit volume, whole)
      expect bytes[..10].all(byte => byte is 7 | 8) and bytes[10..] == sevens[10..]
      expect settled(edit volume) == []
      for site in sites {
        expect Sites.sites.count_held(site, 8) == bytes.count(byte => byte == 8)
      }
    },
  )
}

test "a rewrite of the record that's stopped loses no call" {
  set_time_limit(120s)

  // Two of these notes make the record long enough for the next change to rewrite it.
  note = "x".repeat(2000)
  stop_everywhere(
    () => {
      var volume = written_at([marae, office])
      for _ in 0..2 { volume.sign_off(city, note) }
      volume
    },
    volume => {
      volume.withdraw(first, marae)
      expect Store.has_stopped() or Store.record.size < note.size
    },
    volume => {
      expect bytes_in(edit volume, whole) == sevens
      volume.withdraw(first, marae)
      expect settled(edit volume) == [(first, :too_few_sites, 100)]
      expect Sites.sites.count_held(marae, 7) == 0
    },
  )
}
