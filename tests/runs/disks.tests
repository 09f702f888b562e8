// The faulty disks of the random runs. They go down and tear calls, and each byte on them says what
// range it belongs to.

import random
import residency/sites { Outcome, SiteId, Sites }
import ../stoppable { Program }

pub const most_ranges = 5
pub const block_size = 2

// No range is ever given this byte.
pub const junk: u8 = 255

// Nor this one, which stands for data that was erased, and has come back from a backup.
pub const restored: u8 = 254

// Bytes that are written together differ, so that one in the wrong place is noticed.
pub fn byte_for(range: Int, version: Int) -> u8 { u8(1 + range + most_ranges * (version % 47)) }

pub fn owner_of(byte: u8) -> Int? {
  if byte == 0 or byte == restored { none } else { (Int(byte) - 1) % most_ranges }
}

pub type Health = up | down | failing_to_read | failing_to_change

pub data Disk { bytes: List<u8>, was_written: List<Bool>, health: Health = :up }

// `approved` is by range. `visits` and `trespasses` have each range and site that a write has
// brought together.
pub shared type Watcher {
  pub rng: random.Rng = random.new(0),
  pub disks: List<Disk> = [],
  pub approved: List<List<SiteId>> = [],
  pub visits: Set<(Int, SiteId)> = Set(),
  pub trespasses: List<(Int, SiteId)> = [],
  // The sites that the volume has been told are down, by a call that failed or by `mark_down`.
  pub known_down: Set<SiteId> = Set(),
  // The bytes that sites have been asked to write or erase.
  pub written: Int = 0,
  pub erased: Int = 0,
  // The sites where an erase may have been torn or stopped, since their latest loss.
  pub half_erased: Set<SiteId> = Set(),
}

// Chooses which of `size` bytes a fault reaches. That may be any of them, including all or none.
pub fn reached_bytes(edit rng: random.Rng, size: Size) -> List<Bool> {
  cut = rng.below(size + 1)
  match rng.below(5) {
    0 => List.filled(size, false)
    1 => List.filled(size, true)
    2 => List.filled_by(size, at => at < cut)
    3 => List.filled_by(size, at => at >= cut)
    else => List.filled_by(size, _ => rng.chance(0.5))
  }
}

fn Watcher.change(edit self, site: SiteId, offset: Size, bytes: [u8]) -> Outcome {
  life = Program.count_call()
  edit disk = @disks[u32(site)]
  if life is not :running {
    for at, is_reached in reached_bytes(edit @rng, bytes.size) {
      if is_reached and life is :stopping and disk.health is not :down {
        disk.bytes[offset + at] = bytes[at]
      }
    }

    return :done
  }

  match disk.health {
    :up | :failing_to_read => {
      disk.bytes[offset..][..bytes.size].copy_from(bytes)
      :done
    }
    :failing_to_change => {
      for at, is_reached in reached_bytes(edit @rng, bytes.size) {
        if is_reached { disk.bytes[offset + at] = bytes[at] }
      }

      @break_down(site, :interrupted)
    }
    :down => @break_down(site, :down)
  }
}

fn Watcher.break_down(edit self, site: SiteId, outcome: Outcome) -> Outcome {
  @disks[u32(site)].health = :down
  @known_down.add(site)
  outcome
}

pub Watcher is Sites {
  fn read(edit self, site: SiteId, offset: Size, edit bytes: [u8]) -> Outcome {
    match @disks[u32(site)].health {
      :up | :failing_to_change => {
        bytes.copy_from(@disks[u32(site)].bytes[offset..][..bytes.size])
        :done
      }
      :failing_to_read => {
        for at, is_reached in reached_bytes(edit @rng, bytes.size) {
          bytes[at] = if is_reached { @disks[u32(site)].bytes[offset + at] } else { junk }
        }

        @break_down(site, :interrupted)
      }
      :down => @break_down(site, :down)
    }
  }

  fn write(edit self, site: SiteId, offset: Size, bytes: [u8]) -> Outcome {
    for range in bytes.filter_map(owner_of) {
      @visits.add((range, site))
      if not @approved[range].has(site) { @trespasses.push((range, site)) }
    }

    @written += bytes.size
    @disks[u32(site)].was_written[offset..][..bytes.size].fill(true)
    @change(site, offset, bytes)
  }

  fn erase(edit self, site: SiteId, offset: Size, size: Size) -> Outcome {
    @erased += size
    outcome = @change(site, offset, List.filled(size, u8(0)))
    if outcome is :interrupted { @half_erased.add(site) }
    outcome
  }
}
