// Keeps a volume's record in demo/file_store.stet, on a simulated disk.

import file_details
import io
import random
import residency { RangeId, StoredVolume }
import system { FakeDisk }
import residency/simulated { SimulatedSites }
import residency/sites { Sites }
import residency/store { Store }
import ../demo/file_store { FileStore }
import ./helpers { add_written, bytes_in, marae, office, span }
import ./stored { outline, three_stored_sites }

with Fs, Disk, FileInfo, FileControl = FakeDisk.new()
with Sites = SimulatedSites.new(), Store = FileStore { path: "volume.record" }

const first = RangeId(0)
const whole = span(0, 100)
const sevens = List.filled(100, u8(7))

fn two_copies() -> StoredVolume {
  var volume = three_stored_sites()
  _ = add_written(edit volume, whole, [marae, office], 2)
  volume
}

test "a refused creation doesn't write to the record" {
  var volume = two_copies()
  changes = Disk.changes_tried
  expect StoredVolume.new() fails :store_in_use
  expect Disk.changes_tried == changes

  volume.withdraw(first, marae)
  expect StoredVolume.open().range(first).rule.approved == [office]
}

test "opening a path where there's no file leaves none" {
  expect StoredVolume.open() fails :empty_store
  expect Fs.files.is_empty()
}

test "whatever the file holds, a refusal changes nothing on the disk" (seed: u64) {
  var rng = random.new(seed)
  _ = two_copies()
  var held = copy Fs.files["volume.record"]
  match rng.below(4) {
    0 => held.truncate(rng.below(held.size))
    1 => held[rng.below(held.size)] ^= u8(1 + rng.below(255))
    2 => held = List.filled_by(rng.below(20), _ => u8(rng.below(256)))
    else => {}
  }

  io.save("volume.record", held)
  before = (Fs.files, Disk.changes_tried)
  _ = (if each(true, false) { StoredVolume.new() } else { StoredVolume.open() }) catch problem {
    expect problem is :store_in_use | :empty_store | :bad_record
    expect (Fs.files, Disk.changes_tried) == before
    return
  }
}

test "what opening shows outlasts a power cut, though its own save had failed" {
  var volume = two_copies()
  Disk.syncs_before_failure = each(0..3)
  volume.withdraw(first, marae) catch :store_failed {}
  Disk.syncs_before_failure = none

  shown = StoredVolume.open().range(first).rule
  Disk.restart(each(0..4))
  expect StoredVolume.open().range(first).rule == shown
}

test "a record behind a link to a new file outlasts a power cut" {
  io.make_folders("safe")
  file_details.make_symlink("safe/volume.record", "volume.record")
  io.sync_parent("volume.record")

  var volume = two_copies()
  volume.withdraw(first, marae)
  Disk.restart(each(0..8))
  expect StoredVolume.open().range(first).rule.approved == [office]
}

// Leads the record's path through up to three links, each in a folder of its own. At the end
// there may be an empty file, whose name hasn't been synced.
fn lay_out_path(edit rng: random.Rng) {
  var path: Path = "volume.record"
  targets: List<Path> = ["/here/a/next", "/here/b/next", "/tmp/next"]
  for folder in ["a", "b"] { io.make_folders("./{folder}") }
  for target in rng.sample(targets, rng.below(4)) {
    file_details.make_symlink(target, path)
    io.sync_parent(path)
    path = target
  }

  if rng.chance(0.3) { _ = io.create_new(path, none) }
}

test "wherever its path leads, a new volume outlasts a power cut" (seed: u64) {
  var rng = random.new(seed)
  lay_out_path(edit rng)
  before = outline(two_copies())
  Disk.restart(rng.below(100))
  expect outline(StoredVolume.open()) == before
}

// Starts afresh, and cuts the power after so many of the changes that `work` makes to the disk. It
// returns whether the work ended first.
fn outruns_cut<E>(changes: Int, seed: Int, work: fn(edit StoredVolume) fails E) -> Bool {
  Fs.files.clear()
  Disk.garbles_torn_writes = true
  var volume = two_copies()
  Disk.power_loss_after = changes
  has_returned = {
    work(edit volume)
    true
  } catch _ {
    false
  }

  Disk.restart(seed)
  has_returned
}

test "a withdrawal that a power cut stops is made wholly or not at all" {
  seed = each(0..12)
  var changes = 0, has_returned = false
  while not has_returned {
    has_returned = outruns_cut(changes, seed, volume => volume.withdraw(first, marae))
    var volume = StoredVolume.open()
    expect bytes_in(edit volume, whole) == sevens
    approved = volume.range(first).rule.approved
    expect approved == [office] or (approved == [marae, office] and not has_returned)
    changes += 1
  }
}

test "the volume opens wherever a power cut stops its writes" {
  set_time_limit(120s)
  changes = each(0..400)
  for seed in 0..12 {
    expect not outruns_cut(changes, seed, volume => for _ in 0..400 { volume.write(0, [8]) })
    var volume = StoredVolume.open()
    expect bytes_in(edit volume, span(1, 100)) == sevens[1..]
  }
}

test "a failed sync doesn't leave later calls to be lost in a power cut" {
  set_time_limit(120s)
  var volume = two_copies()
  Disk.syncs_before_failure = each(0..200)
  loop {
    volume.write(0, [8]) catch :store_failed { break }
  }

  Disk.syncs_before_failure = none

  volume = StoredVolume.open()
  volume.withdraw(first, marae)
  Disk.restart(0)
  expect StoredVolume.open().range(first).rule.approved == [office]
}
