// Keeps a volume's record in demo/file_store.stet, on a simulated disk.

import codec
import file_details
import io
import random
import residency { StoredVolume }
import system { FakeDisk }
import residency/simulated { SimulatedSites, SimulatedStore }
import residency/sites { Sites }
import residency/store { Store }
import ../demo/file_store { FileStore }
import ./helpers { add, bytes_in, first, marae, office, rule, sevens, span, whole }
import ./stored { outline, restart, written_at }

with Fs, Disk, FileInfo, FileControl = FakeDisk.new()
with Sites = SimulatedSites.new(), Store = FileStore { path: "volume.record" }

fn two_copies() -> StoredVolume { written_at([marae, office]) }

test "a refused creation doesn't write to the record" {
  var volume = two_copies()
  changes = Disk.changes_tried
  expect StoredVolume.new() fails :store_in_use
  expect Disk.changes_tried == changes

  volume.withdraw(first, marae)
  expect StoredVolume.open().range(first).rule.approved == [office]
}

test "opening a path where there's no file leaves none" {
  expect StoredVolume.open() fails :empty_store
  expect Fs.files.is_empty()
}

test "a path whose folder is missing opens as empty, and no volume can be created there" {
  with Store = FileStore { path: "missing/volume.record" } {
    expect StoredVolume.open() fails :empty_store
    expect StoredVolume.new() fails :store_failed
  }

  expect Fs.files.is_empty()
}

test "whatever the file holds, a refusal changes nothing on the disk" (seed: u64) {
  var rng = random.new(seed)
  _ = two_copies()
  var held = copy Fs.files["volume.record"]
  match rng.below(4) {
    0 => held.truncate(rng.below(held.size))
    1 => held[rng.below(held.size)] ^= u8(1 + rng.below(255))
    2 => held = List.filled_by(rng.below(20), _ => u8(rng.below(256)))
    else => {}
  }

  io.save("volume.record", held)
  before = (Fs.files, Disk.changes_tried)
  _ = (if each(true, false) { StoredVolume.new() } else { StoredVolume.open() }) catch problem {
    expect problem is :store_in_use | :empty_store | :bad_record
    expect (Fs.files, Disk.changes_tried) == before
    return
  }
}

test "what opening shows outlasts a power cut, though its own save had failed" {
  var volume = two_copies()
  Disk.syncs_before_failure = each(0..3)
  volume.withdraw(first, marae) catch :store_failed {}
  Disk.syncs_before_failure = none

  shown = StoredVolume.open().range(first).rule
  Disk.restart(each(0..4))
  expect StoredVolume.open().range(first).rule == shown
}

test "a record behind a link to a new file outlasts a power cut" {
  io.make_folders("safe")
  file_details.make_symlink("safe/volume.record", "volume.record")
  io.sync_parent("volume.record")

  var volume = two_copies()
  volume.withdraw(first, marae)
  Disk.restart(each(0..8))
  expect StoredVolume.open().range(first).rule.approved == [office]
}

// Leads the record's path through up to three links, each in a folder of its own. At the end
// there may be an empty file, whose name hasn't been synced.
fn lay_out_path(edit rng: random.Rng) {
  var path: Path = "volume.record"
  targets: List<Path> = ["/here/a/next", "/here/b/next", "/tmp/next"]
  for folder in ["a", "b"] { io.make_folders("./{folder}") }
  for target in rng.sample(targets, rng.below(4)) {
    file_details.make_symlink(target, path)
    io.sync_parent(path)
    path = target
  }

  if rng.chance(0.3) { _ = io.create_new(path, none) }
}

test "wherever its path leads, a new volume outlasts a power cut" (seed: u64) {
  var rng = random.new(seed)
  lay_out_path(edit rng)
  before = outline(two_copies())
  Disk.restart(rng.below(100))
  expect outline(StoredVolume.open()) == before
}

// Starts afresh, and cuts the power after so many of the changes that `work` makes to the disk. It
// returns whether the work ended first.
fn outruns_cut<E>(changes: Int, seed: Int, work: fn(edit StoredVolume) fails E) -> Bool {
  Fs.files.clear()
  Disk.garbles_torn_writes = true
  var volume = two_copies()
  Disk.power_loss_after = changes
  has_returned = {
    work(edit volume)
    true
  } catch _ {
    false
  }

  Disk.restart(seed)
  has_returned
}

test "a withdrawal that a power cut stops is made wholly or not at all" {
  seed = each(0..12)
  var changes = 0, has_returned = false
  while not has_returned {
    has_returned = outruns_cut(changes, seed, volume => volume.withdraw(first, marae))
    var volume = StoredVolume.open()
    expect bytes_in(edit volume, whole) == sevens
    approved = volume.range(first).rule.approved
    expect approved == [office] or (approved == [marae, office] and not has_returned)
    changes += 1
  }
}

test "the volume opens wherever a power cut stops its writes" {
  set_time_limit(120s)
  changes = each(0..400)
  for seed in 0..12 {
    expect not outruns_cut(changes, seed, volume => for _ in 0..400 { volume.write(0, [8]) })
    var volume = StoredVolume.open()
    expect bytes_in(edit volume, span(1, 100)) == sevens[1..]
  }
}

test "a failed sync doesn't leave later calls to be lost in a power cut" {
  set_time_limit(120s)
  var volume = two_copies()
  Disk.syncs_before_failure = each(0..200)
  loop {
    volume.write(0, [8]) catch :store_failed { break }
  }

  Disk.syncs_before_failure = none

  volume = StoredVolume.open()
  volume.withdraw(first, marae)
  Disk.restart(0)
  expect StoredVolume.open().range(first).rule.approved == [office]
}

// An earlier version's file, with what `two_copies` makes.
fn put_older_file() {
  lines = [
    "iXJlc2lkZTEaAAAAAAAAAGfmfzdsYH6GhXwImEAUaI2Dvb1gYGCDegVRze/tARhkCmASAAAAAAAAALbz9qw7wOuJ",
    "gvu/Y+xgYcIURUVtYXJhZRhkEwAAAAAAAADuM1i0aDSwroL7v2PsYGHCFEVGb2ZmaWNlGGQRAAAAAAAAANp8AMSc",
    "qWNkgvu/Y+xgYcIURURjaXR5GGRgAAAAAAAAAIi2Y0bQatZrgvu/Y+xgY8TvSEpjb2xsZWN0aW9uSWd1YXJkaWFu",
    "c4IkH/RhGGQAgiRwdKACQgABw3lkAIIkH/RhGGQAg8dKRsff2cC/YgAAw3lkAIIkH/RhGGQAg8dKRsff2cC/YgAB",
    "FgAAAAAAAACvz2pPcYl6boL7v2PsYcMZfIIkH/RhGGQAAcA6yWAHAAAAAAAAAA0Bq4+ZZhHMgvu/Y+xgYA==",
  ]

  io.save("volume.record", codec.from_base64(lines.join("")) else panic("it's base64"))
}

test "an earlier version's file still opens, and can be added to" {
  expected = with Store = SimulatedStore.new() { outline(two_copies()) }
  put_older_file()
  var volume = StoredVolume.open()
  expect outline(volume) == expected
  volume.withdraw(first, marae)
  restart(edit volume)
}

// Does `work` with one of the disk's faults lying in wait. Then the program may be killed, the
// system may forget what it couldn't sync, and the power may be cut.
fn with_fault<E>(edit rng: random.Rng, work: fn() fails E) {
  after = rng.below([4, 12, 40][rng.below(3)])
  fault = rng.below(4)
  match fault {
    0 => Disk.power_loss_after = after
    1 => Disk.syncs_before_failure = after
    2 => Disk.failing_changes = [after]
    else => Disk.failing_calls = [after]
  }

  work() catch _ {}
  (Disk.syncs_before_failure, Disk.failing_changes, Disk.failing_calls) = (none, [], [])
  if rng.chance(0.5) { Disk.lose_added_bytes() }
  if rng.chance(0.5) { Disk.kill_process() }
  if rng.chance(0.2) { Disk.drop_cache() }
  if fault == 0 or rng.chance(0.3) { Disk.restart(rng.below(1000)) }
}

// Rule 8. The range's number of copies goes up by one with each change of rule, so it says which
// of them the record has. The long notes have the record rewritten every few calls.
test "whatever the disk does, the volume opens, and has forgotten no call that returned" (
  seed: u64,
) {
  set_time_limit(120s)
  var rng = random.new(seed)
  Disk.garbles_torn_writes = true
  Disk.shows_freed_blocks = rng.chance(0.5)
  Disk.truncate_always_writes = rng.chance(0.5)
  lay_out_path(edit rng)
  if rng.chance(0.3) {
    put_older_file()
  } else {
    with_fault(edit rng, () => _ = StoredVolume.new())
    var volume = StoredVolume.open() catch :empty_store { StoredVolume.new() }
    _ = add(edit volume, whole, [volume.add_site("marae", 100), volume.add_site("office", 100)], 2)
  }

  var returned = 2, tried = 2
  for _ in 0..20 {
    notes = List.filled_by(rng.below(4), _ => "x".repeat(1 + rng.below(5000)))
    with_fault(edit rng, () => {
      var volume = StoredVolume.open()
      copies = volume.range(first).rule.copies
      expect returned <= copies <= tried
      (returned, tried) = (copies, copies)
      for note in notes {
        volume.sign_off(marae, note)
        tried += 1
        volume.set_rule(first, rule([marae, office], tried))
        returned = tried
      }
    })
  }

  expect returned <= StoredVolume.open().range(first).rule.copies <= tried
}

// Rule 10.
test "a file with a changed byte is refused or opens the same, even after a power cut" {
  set_time_limit(120s)
  _ = outruns_cut(each(0..6), each(0..4), volume => volume.withdraw(first, marae))
  held = Fs.files["volume.record"]
  expected = outline(StoredVolume.open())
  for at in 0..held.size {
    var changed = copy held
    changed[at] ^= u8(1 + at * 37 % 255)
    io.save("volume.record", changed)
    opened = StoredVolume.open() catch :bad_record { continue }
    expect outline(opened) == expected
  }
}

test "a volume opens on a disk that has filled up" {
  var volume = two_copies()
  Disk.free_bytes = each(0, 10)
  expect volume.withdraw(first, marae) fails :store_failed
  volume = StoredVolume.open()
  expect bytes_in(edit volume, whole) == sevens
}

test "a cut whose own sync failed is made again" {
  Disk.truncate_always_writes = each(true, false)

  // This leaves a torn save for opening to cut off.
  expect not outruns_cut(1, 1, volume => volume.withdraw(first, marae))
  Disk.syncs_before_failure = 0
  expect StoredVolume.open() fails :store_failed
  Disk.syncs_before_failure = none

  Disk.power_loss_after = each(0..8)
  { _ = StoredVolume.open() } catch :store_failed {}
  Disk.restart(each(0..40))
  expect StoredVolume.open() succeeds
}

test "on average, a save writes a fixed multiple of its bytes, however large the record is" {
  var volume = two_copies()
  _ = volume.add_site("x".repeat(each(1, 30_000, 300_000)), 0)

  // These are enough for any of those records to be rewritten more than once.
  earlier = Disk.write_at.calls.size
  for _ in 0..1000 { volume.sign_off(marae, "x".repeat(1000)) }
  expect Disk.write_at.calls[earlier..].sum(call => call.args.data.size) <= 7 * 1000 * 1000
}

test "with no faults, the file store answers as the simulated store does" (seed: u64) {
  var rng = random.new(seed), model = SimulatedStore.new()
  for _ in 0..10 {
    at = if rng.chance(0.5) { model.bytes.size } else { rng.below(model.bytes.size + 3) }
    if rng.chance(0.7) {
      bytes = List.filled_by(rng.below(50), _ => u8(rng.below(256)))
      expect Store.save(at, bytes) == with Store = edit model { Store.save(at, bytes) }
    } else if not model.bytes.is_empty() {
      expect Store.truncate(at) == with Store = edit model { Store.truncate(at) }
    }

    expect Store.load() == :loaded(model.bytes)
  }
}
