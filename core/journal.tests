import ../simulated { SimulatedStore }

with Store = SimulatedStore.new()

fn reopened() -> (Journal, List<Text>) {
  Journal.open(entries => entries.map(entry => entry.utf8_lossy()))
}

// Returns the size of the store after each entry.
fn write_all(entries: [Text]) -> List<Int> {
  var journal = Journal.create(entries[0]), ends: List<Int> = [Store.bytes.size]
  for entry in entries[1..] {
    journal.append(entry)
    ends.push(Store.bytes.size)
  }

  ends
}

const three: List<Text> = ["tahi", "rua", "toru"]

test "a torn save is dropped, and the next entry takes its place" {
  ends = write_all(three)
  size = each(ends[0]..=ends[2])
  Store.bytes.truncate(size)
  kept = copy three[..ends.count(end => end <= size)]

  (opened, entries) = reopened()
  expect entries == kept
  var journal = copy opened
  journal.append("")
  expect reopened().1 == kept + [""]
}

test "a store is empty until the first entry is whole" {
  Store.bytes.truncate(each(0..write_all(three)[0]))
  held = Store.bytes
  expect reopened() fails :empty_store
  expect Store.bytes == held

  _ = Journal.create("")
  expect reopened().1 == [""]
}

test "any change to any byte is refused, and the store is left alone" {
  _ = write_all(three)
  at = each(0..Store.bytes.size)
  for _ in 0..255 {
    Store.bytes[at] = Store.bytes[at] +% 1
    expect reopened() fails :bad_record
    expect Journal.create("") fails :store_in_use
  }

  expect Store.save.calls.size == three.size and Store.truncate never called
}

test "a frame that's missing from the middle is noticed" {
  ends = write_all(three)
  Store.bytes.remove_range(ends[0], ends[1])
  expect reopened() fails :bad_record
}

test "a torn save stays if the entries are refused" {
  Store.bytes.truncate(write_all(three)[2] - 1)
  expect Journal.open<Int>(_ => fail Problem.bad_record) fails :bad_record
  expect Store.truncate never called
}

test "only the store's own word counts as saved" {
  var journal = Journal.create("tahi")
  Store.save.answer_next(each(:failed, :timed_out, :canceled, :malformed))
  expect journal.append("rua") fails :store_failed
}
