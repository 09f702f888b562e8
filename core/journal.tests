import ../simulated { SimulatedStore }

with Store = SimulatedStore.new()

fn reopened() -> (Journal, List<Text>) {
  Journal.open(entries => entries.map(entry => entry.utf8_lossy()))
}

// Returns the size of the store after each entry.
fn write_all(entries: [Text]) -> List<Int> {
  var journal = Journal.create(entries[0]), ends: List<Int> = [Store.bytes.size]
  for entry in entries[1..] {
    journal.append(entry)
    ends.push(Store.bytes.size)
  }

  ends
}

const three: List<Text> = ["tahi", "rua", "toru"]

test "a torn save is dropped, and the next entry takes its place" {
  ends = write_all(three)
  size = each(ends[0]..=ends[2])
  Store.bytes.truncate(size)
  kept = copy three[..ends.count(end => end <= size)]

  (opened, entries) = reopened()
  expect entries == kept
  var journal = copy opened
  journal.append("")
  expect reopened().1 == kept + [""]
}

test "a store is empty until the first entry is whole" {
  Store.bytes.truncate(each(0..write_all(three)[0]))
  held = Store.bytes
  expect reopened() fails :empty_store
  expect Store.bytes == held

  _ = Journal.create("")
  expect reopened().1 == [""]
}

test "any change to any byte is refused, and the store is left alone" {
  _ = write_all(three)
  at = each(0..Store.bytes.size)
  for _ in 0..255 {
    Store.bytes[at] = Store.bytes[at] +% 1
    expect reopened() fails :bad_record
    expect Journal.create("") fails :store_in_use
  }

  expect Store.save.calls.size == three.size and Store.truncate never called
}

test "a frame that's missing from the middle is noticed" {
  ends = write_all(three)
  Store.bytes.remove_range(ends[0], ends[1])
  expect reopened() fails :bad_record
}

test "a torn save stays if the entries are refused" {
  Store.bytes.truncate(write_all(three)[2] - 1)
  expect Journal.open<Int>(_ => fail Problem.bad_record) fails :bad_record
  expect Store.truncate never called
}

test "only the store's own word counts as saved" {
  var journal = Journal.create("tahi")
  Store.save.answer_next(each(:failed, :timed_out, :canceled, :malformed))
  expect journal.append("rua") fails :store_failed
}

// Returns what the store holds after each byte of the saves and the cut that a rewrite makes.
fn stages_of_rewrite(first: Str) -> List<List<u8>> {
  var journal = copy reopened().0, held = Store.bytes, stages = [Store.bytes].list()
  earlier = Store.save.calls.size
  journal.rewrite(first)
  for call in Store.save.calls[earlier..] {
    for at, byte in call.args.bytes {
      held.grow_to(call.args.offset + at + 1, 0)
      held[call.args.offset + at] = byte
      stages.push(held)
    }
  }

  while held.size > Store.bytes.size {
    _ = held.pop()
    stages.push(held)
  }

  expect held == Store.bytes
  stages
}

test "wherever a rewrite stops, the store has the old entries or the new one, and goes on working" {
  // Some are as long as the old first entry, so that the old second one comes right after them.
  first: Text = each("tahi", "rima", "", "tekau mā tahi")
  _ = write_all(three)
  stages = stages_of_rewrite(first)
  expect reopened().1 == [first] and Store.bytes.size < stages[0].size

  for stage in stages {
    Store.bytes = stage
    (opened, entries) = reopened()
    expect entries == three or entries == [first]

    var journal = copy opened
    journal.append("whā")
    expect reopened().1 == entries + ["whā"]
  }
}

test "after a stopped rewrite, a changed byte never gives other entries" {
  set_time_limit(120s)
  first: Text = each("tahi", "rima")
  _ = write_all(three)
  for stage in stages_of_rewrite(first) {
    for at in 0..stage.size {
      Store.bytes = stage
      Store.bytes[at] ^= u8(1 + at * 37 % 255)
      (_, entries) = reopened() catch problem {
        expect problem == :bad_record
        continue
      }

      expect entries == three or entries == [first]
    }
  }
}

test "a rewrite that would save no room isn't made, or tried again until the journal has doubled" {
  var journal = Journal.create("")
  while not journal.is_overgrown() { journal.append("tahi") }
  held = Store.bytes
  journal.rewrite("x".repeat(held.size - each(0, 39)))
  expect Store.bytes == held

  while not journal.is_overgrown() { journal.append("tahi") }
  expect Store.bytes.size > 2 * held.size
}
