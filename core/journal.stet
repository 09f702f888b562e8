// Keeps a list of entries in the store, so that each is there wholly or not at all.
//
// The store holds a signature, and then a frame for each entry. A frame's header has the entry's
// size, a checksum of all the entries so far, and a checksum of those two. A torn save leaves a
// frame that the store ends in the middle of. A changed byte can't pass for that, since a size is
// believed only once its header has been checked.
//
// A rewrite replaces all the entries with one that stands for them. It saves a spare copy of that
// at the end, then saves it over the start, and then cuts off the rest. So the start is damaged
// only while the spare is whole, and wherever it stops, both say the same.

import crc { crc32 }
import ../residency { Problem }
import ../store { Store }

// No text begins like this, so none can pass for a journal that was cut short.
const signature: [u8] = [0x89, 'r', 'e', 's', 'i', 'd', 'e', '1']
const header_size = 16

// The header of a frame that no store could hold, so whatever follows it is taken for a torn save.
// No entry has these bytes in it, as neither text nor a number has such a run of 255s.
const marker: List<u8> = header(u64.max_value(), u32.max_value())

// A journal may grow this much, besides doubling, before it's rewritten.
const slack = 4096

// The next frame goes at `end`, and `checksum` is that of the entries before it.
pub type Journal { end: Size, checksum: u32, limit: Int }

// Returns the journal that has just this entry.
fn Journal.of(first: [u8]) -> Journal {
  end = signature.size + header_size + first.size
  Journal { end, checksum: crc32(0, first), limit: 2 * end + slack }
}

// Starts a journal in a store that's empty, or where an earlier start was cut short.
pub fn Journal.create(first: [u8]) -> Journal fails Problem {
  claim if fails :store_in_use { Store.save never called and Store.truncate never called }

  held = load()
  _ = parse(held) catch problem {
    if problem is not :empty_store { fail :store_in_use }
    if not held.is_empty() { truncate(0) }

    journal = Journal.of(first)
    save(0, concat([signature, frame(first, journal.checksum)]))
    return journal
  }

  fail :store_in_use
}

// Gives the entries to `read`, which may refuse them. If it doesn't, a torn save is dropped, or a
// rewrite is finished.
pub fn Journal.open<T: Owned>(read: fn([[u8]]) -> T fails Problem) -> (Journal, T) fails Problem {
  held = load()
  Contents { entries, journal, is_spare } = parse(held)
  value = read(entries)

  // The cut is made even if there's nothing to cut off. The last save may have failed, and left an
  // entry that can be read but wouldn't outlast a power cut.
  if is_spare { journal.move_to_start(entries[0]) } else { truncate(journal.end) }
  (journal, value)
}

pub fn Journal.append(edit self, entry: [u8]) fails Problem {
  checksum = crc32(@checksum, entry)
  bytes = frame(entry, checksum)
  save(@end, bytes)
  @end += bytes.size
  @checksum = checksum
}

// Waiting until it has doubled keeps the cost of rewrites in proportion to what's appended. The
// caller may know that about `obsolete` bytes of the first entry are no longer needed.
pub fn Journal.is_overgrown(self, obsolete: Int = 0) -> Bool { @end > @limit - 2 * obsolete }

// Replaces all the entries with `first`, which has to mean the same, unless that saves no room.
pub fn Journal.rewrite(edit self, first: [u8]) fails Problem {
  rewritten = Journal.of(first)
  if rewritten.end + marker.size > @end {
    @limit = rewritten.limit
    return
  }

  save(@end, concat([marker, frame(first, rewritten.checksum)]))
  rewritten.move_to_start(first)
  self = rewritten
}

fn Journal.move_to_start(self, first: [u8]) fails Problem {
  save(signature.size, concat([frame(first, @checksum), marker]))
  truncate(@end)
}

// There's at least one entry. If it's a rewrite's spare copy, the journal is as it will be once
// that's at the start.
data Contents { entries: List<[u8]>, journal: Journal, is_spare: Bool = false }

fn parse(held: [u8]) -> Contents fails Problem {
  if signature.starts_with(held) { fail :empty_store }
  if not held.starts_with(signature) { fail :bad_record }

  var entries = List<[u8]>(), end = signature.size, earlier: u32 = 0
  loop {
    match first_frame(held[end..], earlier) {
      :whole(entry, checksum) => {
        entries.push(entry)
        end += header_size + entry.size
        earlier = checksum
      }
      :cut_short => break
      :damaged => {
        spare = spare_in(held) else fail :bad_record
        return Contents { entries: [spare], journal: Journal.of(spare), is_spare: true }
      }
    }
  }

  if entries.is_empty() { fail :empty_store }
  Contents { entries, journal: Journal { ..Journal.of(entries[0]), end, checksum: earlier } }
}

fn spare_in(held: [u8]) -> [u8]? {
  at = try held.find_bytes(marker)
  rest = held[at + marker.size..]
  :whole(spare, _) = first_frame(rest, 0) else return none

  // It ends the store, and moving it to the start mustn't reach it.
  if rest.size == header_size + spare.size and Journal.of(spare).end + marker.size <= at {
    spare
  } else {
    none
  }
}

fn frame(entry: [u8], checksum: u32) -> List<u8> {
  concat([header(u64(entry.size), checksum), entry])
}

fn header(size: u64, checksum: u32) -> List<u8> {
  var bytes = List<u8>()
  bytes.put_le64(size)
  bytes.put_le32(checksum)
  bytes.put_le32(crc32(0, bytes))
  bytes
}

type Frame = whole([u8], u32) | cut_short | damaged

fn first_frame(bytes: [u8], earlier: u32) -> Frame {
  if bytes.size < header_size { return :cut_short }
  if bytes.load_le32(12) != crc32(0, bytes[..12]) { return :damaged }

  size = bytes.load_le64(0)
  if size > u64(bytes.size - header_size) { return :cut_short }
  entry = bytes[header_size..][..Int(size)]
  checksum = crc32(earlier, entry)
  if bytes.load_le32(8) == checksum { :whole(entry, checksum) } else { :damaged }
}

// Changing any one byte of a whole frame makes it damaged. It can't pass for another, or for a torn
// one.
pub proof fn shows_change(bytes: [u8], earlier: u32, at: Int, byte: u8) {
  require first_frame(bytes, earlier) is :whole(entry, _) and 0 <= at < header_size + entry.size
  require byte != bytes[at]
  claim first_frame(bytes.with_item_at(at, byte), earlier) is :damaged

  if at < 12 {
    crc.crc32_shows_change(0, bytes[..12], at, byte)
  } else if at >= header_size {
    entry = bytes[header_size..][..Int(bytes.load_le64(0))]
    crc.crc32_shows_change(earlier, entry, at - header_size, byte)
  }
}

fn load() -> List<u8> fails Problem {
  :loaded(bytes) = Store.load() else fail :store_failed
  bytes
}

fn save(offset: Size, bytes: [u8]) fails Problem {
  if Store.save(offset, bytes) is not :done { fail :store_failed }
}

fn truncate(size: Size) fails Problem {
  if Store.truncate(size) is not :done { fail :store_failed }
}
