// Keeps a list of entries in the store, so that each is there wholly or not at all.
//
// The store holds a signature, and then a frame for each entry. A frame's header has the entry's
// size, a checksum of all the entries so far, and a checksum of those two. A torn save leaves a
// frame that the store ends in the middle of. A changed byte can't pass for that, since a size is
// believed only once its header has been checked.

import crc { crc32 }
import ../residency { Problem }
import ../store { Store }

// No text begins like this, so none can pass for a journal that was cut short.
const signature: [u8] = [0x89, 'r', 'e', 's', 'i', 'd', 'e', '1']
const header_size = 16

// Where the next frame goes, and the checksum of the entries before it.
pub type Journal { end: Size, checksum: u32 }

// Starts a journal in a store that's empty, or where an earlier start was cut short.
pub fn Journal.create(first: [u8]) -> Journal fails Problem {
  held = load()
  _ = parse(held) catch problem {
    if problem is not :empty_store { fail :store_in_use }
    if not held.is_empty() { truncate(0) }

    checksum = crc32(0, first)
    bytes = concat([signature, frame(first, checksum)])
    save(0, bytes)
    return Journal { end: bytes.size, checksum }
  }

  fail :store_in_use
}

// Gives the entries to `read`, which may refuse them. If it doesn't, a torn save is dropped.
pub fn Journal.open<T: Owned>(read: fn([[u8]]) -> T fails Problem) -> (Journal, T) fails Problem {
  held = load()
  Contents { entries, journal } = parse(held)
  value = read(entries)
  if journal.end < held.size { truncate(journal.end) }
  (journal, value)
}

pub fn Journal.append(edit self, entry: [u8]) fails Problem {
  checksum = crc32(@checksum, entry)
  bytes = frame(entry, checksum)
  save(@end, bytes)
  @end += bytes.size
  @checksum = checksum
}

// There's at least one entry.
data Contents { entries: List<[u8]>, journal: Journal }

fn parse(held: [u8]) -> Contents fails Problem {
  if signature.starts_with(held) { fail :empty_store }
  if not held.starts_with(signature) { fail :bad_record }

  var entries = List<[u8]>(), journal = Journal { end: signature.size, checksum: 0 }
  loop {
    match first_frame(held[journal.end..], journal.checksum) {
      :whole(entry, checksum) => {
        entries.push(entry)
        journal = Journal { end: journal.end + header_size + entry.size, checksum }
      }
      :cut_short => break
      :damaged => fail :bad_record
    }
  }

  if entries.is_empty() { fail :empty_store }
  Contents { entries, journal }
}

fn frame(entry: [u8], checksum: u32) -> List<u8> {
  var bytes = List<u8>()
  bytes.put_le64(u64(entry.size))
  bytes.put_le32(checksum)
  bytes.put_le32(crc32(0, bytes))
  bytes.extend(entry)
  bytes
}

type Frame = whole([u8], u32) | cut_short | damaged

fn first_frame(bytes: [u8], earlier: u32) -> Frame {
  if bytes.size < header_size { return :cut_short }
  if bytes.load_le32(12) != crc32(0, bytes[..12]) { return :damaged }

  size = bytes.load_le64(0)
  if size > u64(bytes.size - header_size) { return :cut_short }
  entry = bytes[header_size..][..Int(size)]
  checksum = crc32(earlier, entry)
  if bytes.load_le32(8) == checksum { :whole(entry, checksum) } else { :damaged }
}

fn load() -> List<u8> fails Problem {
  :loaded(bytes) = Store.load() else fail :store_failed
  bytes
}

fn save(offset: Size, bytes: [u8]) fails Problem {
  if Store.save(offset, bytes) is not :done { fail :store_failed }
}

fn truncate(size: Size) fails Problem {
  if Store.truncate(size) is not :done { fail :store_failed }
}
