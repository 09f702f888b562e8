// A store that's one real file, for a program to copy.
//
// A power cut may garble whatever wasn't synced, and that can't be told from later damage. So the
// file's header has a mark, which says how many of the bytes after it count. New bytes go at the
// end, and are synced before the mark is changed. Any other change replaces the whole file.
//
// The mark is written only while the file and its name are synced, and all of its bytes are to
// count. So if the mark itself is garbled, they all do.

import crc { crc32 }
import io
import residency/store { Store }

pub data FileStore { path: Path }

// An earlier version's file has no header. All of its bytes count, and its first change adds one.
const signature: [u8] = [0x8a, 'r', 'e', 'c', 'o', 'r', 'd', '2']
const mark_size = 12

// It has the mark twice, so that one changed byte can't pass for a garbled mark.
const header_size = signature.size + 2 * mark_size

pub FileStore is Store {
  fn load(self) -> Store.load {
    // This is the only call that a refused creation or opening makes.
    claim never uses files except [files.read]

    :loaded(@read() catch _ { return :failed })
  }

  fn save(self, offset: Size, bytes: [u8]) -> Store.save {
    {
      if offset > 0 and @append(offset, bytes) { return :done }

      held = @read()
      if offset > held.size { return :failed }
      @replace(concat([held[..offset], bytes, held[min(offset + bytes.size, held.size)..]]))
      :done
    } catch _ {
      :failed
    }
  }

  fn truncate(self, size: Size) -> Store.truncate {
    {
      // Keeping all of it needs no copy, so a volume still opens on a disk that's full.
      if @append(size, []) { io.sync_parent(@path) } else { @replace(@read().first_items(size)) }
      :done
    } catch _ {
      :failed
    }
  }
}

fn FileStore.read(self) -> List<u8> {
  file = io.open(@path) catch io.Error { reason: :missing, .. } { return [] }

  // `read_all` would fail if another program kept saving meanwhile.
  var bytes = List.filled(file.size(), u8(0))
  count = file.read_at(0, edit bytes)
  bytes.truncate(count)
  if bytes.size >= header_size and bytes.starts_with(signature) {
    size = marked_size(bytes[..header_size])
    bytes.remove_range(0, header_size)
    if size is some(marked) { bytes.truncate(marked) }
  }

  bytes
}

// Returns false, and changes nothing, unless the file's mark is at `end`.
fn FileStore.append(self, end: Size, bytes: [u8]) -> Bool {
  file = io.open_to_write(@path, create: false)
  header = file.read_exact(0, header_size) else return false
  if not header.starts_with(signature) or marked_size(header) != end { return false }

  // What a failed save left is cut off, as writing over it isn't enough after a failed sync.
  at = header_size + end
  if bytes.is_empty() {
    // If the last cut's own sync failed, those bytes are still on the disk, unseen. Some disks skip
    // a cut to the same size.
    file.resize(at + 1) catch io.Error { reason: :full, .. } {}
  }

  if bytes.is_empty() or file.size() > at { file.resize(at) }
  file.write_at(at, bytes)
  file.sync()
  mark(file, end + bytes.size)
  true
}

fn FileStore.replace(self, bytes: [u8]) {
  // If the path is a link, the first call syncs the file's own folder, and the second the link's.
  io.save(@path, concat([signature, List.filled(2 * mark_size, u8(0)), bytes]))
  io.sync_parent(@path)
  mark(io.open_to_write(@path, create: false), bytes.size)
}

fn mark(file: io.File, size: Size) {
  var bytes = List<u8>()
  bytes.put_le64(u64(size))
  bytes.put_le32(crc32(0, bytes))
  file.write_at(signature.size, bytes + bytes)
  file.sync()
}

// Returns none if the header has no good mark.
fn marked_size(header: [u8]) -> Size? {
  good = try header[signature.size..].chunks(mark_size)
    .first_where(each => each.le32(8) == crc32(0, each[..8]))
  Size.of(try good.le64(0))
}
