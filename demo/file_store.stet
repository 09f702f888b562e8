// A store that's one real file, for a program to copy.

import io
import residency/store { Store }

pub data FileStore { path: Path }

pub FileStore is Store {
  fn load(self) -> Store.load {
    // This is the only call that a refused creation or opening makes.
    claim never uses files except [files.read]

    :loaded(@read() catch _ { return :failed })
  }

  fn save(self, offset: Size, bytes: [u8]) -> Store.save {
    {
      // `io.save` syncs the folder that the new file is really in, even behind a link.
      if offset == 0 and @read().is_empty() {
        io.save(@path, bytes)
      } else {
        @change(file => file.write_at(offset, bytes))
      }
    } catch _ {
      return :failed
    }

    :done
  }

  fn truncate(self, size: Size) -> Store.truncate {
    @change(file => {
      // After a failed sync, bytes can be read back that aren't on the disk until they're
      // rewritten.
      file.write_at(0, file.read_all().first_items(size))
      file.resize(size)
    }) catch _ {
      return :failed
    }

    :done
  }
}

fn FileStore.read(self) -> List<u8> {
  file = io.open(@path) catch io.Error { reason: :missing, .. } { return [] }

  // `read_all` would fail if another program kept saving meanwhile.
  var bytes = List.filled(file.size(), u8(0))
  count = file.read_at(0, edit bytes)
  bytes.truncate(count)
  bytes
}

fn FileStore.change(self, work: fn(io.File) fails io.Error) {
  file = io.open_to_write(@path, create: false)
  work(file)
  file.sync()
}
