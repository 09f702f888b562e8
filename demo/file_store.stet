// A store that's one real file, for a program to copy.

import io
import residency/store { Store }

pub data FileStore { path: Path }

pub FileStore is Store {
  fn load(self) -> Store.load {
    // This is the only call that a refused creation or opening makes.
    claim never uses files except [files.read]

    {
      file = io.open_to_write(@path)
      bytes = file.read_all()

      // After a failed sync, bytes can be read back that aren't on the disk until they're
      // rewritten.
      file.write_at(0, bytes)
      file.sync()
      :loaded(bytes)
    } catch _ {
      :failed
    }
  }

  fn save(self, offset: Size, bytes: [u8]) -> Store.save {
    @change(file => file.write_at(offset, bytes)) catch _ { return :failed }
    :done
  }

  fn truncate(self, size: Size) -> Store.truncate {
    @change(file => file.resize(size)) catch _ { return :failed }
    :done
  }
}

fn FileStore.change(self, work: fn(io.File) fails io.Error) {
  file = io.open_to_write(@path, create: false)
  work(file)
  file.sync()
}
