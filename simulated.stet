// Sites and a store that live in memory, and fail when they're told to.

pub module

import ./sites { Outcome, SiteId, Sites }
import ./store { Store }

const page_size = 4096

type Health = up | down | failing

// Only pages that have been written take memory, so a site can be of any size.
type Disk { health: Health = :up, pages: Map<Int, List<u8>> = Map(), bytes_written: Int = 0 }

// A site comes into being, blank and working, when it's first named.
pub type SimulatedSites { disks: Map<SiteId, Disk> }

pub fn SimulatedSites.new() -> SimulatedSites { SimulatedSites { disks: Map() } }

// The site stops answering, and keeps its data.
pub fn SimulatedSites.take_down(edit self, site: SiteId) { @disk(site).health = :down }

pub fn SimulatedSites.bring_up(edit self, site: SiteId) { @disk(site).health = :up }

// The site goes down halfway through its next write or erase.
pub fn SimulatedSites.interrupt_next(edit self, site: SiteId) { @disk(site).health = :failing }

// The site loses all of its data, and is working again.
pub fn SimulatedSites.replace_disk(edit self, site: SiteId) {
  edit disk = @disk(site)
  disk.pages.clear()
  disk.health = :up
}

// Counts every byte that has ever been written to the site.
pub fn SimulatedSites.bytes_written(self, site: SiteId) -> Int {
  @disks.get(site)?.bytes_written else 0
}

// Counts the bytes with this value that the site holds now, as an inspector of its disk would. It
// can't count zeros, since every unused byte is one.
pub fn SimulatedSites.count_held(self, site: SiteId, value: u8) -> Int {
  require value != 0

  disk = @disks.get(site) else return 0
  var count = 0
  for _, page in disk.pages { count += page.count(byte => byte == value) }
  count
}

fn SimulatedSites.disk(edit self, site: SiteId) -> edit Disk { @disks.get_or_insert(site, Disk {}) }

pub SimulatedSites is Sites {
  fn read(edit self, site: SiteId, offset: Size, edit bytes: [u8]) -> Outcome {
    edit disk = @disk(site)
    if disk.health is :down { return :down }

    each_page(offset, bytes.size, part => {
      if disk.pages.get(part.page) is some(page) {
        bytes[part.done..][..part.size].copy_from(page[part.at..][..part.size])
      } else {
        bytes[part.done..][..part.size].fill(0)
      }
    })

    :done
  }

  fn write(edit self, site: SiteId, offset: Size, bytes: [u8]) -> Outcome {
    edit disk = @disk(site)
    (outcome, size) = attempt(edit disk.health, bytes.size)
    each_page(offset, size, part => {
      edit page = disk.pages.get_or_insert_by(part.page, () => List.filled(page_size, u8(0)))
      page[part.at..][..part.size].copy_from(bytes[part.done..][..part.size])
    })

    disk.bytes_written += size
    outcome
  }

  fn erase(edit self, site: SiteId, offset: Size, size: Size) -> Outcome {
    edit disk = @disk(site)
    (outcome, erased) = attempt(edit disk.health, size)
    each_page(offset, erased, part => {
      if part.size == page_size {
        _ = disk.pages.swap_remove(part.page)
      } else if edit disk.pages.get(part.page) is some(page) {
        page[part.at..][..part.size].fill(0)
      }
    })

    outcome
  }
}

// Returns how a change of `size` bytes ends, and how many of them it reaches.
fn attempt(edit health: Health, size: Size) -> (Outcome, Size) {
  match health {
    :up => (:done, size)
    :down => (:down, 0)
    :failing => {
      health = :down
      (:interrupted, size / 2)
    }
  }
}

// The `size` bytes from `at` in a page, which follow the `done` bytes in earlier pages.
data PagePart { page: Int, at: Int, size: Int, done: Int }

fn each_page(offset: Size, size: Size, visit: fn(PagePart)) {
  var done = 0
  while done < size {
    at = (offset + done) % page_size
    part_size = min(page_size - at, size - done)
    visit(PagePart { page: (offset + done) / page_size, at, size: part_size, done })
    done += part_size
  }
}

// Its `bytes` are all that it holds, and can be inspected and altered.
pub type SimulatedStore { pub bytes: List<u8>, health: Health = :up }

pub fn SimulatedStore.new() -> SimulatedStore { SimulatedStore { bytes: [] } }

// The store stops answering, and keeps its bytes.
pub fn SimulatedStore.take_down(edit self) { @health = :down }

pub fn SimulatedStore.bring_up(edit self) { @health = :up }

// The store goes down halfway through its next save.
pub fn SimulatedStore.interrupt_next(edit self) { @health = :failing }

pub SimulatedStore is Store {
  fn load(edit self) -> Store.load {
    if @health is :down { :failed } else { :loaded(@bytes) }
  }

  fn save(edit self, offset: Size, bytes: [u8]) -> Store.save {
    if offset > @bytes.size { return :failed }

    (outcome, size) = attempt(edit @health, bytes.size)
    @bytes.grow_to(offset + size, 0)
    @bytes[offset..][..size].copy_from(bytes[..size])
    if outcome is :done { :done } else { :failed }
  }

  fn truncate(edit self, size: Size) -> Store.truncate {
    if @health is :down { return :failed }
    @bytes.truncate(size)
    :done
  }
}
