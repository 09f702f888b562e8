// What a volume needs of the places that hold its data.

pub module

// A volume numbers its sites from 0, in the order they were added.
pub type SiteId = distinct u32

pub type Outcome =
  | done
  // The site didn't answer, and nothing changed.
  | down
  // The site stopped partway, so any part of the work may have been done.
  | interrupted

// Offsets and sizes are in bytes. A byte that has never been written, or has been erased, reads as
// zero. Once a call has returned, whatever its outcome, it changes nothing more. If the volume has
// a store, work that's `done` has to outlast a power cut.
pub port Sites {
  read(site: SiteId, offset: Size, edit bytes: [u8]) -> Outcome
  write(site: SiteId, offset: Size, bytes: [u8]) -> Outcome
  erase(site: SiteId, offset: Size, size: Size) -> Outcome
}
