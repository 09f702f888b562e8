// How a volume keeps its record, if it does.
//
// This is a volume's type parameter, and not an optional field, so that a program whose volumes
// have no store doesn't have to provide the Store port, or allow for waits and failures that can't
// happen.
//
// `NoStore` and `InStore` are declared in restart.stet, since a public type whose methods use a
// port has to be in a public module. They can't be implemented there too, as that would make the
// record's own types, such as `Change`, public.

import bytes
import ../residency { InStore, NoStore, Options, Problem }
import ../store { Store }
import ./journal { Journal }
import ./record { Change, Entry, Snapshot }

// About what an extent with a few copies takes in a snapshot.
const extent_bytes = 128

pub trait Keeper: Owned {
  type Failure
  const has_store: Bool

  // The store has never failed.
  spec is_working(self) -> Bool

  // Nor is any change that has been noted still to be saved.
  spec is_saved(self) -> Bool

  start(options: Options) -> Self fails Self.Failure

  // Fails if the store ever has.
  check(self) fails Self.Failure

  // The change will be part of the next save.
  note(edit self, take change: Change)

  // Puts the changes that have been noted on record, all or none. If the program stops before the
  // next save, opening makes the changes in `if_stopped` too.
  save(edit self, take if_stopped: List<Change>) fails Self.Failure

  // Whether it's time to rewrite the record, now that a snapshot would take about so many extents.
  is_overgrown(self, extents: Int) -> Bool

  // Makes this the whole record. It has to be of the volume that's on record already.
  rewrite(edit self, snapshot: Snapshot, extents: Int) fails Self.Failure
}

NoStore is Keeper {
  has_store = false
  spec fn is_working(self) -> Bool { true }
  spec fn is_saved(self) -> Bool { true }
  fn start(_options: Options) -> NoStore { NoStore {} }
  fn check(self) {}
  fn note(edit self, take _change: Change) {}
  fn save(edit self, take _if_stopped: List<Change>) {}
  fn is_overgrown(self, _extents: Int) -> Bool { false }
  fn rewrite(edit self, _snapshot: Snapshot, _extents: Int) {}
}

spec fn has_store_refused() -> Bool {
  (any Store.save(_, _) returned answer { answer is not :done })
    or (any Store.truncate(_) returned answer { answer is not :done })
}

InStore is Keeper {
  has_store = true
  spec fn is_working(self) -> Bool { not @has_failed }
  spec fn is_saved(self) -> Bool { not @has_failed and @unsaved.is_empty() }

  fn start(options: Options) -> InStore fails Problem {
    InStore { journal: Journal.create(bytes.encode(Snapshot { options, sites: [], ranges: [] })) }
  }

  fn check(self) fails Problem {
    if @has_failed { fail :store_failed }
  }

  fn note(edit self, take change: Change) { @unsaved.push(change) }

  fn save(edit self, take if_stopped: List<Change>) fails Problem {
    // Changes stop counting as unsaved only when the store says that it has their entry.
    claim if succeeds and not (old @unsaved).is_empty() { Store.save returned :done }
    claim @has_failed == (old @has_failed or has_store_refused())

    @check()
    if @unsaved.is_empty() and if_stopped == @if_stopped { return }

    entry = Entry { changes: replace(edit @unsaved, []), if_stopped }
    @journal.append(bytes.encode(entry)) catch _ {
      @has_failed = true
      fail :store_failed
    }

    @if_stopped = take entry.if_stopped
  }

  fn is_overgrown(self, extents: Int) -> Bool {
    @journal.is_overgrown(obsolete: max(@snapshot_extents - extents, 0) * extent_bytes)
  }

  fn rewrite(edit self, snapshot: Snapshot, extents: Int) fails Problem {
    claim @has_failed == (old @has_failed or has_store_refused())

    @snapshot_extents = extents
    @journal.rewrite(bytes.encode(snapshot)) catch _ {
      @has_failed = true
      fail :store_failed
    }
  }
}
