// How a volume keeps its record, if it does.
//
// This is a volume's type parameter, and not an optional field, so that a program whose volumes
// have no store doesn't have to provide the Store port, or allow for waits and failures that can't
// happen.

import bytes
import ../residency { InStore, NoStore, Options, Problem }
import ./journal { Journal }
import ./record { Change, Entry, Snapshot }

pub trait Keeper: Owned {
  type Failure
  const has_store: Bool
  start(options: Options) -> Self fails Self.Failure

  // Fails if the store ever has.
  check(self) fails Self.Failure

  // The change will be part of the next save.
  note(edit self, take change: Change)

  // Puts the changes that have been noted on record, all or none.
  save(edit self) fails Self.Failure
}

NoStore is Keeper {
  has_store = false
  fn start(_options: Options) -> NoStore { NoStore {} }
  fn check(self) {}
  fn note(edit self, take _change: Change) {}
  fn save(edit self) {}
}

InStore is Keeper {
  has_store = true

  fn start(options: Options) -> InStore fails Problem {
    InStore { journal: Journal.create(bytes.encode(Snapshot { options })) }
  }

  fn check(self) fails Problem {
    if @has_failed { fail :store_failed }
  }

  fn note(edit self, take change: Change) { @unsaved.push(change) }

  fn save(edit self) fails Problem {
    @check()
    if @unsaved.is_empty() { return }

    entry = Entry { changes: replace(edit @unsaved, []) }
    @journal.append(bytes.encode(entry)) catch _ {
      @has_failed = true
      fail :store_failed
    }
  }
}
