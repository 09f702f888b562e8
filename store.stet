// What a volume needs of the place that holds its record.

pub module

// A store is one run of bytes, such as a file, and is empty at first. It may say `done` only once a
// change would outlast a power cut. No operation has to be atomic.
pub port Store {
  // Gives all that the store holds, and changes nothing, since another program may be using it.
  load() within forever -> loaded(List<u8>) | failed

  // Puts the bytes at `offset`, in place of any that are there. That's never past the store's end,
  // but they may run on past it. A save that fails or is stopped may leave any first part of them.
  save(offset: Size, bytes: [u8]) keeps within forever -> done | failed

  // Cuts the store down to its first `size` bytes, which may be all of them. Once it's done they'll
  // outlast a power cut, even any that a failed save left. One that fails or is stopped may leave
  // more.
  truncate(size: Size) keeps within forever -> done | failed
}
