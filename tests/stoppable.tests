// A store for tests in which the program stops partway through a call, as in a power cut.

import random
import residency/store { Store }

pub type Life = running | stopping | stopped

// A test's sites count their calls here, so that the program can stop in one of those too.
pub port Program {
  count_call() -> Life

  // Counts a call, and returns how many of its bytes it gets to.
  share_of(size: Size) -> Size
}

// How much work is done by the call that the program stops in.
pub type Share = halves(Int) | drawn(random.Rng)

pub shared type StoppableStore {
  pub record: List<u8> = [],
  // The program stops in the call that comes after this many more. It's negative from then on.
  pub calls_left: Int? = none,
  pub last_share: Share = :halves(0),
}

pub fn StoppableStore.has_stopped(self) -> Bool { @calls_left is some(left) and left < 0 }

pub StoppableStore is Program {
  fn count_call(edit self) -> Life {
    left = @calls_left else return :running
    @calls_left = left - 1
    if left > 0 { :running } else if left == 0 { :stopping } else { :stopped }
  }

  fn share_of(edit self, size: Size) -> Size {
    match @count_call() {
      :running => size
      :stopping => match edit @last_share {
        :halves(halves) => size * halves / 2
        :drawn(rng) => [0, rng.below(size + 1), size][rng.below(3)]
      }
      :stopped => 0
    }
  }
}

// Once the program has stopped the store fails, which is what ends the volume's call.
pub StoppableStore is Store {
  fn load(edit self) -> Store.load {
    if @count_call() is :running { :loaded(@record) } else { :failed }
  }

  fn save(edit self, offset: Size, bytes: [u8]) -> Store.save {
    share = @share_of(bytes.size)
    if share > 0 {
      @record.grow_to(offset + share, 0)
      @record[offset..][..share].copy_from(bytes[..share])
    }

    if @has_stopped() { :failed } else { :done }
  }

  fn truncate(edit self, size: Size) -> Store.truncate {
    share = @share_of(max(@record.size - size, 0))
    @record.truncate(@record.size - share)
    if @has_stopped() { :failed } else { :done }
  }
}
