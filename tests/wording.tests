// What a program's users are told when a call fails.

import residency { Problem, RangeId }
import residency/simulated { SimulatedSites, SimulatedStore }
import residency/sites { SiteId, Sites }
import residency/store { Store }
import ./helpers { add, bytes_in, marae, span }
import ./stored { written_at }

with Sites = SimulatedSites.new(), Store = SimulatedStore.new()

fn words_of(call: fn() fails Problem) -> Text? {
  call() catch problem { return "{problem}" }
  none
}

test "a failure's words name the site, the range or the block that it's about" {
  var volume = written_at([marae])
  expect words_of(() => volume.mark_down(SiteId(9))) == "the volume has no site 9"
  expect words_of(() => volume.destroy(RangeId(9))) == "the volume has no range 9"
  expect words_of(() => _ = add(edit volume, span(50, 60), [marae], 1))
    == "those blocks overlap range 0"
  expect words_of(() => _ = bytes_in(edit volume, span(100, 101))) == "block 100 isn't in any range"

  volume.mark_down(marae)
  expect words_of(() => _ = bytes_in(edit volume, span(0, 1)))
    == "every up-to-date copy of block 0 is at a site that's down"
  expect words_of(() => _ = volume.write(0, [8]))
    == "block 0 has no room at an approved site that's up"

  volume.mark_lost(marae)
  expect words_of(() => _ = bytes_in(edit volume, span(0, 1)))
    == "every up-to-date copy of block 0 has been lost"
}

test "the words for an empty note fit a taking back as well as a sign-off" {
  expect "{Problem.empty_note}" == "a note of who vouches for this is needed"
}
