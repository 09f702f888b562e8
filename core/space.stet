// Keeps track of which of a site's blocks are free.

import sorted { SortedMap }
import ./span { Span }

// Each run of free blocks is in both maps, and no two runs touch.
pub type Space {
  pub readonly capacity: Size,
  pub readonly free: Size,
  by_start: SortedMap<Size, Span>,
  by_size: SortedMap<(Size, Size), Span>,
}

pub fn Space.new(capacity: Size) -> Space {
  var space = Space { capacity, free: 0, by_start: SortedMap.new(), by_size: SortedMap.new() }
  if capacity > 0 { space.add_run(Span { start: 0, end: capacity }) }
  space
}

// Returns the free run that's best for `wanted` blocks, which may be shorter than that. To keep the
// extent table small, it prefers one that starts at `continuing`, then the smallest that's long
// enough, and then the longest. It returns none if the site is full.
pub fn Space.best_run(self, wanted: Size, continuing: Size?) -> Span? {
  if continuing is some(start) and @by_start.get(start) is some(run) { return run }
  for entry in @by_size.iter().at_least((wanted, 0)) { return entry.value }
  @by_size.last()?.value
}

// Marks blocks as used. They have to be the start of a run that `best_run` returned.
pub fn Space.allocate(edit self, blocks: Span) {
  run = @by_start.get(blocks.start) else panic("blocks are allocated from the start of a free run")
  @remove_run(run)
  if blocks != run { @add_run(run.rest_from(blocks.end)) }
}

// Marks used blocks as free.
pub fn Space.release(edit self, blocks: Span) {
  require not blocks.is_empty(), blocks.end <= @capacity

  var joined = blocks
  if @last_run_before(blocks.end) is some(previous) {
    if previous.end > blocks.start { panic("a block is released only once") }
    if previous.end == blocks.start {
      @remove_run(previous)
      joined.start = previous.start
    }
  }

  if @by_start.get(blocks.end) is some(next) {
    @remove_run(next)
    joined.end = next.end
  }

  @add_run(joined)
}

fn Space.last_run_before(self, block: Size) -> Span? {
  for entry in @by_start.iter().less_than(block).descending() { return entry.value }
  none
}

fn Space.add_run(edit self, run: Span) {
  _ = @by_start.put(run.start, run)
  _ = @by_size.put((run.size(), run.start), run)
  @free += run.size()
}

fn Space.remove_run(edit self, run: Span) {
  _ = @by_start.remove(run.start)
  _ = @by_size.remove((run.size(), run.start))
  @free -= run.size()
}
