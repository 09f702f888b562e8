// Keeps track of which of a site's blocks are free.

import sorted { SortedMap }
import ./span { Span }
import ./span_set { SpanSet }

// A free block is either blank or suspect, and only blank ones are handed out. Each run of those is
// in both maps, and no two runs touch.
pub type Space {
  pub readonly capacity: Size,
  pub readonly blank: Size,
  // Free blocks that may have old data in them, as the site's disk was lost after they were erased.
  pub readonly suspect: SpanSet = SpanSet.new(),
  // The blocks that have ever been used are just those before this, since runs are used from their
  // start.
  pub readonly unused_from: Size = 0,
  by_start: SortedMap<Size, Span>,
  by_size: SortedMap<(Size, Size), Span>,
}

pub fn Space.new(capacity: Size) -> Space {
  var space = Space { capacity, blank: 0, by_start: SortedMap.new(), by_size: SortedMap.new() }
  if capacity > 0 { space.add_run(Span { start: 0, end: capacity }) }
  space
}

// Every block that's neither used nor suspect is blank. It returns none if no site could be so.
pub fn Space.restore(capacity: Size, unused_from: Size, used: [Span], suspect: [Span]) -> Space? {
  var space = Space { ..Space.new(0), capacity, unused_from }, next: Size = 0
  for blocks in (used + suspect).sorted_by(each => each.start) {
    if blocks.is_empty() or blocks.start < next { return none }
    if next < blocks.start { space.add_run(Span { start: next, end: blocks.start }) }
    next = blocks.end
  }

  if not next <= unused_from <= capacity { return none }
  if next < capacity { space.add_run(Span { start: next, end: capacity }) }
  space.suspect.add_all(suspect)
  space
}

pub fn Space.free(self) -> Size { @blank + @suspect.size }

// Returns the blank run that's best for `wanted` blocks, which may be shorter than that. To keep
// the extent table small, it prefers one that starts at `continuing`, then the smallest that's long
// enough, and then the longest. It returns none if no block is blank.
pub fn Space.best_run(self, wanted: Size, continuing: Size?) -> Span? {
  if continuing is some(start) and @by_start.get(start) is some(run) { return run }
  for entry in @by_size.iter().at_least((wanted, 0)) { return entry.value }
  @by_size.last()?.value
}

pub fn Space.can_allocate(self, blocks: Span) -> Bool {
  @by_start.get(blocks.start) is some(run) and run.covers(blocks)
}

// Marks blocks as used. They have to be the start of a run that `best_run` returned.
pub fn Space.allocate(edit self, blocks: Span) {
  run = @by_start.get(blocks.start) else panic("blocks are allocated from the start of a free run")
  @remove_run(run)
  if blocks != run { @add_run(run.rest_from(blocks.end)) }
  @unused_from = max(@unused_from, blocks.end)
}

// Makes every free block that has ever been used suspect.
pub fn Space.distrust(edit self) {
  var used = List<Span>()
  for run in @by_start.values() {
    if run.start >= @unused_from { break }
    used.push(run.first(@unused_from - run.start))
  }

  for blocks in used { @allocate(blocks) }
  @suspect.add_all(used)
}

pub fn Space.can_trust(self, blocks: Span) -> Bool {
  not blocks.is_empty() and @suspect.first()?.first(blocks.size()) == blocks
}

// Marks the first suspect blocks as blank, now that they've been erased.
pub fn Space.trust(edit self, blocks: Span) {
  if @suspect.take_first(blocks.size()) != blocks { panic("suspect blocks are erased in order") }
  @release(blocks)
}

// Marks used blocks as blank.
pub fn Space.release(edit self, blocks: Span) {
  require not blocks.is_empty(), blocks.end <= @capacity

  var joined = blocks
  if @last_run_before(blocks.end) is some(previous) {
    if previous.end > blocks.start { panic("a block is released only once") }
    if previous.end == blocks.start {
      @remove_run(previous)
      joined.start = previous.start
    }
  }

  if @by_start.get(blocks.end) is some(next) {
    @remove_run(next)
    joined.end = next.end
  }

  @add_run(joined)
}

fn Space.last_run_before(self, block: Size) -> Span? {
  for entry in @by_start.iter().less_than(block).descending() { return entry.value }
  none
}

fn Space.add_run(edit self, run: Span) {
  _ = @by_start.put(run.start, run)
  _ = @by_size.put((run.size(), run.start), run)
  @blank += run.size()
}

fn Space.remove_run(edit self, run: Span) {
  _ = @by_start.remove(run.start)
  _ = @by_size.remove((run.size(), run.start))
  @blank -= run.size()
}
