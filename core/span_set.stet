// A set of blocks, which takes memory for each run of them and not for each block.

import ./span { Span }

pub type SpanSet {
  pub readonly size: Size = 0,
  // The lowest is last. None is empty, and no two touch.
  pub readonly runs: List<Span> = [],
}

pub fn SpanSet.new() -> SpanSet { SpanSet {} }

// The spans may be in any order, and may overlap each other or the set.
pub fn SpanSet.add_all(edit self, spans: [Span]) {
  var all = replace(edit @runs, []) + spans.filter(span => not span.is_empty())
  all.sort_by(span => -span.end)
  for span in all {
    if edit @runs.last() is some(run) and span.end >= run.start {
      run.start = min(run.start, span.start)
    } else {
      @runs.push(span)
    }
  }

  @size = @runs.sum(run => run.size())
}

pub fn SpanSet.overlaps(self, span: Span) -> Bool {
  at = @runs.partition_point(run => run.start >= span.end)
  @runs.get(at) is some(run) and run.overlaps(span)
}

// Returns the lowest run.
pub fn SpanSet.first(self) -> Span? { @runs.last() }

// Removes the start of the lowest run, up to `limit` blocks, and returns it.
pub fn SpanSet.take_first(edit self, limit: Size) -> Span {
  run = @runs.pop() else panic("blocks are only taken from a set that has some")
  taken = run.first(limit)
  if taken != run { @runs.push(run.rest_from(taken.end)) }
  @size -= taken.size()
  taken
}
