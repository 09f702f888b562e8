import bytes { Bytes }

// One past the last block that a volume or a site can have.
pub const block_limit = 1 << 56

// The blocks from `start` up to, but not including, `end`.
pub data Span is Bytes { start: Size, end: Size } where start <= end

pub fn Span.size(self) -> Size { @end - @start }

pub fn Span.is_empty(self) -> Bool { @start == @end }

pub spec fn Span.has(self, block: Int) -> Bool { @start <= block < @end }

pub fn Span.overlaps(self, other: Span) -> Bool { @start < other.end and other.start < @end }

pub fn Span.covers(self, other: Span) -> Bool { @start <= other.start and other.end <= @end }

// Returns the first `count` blocks, or all of them if there are fewer.
pub fn Span.first(self, count: Size) -> Span {
  Span { start: @start, end: @start + min(count, @size()) }
}

// Returns the blocks from `block` on.
pub fn Span.rest_from(self, block: Size) -> Span {
  require @start <= block <= @end

  Span { start: block, end: @end }
}

// Returns both as one span, if `next` starts where this ends.
pub fn Span.followed_by(self, next: Span) -> Span? {
  if @end == next.start { Span { start: @start, end: next.end } } else { none }
}

Span is Shown {
  fn text(self) -> Text { "{@start}..{@end}" }
}
