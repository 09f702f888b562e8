type Block = Int where 0 <= it <= 20

test "each block counts once, however the spans overlap" (batches: List<List<(Block, Block)>>) {
  var set = SpanSet.new(), is_in = [false; 20]
  for batch in batches {
    spans = batch.map(((a, b)) => Span { start: min(a, b), end: max(a, b) })
    set.add_all(spans)
    for span in spans { is_in[span.start..span.end].fill(true) }
    expect set.size == is_in.count(each => each)
  }

  for start in 0..20 {
    for end in start + 1..=20 {
      expect set.overlaps(Span { start, end }) == is_in[start..end].has(true)
    }
  }

  while set.size > 0 {
    taken = set.take_first(3)
    expect is_in.find(true) == taken.start and not is_in[taken.start..taken.end].has(false)
    is_in[taken.start..taken.end].fill(false)
    expect taken.size() == 3 or is_in.get(taken.end) != true
  }

  expect not is_in.has(true) and set.first() is none
}
