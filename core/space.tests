test "a run is chosen to keep blocks together" {
  var space = Space.new(100)
  space.allocate(Span { start: 0, end: 100 })
  expect space.best_run(1, none) is none

  small = Span { start: 10, end: 12 }
  medium = Span { start: 50, end: 55 }
  large = Span { start: 20, end: 40 }
  for run in [small, medium, large] { space.release(run) }
  expect space.best_run(5, none) == medium
  expect space.best_run(30, none) == large
  expect space.best_run(5, 10) == small
  expect space.best_run(5, 9) == medium
}

type Count = Int where 1 <= it <= 8
type Step = allocate(Count) | release(u8)

test "no block is handed out twice, and released blocks join up again" (steps: List<Step>) {
  var space = Space.new(24), is_used = [false; 24], held = List<Span>()
  for step in steps {
    match step {
      :allocate(count) => if space.best_run(count, none) is some(run) {
        blocks = run.first(count)
        expect not blocks.is_empty() and not is_used[blocks.start..blocks.end].has(true)
        space.allocate(blocks)
        is_used[blocks.start..blocks.end].fill(true)
        held.push(blocks)
      } else {
        expect not is_used.has(false)
      }
      :release(pick) => if not held.is_empty() {
        blocks = held.remove(Int(pick) % held.size)
        space.release(blocks)
        is_used[blocks.start..blocks.end].fill(false)
      }
    }

    expect space.free() == is_used.count(used => not used)
  }

  for blocks in held { space.release(blocks) }
  expect space.best_run(1, none) == Span { start: 0, end: 24 }
}
