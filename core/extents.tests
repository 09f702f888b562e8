import random

const everything = Span { start: 0, end: block_limit }

fn replica_at(site: Int, shift: Int = 0) -> Replica {
  Replica { shift, site: SiteId(u32(site)), state: :current }
}

// Adds the replica, or removes the one that its site already has.
fn toggle(edit replicas: List<Replica>, replica: Replica) {
  if replicas.find_where(other => other.site == replica.site) is some(at) {
    _ = replicas.remove(at)
  } else {
    replicas.push(replica)
  }
}

fn ExtentTable.toggle(edit self, span: Span, replica: Replica) {
  parts = @within(span).map(extent => (extent.span, extent.replica_at(replica.site)))
  for (part, held) in parts {
    if held is none { @add(part, replica) } else { @remove(part, replica.site) }
  }
}

test "blocks that lie side by side make one extent, whatever order they came in" {
  var table = ExtentTable.new(2)
  for block in [5, 1, 3, 0, 4, 2] {
    table.add(Span { start: block, end: block + 1 }, replica_at(0))
  }

  expect table.first_in(everything).span == Span { start: 0, end: 6 }
  expect table.size() == 2
}

test "the last block can be held" {
  var table = ExtentTable.new()
  last = Span { start: block_limit - 1, end: block_limit }
  table.add(last, replica_at(0))
  expect table.first_in(last).replicas == [replica_at(0)]
  expect table.size() == 2
}

test "a table that heals gives its pages back" {
  var table = ExtentTable.new()
  for block in 0..2000 by 2 {
    table.add(Span { start: block, end: block + 1 }, replica_at(0))
  }

  expect table.size() == 2000
  for start in 1..2000 by 100 { table.remove(Span { start, end: start + 99 }, SiteId(0)) }

  expect table.size() == 40 and table.pages.size <= 3
}

// Adding or dropping a page shifts the later ones, so each edit takes time in proportion to this.
test "a large table doesn't have a page for every few extents" {
  var table = ExtentTable.new(2)
  for block in 0..10_000 by 2 {
    table.add(Span { start: block, end: block + 1 }, replica_at(0))
  }

  expect table.size() == 10_000 and table.pages.size <= 1000
}

test "pages grow as the square root of the extents, in whatever order they're made" {
  rows = each(2, 3, 4)
  var table = ExtentTable.new(rows)
  var rng = random.new(1)
  var blocks = List.filled_by(4000, at => 2 * at)
  match each(0..3) {
    0 => {}
    1 => blocks.reverse()
    else => rng.shuffle(edit blocks)
  }

  for made, block in blocks {
    table.add(Span { start: block, end: block + 1 }, replica_at(0))
    expect table.pages.size.pow(2) <= 64 * rows * 2 * (made + 1)
  }
}

type Block = Int where 0 <= it <= 40
type Few = Int where 0 <= it <= 2
type PageRows = Int where 2 <= it <= 8
type Change = toggle(Few) | set_state(State) | clear
data Step { from: Block, to: Block, site: Few, change: Change }

test "the extent table agrees with a list that has an entry for each block" (
  steps: List<Step>,
  rows: PageRows,
) {
  var table = ExtentTable.new(rows), model = List.filled(41, List<Replica>())
  for step in steps {
    span = Span { start: min(step.from, step.to), end: max(step.from, step.to) }
    match step.change {
      :toggle(shift) => {
        replica = replica_at(step.site, shift)
        table.toggle(span, replica)
        for edit replicas in model[span.start..span.end] {
          toggle(edit replicas, replica)
          replicas.sort_by(each => each.site)
        }
      }
      :set_state(state) => {
        site = SiteId(u32(step.site))
        table.set_state(span, site, state)
        for edit replicas in model[span.start..span.end] {
          for edit replica in replicas {
            if replica.site == site { replica.state = state }
          }
        }
      }
      :clear => {
        table.clear(span)
        for edit replicas in model[span.start..span.end] { replicas.clear() }
      }
    }

    var listed = List<List<Replica>>()
    for extent in table.within(Span { start: 0, end: model.size }) {
      listed.grow_by(extent.span.size(), copy extent.replicas)
    }

    expect listed == model
    listed.dedup()
    expect table.size() == listed.size
  }
}
