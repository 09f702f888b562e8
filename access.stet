// Reading and writing a volume's blocks.

part of residency

// Fills `bytes` with whole blocks, from `first_block` on. If a site fails, it tries the next copy.
pub fn Volume.read(edit self, first_block: Int, edit bytes: [u8]) fails Problem | K.Failure
    uses Sites {
  @keeper.check()
  blocks = @blocks_for(first_block, bytes.size)
  var rest = blocks
  while not rest.is_empty() {
    extent = @table.first_in(rest)
    var part = extent.span
    edit unread = bytes[@bytes_between(blocks.start, part.start)..]
    if @best_source(extent) is some(source) {
      if not @fetch(source, part, edit unread) {
        @commit()
        continue
      }
    } else {
      (id, in_range) = @first_range_in(part)
      if not @range_at(id).is_unplaced(part.start) { fail why_unreadable(extent) }
      part = in_range
      unread[..@bytes_between(part.start, part.end)].fill(0)
    }

    rest = rest.rest_from(part.end)
  }
}

// Writes whole blocks, from `first_block` on, to each approved site that's up and has room for
// them. It returns the fewest copies that any block got, which is at least one, or 0 if there are
// no blocks.
//
// If it fails with `write_failed`, the blocks before the one that's named were written, and each
// byte from there on is either old or new. After `store_failed`, any of its bytes may be either.
// Any other failure changes nothing.
pub fn Volume.write(edit self, first_block: Int, bytes: [u8]) -> ignorable Size
    fails Problem | K.Failure uses Sites {
  @keeper.check()
  blocks = @blocks_for(first_block, bytes.size)
  @check_writable(blocks)

  var rest = blocks, fewest: Size? = none
  while not rest.is_empty() {
    (id, in_range) = @first_range_in(rest)
    (part, copies) = @write_first(id, in_range, bytes[@bytes_between(blocks.start, rest.start)..])
    if copies == 0 {
      @commit()
      fail :write_failed(part.start)
    }

    fewest = min(copies, fewest else copies)
    rest = rest.rest_from(part.end)
  }

  @commit()
  fewest else 0
}

fn Volume.check_writable(self, blocks: Span) fails Problem {
  var rest = blocks
  while not rest.is_empty() {
    (id, in_range) = @first_range_in(rest)
    for extent in @table.within(in_range) {
      if not extent.replicas.any(replica => @may_write(id, replica.site)) {
        fail :no_approved_room(extent.span.start)
      }
    }

    rest = rest.rest_from(in_range.end)
  }
}

fn Volume.may_write(self, id: RangeId, site: SiteId) -> Bool {
  @range_at(id).approves(site) and @is_up(site)
}

// Writes the first extent in `blocks`. It returns that extent's span, and how many sites took it.
fn Volume.write_first(edit self, id: RangeId, blocks: Span, bytes: [u8]) -> (Span, Size) {
  // Once any site has taken a write, no copy that missed it counts as up to date.
  claim if succeeds {
    (result.1 > 0) == (Volume.store(_, _, _, _, _) returned :done)
  }

  claim if succeeds and result.1 > 0 {
    every block in result.0.start..result.0.end {
      every site: SiteId {
        if @table.is_fresh_at(block, site) {
          any Volume.store(_, _, to, stored, _) returned :done {
            to.site == site and stored == result.0
          }
        }
      }
    }
  }

  // Nor can any be brought back by taking a loss back.
  claim if succeeds and result.1 > 0 {
    every block in result.0.start..result.0.end {
      every site: SiteId { not @set_aside.has(block, site) }
    }
  }

  delivery = @deliver(id, blocks, bytes)
  for miss in delivery.misses {
    if delivery.has_failed_at(miss.site) { @set_up(miss.site, false) }
  }

  if delivery.copies == 0 {
    @distrust_torn(delivery)
    @drop_spoiled(delivery)
  } else if not delivery.is_clean() {
    if delivery.was_unreadable { @review_schedule(id, delivery.blocks, delivery.copies) }
    @trust_only_written(delivery)
  }

  (delivery.blocks, delivery.copies)
}

// Sends the first extent in `blocks` to each site that may have it. It changes no copy's state.
fn Volume.deliver(edit self, id: RangeId, blocks: Span, bytes: [u8]) -> Delivery {
  claim if succeeds {
    (result.copies > 0) == (Volume.store(_, _, _, _, _) returned :done)
  }

  // Each copy either took the write, or is listed as having missed it.
  claim if succeeds {
    every block in result.blocks.start..result.blocks.end {
      every site: SiteId {
        if @table.replica_at(block, site) is some(replica) {
          (replica.is_fresh() or not result.was_all_fresh) and accounts_for(result, site)
        }
      }
    }
  }

  extent = @table.first_in(blocks)
  was_all_fresh = extent.replicas.all(replica => replica.is_fresh())
  was_unreadable = not was_all_fresh and @best_source(extent) is none
  var delivery = Delivery { blocks: extent.span, was_all_fresh, was_unreadable }
  for at, replica in extent.replicas {
    invariant every i in 0..at { accounts_for(delivery, extent.replicas[i].site) }

    site = replica.site
    if not @may_write(id, site) {
      delivery.misses.push(Miss { site, kind: :skipped })
      continue
    }

    if K.has_store { @keeper.save(@write_precautions(extent, delivery, site)) }
    match @store(id, replica, extent.span, bytes) {
      :done => delivery.copies += 1
      :down => delivery.misses.push(Miss { site, kind: :refused })
      :interrupted => delivery.misses.push(Miss { site, kind: :torn })
    }
  }

  delivery
}

spec fn accounts_for(delivery: Delivery, site: SiteId) -> Bool {
  (any miss in delivery.misses { miss.site == site })
    or any Volume.store(_, _, to, stored, _) returned :done {
      to.site == site and stored == delivery.blocks
    }
}

// If the program stops during a write, the copies may differ. Any one that was up to date has only
// old and new bytes, so the best of those is kept, and steps repair the rest from it. Room that the
// write may have reached is no longer empty, and a copy that may differ is no longer set aside.
fn Volume.write_precautions(self, extent: Extent, so_far: Delivery, next: SiteId) -> List<Change> {
  kept = extent.replicas
    .filter(replica => replica.is_fresh())
    .min_by(
      each => (so_far.has_failed_at(each.site) or not @is_up(each.site), each.state is :withdrawn)
    )
  var changes = extent.replicas
    .filter(replica => if replica.is_fresh() {
      replica != kept
    } else {
      replica.state is :empty and so_far.may_have_reached(replica.site, next)
    })
    .map(replica => Change.state_set(extent.span, replica.site, :stale))
  if so_far.was_all_fresh { return changes }

  spoiled = @set_aside.spoiled(extent.span, kept?.site, site => so_far.may_have_reached(site, next))
  for (blocks, site) in spoiled { changes.push(no_longer_set_aside(blocks, site)) }
  changes
}

// After a write that some site took, no other copy is up to date, or can be brought back.
fn Volume.trust_only_written(edit self, delivery: Delivery) {
  @set_aside.clear(delivery.blocks)
  @table.set_states(delivery.blocks, replica => delivery.state_of(replica))
  @note_states(delivery.blocks)
}

// After a write that no site finished, the copies that it never reached are still good. If there
// are none, one torn copy is kept, since that's all there is, and every later read has to agree.
fn Volume.distrust_torn(edit self, delivery: Delivery) {
  for miss in delivery.misses {
    if miss.kind is not :torn { continue }

    extent = @table.first_in(delivery.blocks)
    becomes_stale = if extent.is_fresh_at(miss.site) {
      extent.replicas.count(replica => replica.is_fresh()) > 1
    } else {
      extent.replica_at(miss.site)?.state == :empty
    }

    if becomes_stale { @set_state(extent.span, miss.site, :stale) }
  }
}

// After `distrust_torn`, a set-aside copy that may differ from the one that's read can no longer be
// brought back.
fn Volume.drop_spoiled(edit self, delivery: Delivery) {
  kept = @table.first_in(delivery.blocks).replicas.first_where(replica => replica.is_fresh())?.site
  spoiled = @set_aside.spoiled(delivery.blocks, kept, site => delivery.is_torn_at(site))
  for (blocks, site) in spoiled {
    @set_aside.remove(blocks, site)
    @keeper.note(no_longer_set_aside(blocks, site))
  }
}

// Sends the start of `bytes` to a site, as these blocks of a range.
fn Volume.store(self, id: RangeId, to: Replica, blocks: Span, bytes: [u8]) -> Outcome {
  require u32(id) < @ranges.size, @ranges[u32(id)].span.covers(blocks)
  proved require @ranges[u32(id)].rule.approved.has(to.site)
  proved require @table.has(blocks, to)
  proved require @keeper.is_saved()
  claim before Sites.write(site, _, _) { @ranges[u32(id)].rule.approved.has(site) }

  // Before a byte is sent, the site's count and the range's history both have its block.
  claim before Sites.write(site, _, _) {
    @ranges[u32(id)].blocks_at(site) >= blocks.size()
      and every block in blocks.start..blocks.end { is_held(@ranges[u32(id)].history, site, block) }
  }

  // The bytes go to just the room that the table has for those blocks, which is what gets erased.
  claim before Sites.write(site, offset, sent) {
    site == to.site
      and offset == (blocks.start + to.shift) * @options.block_size
      and sent.size == (blocks.end - blocks.start) * @options.block_size
  }

  proof @ranges[u32(id)].counts_what_is_held(to.site, blocks)
  Sites.write(to.site, @offset_at(to, blocks), bytes[..@bytes_between(blocks.start, blocks.end)])
}

// Reads blocks into the start of `bytes`. If the site fails, it's marked down and this returns
// false.
fn Volume.fetch(edit self, from: Replica, blocks: Span, edit bytes: [u8]) -> Bool {
  spec block_size = old @options.block_size
  proved require @table.has(blocks, from) and from.state is :current | :withdrawn
  claim if result { Sites.read(site: from.site) returned :done }
  claim before Sites.read(site, offset, wanted) {
    site == from.site
      and offset == (blocks.start + from.shift) * block_size
      and wanted.size == (blocks.end - blocks.start) * block_size
  }

  size = @bytes_between(blocks.start, blocks.end)
  if Sites.read(from.site, @offset_at(from, blocks), edit bytes[..size]) is :done { return true }
  @set_up(from.site, false)
  false
}

// A withdrawn site is read only if no approved one can be.
fn Volume.best_source(self, extent: Extent) -> Replica? {
  claim if result is some(source) {
    source.state is :current | :withdrawn and extent.replicas.has(source)
  }

  @reachable(extent, :current) else @reachable(extent, :withdrawn)
}

fn Volume.reachable(self, extent: Extent, state: State) -> Replica? {
  extent.replicas.first_where(replica => replica.state == state and @is_up(replica.site))
}

fn why_unreadable(extent: Extent) -> Problem {
  block = extent.span.start
  if extent.replicas.any(replica => replica.is_fresh()) {
    :unreachable(block)
  } else {
    :lost(block)
  }
}

// Returns the range that has the first of `blocks`, and as many of them as are in it.
fn Volume.first_range_in(self, blocks: Span) -> (RangeId, Span) fails Problem {
  id = @range_overlapping(blocks.first(1)) else fail :unmapped(blocks.start)
  if @range_at(id).is_destroyed { fail :destroyed(id) }
  (id, blocks.first(@range_at(id).span.end - blocks.start))
}

fn Volume.blocks_for(self, first_block: Int, size: Size) -> Span fails Problem {
  if size % @options.block_size != 0 { fail :partial_block }
  if not 0 <= first_block <= block_limit { fail :unmapped(first_block) }

  end = first_block + size / @options.block_size
  if end > block_limit { fail :unmapped(block_limit) }
  Span { start: first_block, end }
}

fn Volume.bytes_between(self, start: Size, end: Size) -> Size {
  (end - start) * @options.block_size
}

// Returns the byte at which a site keeps the first of `blocks`.
fn Volume.offset_at(self, replica: Replica, blocks: Span) -> Size {
  (blocks.start + replica.shift) * @options.block_size
}
