// Giving a copy room at a site, setting its state, and freeing the room again.

part of residency

// Gives a site the first of `blocks`, up to `limit` of them, and returns those that it got. The
// site has to have some blank room, and none of the blocks yet.
fn Volume.reserve(
  edit self,
  id: RangeId,
  site: SiteId,
  blocks: Span,
  limit: Size,
  state: State,
) -> Span {
  require u32(id) < @ranges.size, @ranges[u32(id)].span.covers(blocks)
  claim result.start == blocks.start and result.size() <= limit
  claim every block in result.start..result.end {
    @table.replica_at(block, site) == @table.replica_at(result.start, site)
  }

  claim every block in 0..block_limit {
    every other: SiteId {
      other == site or @table.replica_at(block, other) == (old @table).replica_at(block, other)
    }
  }

  continuing = @continuation(site, blocks.start)
  space = @sites[index_of(site)].space
  run = space.best_run(blocks.size(), continuing) else panic("a site is only chosen if it has room")
  placed = blocks.first(min(limit, run.size()))
  @occupy(id, placed, Replica { shift: run.start - placed.start, site, state })
  placed
}

// The replica's room has to be the start of a blank run.
fn Volume.occupy(edit self, id: RangeId, blocks: Span, replica: Replica) {
  require u32(id) < @ranges.size, @ranges[u32(id)].span.covers(blocks)

  room = replica.room_for(blocks) else panic("a blank run is within its site")
  @sites[index_of(replica.site)].space.allocate(room)
  @table.add(blocks, replica)

  // allow(slow-guard): the loop is only over one range's approved sites.
  @ranges[u32(id)].record_placement(replica.site, blocks)
  @keeper.note(:placed(id, blocks, replica))
}

// Returns where `block` would have to go at a site to lie right after the block before it.
fn Volume.continuation(self, site: SiteId, block: Size) -> Size? {
  if block == 0 { return none }
  before = @table.first_in(Span { start: block - 1, end: block })
  block + (try before.replica_at(site)).shift
}

fn Volume.set_state(edit self, blocks: Span, site: SiteId, state: State) {
  // On record, this change also means that the copy isn't set aside.
  proved require every block in blocks.start..blocks.end { not @set_aside.has(block, site) }

  @table.set_state(blocks, site, state)
  @keeper.note(:state_set(blocks, site, state))
}

// Frees the room of blocks that a site has erased.
fn Volume.release(edit self, id: RangeId, erased: Replica, blocks: Span) {
  proved require u32(id) < @ranges.size and @ranges[u32(id)].span.covers(blocks)
  proved require @table.has(blocks, erased)
  claim Range.record_erasure.calls.size <= 1
  claim before Range.record_erasure(_, site, counted) { site == erased.site and counted == blocks }

  @set_aside.remove(blocks, erased.site)
  @table.remove(blocks, erased.site)
  room = Span { start: blocks.start + erased.shift, end: blocks.end + erased.shift }
  @sites[index_of(erased.site)].space.release(room)
  @ranges[u32(id)].record_erasure(erased.site, blocks)
  @watchlist.note_erasure(id, erased.site)
  @keeper.note(:erased(id, blocks, erased.site))
}
