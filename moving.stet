// Planning moves, and carrying them out a step at a time.

part of residency

// Works out the moves that the volume needs, and how far it will still fall short of its rules. The
// next steps make those moves, unless a rule or a site changes first, a loss is signed off, or
// blocks that couldn't be read are written. Steps don't need this call, and without it they plan
// only a little way ahead.
pub fn Volume.plan(edit self) -> Plan {
  (plan, outlook) = planner.plan(@sites, @ranges, @table, @set_aside)
  @schedule = Schedule.of(plan.moves, outlook)
  plan
}

// Carries out part of the next move, which copies or erases at most `step_blocks` blocks, and
// returns that part. It returns none if there's nothing more that can be done. Any other call can
// be made between steps.
pub fn Volume.step(edit self) -> Move? fails K.Failure uses Sites {
  @keeper.check()
  loop {
    move = try @next_move()
    carried_out = @carry_out(move)
    @commit()

    // If a site fails, it's marked down, so the next plan does without it.
    done = carried_out else continue
    @schedule.advance(done)
    return Move { ..move, blocks: done }
  }
}

// Takes steps until there's nothing more that can be done. If it returns no shortfalls, every rule
// is met and every withdrawal is complete, as far as the volume knows which sites are up.
pub fn Volume.settle(edit self) -> List<Shortfall> fails K.Failure uses Sites {
  while @step() is not none {}
  @plan().shortfalls
}

// Plans if it has to, and returns none only if there's nothing more that can be done.
fn Volume.next_move(edit self) -> Move? {
  loop {
    match @schedule.next_task() {
      :make(move) => return move
      :nothing => return none
      :plan_relief => @schedule.plan_relief(@sites, @ranges, @table)
      :plan_afresh => {
        (first_moves, outlook) = planner.first_moves(@sites, @ranges, @table, @set_aside)
        @schedule = Schedule.of(first_moves, outlook)

        // This clears the watchlist of ranges that have moved, so that `add_range` needn't.
        _ = @is_any_range_waiting()
      }
    }
  }
}

// Tells the schedule that blocks which couldn't be read have just been written to so many sites.
// Call it while their copies are still set aside.
fn Volume.review_schedule(edit self, id: RangeId, blocks: Span, copies: Size) {
  @schedule.discard_if_short(blocks, copies, @ranges[u32(id)].rule, @sites)
  set_aside_at = @set_aside.within(blocks).map(((_, site)) => site)
  @schedule.note_movable(
    id,
    blocks,
    set_aside_at,
    @sites,
    planning_cost: @ranges.size + @table.size(),
  )
}

// Like `fill` and `erase`, this returns the start of the move that it did, or none if a new plan is
// needed, as when a site has failed.
fn Volume.carry_out(edit self, move: Move) -> Span? {
  match (move.action, move.range) {
    (:fill(site), some(id)) => @fill(id, move.blocks, site, move.blocks.size())
    (:erase(site), some(id)) if move.reason is :empty_room => @give_up(id, move.blocks, site)
    (:erase(site), some(id)) => @erase(id, move.blocks, site)
    (:transfer(from, to), some(id)) => {
      // If the erase were left for later, a new plan could take the new copy for a surplus one.
      filled = try @fill(id, move.blocks, to, @options.step_blocks)
      @erase(id, filled, from)
    }
    (:scrub(site), _) => @scrub(site, move.blocks)
    (_, none) => panic("only a scrub has no range")
  }
}

// Fills at most `limit` blocks, and copies at most `step_blocks`.
fn Volume.fill(edit self, id: RangeId, blocks: Span, site: SiteId, limit: Size) -> Span? {
  // A copy is marked up to date only once those blocks have been fetched, and its site has them.
  claim before ExtentTable.set_state(_, marked, at, state) {
    if state is :current | :withdrawn {
      last Volume.fetch(_, _, fetched, _) returned true
        and last Volume.store(_, _, to, stored, _) returned :done
        and fetched == marked
        and stored == marked
        and to.site == at
    }
  }

  // New room counts as up to date only if it starts at a block that has never had any.
  claim before Volume.reserve(_, _, _, reserved, _, state) {
    state is :stale | :empty or (old self).ranges[u32(id)].is_unplaced(reserved.start)
  }

  if not @range_at(id).approves(site) { panic("a plan only fills approved sites") }

  extent = @table.first_in(blocks.first(limit))
  whole = extent.span
  if extent.is_fresh_at(site) { return whole }

  has_room = extent.replica_at(site) is not none
  source = @best_source(extent) else {
    if has_room { return whole }

    // New room is blank, which is right only for blocks that have never been written.
    state: State = if @range_at(id).is_unplaced(whole.start) { :current } else { :empty }
    return @reserve(id, site, blocks, whole.size(), state)
  }

  // The room is taken before anything is sent, so even a torn copy is on record to be erased.
  var part = whole.first(@options.step_blocks)
  if not has_room { part = @reserve(id, site, blocks, part.size(), :stale) }
  target = @table.first_in(part).replica_at(site) else panic("the site has room for these blocks")

  var bytes = List.filled(@bytes_between(part.start, part.end), u8(0))
  if not @fetch(source, part, edit bytes) {
    // The blocks couldn't be read after all.
    if not has_room { @set_state(part, site, :empty) }
    return none
  }

  @commit_before_touching(target, part, is_in_doubt: target.state is :empty)
  outcome = @store(id, target, part, bytes)
  if outcome is not :done {
    // A copy that's set aside stays so, since it was sent just the bytes that it already had.
    if outcome is :interrupted and target.state is :empty { @set_state(part, site, :stale) }
    @set_up(site, false)
    return none
  }

  @set_aside.remove(part, site)
  @set_state(part, site, :current)
  part
}

// Erases room that's empty. A write may have put it to use since the plan was made.
fn Volume.give_up(edit self, id: RangeId, blocks: Span, site: SiteId) -> Span? {
  claim before Volume.erase(_, _, erased, at) {
    every block in erased.start..erased.end { (old @table).replica_at(block, at)?.state == :empty }
  }

  extent = @table.first_in(blocks.first(@options.step_blocks))
  if extent.replica_at(site)?.state != :empty or @best_source(extent) is not none {
    @schedule.discard()
    return none
  }

  @erase(id, extent.span, site)
}

fn Volume.erase(edit self, id: RangeId, blocks: Span, site: SiteId) -> Span? {
  // A good copy is erased only after another has answered for the same blocks.
  claim before Volume.wipe(_, _, doomed, wiped) {
    doomed.state is :stale | :empty
      or Volume.has_survivor(id: id, blocks: wiped, site: doomed.site) returned true
  }

  extent = @table.first_in(blocks.first(@options.step_blocks))
  part = extent.span
  replica = extent.replica_at(site) else panic("a plan only erases what a site holds")
  if replica.is_fresh() and not @has_survivor(id, part, site) { return none }
  if @wipe(id, replica, part) { part } else { none }
}

// Reads these blocks at another approved site, since any of them may have failed after it was last
// used. The blocks have to lie in one extent.
fn Volume.has_survivor(edit self, id: RangeId, blocks: Span, site: SiteId) -> Bool {
  proved require not blocks.is_empty() and @table.is_one_extent(blocks)
  claim if result { last Volume.fetch(_, _, _, _) returned true }
  claim before Volume.fetch(_, survivor, fetched, _) {
    fetched == blocks
      and survivor.site != site
      and survivor.state is :current | :withdrawn
      and (old self).table.has(blocks, survivor)
      and (old self).ranges[u32(id)].rule.approved.has(survivor.site)
  }

  survivor = @table.first_in(blocks).replicas
      .first_where(other => other.site != site and other.is_fresh() and @may_write(id, other.site))
    else panic("a plan never erases the last good copy")

  var probe = List.filled(@bytes_between(blocks.start, blocks.end), u8(0))
  @fetch(survivor, blocks, edit probe)
}

// Tells a site to erase its copy of these blocks, and returns whether it did.
fn Volume.wipe(edit self, id: RangeId, replica: Replica, blocks: Span) -> Bool {
  spec block_size = old @options.block_size
  require u32(id) < @ranges.size, @ranges[u32(id)].span.covers(blocks)
  proved require @table.has(blocks, replica)

  // Blocks count as erased only once their site has said that it erased just those bytes.
  claim Volume.release.calls.size <= 1
  claim before Volume.release(_, range, erased, released) {
    range == id
      and last Sites.erase(at, offset, size) returned :done
      and at == erased.site
      and offset == (released.start + erased.shift) * block_size
      and size == (released.end - released.start) * block_size
  }

  // What a site has erased, even in part, can't be brought back by taking a loss back.
  claim if succeeds and not (Sites.erase returned :down) {
    every block in blocks.start..blocks.end { not @set_aside.has(block, replica.site) }
  }

  is_in_doubt = replica.is_fresh() or @set_aside.has_any(blocks, replica.site)
  @commit_before_touching(replica, blocks, is_in_doubt)
  outcome =
    Sites.erase(replica.site, @offset_at(replica, blocks), @bytes_between(blocks.start, blocks.end))
  if outcome is not :done {
    if outcome is :interrupted {
      @set_aside.remove(blocks, replica.site)
      @set_state(blocks, replica.site, replica.outdated())
    }

    @set_up(replica.site, false)
    return false
  }

  @release(id, replica, blocks)
  true
}

// Erases the start of `room`, which is in the site's own blocks, so that it can be handed out.
fn Volume.scrub(edit self, site: SiteId, room: Span) -> Span? {
  spec block_size = old @options.block_size

  // Only suspect room is erased, and it counts as blank only once its site has said that it is.
  claim before Sites.erase(at, offset, size) {
    at == site
      and (old self).sites[u32(site)].space.suspect.first() is some(run)
      and run.start * block_size <= offset
      and offset + size <= run.end * block_size
  }

  claim before Space.trust(_, trusted) {
    last Sites.erase(at, offset, size) returned :done
      and at == site
      and offset == trusted.start * block_size
      and size == (trusted.end - trusted.start) * block_size
  }

  part = room.first(@options.step_blocks)
  if not (@sites[index_of(site)].space.suspect.first() is some(run) and run.covers(part)) {
    panic("a plan only scrubs suspect room")
  }

  if Sites.erase(site, @bytes_between(0, part.start), @bytes_between(part.start, part.end))
      is not :done {
    @set_up(site, false)
    return none
  }

  @sites[index_of(site)].space.trust(part)
  @keeper.note(:scrubbed(site, part))
  part
}
