// Adding ranges, changing their rules and looking them up.

part of residency

// Puts `span` in the care of its guardians, and gives its copies the blank room that's free at the
// sites they approve. Its blocks read as zeros until they're written. If another range is waiting
// for room for a first approved copy, this one gets only its own first, and steps make the rest.
pub fn Volume.add_range(edit self, name: Str, guardians: Str, span: Span, rule: Rule) -> RangeId
    fails Problem | K.Failure {
  claim if succeeds {
    u32(result) == old @ranges.size
      and @ranges.size == old @ranges.size + 1
      and @ranges[u32(result)].span == span
      and @ranges[u32(result)].rule.is_same_as(rule)
  }

  claim @keeps_rules(old self, changed: none)
  claim if fails and @keeper.is_working() { identical(self, old self) }

  @keeper.check()
  id = @add_unplaced_range(name, guardians, span, rule)
  copies = if @is_any_range_waiting() { 1 } else { rule.copies }
  for chosen in placement.place(@sites, span, @range_at(id).rule.approved, copies) {
    var rest = chosen.blocks
    while not rest.is_empty() {
      // Blank room is already a good copy of a range that's new.
      placed = @reserve(id, chosen.site, rest, rest.size(), :current)
      rest = rest.rest_from(placed.end)
    }
  }

  if not @range_at(id).unplaced().is_empty() { @watchlist.watch(id) }
  @commit()
  id
}

fn Volume.add_unplaced_range(
  edit self,
  name: Str,
  guardians: Str,
  span: Span,
  rule: Rule,
) -> RangeId fails Problem {
  if span.is_empty() { fail :empty_range }
  for site in rule.approved { @check_site(site) }
  if @range_overlapping(span) is some(other) { fail :overlaps(other) }

  @schedule.discard()
  id = RangeId(u32(@ranges.size))
  @ranges.push(Range.new(name, guardians, span, rule))
  _ = @ranges_by_start.put(span.start, id)
  @keeper.note(:range_added(name, guardians, span, rule))
  id
}

// Replaces a range's rule. It binds every write from now on, whether or not there's room to meet
// it.
pub fn Volume.set_rule(edit self, id: RangeId, rule: Rule) fails Problem | K.Failure {
  claim if succeeds { @ranges[u32(id)].rule.is_same_as(rule) }
  claim @keeps_rules(old self, changed: id)
  claim if fails { @is_unchanged_from(old self) }

  // It makes no old copy count as up to date, and no good one count as old.
  claim every block in 0..block_limit {
    every site: SiteId {
      @table.is_fresh_at(block, site) == (old @table).is_fresh_at(block, site)
    }
  }

  // A lack of room is never a reason to refuse.
  claim succeeds
    == (u32(id) < old @ranges.size
      and not (old @ranges)[u32(id)].is_destroyed
      and every site in rule.approved { u32(site) < old @sites.size }
      and @keeper.is_working())

  @keeper.check()
  if @range(id).is_destroyed { fail :destroyed(id) }
  for site in rule.approved { @check_site(site) }

  @commit_ahead(:rule_set(id, rule))
  @schedule.discard()
  @watchlist.watch(id)
  @range_at(id).set_rule(rule)
  @table.set_states(@range_at(id).span, replica => {
    if not replica.is_fresh() { return replica.state }
    if rule.approved.has(replica.site) { :current } else { :withdrawn }
  })
}

// Takes one site off a range's list, if it's on it. `Range.withdrawal` says when that's complete.
pub fn Volume.withdraw(edit self, id: RangeId, site: SiteId) fails Problem | K.Failure {
  claim if succeeds { not @ranges[u32(id)].rule.approved.has(site) }
  claim if succeeds {
    was = (old @ranges)[u32(id)].rule
    now = @ranges[u32(id)].rule
    now.copies == was.copies and every other: SiteId {
      other == site or now.approved.has(other) == was.approved.has(other)
    }
  }

  claim @keeps_rules(old self, changed: id)
  claim if fails { @is_unchanged_from(old self) }
  claim succeeds
    == (u32(id) < old @ranges.size and u32(site) < old @sites.size and @keeper.is_working())

  @keeper.check()
  @check_site(site)
  rule = @range(id).rule
  if rule.approved.has(site) {
    @set_rule(id, Rule { ..rule, approved: rule.approved.filter(other => other != site) })
  }
}

// Withdraws a range from every site, and lets even its last copy be erased. This can't be undone.
// The range keeps its history, and its blocks, so that an old address can't reach others' data.
pub fn Volume.destroy(edit self, id: RangeId) fails Problem | K.Failure {
  claim if succeeds {
    @ranges[u32(id)].is_destroyed and @ranges[u32(id)].rule.approved.is_empty()
  }

  claim @keeps_rules(old self, changed: id)
  claim succeeds == (u32(id) < old @ranges.size and @keeper.is_working())

  @keeper.check()
  if @range(id).is_destroyed { return }

  @commit_ahead(:destroyed(id))
  @schedule.discard()
  @range_at(id).destroy()
  @set_aside.clear(@range_at(id).span)
  @table.set_states(@range_at(id).span, _ => :stale)
}

// Gives a range's name, guardians, rule, withdrawals and history.
pub fn Volume.range(self, id: RangeId) -> read Range fails Problem {
  @check_range(id)
  @range_at(id)
}

// Blocks that lie side by side at each of their sites. The `fresh` sites have the latest data. The
// `stale` ones have room for the blocks, and may hold older data, but aren't read.
pub data Location { blocks: Span, fresh: List<SiteId>, stale: List<SiteId> }

// Says where each part of a range is held now.
pub fn Volume.locations(self, id: RangeId) -> List<Location> fails Problem {
  @table.within(@range(id).span).map(extent => Location {
    blocks: extent.span,
    fresh: extent.replicas.filter(replica => replica.is_fresh()).map(replica => replica.site),
    stale: extent.replicas.filter(replica => not replica.is_fresh()).map(replica => replica.site),
  })
}

// Returns the last range that has any of these blocks.
fn Volume.range_overlapping(self, blocks: Span) -> RangeId? {
  claim if result is some(id) {
    u32(id) < @ranges.size and @ranges[u32(id)].span.overlaps(blocks)
  } else {
    every range in @ranges { not range.span.overlaps(blocks) }
  }

  id = (try @ranges_by_start.iter().less_than(blocks.end).descending().first()).value
  if @range_at(id).span.end > blocks.start { id } else { none }
}

fn Volume.range_at(self, id: RangeId) -> edit Range { @ranges[u32(id)] }

fn Volume.check_range(self, id: RangeId) fails Problem {
  if u32(id) >= @ranges.size { fail :unknown_range(id) }
}
