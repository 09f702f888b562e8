// The first part of planning. It goes through the extent table, plans the moves that need no new
// room, and describes what's left as pieces.

part of planner

fn Planner.survey(edit self, table: ExtentTable, set_aside: SetAside, id: RangeId, range: Range) {
  has_surplus = table.within(range.span).any(extent => extent.replicas.size > range.rule.copies)
  fresh_blocks = if has_surplus { count_fresh(table, range.span) } else { Map() }
  for extent in table.within(range.placed()) {
    if @content_of(extent) is :readable {
      @survey_extent(id, range, extent, [], fresh_blocks)
      continue
    }

    for part in set_aside.extents(extent.span) {
      sites = part.replicas.map(replica => replica.site)
      @survey_extent(id, range, Extent { ..extent, span: part.span }, sites, fresh_blocks)
    }
  }

  if not range.unplaced().is_empty() and not range.is_destroyed {
    @pieces.push(Piece { range: id, blocks: range.unplaced(), content: :readable })
  }
}

// If the blocks can't be read, `set_aside` has the sites where taking a loss back would restore
// them.
fn Planner.survey_extent(
  edit self,
  id: RangeId,
  range: Range,
  extent: Extent,
  set_aside: [SiteId],
  fresh_blocks: Map<SiteId, Int>,
) {
  var piece = Piece { range: id, blocks: extent.span, content: @content_of(extent) }
  for replica in extent.replicas {
    site = replica.site
    if not @is_up(site) {
      if not range.approves(site) { @report(piece, :unerased(site), 1) }
    } else if range.approves(site) {
      piece.holders.push(site)
    } else if replica.is_fresh() {
      piece.leaving.push(site)
    } else {
      @erase(id, piece.blocks, site, :withdrawn)
    }
  }

  if range.is_destroyed { return }

  if piece.holders.size > range.rule.copies {
    // Favoring the same sites all through a range keeps it in few extents.
    piece.holders.sort_by(
      site => (
        not (extent.is_fresh_at(site) or set_aside.has(site)),
        -(fresh_blocks.get(site) else 0),
        -@sites[index_of(site)].headroom(),
      )
    )

    for site in piece.holders.split_off(range.rule.copies) {
      @erase(id, piece.blocks, site, :surplus)
    }

    piece.holders.sort()
  }

  if piece.content is not :readable {
    piece.empty = piece.holders.filter(site => extent.replica_at(site)?.state == :empty)
    piece.set_aside = piece.holders.filter(site => set_aside.has(site))
  }

  for site in piece.holders {
    if piece.content is :readable and not extent.is_fresh_at(site) {
      @add_move(Move { range: id, blocks: piece.blocks, action: :fill(site), reason: :out_of_date })
    }
  }

  if edit @pieces.last() is some(last) and piece.continues(last) {
    last.blocks.end = piece.blocks.end
  } else {
    @pieces.push(piece)
  }
}

fn Planner.content_of(self, extent: Extent) -> Content {
  if extent.replicas.any(replica => replica.is_fresh() and @is_up(replica.site)) {
    return :readable
  }

  if extent.replicas.any(replica => replica.is_fresh()) { :unreachable } else { :lost }
}

fn Piece.continues(self, last: Piece) -> Bool {
  @range == last.range
    and @blocks.start == last.blocks.end
    and @content == last.content
    and @holders == last.holders
    and @empty == last.empty
    and @set_aside == last.set_aside
    and @leaving == last.leaving
}

// Counts the blocks in `span` that each site has up to date.
fn count_fresh(table: ExtentTable, span: Span) -> Map<SiteId, Int> {
  var counts = Map<SiteId, Int>()
  for extent in table.within(span) {
    for replica in extent.replicas {
      if replica.is_fresh() { counts.get_or_insert(replica.site, 0) += extent.span.size() }
    }
  }

  counts
}
