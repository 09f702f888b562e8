// The first part of planning. It goes through the extent table, plans the moves that need no new
// room, and describes what's left as pieces.

part of planner

fn Planner.survey(edit self, table: ExtentTable, set_aside: SetAside, id: RangeId, range: Range) {
  has_surplus = table.within(range.span).any(extent => extent.replicas.size > range.rule.copies)
  fresh_blocks = if has_surplus { count_fresh(table, range.span) } else { Map() }
  for extent in table.within(range.placed()) {
    if @content_of(extent) is :readable {
      @survey_readable(id, extent, fresh_blocks)
      continue
    }

    for part in set_aside.extents(extent.span) {
      sites = part.replicas.map(replica => replica.site)
      @survey_unreadable(id, Extent { ..extent, span: part.span }, sites, fresh_blocks)
    }
  }

  if not range.unplaced().is_empty() and not range.is_destroyed {
    @pieces.push(Piece { range: id, blocks: range.unplaced(), content: :readable })
  }
}

fn Planner.survey_readable(edit self, id: RangeId, extent: Extent, fresh_blocks: Map<SiteId, Int>) {
  var piece = @start_piece(id, extent)
  @erase_surplus(edit piece, extent, fresh_blocks)
  for site in piece.holders {
    if not extent.is_fresh_at(site) {
      @add_move(Move { range: id, blocks: piece.blocks, action: :fill(site), reason: :out_of_date })
    }
  }

  @add_piece(piece)
}

// `set_aside` has the sites where taking a loss back would restore the blocks.
fn Planner.survey_unreadable(
  edit self,
  id: RangeId,
  extent: Extent,
  set_aside: [SiteId],
  fresh_blocks: Map<SiteId, Int>,
) {
  var piece = @start_piece(id, extent)
  piece.empty = piece.holders.filter(site => extent.replica_at(site)?.state == :empty)
  piece.set_aside = piece.holders.filter(site => set_aside.has(site))
  @erase_surplus(edit piece, extent, fresh_blocks)
  @add_piece(piece)
}

// Sorts an extent's sites into holders and those that it's leaving. Any other withdrawn copy is
// erased at once, or reported if its site is down.
fn Planner.start_piece(edit self, id: RangeId, extent: Extent) -> Piece {
  var piece = Piece { range: id, blocks: extent.span, content: @content_of(extent) }
  for replica in extent.replicas {
    site = replica.site
    is_approved = @range(id).approves(site)
    if not @is_up(site) {
      if not is_approved { @report(piece, :unerased(site), 1) }
    } else if is_approved {
      piece.holders.push(site)
    } else if replica.is_fresh() {
      piece.leaving.push(site)
    } else {
      @erase(id, piece.blocks, site, :withdrawn)
    }
  }

  piece
}

// Favoring the sites that have the most of the range up to date keeps it in few extents.
fn Planner.erase_surplus(
  edit self,
  edit piece: Piece,
  extent: Extent,
  fresh_blocks: Map<SiteId, Int>,
) {
  copies = @range(piece.range).rule.copies
  if piece.holders.size <= copies { return }

  piece.holders.sort_by(
    site => (
      not (extent.is_fresh_at(site) or piece.set_aside.has(site)),
      -(fresh_blocks.get(site) else 0),
      -@sites[index_of(site)].headroom(),
    )
  )

  for site in piece.holders.split_off(copies) {
    piece.vacate(site)
    @erase(piece.range, piece.blocks, site, :surplus)
  }

  piece.holders.sort()
}

fn Planner.add_piece(edit self, take piece: Piece) {
  if @range(piece.range).is_destroyed { return }

  if edit @pieces.last() is some(last) and piece.continues(last) {
    last.blocks.end = piece.blocks.end
  } else {
    @pieces.push(piece)
  }
}

fn Planner.content_of(self, extent: Extent) -> Content {
  if extent.replicas.any(replica => replica.is_fresh() and @is_up(replica.site)) {
    return :readable
  }

  if extent.replicas.any(replica => replica.is_fresh()) { :unreachable } else { :lost }
}

fn Piece.continues(self, last: Piece) -> Bool {
  @range == last.range
    and @blocks.start == last.blocks.end
    and @content == last.content
    and @holders == last.holders
    and @empty == last.empty
    and @set_aside == last.set_aside
    and @leaving == last.leaving
}

// Counts the blocks in `span` that each site has up to date.
fn count_fresh(table: ExtentTable, span: Span) -> Map<SiteId, Int> {
  var counts = Map<SiteId, Int>()
  for extent in table.within(span) {
    for replica in extent.replicas {
      if replica.is_fresh() { counts.get_or_insert(replica.site, 0) += extent.span.size() }
    }
  }

  counts
}
