// Making room at a full site, by giving up the empty room that's held for unreadable blocks.

part of planner

// How a piece that has empty room can free a site, with the better way first.
type Way =
  // Its room at that site is empty.
  | give_up
  // Its room there isn't, but could move to where its empty room is now.
  | move_over(RoomKind)

// Frees the room that a piece's first `count` blocks have at a site.
fn Planner.yield_room(edit self, id: PieceId, site: SiteId, count: Size) {
  @split(id, count)
  empty = if @pieces[id].empty.has(site) { site } else { @pieces[id].empty[0] }
  @pieces[id].vacate(empty)
  @erase(@pieces[id].range, @pieces[id].blocks, empty, :empty_room)
  @list_piece(id)
  if empty != site {
    @transfer(Hop { piece: id, from: site, to: empty }, count, :making_room)
  }
}

fn Piece.way_to_free(self, site: SiteId) -> Way? {
  if @empty.is_empty() or not @holders.has(site) { return none }
  if @empty.has(site) { :give_up } else { :move_over(@room_at(site).kind) }
}

fn Planner.list_if_yielding(edit self, id: PieceId) {
  for site in @pieces[id].holders {
    if @pieces[id].way_to_free(site) is some(way) {
      @yielding.get_or_insert((site, way), []).push(id)
    }
  }
}

fn Planner.next_yielding(edit self, site: SiteId, way: Way) -> PieceId? {
  loop {
    id = try (try @yielding.get((site, way))).last()
    if @pieces[id].way_to_free(site) == way { return id }
    _ = @yielding[(site, way)].pop()
  }
}

// Returns the first of these sites that some piece can free in this way.
fn Planner.first_yielding(edit self, sites: [SiteId], way: Way) -> SiteId? {
  sites.first_where(site => @next_yielding(site, way) is not none)
}

// Returns one of these sites and the way to free it, without erasing a copy that's set aside.
fn Planner.best_yielding(edit self, sites: [SiteId]) -> (SiteId, Way)? {
  for way in [Way.give_up, Way.move_over(:ordinary)] {
    if @first_yielding(sites, way) is some(site) { return (site, way) }
  }

  none
}
