// Making room at a full site, by moving data whose guardians approve of other sites too.
//
// Placing copies is a maximum flow problem, and a chain of such moves is an augmenting path. So
// when the search finds no chain, no arrangement at all could hold more copies.

part of planner

// `came_from` has each site that was reached, with the site that would send it a piece, or none if
// it's one that was wanted.
data Search { came_from: Map<SiteId, SiteId?>, room_at: SiteId? }

data Hop { piece: PieceId, from: SiteId, to: SiteId }

// Searches outward from the sites that waiting pieces want, for the nearest one with a free block.
// Since the chain is a shortest one, no piece is in it twice.
fn Planner.search_for_room(edit self) -> Search {
  var nearest = @waiting.keys().filter(site => @next_waiting(site) is not none)
  var came_from = Map<SiteId, SiteId?>()
  for site in nearest { came_from[site] = none }

  while not nearest.is_empty() {
    if @roomiest(nearest) is some(site) { return Search { came_from, room_at: site } }

    for from in replace(edit nearest, []) {
      for to in @destinations(from) {
        if not came_from.has(to) {
          came_from[to] = from
          nearest.push(to)
        }
      }
    }
  }

  Search { came_from, room_at: none }
}

// Moves as much as it can along the chain that ends at `room_at`, starting there, and gives the
// room that this leaves to a waiting piece.
fn Planner.follow_chain(edit self, came_from: Map<SiteId, SiteId?>, room_at: SiteId) {
  var hops = List<Hop>(), site = room_at, count = @room_for_one_move(room_at)
  while came_from[site] is some(from) {
    piece = @next_movable(from, site) else panic("the search came this way")
    hops.push(Hop { piece, from, to: site })
    count = min(count, @pieces[piece].blocks.size())
    site = from
  }

  waiting = @next_waiting(site) else panic("the search began at a site that's wanted")
  count = min(count, @pieces[waiting].blocks.size())
  for hop in hops { @transfer(hop, count, :making_room) }
  @add_copy(waiting, site, count)
}

fn Planner.transfer(edit self, hop: Hop, count: Size, reason: Reason) {
  @split(hop.piece, count)
  edit piece = @pieces[hop.piece]
  piece.holders.retain(site => site != hop.from)
  piece.holders.push(hop.to)
  @free[index_of(hop.from)] += count
  @free[index_of(hop.to)] -= count
  @add_move(Move {
    range: piece.range,
    blocks: piece.blocks,
    action: :transfer(hop.from, hop.to),
    reason,
  })

  @list_piece(hop.piece)
}

// Returns the sites that some piece at `from` could move to.
fn Planner.destinations(edit self, from: SiteId) -> List<SiteId> {
  if @movable.is_empty() {
    @movable = @sites.map(_ => Candidates())
    for id in reverse 0..@pieces.size { @list_if_movable(u32(id)) }
  }

  @movable[index_of(from)].keys().filter(to => @next_movable(from, to) is not none)
}

fn Planner.list_if_movable(edit self, id: PieceId) {
  if @movable.is_empty() { return }

  piece = @pieces[id]
  for to in @ranges[u32(piece.range)].rule.approved {
    if @may_go_to(piece, to) {
      for from in piece.holders { @movable[index_of(from)].get_or_insert(to, []).push(id) }
    }
  }
}

fn Planner.next_movable(edit self, from: SiteId, to: SiteId) -> PieceId? {
  loop {
    id = try (try @movable[index_of(from)].get(to)).last()
    if @pieces[id].holders.has(from) and @may_go_to(@pieces[id], to) { return id }
    _ = @movable[index_of(from)][to].pop()
  }
}

// Moves data off a site that's past full, until it isn't. No other site is taken past full, so
// nothing ever has to move back.
fn Planner.relieve(edit self, from: SiteId) {
  while @headroom(from) < 0 {
    to = @roomiest(@destinations(from)) else return
    if @headroom(to) <= 0 { return }

    piece = @next_movable(from, to) else panic("it's a destination")
    count = min(@pieces[piece].blocks.size(), min(-@headroom(from), @headroom(to)))
    @transfer(Hop { piece, from, to }, count, :site_full)
  }
}
