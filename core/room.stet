// Making room at a full site, by moving data whose guardians approve of other sites too.
//
// Placing copies is a maximum flow problem, and a chain of such moves is an augmenting path. So
// when the search finds no chain, no arrangement of the room that's left could hold more copies.
// That leaves out the room of withdrawn copies that have yet to be replaced.

part of planner

// Room that holds a set-aside copy can be moved too, but nothing can be copied from it. So that
// erases what taking the loss back would have restored.
type RoomKind = ordinary | set_aside

// A site's room of one kind, which a piece could move out of.
data Source { site: SiteId, kind: RoomKind }

// The site has to be one of its holders.
fn Piece.room_at(self, site: SiteId) -> Source {
  Source { site, kind: if @set_aside.has(site) { :set_aside } else { :ordinary } }
}

// The pieces that could move, by their site and then by the kind of their room there.
type Movable { by_site: List<[Candidates; 2]> = [] }

fn Movable.out_of(self, source: Source) -> edit Candidates {
  @by_site[index_of(source.site)][Int(source.kind)]
}

// How a search got to a site: a waiting piece wants it, or another site could send it a piece.
type Origin = not_reached | wanted | sent_by(Source)

// The sites that a search has reached, nearest first, and the origin of every site. Those before
// `expanded` have no room, and have had their neighbors added.
type Search { reached: List<SiteId>, came_from: List<Origin>, expanded: Size = 0 }

data Hop { piece: PieceId, from: SiteId, to: SiteId }

// A search starts from the sites that waiting pieces want.
fn Planner.start_search(edit self) -> Search {
  reached = @waiting.keys().filter(site => @next_waiting(site) is not none)
  var came_from = List.filled(@sites.size, Origin.not_reached)
  for site in reached { came_from[index_of(site)] = :wanted }
  Search { reached, came_from }
}

// Searches outward for the nearest site with a free block, or where a piece can yield in `way`.
// Since the chain is a shortest one, no piece is in it twice.
fn Planner.search_for_room(edit self, edit search: Search, way: Way?) -> SiteId? {
  // The sites before this have no room.
  var full = search.expanded
  while search.expanded < search.reached.size {
    if @roomiest(search.reached[full..]) is some(site) { return site }
    if way is some(how) and @first_yielding(search.reached[full..], how) is some(site) {
      return site
    }

    full = search.reached.size

    from = search.reached[search.expanded]
    search.expanded += 1
    @reach_from(edit search, Source { site: from, kind: :ordinary })
  }

  none
}

// Adds the sites that a piece could move to.
fn Planner.reach_from(edit self, edit search: Search, from: Source) {
  for to in @destinations(from) {
    if search.came_from[index_of(to)] is :not_reached and @next_movable(from, to) is not none {
      search.came_from[index_of(to)] = :sent_by(from)
      search.reached.push(to)
    }
  }
}

// Moves as much as it can along the chain that ends at `room_at`, starting there, and gives the
// room that this leaves to a waiting piece.
fn Planner.follow_chain(edit self, came_from: [Origin], room_at: SiteId, way: Way?) {
  yielding = if @free[index_of(room_at)] == 0 and way is some(how) {
    @next_yielding(room_at, how)
  } else {
    none
  }

  var count = if yielding is some(id) {
    @pieces[id].blocks.size()
  } else {
    @room_for_one_move(room_at)
  }

  var hops = List<Hop>(), site = room_at
  while came_from[index_of(site)] is :sent_by(from) {
    piece = @next_movable(from, site) else panic("the search came this way")
    hops.push(Hop { piece, from: from.site, to: site })
    count = min(count, @pieces[piece].blocks.size())
    site = from.site
  }

  waiting = @next_waiting(site) else panic("the search began at a site that's wanted")
  count = min(count, @pieces[waiting].blocks.size())
  if yielding is some(id) { @yield_room(id, room_at, count) }
  if count == @headroom(room_at) { @has_filled[index_of(room_at)] = true }
  for hop in hops { @transfer(hop, count, :making_room) }
  @add_copy(waiting, site, count)
}

fn Planner.transfer(edit self, hop: Hop, count: Size, reason: Reason) {
  @split(hop.piece, count)
  @take_room(hop.piece, hop.to)
  edit piece = @pieces[hop.piece]
  piece.vacate(hop.from)
  @free[index_of(hop.from)] += count
  @add_move(Move {
    range: piece.range,
    blocks: piece.blocks,
    action: :transfer(hop.from, hop.to),
    reason,
  })

  @list_piece(hop.piece)
}

// Returns every site that a piece at `from` could move to, and perhaps some that none can any more.
fn Planner.destinations(edit self, from: Source) -> List<SiteId> {
  if @movable.by_site.is_empty() {
    @movable.by_site = @sites.map(_ => [Candidates(), Candidates()])
    for id in reverse 0..@pieces.size { @list_if_movable(u32(id)) }
  }

  @movable.out_of(from).keys()
}

fn Planner.list_if_movable(edit self, id: PieceId) {
  if @movable.by_site.is_empty() { return }

  piece = @pieces[id]
  for to in @ranges[u32(piece.range)].rule.approved {
    if @may_go_to(piece, to) {
      for site in piece.holders {
        @movable.out_of(piece.room_at(site)).get_or_insert(to, []).push(id)
      }
    }
  }
}

fn Planner.next_movable(edit self, from: Source, to: SiteId) -> PieceId? {
  loop {
    id = try (try @movable.out_of(from).get(to)).last()
    piece = @pieces[id]
    if piece.holders.has(from.site) and piece.room_at(from.site) == from and @may_go_to(piece, to) {
      return id
    }

    _ = @movable.out_of(from)[to].pop()
  }
}

// Moves data off a site that's past full, until it isn't. No other site is taken past full, so
// nothing ever has to move back. A copy that's set aside stays, so the site may stay past full.
fn Planner.relieve(edit self, full: SiteId) {
  from = Source { site: full, kind: :ordinary }
  while @headroom(full) < 0 {
    open = @destinations(from)
      .filter(site => @headroom(site) > 0 and @next_movable(from, site) is not none)
    to = @roomiest(open) else return
    piece = @next_movable(from, to) else panic("it's a destination")
    count = min(@pieces[piece].blocks.size(), min(-@headroom(full), @headroom(to)))
    @transfer(Hop { piece, from: full, to }, count, :site_full)
  }
}
