// Works out the moves that bring a volume as close to its rules as its sites allow.
//
// The planner only proposes. It touches no site, and each move is checked again as it's made.

part survey, room, empty_room, displacing

import ../range { Range, RangeId, Rule }
import ../sites { SiteId }
import ./extents { Extent, ExtentTable }
import ./plan { Cause, Move, Plan, Reason, Shortfall }
import ./set_aside { SetAside }
import ./site { Site, index_of }
import ./span { Span }
import ./span_set { SpanSet }

type Content = readable | unreachable | lost

// Blocks of one range that can be planned for together, as they'll be after the moves so far.
type Piece {
  range: RangeId,
  blocks: Span,
  content: Content,
  // The approved sites that are up and hold it.
  holders: List<SiteId> = [],
  // If it can't be read, the holders whose room is empty.
  empty: List<SiteId> = [],
  // If it can't be read, the holders where taking a loss back would restore it.
  set_aside: List<SiteId> = [],
  // The withdrawn sites that are up and have it up to date.
  leaving: List<SiteId> = [],
}

fn Piece.vacate(edit self, site: SiteId) {
  @holders.retain(other => other != site)
  @empty.retain(other => other != site)
  @set_aside.retain(other => other != site)
}

type PieceId = u32

// For each site, a stack of pieces that could go there. Entries aren't removed when a piece
// changes, so each is checked when it comes to the top.
type Candidates = Map<SiteId, List<PieceId>>

// The pieces that are getting a copy now: those that can or can't be read, and have so many
// holders. If `must_make_way`, it's only those that are leaving a site that's wanted.
data Round { is_readable: Bool, holders: Int, must_make_way: Bool = false }

// Says which writes to unreadable blocks could make a plan wrong.
pub data Outlook {
  // The unreadable blocks that it leaves short of room, or that it stopped before it got to.
  short: SpanSet = SpanSet.new(),
  // Whether any that can be written are short of room that a copy could take back.
  may_reclaim: Bool = false,
  // The sites where set-aside copies stand in the way of room.
  crowded: Set<SiteId> = Set(),
}

type Planner {
  sites: [Site],
  ranges: [Range],
  // Planning stops once more pieces than this have been split. It's none for a whole plan.
  most_splits: Int?,
  splits: Int = 0,
  // By site, after the moves so far.
  free: List<Size>,
  // By site, the part of that room that has yet to be scrubbed.
  suspect: List<SpanSet>,
  // By site, the pieces that may be leaving it.
  departures: List<List<PieceId>>,
  // By site, whether a piece that had no approved copy at the start could have one there.
  is_wanted: List<Bool>,
  // By site, whether a move has stopped there because the site became full.
  has_filled: List<Bool>,
  pieces: List<Piece> = [],
  round: Round? = none,
  outlook: Outlook = Outlook {},
  waiting: Candidates = Map(),
  // It's left empty until some piece has to move.
  movable: Movable = Movable {},
  // For each site and way, a stack of the pieces that may be able to make room there.
  yielding: Map<(SiteId, Way), List<PieceId>> = Map(),
  moves: List<Move> = [],
  shortfalls: Map<(RangeId, Cause), i128> = Map(),
}

pub fn plan(
  sites: [Site],
  ranges: [Range],
  table: ExtentTable,
  set_aside: SetAside,
) -> (Plan, Outlook) {
  var planner = Planner.new(sites, ranges, most_splits: none)
  planner.plan_moves(table, set_aside)
  planner.note_short()

  for piece in replace(edit planner.pieces, []) { planner.report_piece(piece) }
  for at, range in ranges {
    for (site, blocks) in range.missing_sign_offs() {
      planner.shortfalls[(RangeId(u32(at)), :no_sign_off(site))] = blocks
    }
  }

  var shortfalls =
    planner.shortfalls.map(((range, cause), blocks) => Shortfall { range, cause, blocks })
  shortfalls.sort_by(shortfall => shortfall.range)
  (Plan { moves: take planner.moves, shortfalls }, take planner.outlook)
}

// Returns the start of the plan, which is empty only if the whole plan is. Data that has to pass
// through a few free blocks needs a move for every few blocks, so this stops once it has done about
// as much work as going through the volume took.
pub fn first_moves(
  sites: [Site],
  ranges: [Range],
  table: ExtentTable,
  set_aside: SetAside,
) -> (List<Move>, Outlook) {
  var planner = Planner.new(sites, ranges, most_splits: sites.size + ranges.size + table.size())
  planner.plan_moves(table, set_aside)
  planner.note_short()
  (take planner.moves, take planner.outlook)
}

// Plans just the moves of these blocks that would relieve full sites, at a cost that doesn't depend
// on the rest of the volume. The blocks have to be readable, with no copy left to repair or to
// erase as surplus, and no two spans may overlap.
pub fn relief(
  sites: [Site],
  ranges: [Range],
  table: ExtentTable,
  spans: [(RangeId, Span)],
) -> List<Move> {
  var planner = Planner.new(sites, ranges, most_splits: none)
  for (id, blocks) in spans {
    for extent in table.within(blocks) { planner.add_piece(planner.start_piece(id, extent)) }
  }

  for at in 0..sites.size { planner.relieve(SiteId(u32(at))) }
  take planner.moves
}

fn Planner.new(sites: [Site], ranges: [Range], most_splits: Int?) -> Planner {
  Planner {
    sites,
    ranges,
    most_splits,
    free: sites.map(site => site.space.free()),
    suspect: sites.map(site => site.space.suspect),
    departures: sites.map(_ => List<PieceId>()),
    is_wanted: List.filled(sites.size, false),
    has_filled: List.filled(sites.size, false),
  }
}

fn Planner.plan_moves(edit self, table: ExtentTable, set_aside: SetAside) {
  for at, range in @ranges { @survey(table, set_aside, RangeId(u32(at)), range) }
  for id in 0..@pieces.size {
    @list_if_yielding(u32(id))
    @plan_departures(u32(id))
  }

  @make_way()

  // When room is scarce, everyone's first copy comes before anyone's second, and data that can be
  // copied comes before room for data that can't.
  most_copies = @ranges.map(range => min(range.rule.copies, range.rule.approved.size)).max() else 0
  for is_readable in [true, false] {
    for holders in 0..most_copies {
      @add_copies(Round { is_readable, holders })
      if @is_cut_short() { return }
    }
  }

  // A withdrawal doesn't wait for copies that there's no room for.
  for at in 0..@sites.size { _ = @erase_early(SiteId(u32(at))) }

  for at in 0..@sites.size { @relieve(SiteId(u32(at))) }

  // No copy waits for the scrubbing of room that it doesn't need.
  for at, site in @sites {
    if site.is_up { @scrub(SiteId(u32(at)), leaving: 0) }
  }
}

fn Planner.note_short(edit self) {
  @outlook.short.add_all(@pieces.filter_map(piece => {
    if piece.content is not :readable
        and piece.holders.size < possible_copies(@range(piece.range).rule, @sites) {
      piece.blocks
    } else {
      none
    }
  }))
}

fn Planner.is_cut_short(self) -> Bool { @most_splits is some(most) and @splits > most }

// A piece with no approved copy keeps its old room until it has one. So the pieces whose old room
// is wanted move first, before others take the free room that they need.
fn Planner.make_way(edit self) {
  for piece in @pieces {
    if piece.content is :readable and piece.holders.is_empty() {
      for site in @ranges[u32(piece.range)].rule.approved { @is_wanted[index_of(site)] = true }
    }
  }

  if @is_wanted.has(true) {
    @add_copies(Round { is_readable: true, holders: 0, must_make_way: true })
  }
}

// Gives one more copy to as much of the round's pieces as there's room for. Each means of making
// room is tried only once those before it have run out.
fn Planner.add_copies(edit self, round: Round) {
  @start_round(round)
  loop {
    // First comes room that's free, or that a withdrawn copy can leave early.
    var search = @use_up_room(way: none) else return

    // Then empty room is given up.
    while @best_yielding(search.reached) is some((_, way)) {
      if not @ask_to_reclaim(round) { break }
      search = @use_up_room(way) else return
    }

    // Set-aside copies go last, and only for one chain before the others are tried again.
    if not @displace(round, search) { return }
  }
}

// Gives waiting pieces the room that's free or that others can yield in `way`, and erases withdrawn
// copies early whenever that runs out. It returns the search that found no more, or none if
// planning has been cut short.
fn Planner.use_up_room(edit self, way: Way?) -> Search? {
  while not @is_cut_short() {
    var search = @start_search()
    if @search_for_room(edit search, way) is some(site) {
      @follow_chain(search.came_from, site, way)
    } else if not search.reached.any(site => @erase_early(site)) {
      return search
    }
  }

  none
}

fn Planner.start_round(edit self, round: Round) {
  @round = round
  @waiting.clear()
  for id in reverse 0..@pieces.size { @list_if_waiting(u32(id)) }
}

// Returns whether the round may have room that's held for unreadable blocks, which goes only to
// data that can be copied. If it may not, the outlook notes that writing its pieces would change
// that. Those with no holders can't be written.
fn Planner.ask_to_reclaim(edit self, round: Round) -> Bool {
  if not round.is_readable and round.holders > 0 { @outlook.may_reclaim = true }
  round.is_readable
}

fn Planner.add_copy(edit self, id: PieceId, site: SiteId, count: Size) {
  @split(id, count)
  @take_room(id, site)
  piece = @pieces[id]
  @add_move(Move {
    range: piece.range,
    blocks: piece.blocks,
    action: :fill(site),
    reason: :too_few_copies,
  })

  @list_piece(id)
}

fn Planner.take_room(edit self, id: PieceId, site: SiteId) {
  edit piece = @pieces[id]
  piece.holders.push(site)
  if piece.content is not :readable { piece.empty.push(site) }
  @free[index_of(site)] -= piece.blocks.size()
  @scrub(site, leaving: @free[index_of(site)])
}

// Scrubs a site until at most `leaving` of its blocks are suspect.
fn Planner.scrub(edit self, site: SiteId, leaving: Size) {
  at = index_of(site)
  while @suspect[at].size > leaving {
    blocks = @suspect[at].take_first(@suspect[at].size - leaving)
    @add_move(Move { range: none, blocks, action: :scrub(site), reason: :disk_lost })
  }
}

// Cuts a piece down to its first `count` blocks, and makes a new piece of any others.
fn Planner.split(edit self, id: PieceId, count: Size) {
  blocks = @pieces[id].blocks
  if count == blocks.size() { return }

  @splits += 1
  @pieces[id].blocks = blocks.first(count)
  @pieces.push(Piece { ..@pieces[id], blocks: blocks.rest_from(blocks.start + count) })
  @list_piece(u32(@pieces.size - 1))
}

// Follows up on a piece that's new, or whose holders have changed.
fn Planner.list_piece(edit self, id: PieceId) {
  @list_if_waiting(id)
  @list_if_movable(id)
  @list_if_yielding(id)
  @plan_departures(id)
}

// Erases a withdrawn copy for each one that's been replaced, starting at the fullest site. If the
// piece has an approved copy, any others are listed for `erase_early`.
fn Planner.plan_departures(edit self, id: PieceId) {
  if @pieces[id].holders.is_empty() { return }

  copies = @range(@pieces[id].range).rule.copies
  while @pieces[id].holders.size + @pieces[id].leaving.size > copies {
    site = @pieces[id].leaving.min_by(each => @headroom(each))
      else panic("a piece has no surplus holders")
    @depart(id, site)
  }

  for site in @pieces[id].leaving { @departures[index_of(site)].push(id) }
}

// Erases the site's withdrawn copies of pieces that have an approved copy, though not as many as
// they should. It returns false if there are none.
fn Planner.erase_early(edit self, site: SiteId) -> Bool {
  free_before = @free[index_of(site)]
  for id in replace(edit @departures[index_of(site)], []) {
    if @pieces[id].leaving.has(site) { @depart(id, site) }
  }

  @free[index_of(site)] > free_before
}

fn Planner.depart(edit self, id: PieceId, site: SiteId) {
  @pieces[id].leaving.retain(other => other != site)
  @erase(@pieces[id].range, @pieces[id].blocks, site, :withdrawn)
}

fn Planner.erase(edit self, range: RangeId, blocks: Span, site: SiteId, reason: Reason) {
  @free[index_of(site)] += blocks.size()
  @add_move(Move { range, blocks, action: :erase(site), reason })
}

fn Planner.add_move(edit self, move: Move) {
  if edit @moves.last() is some(last)
      and last.blocks.end == move.blocks.start
      and last == (Move { ..move, blocks: last.blocks }) {
    last.blocks.end = move.blocks.end
  } else {
    @moves.push(move)
  }
}

fn Planner.list_if_waiting(edit self, id: PieceId) {
  if not @is_waiting(@pieces[id]) { return }
  for site in @ranges[u32(@pieces[id].range)].rule.approved {
    if @may_go_to(@pieces[id], site) { @waiting.get_or_insert(site, []).push(id) }
  }
}

// Returns a piece that's waiting for a copy, and could have it at this site.
fn Planner.next_waiting(edit self, site: SiteId) -> PieceId? {
  loop {
    id = try (try @waiting.get(site)).last()
    if @is_waiting(@pieces[id]) and @may_go_to(@pieces[id], site) { return id }
    _ = @waiting[site].pop()
  }
}

fn Planner.is_waiting(self, piece: Piece) -> Bool {
  round = @round else return false
  round.is_readable == (piece.content is :readable)
    and round.holders == piece.holders.size
    and @is_short(piece)
    and (not round.must_make_way or piece.leaving.any(site => @is_wanted[index_of(site)]))
}

fn Planner.is_short(self, piece: Piece) -> Bool {
  piece.holders.size < @range(piece.range).rule.copies
}

// The site has to be one that the piece's range approves.
fn Planner.may_go_to(self, piece: Piece, site: SiteId) -> Bool {
  @is_up(site) and not piece.holders.has(site)
}

// Returns the site that's furthest from full, unless none of them has a free block.
fn Planner.roomiest(self, sites: [SiteId]) -> SiteId? {
  sites.filter(site => @free[index_of(site)] > 0).max_by(site => @headroom(site))
}

// A move stops when its site becomes full, in case another site has more room by then. That happens
// only once for each site, or sites that trade data would pass the same few blocks of headroom back
// and forth, and never use their spare room.
fn Planner.room_for_one_move(self, site: SiteId) -> Size {
  at = index_of(site)
  if @headroom(site) > 0 and not @has_filled[at] { @headroom(site) } else { @free[at] }
}

fn Planner.headroom(self, site: SiteId) -> Int {
  @free[index_of(site)] - @sites[index_of(site)].spare
}

// Counts the copies that a rule could have now, if its sites had room.
pub fn possible_copies(rule: Rule, sites: [Site]) -> Int {
  min(rule.copies, rule.approved.count(site => sites[index_of(site)].is_up))
}

fn Planner.report_piece(edit self, piece: Piece) {
  rule = @range(piece.range).rule
  possible = possible_copies(rule, @sites)
  @report(piece, :no_room, possible - piece.holders.size)
  @report(piece, :too_few_sites, rule.copies - possible)
  for site in piece.leaving { @report(piece, :unerased(site), 1) }
  match piece.content {
    :readable => {}
    :unreachable => @report(piece, :unreachable, 1)
    :lost => @report(piece, :lost, 1)
  }
}

fn Planner.report(edit self, piece: Piece, cause: Cause, copies: Int) {
  if copies > 0 {
    @shortfalls.get_or_insert((piece.range, cause), 0) += i128(copies) * piece.blocks.size()
  }
}

fn Planner.range(self, id: RangeId) -> read Range { @ranges[u32(id)] }

fn Planner.is_up(self, site: SiteId) -> Bool { @sites[index_of(site)].is_up }
