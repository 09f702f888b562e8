// The extent table, which says where each block of a volume is held.
//
// An extent is a run of blocks that lie side by side at the same sites. Neighbors that match are
// always joined, so the table's size follows how scattered the data is, and not how much there is.
// An extent takes 16 bytes, and 16 more for each replica. They're kept in small sorted pages, so a
// lookup is a binary search and a short scan, and an edit only shifts one page.

import ../sites { SiteId }
import ./span { Span, block_limit }

pub type State =
  // It has the latest data, and its site is approved.
  | current
  // It has the latest data, but its site has lost approval.
  | withdrawn
  // It takes up room and may hold some of the range's bytes, but mustn't be read.
  | stale
  // It's room that was given to blocks which couldn't be read, and nothing has reached it since.
  | empty

// One site's copy of an extent. Block b of the volume is block b + shift of the site, so a replica
// is the same for every part of its extent.
pub data Replica { shift: Int, site: SiteId, state: State }

pub fn Replica.is_fresh(self) -> Bool { @state is :current | :withdrawn }

// Returns the state that it has once it's no longer up to date.
pub fn Replica.outdated(self) -> State {
  if @state is :empty { :empty } else { :stale }
}

// Returns the site's own blocks that hold `blocks`, or none if no site could have those.
pub fn Replica.room_for(self, blocks: Span) -> Span? {
  if not -blocks.start <= @shift <= block_limit - blocks.end { return none }
  Span { start: blocks.start + @shift, end: blocks.end + @shift }
}

// The replicas are in order of site, with at most one for each.
pub data Extent { span: Span, replicas: [Replica] }

pub fn Extent.replica_at(self, site: SiteId) -> Replica? {
  claim if result is some(replica) { replica.site == site }

  @replicas.first_where(replica => replica.site == site)
}

pub fn Extent.is_fresh_at(self, site: SiteId) -> Bool {
  @replica_at(site) is some(replica) and replica.is_fresh()
}

// A row's extent ends where the next row starts, and so do its replicas.
type Row { start: Size, first_replica: u32 }

type Page { rows: List<Row>, replicas: List<Replica> }
  claim @rows.size > 0 and @rows[0].first_replica == 0
  claim every row in @rows { row.first_replica <= @replicas.size }
  claim every j in 0..@rows.size {
    every i in 0..j {
      @rows[i].start < @rows[j].start and @rows[i].first_replica <= @rows[j].first_replica
    }
  }

// Every block is in exactly one extent, which has no replicas if the block isn't held anywhere.
pub type ExtentTable {
  page_starts: List<Size>,
  pages: List<Page>,
  rows_per_page: Size,
  rows: Int = 1,
  // What the pages stand for, with an item for each block. Only proofs have these.
  by_block: ProofOnly<List<List<Replica>>>,
  starts_extent: ProofOnly<List<Bool>>,
}
  claim @by_block.size == block_limit and @starts_extent.size == block_limit
  claim every replicas in @by_block { is_in_order(replicas) }
  claim @page_starts.size == @pages.size > 0 and @page_starts[0] == 0
  claim every j in 0..@page_starts.size {
    @page_starts[j] < block_limit and every i in 0..j { @page_starts[i] < @page_starts[j] }
  }
  claim every at, page in @pages {
    page.rows[0].start == @page_starts[at]
      and page.describes(end_of(@page_starts, at), @by_block, @starts_extent)
  }

spec fn is_in_order(replicas: [Replica]) -> Bool {
  every j in 0..replicas.size {
    every i in 0..j { replicas[i].site < replicas[j].site }
  }
}

spec fn end_of(page_starts: [Size], page_at: Int) -> Int {
  page_starts.get(page_at + 1) else block_limit
}

spec fn Page.row_end(self, row_at: Int, page_end: Int) -> Int {
  @rows.get(row_at + 1)?.start else page_end
}

// The page, which ends at `end`, has the right replicas for each of its blocks.
spec fn Page.describes(self, end: Int, by_block: [List<Replica>], starts_extent: [Bool]) -> Bool {
  end <= by_block.size and end <= starts_extent.size and every at, row in @rows {
    row.start < end and @row_end(at, end) <= end and every block in row.start..@row_end(at, end) {
      by_block[block] == @entry(at).replicas and starts_extent[block] == (block == row.start)
    }
  }
}

// The table's claims are all about this: a site's copy of one block, if it has one.
pub spec fn ExtentTable.replica_at(self, block: Int, site: SiteId) -> Replica? {
  if 0 <= block < @by_block.size {
    @by_block[block].first_where(each => each.site == site)
  } else {
    none
  }
}

pub spec fn ExtentTable.is_fresh_at(self, block: Int, site: SiteId) -> Bool {
  @replica_at(block, site) is some(replica) and replica.state is :current | :withdrawn
}

pub spec fn ExtentTable.has(self, blocks: Span, replica: Replica) -> Bool {
  every block in blocks.start..blocks.end { @replica_at(block, replica.site) == replica }
}

pub spec fn ExtentTable.is_one_extent(self, span: Span) -> Bool {
  every block in span.start + 1..span.end { not @starts_extent[block] }
}

pub fn ExtentTable.new(rows_per_page: Size = 64) -> ExtentTable {
  require rows_per_page >= 2
  claim every block: Size {
    every site: SiteId { result.replica_at(block, site) is none }
  }

  page = Page { rows: [Row { start: 0, first_replica: 0 }], replicas: [] }
  ExtentTable {
    page_starts: [0],
    pages: [page],
    rows_per_page,
    by_block: proof_only(range_list(0, block_limit).map(_ => List<Replica>())),
    starts_extent: proof_only(range_list(0, block_limit).map(block => block == 0)),
  }
}

// Counts the extents, including the gaps between those that are held.
pub fn ExtentTable.size(self) -> Int { @rows }

// Returns the longest start of `span` that lies in one extent.
pub fn ExtentTable.first_in(self, span: Span) -> Extent {
  require not span.is_empty()
  claim span.start == result.span.start < result.span.end <= span.end
  claim @is_one_extent(result.span) and (result.span == span or not @is_one_extent(span))
  claim every block in result.span.start..result.span.end { @by_block[block] == result.replicas }
  claim every replica in result.replicas { @has(result.span, replica) }

  (page_at, row_at) = @find(span.start)
  page = @pages[page_at]
  end = page.rows.get(row_at + 1)?.start else @page_starts.get(page_at + 1) else block_limit
  Extent { span: span.first(end - span.start), replicas: page.replicas_of(row_at) }
}

// Goes through the extents in order, cut to fit `span`.
pub fn ExtentTable.within(self, span: Span) -> Extents { Extents { table: self, rest: span } }

// Returns the parts of `span` that the site has room for.
pub fn ExtentTable.blocks_at(self, site: SiteId, span: Span) -> List<Span> {
  @within(span).filter_map(extent => extent.replica_at(site).map(_ => extent.span))
}

pub type Extents { table: read ExtentTable, rest: Span }

pub Extents is Iterator {
  fn next(edit self) -> Extent? {
    if @rest.is_empty() { return none }
    extent = @table.first_in(@rest)
    @rest = @rest.rest_from(extent.span.end)
    extent
  }
}

// This table is `earlier`, except that the site's copy of each of these blocks is `replica`.
spec fn ExtentTable.is_edit_of(
  self,
  earlier: ExtentTable,
  blocks: Span,
  site: SiteId,
  replica: Replica?,
) -> Bool {
  every block in 0..block_limit {
    every other: SiteId {
      @replica_at(block, other)
        == if blocks.has(block) and other == site {
          replica
        } else {
          earlier.replica_at(block, other)
        }
    }
  }
}

// This table is `earlier`, except that each replica of these blocks has the state that it's given.
spec fn ExtentTable.has_states(
  self,
  earlier: ExtentTable,
  blocks: Span,
  state_of: fn(Replica) -> State,
) -> Bool {
  every block in 0..block_limit {
    every site: SiteId {
      was = earlier.replica_at(block, site)
      @replica_at(block, site)
        == if blocks.has(block) and was is some(replica) {
          Replica { ..replica, state: state_of(replica) }
        } else {
          was
        }
    }
  }
}

// This table is `earlier`, except that no site has these blocks.
spec fn ExtentTable.is_cleared(self, earlier: ExtentTable, blocks: Span) -> Bool {
  every block in 0..block_limit {
    every site: SiteId {
      @replica_at(block, site)
        == if blocks.has(block) { none } else { earlier.replica_at(block, site) }
    }
  }
}

// Gives a site these blocks. It mustn't have any of them yet.
pub fn ExtentTable.add(edit self, span: Span, replica: Replica) {
  claim every block in span.start..span.end { (old self).replica_at(block, replica.site) is none }
  claim @is_edit_of(old self, span, replica.site, replica)

  var rest = span
  while not rest.is_empty() {
    invariant span.start <= rest.start and rest.end == span.end
    invariant every block in span.start..rest.start {
      (old self).replica_at(block, replica.site) is none
    }

    invariant @is_edit_of(old self, span.first(rest.start - span.start), replica.site, replica)

    extent = @first_in(rest)
    part = extent.span
    if extent.replica_at(replica.site) is not none { panic("a site is given a block only once") }

    var replicas = copy extent.replicas
    at = replicas.find_where(other => other.site > replica.site) else replicas.size
    replicas.insert(at, replica)
    @set(part, replicas)
    rest = rest.rest_from(part.end)
  }
}

// Forgets whichever of these blocks the site holds.
pub fn ExtentTable.remove(edit self, span: Span, site: SiteId) {
  claim @is_edit_of(old self, span, site, none)

  var rest = span
  while not rest.is_empty() {
    invariant span.start <= rest.start and rest.end == span.end
    invariant @is_edit_of(old self, span.first(rest.start - span.start), site, none)

    extent = @first_in(rest)
    part = extent.span
    if extent.replicas.find_where(replica => replica.site == site) is some(at) {
      var replicas = copy extent.replicas
      _ = replicas.remove(at)
      @set(part, replicas)
    }

    rest = rest.rest_from(part.end)
  }
}

// Forgets every site's copy of these blocks.
pub fn ExtentTable.clear(edit self, span: Span) {
  claim @is_cleared(old self, span)

  var rest = span
  while not rest.is_empty() {
    invariant span.start <= rest.start and rest.end == span.end
    invariant @is_cleared(old self, span.first(rest.start - span.start))

    extent = @first_in(rest)
    part = extent.span
    if not extent.replicas.is_empty() { @set(part, []) }
    rest = rest.rest_from(part.end)
  }
}

// Gives each replica of these blocks the state that `state_of` returns for it.
pub fn ExtentTable.set_states(edit self, span: Span, state_of: fn(Replica) -> State) {
  claim @has_states(old self, span, state_of)

  var rest = span
  while not rest.is_empty() {
    invariant span.start <= rest.start and rest.end == span.end
    invariant @has_states(old self, span.first(rest.start - span.start), state_of)

    extent = @first_in(rest)
    part = extent.span
    if extent.replicas.any(replica => state_of(replica) != replica.state) {
      @set(part, extent.replicas.map(replica => Replica { ..replica, state: state_of(replica) }))
    }

    rest = rest.rest_from(part.end)
  }
}

// Changes the state of whichever of these blocks the site holds.
pub fn ExtentTable.set_state(edit self, span: Span, site: SiteId, state: State) {
  @set_states(span, replica => if replica.site == site { state } else { replica.state })
}

// The span has to lie in one extent.
fn ExtentTable.set(edit self, span: Span, replicas: [Replica]) {
  proved require not span.is_empty() and @is_one_extent(span) and is_in_order(replicas)
  claim every block in 0..block_limit {
    @by_block[block] == if span.has(block) { replicas } else { (old @by_block)[block] }
  }

  @split_at(span.end)
  @split_at(span.start)
  (page_at, row_at) = @find(span.start)

  // After the splits, that row is just the span.
  prove @pages[page_at].rows[row_at].start == span.start
  spec end = @pages[page_at].row_end(row_at, end_of(@page_starts, page_at))
  prove end <= span.end  // It can't run on, since an extent starts where the span ends.
  prove end == block_limit or @starts_extent[end]
  prove end == span.end  // It can't end sooner, since no extent starts inside the span.

  @pages[page_at].set_replicas(row_at, replicas)
  @by_block = proof_only(
    range_list(0, block_limit)
      .map(block => if span.has(block) { replicas } else { @by_block[block] })
  )
  @join_at(span.end)
  @join_at(span.start)
}

// Returns the page and the row of the extent that has `block`.
fn ExtentTable.find(self, block: Size) -> (Int, Int) {
  proved require block < block_limit
  claim 0 <= result.0 < @pages.size and 0 <= result.1 < @pages[result.0].rows.size
  claim @pages[result.0].rows[result.1].start <= block
  claim block < @pages[result.0].row_end(result.1, end_of(@page_starts, result.0))

  page_at = @page_starts.partition_point(start => start <= block) - 1

  // A scan loads a page's cache lines all at once, where a binary search would wait for each in
  // turn.
  (page_at, @pages[page_at].rows.count(row => row.start <= block) - 1)
}

// Adding or dropping a page shifts all the later ones. So in a very large table, pages get longer
// as well as more numerous, and that shifting stays a fixed cost for each extent. With 64 rows to a
// page, this starts at 32,768 pages.
fn ExtentTable.most_rows(self) -> Size { max(@rows_per_page, @pages.size / 8 / @rows_per_page) }

// Makes an extent start at `block`.
fn ExtentTable.split_at(edit self, block: Size) {
  claim @by_block == old @by_block
  claim every at in 0..block_limit {
    @starts_extent[at] == (at == block or (old @starts_extent)[at])
  }

  if block == block_limit { return }
  (page_at, row_at) = @find(block)
  if @pages[page_at].rows[row_at].start == block { return }

  @pages[page_at].split_row(row_at, block)
  @rows += 1
  @starts_extent = proof_only(@starts_extent.with_item_at(block, true))
  if @pages[page_at].rows.size > @most_rows() { @split_page(page_at) }
}

fn ExtentTable.split_page(edit self, page_at: Int) {
  proved require 0 <= page_at < @pages.size and @pages[page_at].rows.size >= 2
  claim @by_block == old @by_block and @starts_extent == old @starts_extent

  upper = @pages[page_at].split_off(@pages[page_at].rows.size / 2)
  @page_starts.insert(page_at + 1, upper.rows[0].start)
  @pages.insert(page_at + 1, upper)
}

// Joins the extent that starts at `block` to the one before it, if they match.
fn ExtentTable.join_at(edit self, block: Size) {
  proved require block == block_limit or @starts_extent[block]
  claim @by_block == old @by_block
  claim every at in 0..block_limit {
    at == block or @starts_extent[at] == (old @starts_extent)[at]
  }

  if block == 0 or block == block_limit { return }
  (page_at, row_at) = @find(block)
  (page_before, row_before) = @find(block - 1)
  if @pages[page_at].replicas_of(row_at) != @pages[page_before].replicas_of(row_before) { return }

  @starts_extent = proof_only(@starts_extent.with_item_at(block, false))
  @rows -= 1
  if @pages[page_at].rows.size == 1 {
    _ = @page_starts.remove(page_at)
    _ = @pages.remove(page_at)
    return
  }

  @pages[page_at].remove_row(row_at)
  @page_starts[page_at] = @pages[page_at].rows[0].start

  // Without this, a table that was once scattered would keep many nearly empty pages.
  if page_at > 0 and @pages[page_at - 1].rows.size + @pages[page_at].rows.size <= @most_rows() / 2 {
    @join_page(page_at)
  }
}

// Joins a page to the one before it.
fn ExtentTable.join_page(edit self, page_at: Int) {
  proved require 0 < page_at < @pages.size
  claim @by_block == old @by_block and @starts_extent == old @starts_extent

  _ = @page_starts.remove(page_at)
  emptied = @pages.remove(page_at)
  @pages[page_at - 1].append(emptied)
}

// A row as it is wherever its page keeps its replicas.
spec data Entry { start: Int, replicas: List<Replica> }

spec fn Page.entry(self, row_at: Int) -> Entry {
  opaque

  require 0 <= row_at < @rows.size
  claim result.start == @rows[row_at].start

  end = if row_at + 1 < @rows.size { Int(@rows[row_at + 1].first_replica) } else { @replicas.size }
  Entry { start: @rows[row_at].start, replicas: @replicas[@rows[row_at].first_replica..end] }
}

fn Page.replicas_end(self, row_at: Int) -> Int {
  if @rows.get(row_at + 1) is some(next) { next.first_replica } else { @replicas.size }
}

fn Page.replicas_of(self, row_at: Int) -> [Replica] {
  claim 0 <= row_at < @rows.size and result == @entry(row_at).replicas

  @replicas[@rows[row_at].first_replica..@replicas_end(row_at)]
}

fn Page.set_replicas(edit self, row_at: Int, replicas: [Replica]) {
  claim @rows.size == old @rows.size
  claim every at in 0..@rows.size { @rows[at].start == (old @rows)[at].start }
  claim every at in 0..@rows.size {
    @entry(at).replicas == if at == row_at { replicas } else { (old self).entry(at).replicas }
  }

  first = Int(@rows[row_at].first_replica)
  end = @replicas_end(row_at)
  growth = replicas.size - (end - first)
  if growth < 0 { @replicas.remove_range(end + growth, end) }
  if growth > 0 {
    following = @replicas.size - end
    @replicas.grow_by(growth, replicas[0])
    @replicas.copy_items(end, end + growth, following)
  }

  @replicas[first..first + replicas.size].copy_from(replicas)
  for edit row in @rows[row_at + 1..] { row.first_replica = u32(Int(row.first_replica) + growth) }
}

// Adds a row that starts at `block`, with the same replicas as the one before it.
fn Page.split_row(edit self, row_at: Int, block: Size) {
  proved require 0 <= row_at < @rows.size and @rows[row_at].start < block
  proved require row_at + 1 == @rows.size or block < @rows[row_at + 1].start
  claim @rows.size == old @rows.size + 1
  claim every at in 0..@rows.size {
    was = if at <= row_at { at } else { at - 1 }
    @rows[at].start == (if at == row_at + 1 { block } else { (old @rows)[was].start })
      and @entry(at).replicas == (old self).entry(was).replicas
  }

  replicas = copy @replicas_of(row_at)
  @rows.insert(row_at + 1, Row { start: block, first_replica: u32(@replicas_end(row_at)) })
  @set_replicas(row_at + 1, replicas)
}

fn Page.remove_row(edit self, row_at: Int) {
  proved require @rows.size > 1
  claim @rows.size == old @rows.size - 1
  claim every at in 0..@rows.size {
    @entry(at) == (old self).entry(if at < row_at { at } else { at + 1 })
  }

  @set_replicas(row_at, [])
  _ = @rows.remove(row_at)
}

fn Page.split_off(edit self, row_at: Int) -> Page {
  proved require 0 < row_at < @rows.size
  claim @rows.size == row_at and result.rows.size == old @rows.size - row_at
  claim every at in 0..@rows.size { @entry(at) == (old self).entry(at) }
  claim every at in 0..result.rows.size { result.entry(at) == (old self).entry(row_at + at) }

  first = @rows[row_at].first_replica
  var rows = @rows.split_off(row_at)
  for edit row in rows { row.first_replica -= first }
  Page { rows, replicas: @replicas.split_off(first) }
}

fn Page.append(edit self, next: Page) {
  proved require @rows[@rows.size - 1].start < next.rows[0].start
  claim @rows.size == old @rows.size + next.rows.size
  claim every at in 0..@rows.size {
    @entry(at)
      == if at < old @rows.size { (old self).entry(at) } else { next.entry(at - old @rows.size) }
  }

  first = u32(@replicas.size)
  @rows.append(next.rows.map(row => Row { ..row, first_replica: first + row.first_replica }))
  @replicas.extend(next.replicas)
}
