// The extent table, which says where each block of a volume is held.
//
// An extent is a run of blocks that lie side by side at the same sites. Neighbors that match are
// always joined, so the table's size follows how scattered the data is, and not how much there is.
// An extent takes 16 bytes, and 16 more for each replica. They're kept in small sorted pages, so a
// lookup is a binary search and a short scan, and an edit only shifts one page.

import ../sites { SiteId }
import ./span { Span, block_limit }

pub type State =
  // It has the latest data, and its site is approved.
  | current
  // It has the latest data, but its site has lost approval.
  | withdrawn
  // It takes up room and may hold some of the range's bytes, but mustn't be read.
  | stale

// One site's copy of an extent. Block b of the volume is block b + shift of the site, so a replica
// is the same for every part of its extent.
pub data Replica { shift: Int, site: SiteId, state: State }

pub fn Replica.is_fresh(self) -> Bool { @state is not :stale }

// The replicas are in order of site, with at most one for each.
pub data Extent { span: Span, replicas: [Replica] }

pub fn Extent.replica_at(self, site: SiteId) -> Replica? {
  claim if result is some(replica) { replica.site == site }

  @replicas.first_where(replica => replica.site == site)
}

pub fn Extent.is_fresh_at(self, site: SiteId) -> Bool {
  @replica_at(site) is some(replica) and replica.is_fresh()
}

// A row's extent ends where the next row starts, and so do its replicas.
type Row { start: Size, first_replica: u32 }

type Page { rows: List<Row>, replicas: List<Replica> }

// Every block is in exactly one extent, which has no replicas if the block isn't held anywhere.
pub type ExtentTable { page_starts: List<Size>, pages: List<Page>, rows_per_page: Size }

pub fn ExtentTable.new(rows_per_page: Size = 64) -> ExtentTable {
  require rows_per_page >= 2

  page = Page { rows: [Row { start: 0, first_replica: 0 }], replicas: [] }
  ExtentTable { page_starts: [0], pages: [page], rows_per_page }
}

// Counts the extents, including the gaps between those that are held.
pub fn ExtentTable.size(self) -> Int { @pages.sum(page => page.rows.size) }

// Returns the longest start of `span` that lies in one extent.
pub fn ExtentTable.first_in(self, span: Span) -> Extent {
  require not span.is_empty()
  claim result.span.start == span.start and result.span.end <= span.end

  (page_at, row_at) = @find(span.start)
  page = @pages[page_at]
  end = page.rows.get(row_at + 1)?.start else @page_starts.get(page_at + 1) else block_limit
  Extent { span: span.first(end - span.start), replicas: page.replicas_of(row_at) }
}

// Goes through the extents in order, cut to fit `span`.
pub fn ExtentTable.within(self, span: Span) -> Extents { Extents { table: self, rest: span } }

pub type Extents { table: read ExtentTable, rest: Span }

pub Extents is Iterator {
  fn next(edit self) -> Extent? {
    if @rest.is_empty() { return none }
    extent = @table.first_in(@rest)
    @rest = @rest.rest_from(extent.span.end)
    extent
  }
}

// Gives a site these blocks. It mustn't have any of them yet.
pub fn ExtentTable.add(edit self, span: Span, replica: Replica) {
  var rest = span
  while not rest.is_empty() {
    extent = @first_in(rest)
    part = extent.span
    if extent.replica_at(replica.site) is not none { panic("a site is given a block only once") }

    var replicas = copy extent.replicas
    replicas.insert(replicas.count(other => other.site < replica.site), replica)
    @set(part, replicas)
    rest = rest.rest_from(part.end)
  }
}

// Forgets whichever of these blocks the site holds.
pub fn ExtentTable.remove(edit self, span: Span, site: SiteId) {
  var rest = span
  while not rest.is_empty() {
    extent = @first_in(rest)
    part = extent.span
    @set(part, extent.replicas.filter(replica => replica.site != site))
    rest = rest.rest_from(part.end)
  }
}

// Gives each replica of these blocks the state that `state_of` returns for it.
pub fn ExtentTable.set_states(edit self, span: Span, state_of: fn(Replica) -> State) {
  var rest = span
  while not rest.is_empty() {
    extent = @first_in(rest)
    part = extent.span
    if extent.replicas.any(replica => state_of(replica) != replica.state) {
      @set(part, extent.replicas.map(replica => Replica { ..replica, state: state_of(replica) }))
    }

    rest = rest.rest_from(part.end)
  }
}

// Changes the state of whichever of these blocks the site holds.
pub fn ExtentTable.set_state(edit self, span: Span, site: SiteId, state: State) {
  @set_states(span, replica => if replica.site == site { state } else { replica.state })
}

// The span has to lie in one extent.
fn ExtentTable.set(edit self, span: Span, replicas: [Replica]) {
  @split_at(span.end)
  @split_at(span.start)
  (page_at, row_at) = @find(span.start)
  @pages[page_at].set_replicas(row_at, replicas)
  @join_at(span.end)
  @join_at(span.start)
}

// Returns the page and the row of the extent that has `block`.
fn ExtentTable.find(self, block: Size) -> (Int, Int) {
  page_at = @page_starts.partition_point(start => start <= block) - 1

  // A scan loads a page's cache lines all at once, where a binary search would wait for each in
  // turn.
  (page_at, @pages[page_at].rows.count(row => row.start <= block) - 1)
}

// Makes an extent start at `block`.
fn ExtentTable.split_at(edit self, block: Size) {
  if block == block_limit { return }
  (page_at, row_at) = @find(block)
  edit page = @pages[page_at]
  if page.rows[row_at].start == block { return }

  replicas = copy page.replicas_of(row_at)
  page.rows.insert(row_at + 1, Row { start: block, first_replica: u32(page.replicas_end(row_at)) })
  page.set_replicas(row_at + 1, replicas)
  if page.rows.size > @rows_per_page {
    upper = page.split_off(page.rows.size / 2)
    @page_starts.insert(page_at + 1, upper.rows[0].start)
    @pages.insert(page_at + 1, upper)
  }
}

// Joins the extent that starts at `block` to the one before it, if they match.
fn ExtentTable.join_at(edit self, block: Size) {
  if block == 0 or block == block_limit { return }
  (page_at, row_at) = @find(block)
  (page_before, row_before) = @find(block - 1)
  if @pages[page_at].replicas_of(row_at) != @pages[page_before].replicas_of(row_before) { return }

  edit page = @pages[page_at]
  page.set_replicas(row_at, [])
  _ = page.rows.remove(row_at)
  rows_left = page.rows.size
  if page.rows.first() is some(first) { @page_starts[page_at] = first.start }

  // Without this, a table that was once scattered would keep many nearly empty pages.
  if page_at > 0
      and (rows_left == 0 or @pages[page_at - 1].rows.size + rows_left <= @rows_per_page / 2) {
    _ = @page_starts.remove(page_at)
    emptied = @pages.remove(page_at)
    @pages[page_at - 1].append(emptied)
  }
}

fn Page.replicas_end(self, row_at: Int) -> Int {
  if @rows.get(row_at + 1) is some(next) { next.first_replica } else { @replicas.size }
}

fn Page.replicas_of(self, row_at: Int) -> [Replica] {
  @replicas[@rows[row_at].first_replica..@replicas_end(row_at)]
}

fn Page.set_replicas(edit self, row_at: Int, replicas: [Replica]) {
  first = Int(@rows[row_at].first_replica)
  end = @replicas_end(row_at)
  growth = replicas.size - (end - first)
  if growth < 0 { @replicas.remove_range(end + growth, end) }
  if growth > 0 {
    following = @replicas.size - end
    @replicas.grow_by(growth, replicas[0])
    @replicas.copy_items(end, end + growth, following)
  }

  @replicas[first..first + replicas.size].copy_from(replicas)
  for edit row in @rows[row_at + 1..] { row.first_replica = u32(Int(row.first_replica) + growth) }
}

fn Page.split_off(edit self, row_at: Int) -> Page {
  first = @rows[row_at].first_replica
  var rows = @rows.split_off(row_at)
  for edit row in rows { row.first_replica -= first }
  Page { rows, replicas: @replicas.split_off(first) }
}

fn Page.append(edit self, next: Page) {
  first = u32(@replicas.size)
  for row in next.rows {
    @rows.push(Row { ..row, first_replica: first + row.first_replica })
  }

  @replicas.extend(next.replicas)
}
