// A range of a volume: its guardians' rule, and where it has been.

part proofs/range

import bytes { Bytes }
import ./core/span { Span, block_limit }
import ./core/span_set { SpanSet }
import ./sites { SiteId }

// A volume numbers its ranges from 0, in the order they were added.
pub type RangeId = distinct u32

pub type Copies = Int where it >= 1

// Each block is to have `copies` copies, each at a different one of the `approved` sites.
pub data Rule { approved: List<SiteId>, copies: Copies }

// The order of a list doesn't matter, and nor does naming a site twice.
pub spec fn Rule.is_same_as(self, other: Rule) -> Bool {
  @copies == other.copies and every site: SiteId { @approved.has(site) == other.approved.has(site) }
}

pub type Event =
  | approved(SiteId)
  | withdrawn(SiteId)
  | withdrawal_complete(SiteId)
  | copies_set(Copies)
  | destroyed
  // The site was given these blocks to hold. It's recorded before any of their bytes are sent.
  | placed(SiteId, Span)
  // The site confirmed that it had erased these blocks.
  | erased(SiteId, Span)
  // What the site held can no longer be trusted.
  | lost(SiteId)
  // The note says who vouches that the disks that the site has lost so far were wiped or destroyed.
  | signed_off(SiteId, Text)
  // The site's last loss was a mistake. The note says who vouches that its disk was never changed.
  | loss_taken_back(SiteId, Text)

Event is Bytes

// Other packages can't print a variant by its parts if one of them is text.
Event is Shown {
  fn text(self) -> LogLine {
    match self {
      :approved(site) => "approved({site})"
      :withdrawn(site) => "withdrawn({site})"
      :withdrawal_complete(site) => "withdrawal_complete({site})"
      :copies_set(copies) => "copies_set({copies})"
      :destroyed => "destroyed"
      :placed(site, blocks) => "placed({site}, {blocks})"
      :erased(site, blocks) => "erased({site}, {blocks})"
      :lost(site) => "lost({site})"
      :signed_off(site, note) => "signed_off({site}, {note})"
      :loss_taken_back(site, note) => "loss_taken_back({site}, {note})"
    }
  }
}

// Counts the times that a history says a site was given a block.
pub spec fn placements(history: [Event], site: SiteId, block: Int) -> Int {
  history.count(event => event is :placed(to, blocks) and to == site and blocks.has(block))
}

pub spec fn erasures(history: [Event], site: SiteId, block: Int) -> Int {
  history.count(event => event is :erased(from, blocks) and from == site and blocks.has(block))
}

// The history says that the site was given the block, and hasn't erased it since.
pub spec fn is_held(history: [Event], site: SiteId, block: Int) -> Bool {
  placements(history, site, block) > erasures(history, site, block)
}

// Counts the losses at the site since its last sign-off, less those that were taken back.
pub spec fn unsigned_losses(history: [Event], site: SiteId) -> Int {
  last = history.last() else return 0
  before = unsigned_losses(history[..history.size - 1], site)
  match last {
    :lost(at) if at == site => before + 1
    :loss_taken_back(at, _) if at == site => before - 1
    :signed_off(at, _) if at == site => 0
    else => before
  }
}

pub spec fn lacks_sign_off(history: [Event], site: SiteId) -> Bool {
  unsigned_losses(history, site) > 0
}

spec fn count_held(history: [Event], site: SiteId, start: Int, end: Int) -> Int {
  range_list(start, end).count(block => is_held(history, site, block))
}

// The history `now` has every placement and erasure that `was` had, and just those in `added` more.
spec fn follows(now: [Event], was: [Event], added: [Event]) -> Bool {
  every site: SiteId {
    every block in 0..block_limit {
      placements(now, site, block) == placements(was, site, block) + placements(added, site, block)
        and erasures(now, site, block) == erasures(was, site, block) + erasures(added, site, block)
    }
  }
}

// Events that aren't steps of a move are about every block.
spec fn is_about(event: Event, block: Int) -> Bool {
  match event {
    :placed(_, blocks) | :erased(_, blocks) => blocks.has(block)
    else => true
  }
}

pub type Withdrawal =
  // The site has yet to erase this many blocks.
  | pending(Size)
  // The site has erased its room, but nobody has vouched for a disk that it lost.
  | awaiting_sign_off
  | complete

// How many of a range's blocks a site has been given, and hasn't erased.
data Holding { site: SiteId, blocks: Size }

// A site's losses that need a sign-off, and the blocks that those disks had room for.
data Losses {
  count: Int where it >= 1 = 1,
  blocks: SpanSet = SpanSet.new(),
  blocks_before_last: SpanSet = SpanSet.new(),
}

pub type Range {
  pub readonly name: Text,
  pub readonly guardians: Text,
  pub readonly span: Span,
  pub readonly rule: Rule,
  pub readonly is_destroyed: Bool = false,
  // Oldest first. Nothing is ever removed from it. The steps of one move make one event, which
  // grows.
  pub readonly history: List<Event>,
  // There's one for each site that has ever been approved.
  holdings: List<Holding> = [],
  losses: Map<SiteId, Losses> = Map(),
  // The blocks from here on have never had room at any site, so they've never been written. That's
  // how they're told apart from blocks whose copies were all lost.
  unplaced_from: Size,
}
  // A site is given a block, and erases it, by turns.
  claim every site: SiteId {
    every block in @span.start..@span.end {
      0 <= placements(@history, site, block) - erasures(@history, site, block) <= 1
    }
  }
  // A site's count is just the blocks that the history says it still has.
  claim every site: SiteId {
    @blocks_at(site) == count_held(@history, site, @span.start, @span.end)
  }
  claim every site: SiteId {
    (@losses.get(site)?.count else 0) == unsigned_losses(@history, site)
  }
  // The history calls a withdrawal complete only when all that the site was given has been erased.
  claim every at, event in @history {
    if event is :withdrawal_complete(site) {
      every block in @span.start..@span.end { not is_held(@history[..at], site, block) }
    }
  }
  // Nor does it while a disk that was lost there hasn't been signed off.
  claim every at, event in @history {
    if event is :withdrawal_complete(site) { not lacks_sign_off(@history[..at], site) }
  }
  claim every method except [set_rule, destroy, holding] { @rule == old @rule }
  claim every method except [destroy, holding] { @is_destroyed == old @is_destroyed }
  claim every method except [holding] { @span == old @span }
  // The history never forgets where a block has been, and never makes that up.
  claim every method except [record_placement, record_erasure, holding] {
    follows(@history, old @history, [])
  }
  // Only an erasure, a sign-off or taking a loss back can bring a withdrawal closer to complete.
  claim every method except [record_sign_off, take_back_loss, holding] {
    every site: SiteId {
      unsigned_losses(@history, site) >= unsigned_losses(old @history, site)
    }
  }
  claim every method except [record_erasure, holding] {
    every site: SiteId { @blocks_at(site) >= (old self).blocks_at(site) }
  }

pub spec fn Range.blocks_at(self, site: SiteId) -> Int {
  @holdings.first_where(holding => holding.site == site)?.blocks else 0
}

internal fn Range.new(name: Str, guardians: Str, span: Span, rule: Rule) -> Range {
  claim result.span == span and not result.is_destroyed and result.rule.is_same_as(rule)
  claim follows(result.history, [], [])

  var range = Range {
    name,
    guardians,
    span,
    rule: Rule { approved: [], copies: rule.copies },
    history: [:copies_set(rule.copies)],
    unplaced_from: span.start,
  }

  range.set_rule(rule)
  range
}

pub fn Range.approves(self, site: SiteId) -> Bool { @rule.approved.has(site) }

// Returns none if the site is approved now, or never was.
pub fn Range.withdrawal(self, site: SiteId) -> Withdrawal? {
  claim if result is some(:complete) { @blocks_at(site) == 0 and not @rule.approved.has(site) }
  claim if result is some(:complete) {
    every block in @span.start..@span.end { not is_held(@history, site, block) }
  }

  claim if result is some(:complete) { not lacks_sign_off(@history, site) }
  claim if @blocks_at(site) > 0 and not @rule.approved.has(site) {
    result is some(:pending(left)) and left == @blocks_at(site)
  }

  if @approves(site) { return none }
  blocks = (try @holding(site)).blocks
  if @has_room_at(site) { return :pending(blocks) }
  if @losses.has(site) { :awaiting_sign_off } else { :complete }
}

internal fn Range.has_pending_withdrawal(self) -> Bool {
  @holdings.any(holding => holding.blocks > 0 and not @approves(holding.site))
}

// Lists each withdrawn site whose lost disks lack a sign-off, and how many different blocks they
// had room for.
internal fn Range.missing_sign_offs(self) -> List<(SiteId, Size)> {
  @losses.filter_map((site, lost) => if @approves(site) { none } else { (site, lost.blocks.size) })
}

internal fn Range.has_room_at(self, site: SiteId) -> Bool {
  claim result == (@blocks_at(site) > 0)
  claim every block in @span.start..@span.end { result or not is_held(@history, site, block) }

  prove every block in @span.start..@span.end {
    @blocks_at(site) > 0 or not is_held(@history, site, block)
  } by {
    @counts_what_is_held(site, Span { start: block, end: block + 1 })
  }

  @holding(site) is some(holding) and holding.blocks > 0
}

internal fn Range.placed(self) -> Span { Span { start: @span.start, end: @unplaced_from } }

internal fn Range.unplaced(self) -> Span { @span.rest_from(@unplaced_from) }

internal fn Range.is_unplaced(self, block: Size) -> Bool { block >= @unplaced_from }

internal fn Range.set_rule(edit self, rule: Rule) {
  claim @rule.is_same_as(rule)
  claim (old @history).is_prefix_of(@history)

  former = replace(edit @rule, Rule { ..rule, approved: Set.of(rule.approved).keys() })
  for site in copy @rule.approved {
    invariant follows(@history, old @history, [])

    if not former.approved.has(site) { @record(:approved(site)) }
    if @holding(site) is none { @holdings.push(Holding { site, blocks: 0 }) }
  }

  for site in former.approved {
    invariant follows(@history, old @history, [])

    if not @approves(site) {
      @record(:withdrawn(site))
      @record_if_complete(site)
    }
  }

  if rule.copies != former.copies { @record(:copies_set(rule.copies)) }
}

internal fn Range.destroy(edit self) {
  claim @is_destroyed and @rule.approved.is_empty() and @history.has(:destroyed)

  @is_destroyed = true
  @record(:destroyed)
  @set_rule(Rule { approved: [], copies: @rule.copies })
}

internal fn Range.record_placement(edit self, site: SiteId, blocks: Span) {
  require @approves(site), @span.covers(blocks)
  require blocks.start <= @unplaced_from
  proved require every block in blocks.start..blocks.end { not is_held(@history, site, block) }
  claim @blocks_at(site) == (old self).blocks_at(site) + blocks.size()
  claim follows(@history, old @history, [:placed(site, blocks)])

  edit holding = @holding(site) else panic("every approved site has a holding")
  holding.blocks += blocks.size()
  @unplaced_from = max(@unplaced_from, blocks.end)
  spec was = @history
  record_step(edit @history, :placed(site, blocks))
  prove every other: SiteId {
    count_held(@history, other, @span.start, @span.end)
      == count_held(was, other, @span.start, @span.end)
        + if other == site { blocks.size() } else { 0 }
  } by {
    count_grows(was, @history, other, @span, if other == site { blocks } else { blocks.first(0) })
  }
}

internal fn Range.record_erasure(edit self, site: SiteId, blocks: Span) {
  proved require @span.covers(blocks)
  proved require every block in blocks.start..blocks.end { is_held(@history, site, block) }
  claim @blocks_at(site) == (old self).blocks_at(site) - blocks.size()
  claim follows(@history, old @history, [:erased(site, blocks)])
  claim every other: SiteId {
    other == site or @blocks_at(other) == (old self).blocks_at(other)
  }

  edit holding = @holding(site) else panic("a site erases only what it was given")
  holding.blocks -= blocks.size()
  spec was = @history
  record_step(edit @history, :erased(site, blocks))
  prove every other: SiteId {
    count_held(was, other, @span.start, @span.end)
      == count_held(@history, other, @span.start, @span.end)
        + if other == site { blocks.size() } else { 0 }
  } by {
    count_grows(@history, was, other, @span, if other == site { blocks } else { blocks.first(0) })
  }

  @record_if_complete(site)
}

// The disk that the site has lost had room for `blocks`.
internal fn Range.record_loss(edit self, site: SiteId, blocks: [Span]) {
  claim @history == old @history + [:lost(site)]

  if edit @losses.get(site) is some(losses) {
    losses.count += 1
    losses.blocks_before_last = losses.blocks
  }

  @losses.get_or_insert(site, Losses {}).blocks.add_all(blocks)
  @history.push(:lost(site))
  proof same_counts(@history, old @history, @span)
}

// Does nothing unless the range has a loss at the site that hasn't been signed off.
internal fn Range.record_sign_off(edit self, site: SiteId, note: Str) {
  claim if lacks_sign_off(old @history, site) {
    @history.size > old @history.size
      and @history[old @history.size] is :signed_off(at, signed)
      and at == site
      and signed == note
  } else {
    @history == old @history
  }

  claim every other: SiteId {
    lacks_sign_off(@history, other) == (other != site and lacks_sign_off(old @history, other))
  }

  if @losses.swap_remove(site) is none { return }
  @history.push(:signed_off(site, note))
  proof same_counts(@history, old @history, @span)
  @record_if_complete(site)
}

// The history is `was`'s, and then has one loss at the site taken back, if any needed a sign-off.
pub spec fn Range.takes_back(self, was: Range, site: SiteId, note: Str) -> Bool {
  if not lacks_sign_off(was.history, site) { return @history == was.history }
  was.history.is_prefix_of(@history)
    and @history.size > was.history.size
    and (@history[was.history.size] is :loss_taken_back(at, vouched)
      and at == site
      and vouched == note)
    and every other: SiteId {
      unsigned_losses(@history, other)
        == unsigned_losses(was.history, other) - if other == site { 1 } else { 0 }
    }
}

// Takes back the range's last loss at the site, which mustn't have been taken back already. It does
// nothing if that has been signed off.
internal fn Range.take_back_loss(edit self, site: SiteId, note: Str) {
  claim @takes_back(old self, site, note)

  edit losses = @losses.get(site) else return
  if losses.count > 1 {
    losses.count -= 1
    losses.blocks = losses.blocks_before_last
  } else {
    _ = @losses.swap_remove(site)
  }

  @history.push(:loss_taken_back(site, note))
  proof same_counts(@history, old @history, @span)
  @record_if_complete(site)
}

// Adds an event that isn't a step of a move, and isn't about a loss.
fn Range.record(edit self, event: Event) {
  proved require event is not (:placed(_, _) | :erased(_, _))
  proved require event is not (:lost(_) | :signed_off(_, _) | :loss_taken_back(_, _))
  proved require if event is :withdrawal_complete(site) {
    not lacks_sign_off(@history, site)
      and every block in @span.start..@span.end { not is_held(@history, site, block) }
  }

  claim @history == old @history + [event]

  @history.push(event)
  proof same_counts(@history, old @history, @span)
}

fn record_step(edit history: List<Event>, event: Event) {
  proved require event is :placed(_, _) | :erased(_, _)
  claim follows(history, old history, [event])
  claim every site: SiteId {
    unsigned_losses(history, site) == unsigned_losses(old history, site)
  }

  claim every at, each in history {
    if each is :withdrawal_complete(_) {
      at < old history.size and each == (old history)[at] and history[..at] == (old history)[..at]
    }
  }

  // Each block's events stay in the order that they happened.
  claim history.size >= old history.size and every later in 0..old history.size {
    every at in 0..later {
      history[at] == (old history)[at] or every block in 0..block_limit {
        not (is_about(event, block) and is_about((old history)[later], block))
      }
    }
  }

  // A transfer's steps take turns to place blocks at one site and erase them from another. So a
  // placement may join the event before an erasure, as long as that was of other blocks.
  is_transfer = event is :placed(to, placed)
    and history.last() is some(:erased(from, erased))
    and from != to
    and not placed.overlaps(erased)
  at = history.size - if is_transfer { 2 } else { 1 }
  if joined(history[at], event) is some(both) { history[at] = both } else { history.push(event) }
}

// Returns one event for both, if the second takes up where the first left off.
fn joined(first: Event, second: Event) -> Event? {
  match (first, second) {
    (:placed(site, a), :placed(other, b)) if site == other => :placed(site, try a.followed_by(b))
    (:erased(site, a), :erased(other, b)) if site == other => :erased(site, try a.followed_by(b))
    else => none
  }
}

fn Range.record_if_complete(edit self, site: SiteId) {
  if @withdrawal(site) is some(:complete) { @record(:withdrawal_complete(site)) }
}

fn Range.holding(self, site: SiteId) -> edit Holding? {
  @holdings.first_where(holding => holding.site == site)
}
