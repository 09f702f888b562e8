// The plan that a volume keeps between steps.
//
// Anything that could make the plan wrong, such as a new rule or a site that fails, has to discard
// it. The table is right after every step, so the next plan goes on from there. A write to blocks
// that can be read keeps it, since it reaches every approved copy, and so can only save some
// copying.

import ../range { Range, RangeId, Rule }
import ../sites { SiteId }
import ./extents { ExtentTable }
import ./plan { Move }
import ./planner { Outlook, possible_copies }
import ./site { Site, index_of }
import ./span { Span }

type Status =
  | discarded
  // The plan had moves, which may have been only the start of what's needed.
  | under_way
  // The plan had none.
  | settled

pub type Schedule {
  status: Status,
  // The next one is last.
  moves: List<Move> = [],
  outlook: Outlook = Outlook {},
  // Blocks that were set aside at a site that's past full, and have been written since the plan.
  rewritten: List<(RangeId, Span)> = [],
}

// What a step has to do next.
pub type Task = make(Move) | plan_relief | plan_afresh | nothing

pub fn Schedule.new() -> Schedule { Schedule { status: :discarded } }

pub fn Schedule.of(moves: [Move], take outlook: Outlook) -> Schedule {
  status: Status = if moves.is_empty() { :settled } else { :under_way }
  Schedule { status, moves: moves.reversed(), outlook }
}

pub fn Schedule.discard(edit self) {
  if @status is not :discarded { self = Schedule.new() }
}

pub fn Schedule.next_task(self) -> Task {
  if @moves.last() is some(move) { return :make(move) }
  if not @rewritten.is_empty() { return :plan_relief }
  if @status is :settled { :nothing } else { :plan_afresh }
}

// Call this when the next move has been made for the first of its blocks, or for all of them.
pub fn Schedule.advance(edit self, done: Span) {
  move = @moves.pop() else panic("a step that succeeds keeps the plan")
  if done != move.blocks {
    @moves.push(Move { ..move, blocks: move.blocks.rest_from(done.end) })
  }
}

// Plans to move the rewritten blocks off full sites. A new plan would find these moves too, but
// would go through the whole volume for each write. The last plan's moves have to be done, so that
// the blocks need nothing else.
pub fn Schedule.plan_relief(edit self, sites: [Site], ranges: [Range], table: ExtentTable) {
  @moves = planner.relief(sites, ranges, table, replace(edit @rewritten, [])).reversed()
}

// Blocks that couldn't be read have just been written to so many sites. The plan has them last in
// line for room. If they get all of it even so, its moves will copy them there. If they don't,
// that's wrong now if they could have more copies and it has room to give out, or to take back.
pub fn Schedule.discard_if_short(edit self, blocks: Span, copies: Size, rule: Rule, sites: [Site]) {
  if @outlook.short.overlaps(blocks)
      and copies < possible_copies(rule, sites)
      and (@outlook.may_reclaim or not @moves.is_empty()) {
    @discard()
  }
}

// Blocks that couldn't be read have just been written. The plan left their room alone at the sites
// where they were set aside, if it could, but that room is now free to move.
pub fn Schedule.note_movable(
  edit self,
  id: RangeId,
  blocks: Span,
  set_aside_at: [SiteId],
  sites: [Site],
  planning_cost: Int,
) {
  if @status is :discarded { return }

  if set_aside_at.any(site => @outlook.crowded.has(site)) {
    @discard()
  } else if set_aside_at.any(site => sites[index_of(site)].headroom() < 0) {
    // Once this list is as large as the volume, a new plan costs no more.
    if @rewritten.size < planning_cost { @rewritten.push((id, blocks)) } else { @discard() }
  }
}
