// What a volume intends to do, and what it can't.

import ../range { RangeId }
import ../sites { SiteId }
import ./span { Span }

pub type Action =
  // Gives the site room for the blocks, if it has none yet, and copies them there. Blocks that
  // can't be read just get the room, so that they can be written again.
  | fill(SiteId)
  | erase(SiteId)
  // Fills the second site, and erases the same blocks from the first in the same step.
  | transfer(SiteId, SiteId)
  // Erases free room at a site whose disk was lost, in case old data has come back there.
  | scrub(SiteId)

pub type Reason =
  | too_few_copies
  | out_of_date
  | withdrawn
  | surplus
  | making_room
  // The room was held for blocks that can't be read, has nothing in it, and is needed for a copy.
  | empty_room
  | site_full
  | disk_lost

// A scrub has no range, and its blocks are the site's own and not the volume's.
pub data Move { range: RangeId?, blocks: Span, action: Action, reason: Reason }

pub type Cause =
  // Copies are missing because the approved sites are full. The shortfall counts each copy of a
  // block.
  | no_room
  // The same, but because fewer approved sites are up than the rule asks for copies.
  | too_few_sites
  // Every up-to-date copy is at a site that's down.
  | unreachable
  // There's no up-to-date copy anywhere.
  | lost
  // A withdrawn site still has blocks, because it's down or no approved copy is up.
  | unerased(SiteId)
  // A withdrawn site has lost disks that nobody has signed off. The shortfall counts each block
  // that any of them had room for, once.
  | no_sign_off(SiteId)

// A way in which a range's rule still won't be met once all the moves are made.
pub data Shortfall { range: RangeId, cause: Cause, blocks: i128 }

// The moves are in the order they'll be made, and the shortfalls are in order of range.
pub data Plan { moves: List<Move>, shortfalls: List<Shortfall> }
