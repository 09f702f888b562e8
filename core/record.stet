// What a volume keeps in its store. The journal's first entry is a Snapshot, and each of the others
// is an Entry. Nothing here comes from the bytes in a block, not even a checksum.

import bytes { Bytes }
import ../range { Event, RangeId, Rule }
import ../residency { Options }
import ../sites { SiteId }
import ./extents { Replica, State }
import ./span { Span }

pub data Snapshot is Bytes {
  options: Options,
  sites: List<SavedSite>,
  ranges: List<SavedRange>,
  // The losses that can still be taken back.
  latest_losses: List<SavedLoss> = [],
  // The copies that taking them back would bring back.
  set_aside: List<(Span, SiteId)> = [],
}

pub data SavedSite {
  name: Text,
  capacity: Size,
  is_up: Bool,
  unused_from: Size,
  suspect: List<Span>,
}

pub data SavedRange {
  name: Text,
  guardians: Text,
  span: Span,
  rule: Rule,
  history: List<Event>,
  extents: List<SavedExtent>,
}

pub data SavedExtent { span: Span, replicas: List<Replica> }

pub data SavedLoss { site: SiteId, ranges: List<RangeId> }

// The changes in `if_stopped` count only if this is the last entry. They stop trusting the copies
// that a write or an erase at a site was about to put in doubt.
pub data Entry is Bytes { changes: List<Change>, if_stopped: List<Change> }

// A change to where blocks are names their room, so that opening doesn't depend on how it's chosen.
pub type Change =
  | site_added(Text, Size)
  // Whether it's up.
  | site_marked(SiteId, Bool)
  // Only older records have this. They don't say enough for the loss to be taken back.
  | lost(SiteId)
  | lost_revocably(SiteId)
  | loss_taken_back(SiteId, Text)
  | signed_off(SiteId, Text)
  // Its name, and then its guardians. It has no room yet.
  | range_added(Text, Text, Span, Rule)
  | rule_set(RangeId, Rule)
  | destroyed(RangeId)
  | placed(RangeId, Span, Replica)
  // The copy is no longer set aside, even if its state stays the same.
  | state_set(Span, SiteId, State)
  | erased(RangeId, Span, SiteId)
  // The blocks are the site's own.
  | scrubbed(SiteId, Span)

// This has no case of its own. A set-aside copy is stale already, so its state doesn't change.
pub fn no_longer_set_aside(blocks: Span, site: SiteId) -> Change {
  :state_set(blocks, site, :stale)
}
