// What became of a write to one extent, at each site that has room for it.

import ../sites { SiteId }
import ./extents { Replica, State }
import ./span { Span }

pub type MissKind =
  // The site was sent nothing, as it's withdrawn or known to be down.
  | skipped
  // It turned out to be down, and nothing changed there.
  | refused
  // It stopped partway, and may have any of the bytes.
  | torn

pub data Miss { site: SiteId, kind: MissKind }

pub data Delivery {
  blocks: Span,
  // How many sites took it.
  copies: Size = 0,
  // The others. While all is well, this doesn't allocate.
  misses: List<Miss> = [],
  // Whether every copy was up to date before the write.
  was_all_fresh: Bool,
  // Whether none could be read then.
  was_unreadable: Bool,
}

pub fn Delivery.miss_at(self, site: SiteId) -> MissKind? {
  @misses.first_where(miss => miss.site == site)?.kind
}

pub fn Delivery.is_torn_at(self, site: SiteId) -> Bool { @miss_at(site) is some(:torn) }

pub fn Delivery.has_failed_at(self, site: SiteId) -> Bool {
  @miss_at(site) is some(:refused | :torn)
}

// Sites are sent a write in order, and `latest` is the one whose turn it is.
pub fn Delivery.may_have_reached(self, site: SiteId, latest: SiteId) -> Bool {
  site <= latest and @miss_at(site) is not some(:skipped | :refused)
}

// Every copy was up to date, and still is.
pub fn Delivery.is_clean(self) -> Bool { @was_all_fresh and @misses.is_empty() }

// Returns a copy's new state, if any site took the write.
pub fn Delivery.state_of(self, replica: Replica) -> State {
  match @miss_at(replica.site) {
    none => :current
    some(:skipped | :refused) => replica.outdated()
    some(:torn) => :stale
  }
}
