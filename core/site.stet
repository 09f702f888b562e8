// What a volume knows about each of its sites.

import ../sites { SiteId }
import ./space { Space }

// Data stays in the last `spare` blocks of a site only when the other approved sites are as full.
pub data Site { name: Text, space: Space, spare: Size, is_up: Bool = true }

// Counts the blocks that the site can take before it's full. It's negative if it's past that.
pub fn Site.headroom(self) -> Int { @space.free() - @spare }

pub fn index_of(site: SiteId) -> Int { u32(site) }
