// Chooses the sites for a new range, from the room that's free and blank now.

import ../range { Copies }
import ../sites { SiteId }
import ./site { Site, index_of }
import ./span { Span }

pub data Placement { site: SiteId, blocks: Span }

// The copies are laid end to end, and each site takes the next stretch. No stretch is longer than
// the range, so no site gets a block twice. It also means that every block gets its first copy, in
// order, before any gets its second.
pub fn place(sites: [Site], span: Span, approved: [SiteId], copies: Copies) -> List<Placement> {
  var placements = List<Placement>(), rest = span
  for share in shares(sites, span.size(), approved, copies) {
    var left = share.blocks
    while left > 0 {
      blocks = rest.first(left)
      placements.push(Placement { site: share.site, blocks })
      left -= blocks.size()
      rest = if blocks == rest { span } else { rest.rest_from(blocks.end) }
    }
  }

  placements
}

data Share { site: SiteId, blocks: Size }

// Shares the copies out among the approved sites that are up, starting with the emptiest.
fn shares(sites: [Site], range_size: Size, approved: [SiteId], copies: Copies) -> List<Share> {
  var chosen =
    approved.filter(id => sites[index_of(id)].is_up).map(site => Share { site, blocks: 0 })
  chosen.sort_by(share => -sites[index_of(share.site)].headroom())

  var wanted = i128(range_size) * copies
  for may_use_spare in [false, true] {
    for edit share in chosen {
      site = sites[index_of(share.site)]
      room = if may_use_spare {
        site.space.blank
      } else {
        site.headroom().clamp(0, site.space.blank)
      }

      more = min(wanted, min(room, range_size) - share.blocks)
      share.blocks += Int(more)
      wanted -= more
    }
  }

  chosen
}
