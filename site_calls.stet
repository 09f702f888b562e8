// Adding sites, and keeping track of which are up.

part of residency

// Adds a blank site with room for `capacity` blocks. It gets no data until a rule approves it.
pub fn Volume.add_site(edit self, name: Str, capacity: Size) -> SiteId fails Problem | K.Failure {
  @keeper.check()
  if capacity > block_limit / @options.block_size { fail :site_too_large }

  @commit_ahead(:site_added(name, capacity))
  spare = capacity - capacity * @options.full_percent / 100
  @sites.push(Site { name, space: Space.new(capacity), spare })
  SiteId(u32(@sites.size - 1))
}

// The capacity and the amount used are in blocks.
pub data SiteStatus { name: Text, capacity: Size, used: Size, is_up: Bool }

pub fn Volume.site(self, id: SiteId) -> SiteStatus fails Problem {
  @check_site(id)
  site = @sites[index_of(id)]
  capacity = site.space.capacity
  SiteStatus { name: site.name, capacity, used: capacity - site.space.free(), is_up: site.is_up }
}

// Stops using a site until `mark_up`. A site that fails a call is marked down without being asked.
pub fn Volume.mark_down(edit self, id: SiteId) fails Problem | K.Failure {
  @keeper.check()
  @check_site(id)
  @set_up(id, false)
  @commit()
}

// Starts using a site again, which must still have its data. If it doesn't, call `mark_lost` first.
pub fn Volume.mark_up(edit self, id: SiteId) fails Problem | K.Failure {
  @keeper.check()
  @check_site(id)
  @set_up(id, true)
  @commit()
}

fn Volume.is_up(self, site: SiteId) -> Bool { @sites[index_of(site)].is_up }

fn Volume.set_up(edit self, site: SiteId, is_up: Bool) {
  if @is_up(site) == is_up { return }
  @sites[index_of(site)].is_up = is_up
  @keeper.note(:site_marked(site, is_up))
  @schedule.discard()
  if not is_up { @watchlist.note_failure(site) }
}

fn Volume.check_site(self, id: SiteId) fails Problem {
  if index_of(id) >= @sites.size { fail :unknown_site(id) }
}
