// Marking a site's disk lost, and then signing that off, or taking it back if it was a mistake.
//
// `mark_lost` sets the site's up-to-date copies aside. Whatever would have put one of them out of
// date, had there been no loss, removes it from there. So those that are left can be brought back.

part of residency

// Stops trusting what a site holds now, as when its disk has been replaced. That doesn't count as
// erasing it, so a range that has room there can't complete a withdrawal from the site until
// `sign_off`. In case the disk was restored from a backup, steps erase all of its free room that
// the volume has ever used, and none of that is handed out until they have.
pub fn Volume.mark_lost(edit self, id: SiteId) fails Problem | K.Failure {
  // Each range that has any room there is told, whatever the room holds, and no other is.
  claim if succeeds {
    every at, was in old @ranges {
      @ranges[at].history
        == if was.blocks_at(id) > 0 { was.history + [:lost(id)] } else { was.history }
    }
  }

  // No copy there counts as up to date any more, so none is read until it has been written again.
  claim if succeeds {
    every block in 0..block_limit { not @table.is_fresh_at(block, id) }
  }

  // Taking it back can only affect those ranges, and the copies that were up to date until now.
  claim if succeeds {
    @latest_losses.get(id) is some(told)
      and every at, was in old @ranges { told.has(RangeId(u32(at))) == (was.blocks_at(id) > 0) }
  }

  claim if succeeds {
    every block in 0..block_limit {
      every site: SiteId {
        @set_aside.has(block, site)
          == if site == id {
            (old @table).is_fresh_at(block, id)
          } else {
            (old @set_aside).has(block, site)
          }
      }
    }
  }

  @keeper.check()
  @check_site(id)
  @commit_ahead(:lost_revocably(id))
  @schedule.discard()
  @sites[index_of(id)].space.distrust()
  @close_latest_loss(id)
  var told = Set<RangeId>()
  for at, edit range in @ranges {
    invariant @keeper.is_saved()
    invariant every each in @ranges { agrees(@table, each) }
    invariant every i, was in old @ranges {
      if i >= at {
        identical(@ranges[i], was)
      } else {
        @ranges[i].history
          == if was.blocks_at(id) > 0 { was.history + [:lost(id)] } else { was.history }
      }
    }

    invariant every i in 0..at {
      every block in @ranges[i].span.start..@ranges[i].span.end {
        not @table.is_fresh_at(block, id)
      }
    }

    invariant every i, was in old @ranges {
      told.has(RangeId(u32(i))) == (i < at and was.blocks_at(id) > 0)
    }

    invariant every block in 0..block_limit {
      every site: SiteId {
        was = (old @table).replica_at(block, site)
        if site != id {
          @set_aside.has(block, site) == (old @set_aside).has(block, site)
            and @table.replica_at(block, site) == was
        } else if @set_aside.has(block, id) {
          (old @table).is_fresh_at(block, id) and @table.replica_at(block, id)?.state == :stale
        } else {
          @table.is_fresh_at(block, id) == (old @table).is_fresh_at(block, id)
        }
      }
    }

    if range.has_room_at(id) {
      held = @table.blocks_at(id, range.span)
      @set_aside.add_fresh(@table, range.span, id)
      @table.set_states(range.span, replica => if replica.site == id {
        replica.outdated()
      } else {
        replica.state
      })

      range.record_loss(id, held)
      told.add(RangeId(u32(at)))
    }
  }

  @latest_losses[id] = told
}

// Records that the disks that a site has lost so far were wiped or destroyed. The note says who
// vouches for that, and goes into the history of each range that has such a loss. It erases
// nothing, so the site may be down.
pub fn Volume.sign_off(edit self, id: SiteId, note: Str) fails Problem | K.Failure {
  claim succeeds == (u32(id) < old @sites.size and not note.is_empty() and @keeper.is_working())
  claim if fails { @is_unchanged_from(old self) }
  claim if succeeds { not @latest_losses.has(id) }
  claim if succeeds {
    every at, was in old @ranges {
      every site: SiteId {
        lacks_sign_off(@ranges[at].history, site)
          == (site != id and lacks_sign_off(was.history, site))
      }
    }
  }

  @keeper.check()
  @check_site(id)
  if note.is_empty() { fail :empty_note }
  @commit_ahead(:signed_off(id, note))
  @close_latest_loss(id)
  for edit range in @ranges { range.record_sign_off(id, note) }
}

// Takes back a site's latest loss, which then needs no sign-off. The site's copies are up to date
// again, unless they've missed a write or been erased since. The note says who vouches that the
// disk was never changed, which the volume can't check. It calls no site, so the site may be down.
pub fn Volume.take_back_loss(edit self, id: SiteId, note: Str) fails Problem | K.Failure {
  spec is_allowed =
    u32(id) < old @sites.size and not note.is_empty() and (old @latest_losses).has(id)
  claim succeeds == (is_allowed and @keeper.is_working())
  claim if fails { @is_unchanged_from(old self) } else { not @latest_losses.has(id) }

  // Each range that has the loss is told, and has one fewer to sign off. No other history changes.
  claim if succeeds and (old @latest_losses).get(id) is some(told) {
    every at, was in old @ranges {
      if told.has(RangeId(u32(at))) {
        @ranges[at].takes_back(was, id, note)
      } else {
        @ranges[at].history == was.history
      }
    }
  }

  // Their copies that were set aside there are up to date again.
  claim if succeeds and (old @latest_losses).get(id) is some(told) {
    every at, was in old @ranges {
      every block in was.span.start..was.span.end {
        if told.has(RangeId(u32(at))) and (old @set_aside).has(block, id) {
          @table.is_fresh_at(block, id)
        }
      }
    }
  }

  // No other copy changes.
  claim every block in 0..block_limit {
    every site: SiteId {
      (site == id and (old @set_aside).has(block, id))
        or @table.replica_at(block, site) == (old @table).replica_at(block, site)
    }
  }

  // Nothing is removed from a history.
  claim every at, was in old @ranges { was.history.is_prefix_of(@ranges[at].history) }

  // Each site is as up or down as it was, and has the same room to scrub.
  claim identical(@sites, old @sites)
  claim never uses Sites

  @keeper.check()
  @check_site(id)
  if note.is_empty() { fail :empty_note }
  told = @latest_losses.get(id) else fail :no_loss_to_take_back(id)

  @commit_ahead(:loss_taken_back(id, note))
  @schedule.discard()
  for at, edit range in @ranges {
    invariant @keeper.is_saved()
    invariant every each in @ranges { agrees(old @table, each) }
    invariant every i, was in old @ranges {
      if i >= at or not told.has(RangeId(u32(i))) {
        identical(@ranges[i], was)
      } else {
        @ranges[i].takes_back(was, id, note)
      }
    }

    invariant every block in 0..block_limit {
      every site: SiteId {
        if site == id and @set_aside.has(block, id) {
          @table.replica_at(block, id) is not none
        } else {
          @table.replica_at(block, site) == (old @table).replica_at(block, site)
        }
      }
    }

    invariant every i in 0..at {
      every block in @ranges[i].span.start..@ranges[i].span.end {
        if told.has(RangeId(u32(i))) and @set_aside.has(block, id) { @table.is_fresh_at(block, id) }
      }
    }

    if told.has(RangeId(u32(at))) {
      state: State = if range.approves(id) { :current } else { :withdrawn }
      @set_aside.bring_back(edit @table, range.span, id, state)
      @watchlist.watch(RangeId(u32(at)))
      range.take_back_loss(id, note)
    }
  }

  _ = @latest_losses.swap_remove(id)
  @set_aside.remove(all_blocks, id)
}

// From here on, the site's latest loss can't be taken back.
fn Volume.close_latest_loss(edit self, site: SiteId) {
  claim not @latest_losses.has(site)
  claim every block in 0..block_limit {
    every other: SiteId {
      @set_aside.has(block, other) == (other != site and (old @set_aside).has(block, other))
    }
  }

  if @latest_losses.swap_remove(site) is none { return }

  // The plan may have been sparing the site's copies.
  if @set_aside.has_any(all_blocks, site) { @schedule.discard() }
  @set_aside.remove(all_blocks, site)
}
