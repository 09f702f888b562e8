// Taking back a loss that was marked by mistake.
//
// `mark_lost` sets the site's up-to-date copies aside. Whatever would have put one of them out of
// date, had there been no loss, removes it from there. So those that are left can be brought back.

part of residency

// Takes back a site's latest loss, which then needs no sign-off. The site's copies are up to date
// again, unless they've missed a write or been erased since. The note says who vouches that the
// disk was never changed, which the volume can't check. It calls no site, so the site may be down.
pub fn Volume.take_back_loss(edit self, id: SiteId, note: Str) fails Problem | K.Failure {
  @keeper.check()
  @check_site(id)
  if note.is_empty() { fail :empty_note }
  told = @latest_losses.get(id) else fail :no_loss_to_take_back(id)

  @commit_ahead(:loss_taken_back(id, note))
  @moves = none
  for at, edit range in @ranges {
    if told.has(RangeId(u32(at))) {
      state: State = if range.approves(id) { :current } else { :withdrawn }
      @set_aside.bring_back(edit @table, range.span, id, state)
      @watchlist.watch(RangeId(u32(at)))
      range.take_back_loss(id, note)
    }
  }

  @close_latest_loss(id)
}

// From here on, the site's latest loss can't be taken back.
fn Volume.close_latest_loss(edit self, site: SiteId) {
  if @latest_losses.swap_remove(site) is not none { @set_aside.remove(all_blocks, site) }
}
