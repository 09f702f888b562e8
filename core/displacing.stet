// Making room as a last resort, by moving the room of unreadable blocks whose copy there is set
// aside. Nothing can be copied, so that erases what taking the loss back would have restored.

part of planner

// Carries on a search that has found no other room. It returns whether the round can go on.
fn Planner.displace(edit self, round: Round, take search: Search) -> Bool {
  (site, way) = @search_past_set_aside(edit search) else return false
  @outlook.crowded.extend(search.reached[..search.expanded])
  if not @ask_to_reclaim(round) { return false }

  // Pieces that are leaving these sites may yet free some room, so they have their turn first.
  if round.must_make_way and search.reached.any(each => not @is_wanted[index_of(each)]) {
    for each in search.reached { @is_wanted[index_of(each)] = true }
    @start_round(round)
  } else {
    @follow_chain(search.came_from, site, way)
  }

  true
}

// Returns a site that has room, or where a piece can yield in some way. Each pass lets the chain
// erase one more copy, so it erases as few as it can.
fn Planner.search_past_set_aside(edit self, edit search: Search) -> (SiteId, Way?)? {
  loop {
    full = copy search.reached
    for site in full { @reach_from(edit search, Source { site, kind: :set_aside }) }
    if @search_for_room(edit search, none) is some(site) { return (site, none) }
    if search.reached.first_where(each => @erase_early(each)) is some(site) { return (site, none) }
    if @first_yielding(full, :move_over(:set_aside)) is some(site) {
      return (site, :move_over(:set_aside))
    }

    if @best_yielding(search.reached) is some((site, way)) { return (site, way) }
    if search.reached.size == full.size { return none }
  }
}
