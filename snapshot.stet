// Describes a whole volume at once, so that its record needn't keep every change, and builds the
// volume again from that. What follows from a history, or from the extents, isn't saved twice.

part of residency

fn Volume.snapshot(self) -> Snapshot {
  Snapshot {
    options: @options,
    sites: @sites.map(site => SavedSite {
      name: site.name,
      capacity: site.space.capacity,
      is_up: site.is_up,
      unused_from: site.space.unused_from,
      suspect: site.space.suspect.runs,
    }),
    ranges: @ranges.map(range => saved_range(range, @table)),
    latest_losses: @latest_losses.map((site, told) => SavedLoss { site, ranges: told.keys() }),
    set_aside: @set_aside.within(all_blocks),
  }
}

fn saved_range(range: Range, table: ExtentTable) -> SavedRange {
  SavedRange {
    name: range.name,
    guardians: range.guardians,
    span: range.span,
    rule: range.rule,
    history: range.history,
    extents: table.within(range.span)
      .map(each => SavedExtent { span: each.span, replicas: each.replicas }),
  }
}

fn restore(snapshot: Snapshot) -> Volume fails Problem {
  var volume = Volume.new(snapshot.options)
  for site in snapshot.sites {
    volume.set_up(volume.add_site(site.name, site.capacity), site.is_up)
  }

  var used = snapshot.sites.map(_ => List<Span>())
  for saved in snapshot.ranges {
    id = restore_history(edit volume, saved)
    for extent in saved.extents {
      for replica in extent.replicas {
        restore_copy(edit volume, id, extent.span, replica)
        used[index_of(replica.site)].push(replica.room_for(extent.span) else fail :bad_record)
      }
    }

    if saved_range(volume.range(id), volume.table) != saved { fail :bad_record }
  }

  for at, site in snapshot.sites {
    volume.sites[at].space =
      Space.restore(site.capacity, site.unused_from, used[at], site.suspect) else fail :bad_record
  }

  for loss in snapshot.latest_losses {
    volume.check_site(loss.site)
    for id in loss.ranges { volume.check_range(id) }
    volume.latest_losses[loss.site] = Set.of(loss.ranges)
  }

  for (blocks, site) in snapshot.set_aside { restore_set_aside(edit volume, blocks, site) }
  volume
}

fn restore_set_aside(edit volume: Volume, blocks: Span, site: SiteId) fails Problem {
  if not volume.latest_losses.has(site) or volume.set_aside.has_any(blocks, site) {
    fail :bad_record
  }

  var rest = blocks
  while not rest.is_empty() {
    extent = volume.table.first_in(rest)
    if extent.replica_at(site)?.state != :stale { fail :bad_record }
    volume.set_aside.add(extent.span, site)
    rest = rest.rest_from(extent.span.end)
  }
}

// Adds the range, and lives its history over again. That says which sites have each block, but not
// where, so the table is left with stand-ins for the copies.
fn restore_history(edit volume: Volume, saved: SavedRange) -> RangeId fails Problem {
  [:copies_set(copies), ..] = saved.history else fail :bad_record
  id = volume.add_unplaced_range(saved.name, saved.guardians, saved.span, Rule {
    approved: [],
    copies,
  })

  // One change can add several events.
  var done = 1
  while done < saved.history.size {
    relive(edit volume, id, saved.history[done..])
    if volume.range(id).history.size <= done { fail :bad_record }
    done = volume.range(id).history.size
  }

  // A history doesn't give the order of the list. This also puts the range on the watchlist.
  if not volume.range(id).is_destroyed { volume.set_rule(id, saved.rule) }
  id
}

// Makes the change that gave a range the first of these events.
fn relive(edit volume: Volume, id: RangeId, events: [Event]) fails Problem {
  rule = volume.range(id).rule
  match events[0] {
    :copies_set(copies) => volume.set_rule(id, Rule { ..rule, copies })
    :approved(_) =>
      volume.set_rule(id, Rule { ..rule, approved: rule.approved + approved_first(events) })
    :withdrawn(_) => {
      // Sites are withdrawn in the order of the list that they leave.
      leaving = withdrawn_first(events)
      staying = rule.approved.filter(site => not leaving.has(site))
      for approved in [leaving + staying, staying] {
        volume.set_rule(id, Rule { ..rule, approved })
      }
    }
    :destroyed => {
      volume.set_rule(id, Rule { ..rule, approved: withdrawn_first(events[1..]) })
      volume.destroy(id)
    }
    :placed(site, blocks) => relive_placement(edit volume, id, site, blocks)
    :erased(site, blocks) => relive_erasure(edit volume, id, site, blocks)
    :lost(site) => {
      held = volume.table.blocks_at(site, volume.range(id).span)
      volume.range_at(id).record_loss(site, held)
    }
    :signed_off(site, note) => volume.range_at(id).record_sign_off(site, note)
    :loss_taken_back(site, note) => volume.range_at(id).take_back_loss(site, note)
    // This only ever comes with another event.
    :withdrawal_complete(_) => fail :bad_record
  }
}

// Returns the sites of the approvals that the events begin with.
fn approved_first(events: [Event]) -> List<SiteId> {
  var sites = List<SiteId>()
  for event in events {
    :approved(site) = event else break
    sites.push(site)
  }

  sites
}

fn withdrawn_first(events: [Event]) -> List<SiteId> {
  var sites = List<SiteId>()
  for event in events {
    if event is :withdrawal_complete(_) { continue }
    :withdrawn(site) = event else break
    sites.push(site)
  }

  sites
}

fn relive_placement(edit volume: Volume, id: RangeId, site: SiteId, blocks: Span) fails Problem {
  check_placement(volume.table, volume.range(id), site, blocks)
  volume.table.add(blocks, Replica { shift: 0, site, state: :stale })

  // allow(slow-guard): the loop is only over one range's approved sites.
  volume.ranges[u32(id)].record_placement(site, blocks)
}

fn relive_erasure(edit volume: Volume, id: RangeId, site: SiteId, blocks: Span) fails Problem {
  require volume.latest_losses.is_empty()

  _ = held_copy(volume.table, volume.ranges[u32(id)], site, blocks)
  volume.table.remove(blocks, site)
  volume.ranges[u32(id)].record_erasure(site, blocks)
}

// Puts a copy in the place of its stand-in.
fn restore_copy(edit volume: Volume, id: RangeId, blocks: Span, replica: Replica) fails Problem {
  require volume.latest_losses.is_empty()

  _ = held_copy(volume.table, volume.ranges[u32(id)], replica.site, blocks)
  volume.table.remove(blocks, replica.site)
  volume.table.add(blocks, replica)
}
