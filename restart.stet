// Keeping a volume's record in a store, and opening it again.
//
// A record may have been written by anyone, even if its checksums are right. So each part of it is
// checked before it's used, and goes through the same code that a call does.

part of residency

// A volume that keeps its record in the `Store`. `StoredVolume.new` refuses a store that isn't
// empty. Once a call has returned, all that it did is on record.
pub type StoredVolume = Volume<InStore>

// For code that takes either kind of volume, as in `fn report<K: Keeper>(volume: Volume<K>)`.
pub trait Keeper = keepers.Keeper

// core/keeper.stet implements these two keepers, and says why they have to be declared here.
pub data NoStore {}

pub type InStore {
  internal journal: Journal,
  internal unsaved: List<Change> = [],
  // As it is on record.
  internal if_stopped: List<Change> = [],
  // The volume's `estimated_size` at the last snapshot.
  internal snapshot_extents: Int = 1,
  // The record may then be behind the volume, or end in a torn save.
  internal has_failed: Bool = false,
}

// Gives back the volume that the store has on record. Call it as `StoredVolume.open()`.
pub fn Volume.open() -> StoredVolume fails Problem uses Store {
  claim if succeeds { result.keeper.is_saved() }

  // A refusal changes nothing.
  claim if fails :empty_store | :bad_record {
    Store.save never called and Store.truncate never called
  }

  (journal, Rebuilt { volume, precautions, snapshot_extents }) = Journal.open(rebuild)

  // The entry that has these won't be the last for long, so another has to make them for good.
  var keeper = InStore { journal, unsaved: precautions, snapshot_extents }
  keeper.save([])
  Volume {
    keeper,
    options: volume.options,
    sites: take volume.sites,
    ranges: take volume.ranges,
    ranges_by_start: take volume.ranges_by_start,
    table: take volume.table,
    latest_losses: take volume.latest_losses,
    set_aside: take volume.set_aside,
    watchlist: take volume.watchlist,
  }
}

// Puts all that the volume has done so far on record.
fn Volume.commit(edit self) fails K.Failure {
  @keeper.save([])
  extents = @estimated_size()
  if @keeper.is_overgrown(extents) { @keeper.rewrite(@snapshot(), extents) }
}

// Estimates how large a snapshot would be, in extents. One that's set aside takes about an eighth
// as much as one in the table.
fn Volume.estimated_size(self) -> Int { @table.size() + @set_aside.size() / 8 }

// Puts a change on record before it's made, so that if the store fails, nobody is shown a decision
// that a restart would forget.
fn Volume.commit_ahead(edit self, take change: Change) fails K.Failure {
  claim identical(self, Volume { ..old self, keeper: @keeper })
  claim if succeeds { @keeper.is_saved() } else { not @keeper.is_working() }

  // A snapshot can't be taken while the record is ahead of the volume, so one that's due comes
  // first.
  @commit()
  @keeper.note(change)
  @keeper.save([])
}

// Commits before a site is told to fill or erase a copy. If that puts the copy's state in doubt,
// and the program stops before the next commit, the copy will be stale.
fn Volume.commit_before_touching(edit self, replica: Replica, blocks: Span, is_in_doubt: Bool)
    fails K.Failure {
  if not K.has_store { return }
  @keeper.save(if is_in_doubt { [:state_set(blocks, replica.site, :stale)] } else { [] })
}

// Call this when the states of the copies of these blocks have changed.
fn Volume.note_states(edit self, blocks: Span) {
  if not K.has_store { return }
  for extent in @table.within(blocks) {
    for replica in extent.replicas {
      @keeper.note(:state_set(extent.span, replica.site, replica.state))
    }
  }
}

// The volume has the `precautions` only because the program stopped when it did.
type Rebuilt { volume: Volume, precautions: List<Change>, snapshot_extents: Int }

fn rebuild(entries: [[u8]]) -> Rebuilt fails Problem {
  snapshot = encoding.try_decode<Snapshot>(entries[0]) else fail :bad_record
  var volume = restore(snapshot) catch _ { fail :bad_record }
  snapshot_extents = volume.estimated_size()
  var if_stopped = List<Change>()
  for encoded in entries[1..] {
    entry = encoding.try_decode<Entry>(encoded) else fail :bad_record
    for change in entry.changes {
      replay(edit volume, change) catch _ { fail :bad_record }
    }

    if_stopped = take entry.if_stopped
  }

  for change in if_stopped {
    replay(edit volume, change) catch _ { fail :bad_record }
  }

  Rebuilt { volume, precautions: if_stopped, snapshot_extents }
}

fn replay(edit volume: Volume, change: Change) fails Problem {
  match change {
    :site_added(name, capacity) => _ = volume.add_site(name, capacity)
    :site_marked(site, is_up) => if is_up { volume.mark_up(site) } else { volume.mark_down(site) }
    :lost(site) => {
      volume.mark_lost(site)
      volume.close_latest_loss(site)
    }
    :lost_revocably(site) => volume.mark_lost(site)
    :loss_taken_back(site, note) => volume.take_back_loss(site, note)
    :signed_off(site, note) => volume.sign_off(site, note)
    :range_added(name, guardians, span, rule) =>
      volume.watchlist.watch(volume.add_unplaced_range(name, guardians, span, rule))
    :rule_set(id, rule) => volume.set_rule(id, rule)
    :destroyed(id) => volume.destroy(id)
    :placed(id, blocks, replica) => {
      check_placement(volume.table, volume.range(id), replica.site, blocks)
      room = replica.room_for(blocks) else fail :bad_record
      if not volume.sites[index_of(replica.site)].space.can_allocate(room) { fail :bad_record }
      volume.occupy(id, blocks, replica)
    }
    :state_set(blocks, site, state) => {
      volume.set_aside.remove(blocks, site)
      volume.set_state(blocks, site, state)
    }
    :erased(id, blocks, site) => {
      volume.check_range(id)
      replica = held_copy(volume.table, volume.ranges[u32(id)], site, blocks)
      volume.release(id, replica, blocks)
    }
    :scrubbed(site, room) => {
      volume.check_site(site)
      edit space = volume.sites[index_of(site)].space
      if not space.can_trust(room) { fail :bad_record }
      space.trust(room)
    }
  }
}

fn check_placement(table: ExtentTable, range: Range, site: SiteId, blocks: Span) fails Problem {
  if blocks.is_empty()
      or not range.approves(site)
      or not range.span.covers(blocks)
      or blocks.start > range.placed().end
      or table.within(blocks).any(extent => extent.replica_at(site) is not none) {
    fail :bad_record
  }
}

// Returns the site's copy of these blocks, which have to be the range's, and all have the same one.
fn held_copy(table: ExtentTable, range: Range, site: SiteId, blocks: Span) -> Replica
    fails Problem {
  claim if succeeds {
    range.span.covers(blocks) and result.site == site and table.has(blocks, result)
  }

  if blocks.is_empty() or not range.span.covers(blocks) { fail :bad_record }

  replica = table.first_in(blocks).replica_at(site) else fail :bad_record
  var rest = blocks
  while not rest.is_empty() {
    invariant blocks.start <= rest.start and rest.end == blocks.end
    invariant table.has(blocks.first(rest.start - blocks.start), replica)

    extent = table.first_in(rest)
    if extent.replica_at(site) != replica { fail :bad_record }
    rest = rest.rest_from(extent.span.end)
  }

  replica
}
