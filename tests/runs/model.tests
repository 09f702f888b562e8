// The random runs' own account of what a volume should hold. Each call here is made on the volume,
// checked against that account, and then entered in it.

import random
import residency {
  Event, Keeper, Location, Move, NoStore, Options, Problem, RangeId, Rule, Span, Volume,
}
import residency/sites { SiteId, Sites }
import residency/store { Store }
import ../stoppable { Program, StoppableStore }
import ../stored { outline }
import ./disks { Disk, Watcher, block_size, byte_for, junk, most_ranges }

with Store, Program = StoppableStore {}, Sites = Watcher {}

pub const most_sites = 5
pub const most_copies = 3
const block_limit = 1 << 56

// `losses` has the events for each disk that was lost with room for the range, each sign-off, and
// each loss that was taken back.
pub data Collection {
  span: Span,
  copies: Int,
  is_destroyed: Bool = false,
  losses: List<Event> = [],
}

// The most blocks that a range, a site and one call have.
pub data Scale { range: Int, site: Int, call: Int }

// Room is empty if it was given to blocks that couldn't be read, and has been sent nothing since.
// When a site fails partway through a call, there's no telling from outside which room that was.
pub type Emptiness = empty | unknown

// A site's latest loss, until it's signed off or taken back.
pub data Loss {
  is_mistake: Bool,
  // For each range that has it, the blocks that earlier losses had room for.
  earlier: Map<Int, Set<Int>> = Map(),
  // The blocks that were up to date at the site, and that no write has been tried on since.
  untouched: Set<Int> = Set(),
  // The blocks that were up to date at the site, and haven't been written or erased for certain.
  restorable: Set<Int> = Set(),
}

pub data World<K: Keeper = NoStore> {
  rng: random.Rng,
  scale: Scale,
  volume: Volume<K>,
  // The blocks that ranges are taken from.
  window: Span,
  sites: List<SiteId> = [],
  collections: List<Collection> = [],
  // For each byte in the window, the values that a read may give. There are several after a write
  // has failed.
  contents: List<List<u8>>,
  // The blocks whose last copy was on a disk that was lost.
  lost: Set<Int> = Set(),
  // By range and site, the blocks that lost disks had room for, until they're signed off.
  unsigned: Map<(Int, SiteId), Set<Int>> = Map(),
  latest_losses: Map<SiteId, Loss> = Map(),
  // By site and block. Room that isn't here is known not to be empty.
  emptiness: Map<(SiteId, Int), Emptiness> = Map(),
  // How many blocks that taking a loss back would have restored have been erased to make room.
  displaced: Int = 0,
  version: Int = 0,
}

pub fn id_of(range: Int) -> RangeId { RangeId(u32(range)) }

pub fn blocks_in(span: Span) -> List<Int> { List.filled_by(span.size(), at => span.start + at) }

pub fn World.new(seed: i128, scale: Scale) -> World<K> {
  var rng = random.new(seed)
  Sites.rng = random.stream(seed, 1)
  options = Options {
    block_size,
    step_blocks: 1 + rng.below(scale.call),
    full_percent: 100 - 25 * rng.below(3),
  }

  size = (most_ranges + 1) * scale.range
  start = [0, 1000, block_limit - size][rng.below(3)]
  World {
    rng,
    scale,
    volume: Volume<K>.new(options),
    window: Span { start, end: start + size },
    contents: List.filled(size * block_size, [0]),
  }
}

// Returns `size` blocks from `start`, or else the nearest ones that are in the window.
pub fn World.blocks_near(self, start: Int, size: Int) -> Span {
  first = start.clamp(@window.start, @window.end - size)
  Span { start: first, end: first + size }
}

pub fn World.range_of(self, block: Int) -> Int? {
  @collections.find_where(each => each.span.start <= block < each.span.end)
}

fn World.first_byte(self, blocks: Span) -> Int { (blocks.start - @window.start) * block_size }

pub fn World.is_up(self, site: SiteId) -> Bool { @volume.site(site).is_up }

// The volume has yet to find out about some site's fault.
pub fn World.will_fail(self) -> Bool {
  @sites.any(site => @is_up(site) and Sites.disks[u32(site)].health is not :up)
}

pub fn World.usage(self) -> List<Int> { @sites.map(site => @volume.site(site).used) }

// The approved sites that are up and have room for these blocks.
pub fn World.holders(self, range: Int, location: Location) -> List<SiteId> {
  (location.fresh + location.stale).filter(site => @is_up(site) and Sites.approved[range].has(site))
}

// For each of `blocks`, its range and where it is, or else why it can't be used.
pub type Place = held(Int, Location) | unusable(Problem)

pub fn World.places(self, blocks: Span) -> List<Place> {
  var places = List.filled_by(blocks.size(), at => Place.unusable(:unmapped(blocks.start + at)))
  for range, collection in @collections {
    for location in @volume.locations(id_of(range)) {
      for block in max(location.blocks.start, blocks.start)..min(location.blocks.end, blocks.end) {
        places[block - blocks.start] = if collection.is_destroyed {
          :unusable(:destroyed(id_of(range)))
        } else {
          :held(range, location)
        }
      }
    }
  }

  places
}

// Some blocks have no room at an approved site that's up, and either have never had any or are at a
// withdrawn site.
fn World.is_any_range_waiting(self) -> Bool {
  for at, place in @places(@window) {
    :held(range, location) = place else continue
    approved = Sites.approved[range]
    is_unplaced = location.fresh.is_empty() and not @lost.has(@window.start + at)
    if not approved.is_empty()
        and @holders(range, location).is_empty()
        and (is_unplaced or location.fresh.any(site => not approved.has(site))) {
      return true
    }
  }

  false
}

pub fn World.why_unwritable(self, blocks: Span) -> Problem? {
  for at, place in @places(blocks) {
    match place {
      :unusable(problem) => return problem
      :held(range, location) => if @holders(range, location).is_empty() {
        return :no_approved_room(blocks.start + at)
      }
    }
  }

  none
}

fn World.why_unreadable(self, blocks: Span) -> Problem? {
  for at, place in @places(blocks) {
    block = blocks.start + at
    match place {
      :unusable(problem) => return problem
      :held(_, location) => {
        if @lost.has(block) { return :lost(block) }
        if @is_unreachable(location) { return :unreachable(block) }
      }
    }
  }

  none
}

pub fn World.is_unreachable(self, location: Location) -> Bool {
  not location.fresh.is_empty() and not location.fresh.any(site => @is_up(site))
}

pub fn World.is_readable(self, block: Int, location: Location) -> Bool {
  not @lost.has(block) and not @is_unreachable(location)
}

pub fn World.may_be_restored(self, site: SiteId, block: Int) -> Bool {
  @latest_losses.get(site) is some(loss) and loss.restorable.has(block)
}

pub fn World.add_site(edit self, capacity: Size) {
  @sites.push(@volume.add_site("site", capacity))
  size = capacity * block_size
  Sites.disks.push(Disk { bytes: List.filled(size, u8(0)), was_written: List.filled(size, false) })
}

pub fn World.mark_down(edit self, site: SiteId) {
  Sites.known_down.add(site)
  @volume.mark_down(site)
}

pub fn World.bring_up(edit self, site: SiteId) {
  Sites.disks[u32(site)].health = :up
  _ = Sites.known_down.swap_remove(site)
  @volume.mark_up(site)
}

// Returns false if the span overlaps a range, and so is refused.
pub fn World.add_range(edit self, span: Span, rule: Rule) -> Bool {
  in_the_way = @collections.map(each => each.span.start < span.end and span.start < each.span.end)
  moves = @volume.plan().moves
  room = rule.approved.filter(site => @is_up(site)).sum(site => {
    suspect = moves.filter(move => move.action == :scrub(site)).sum(move => move.blocks.size())
    min(@volume.site(site).capacity - @volume.site(site).used - suspect, span.size())
  })

  copies = if @is_any_range_waiting() { 1 } else { rule.copies }
  used = @usage().sum()
  id = @volume.add_range("collection", "guardians", span, rule) catch problem {
    expect problem is :overlaps(other) and in_the_way[u32(other)]
    return false
  }

  expect id == id_of(@collections.size) and not in_the_way.has(true)
  expect @usage().sum() - used == min(room, span.size() * copies)
  expect @volume.locations(id).all(location => location.fresh.all(site => @is_up(site)))

  Sites.approved.push(rule.approved)
  @collections.push(Collection { span, copies: rule.copies })
  true
}

pub fn World.bytes_to_write(edit self, blocks: Span) -> List<u8> {
  for _, edit loss in @latest_losses {
    loss.untouched.retain(block => not blocks.start <= block < blocks.end)
  }

  bytes = List.filled_by(
    blocks.size() * block_size,
    at => @range_of(blocks.start + at / block_size).map(range => byte_for(range, @version + at))
      else junk,
  )
  @version += bytes.size
  bytes
}

pub fn World.write(edit self, blocks: Span) {
  first = @first_byte(blocks)
  bytes = @bytes_to_write(blocks)
  if @why_unwritable(blocks) is some(expected) {
    written = Sites.written
    expect @volume.write(blocks.start, bytes) fails Problem(problem) and problem == expected
    expect Sites.written == written
    return
  }

  down = Sites.known_down.size
  var written_to = blocks.end
  copies = @volume.write(blocks.start, bytes) catch problem {
    :write_failed(block) = problem else panic("a write that has room was refused: {problem}")
    expect @why_unwritable(@blocks_near(block, 1)) == :no_approved_room(block)
    written_to = block
    0
  }

  if Sites.known_down.size > down { @lose_track_of_empty_room() }
  for at, place in @places(blocks) {
    if place is :held(_, now) {
      for site in now.fresh { _ = @emptiness.swap_remove((site, blocks.start + at)) }
    }
  }

  // Just the sites that took a block have it up to date.
  if written_to == blocks.end {
    expect copies
      == @places(blocks).map(place => if place is :held(_, now) { now.fresh.size } else { 0 }).min()
  }

  for at, byte in bytes {
    block = blocks.start + at / block_size
    if block < written_to {
      @contents[first + at].clear()
      _ = @lost.swap_remove(block)
      for _, edit loss in @latest_losses { _ = loss.restorable.swap_remove(block) }
    }

    @contents[first + at].push(byte)
  }
}

// Rules 3 and 4.
pub fn World.check_read(edit self, blocks: Span) {
  var bytes = List.filled(blocks.size() * block_size, junk)
  @volume.read(blocks.start, edit bytes) catch Problem(problem) {
    expect problem == @why_unreadable(blocks)
    return
  }

  expect @why_unreadable(blocks) is none
  for at, byte in bytes {
    edit allowed = @contents[@first_byte(blocks) + at]
    expect allowed.has(byte)
    allowed = [byte]
  }
}

// A read asks only one site. This reads each site alone, so that a bad copy can't hide behind a
// good one. Every site has to be up.
pub fn World.check_every_copy(edit self) {
  for site in copy @sites {
    for other in @sites.filter(each => each != site) { @mark_down(other) }
    for range in 0..@collections.size {
      for location in @volume.locations(id_of(range)) {
        if location.fresh.has(site) { @check_read(location.blocks) }
      }
    }

    for other in copy @sites { @bring_up(other) }
  }
}

pub fn World.mark_lost(edit self, site: SiteId, is_mistake: Bool) {
  var loss = Loss { is_mistake }
  for range in 0..@collections.size {
    held = @volume.locations(id_of(range)).filter(each => (each.fresh + each.stale).has(site))
    if held.is_empty() { continue }
    @collections[range].losses.push(:lost(site))
    loss.earlier[range] = @unsigned.get((range, site)) else Set()
    for location in held {
      @unsigned.get_or_insert((range, site), Set()).extend(blocks_in(location.blocks))
      if location.fresh == [site] { @lost.extend(blocks_in(location.blocks)) }
      if location.fresh.has(site) { loss.untouched.extend(blocks_in(location.blocks)) }
    }
  }

  loss.restorable = loss.untouched
  @latest_losses[site] = loss
  _ = Sites.half_erased.swap_remove(site)
  @volume.mark_lost(site)
}

// Rule 11. Nobody vouches for a disk that really was changed. Reads check what's brought back.
// It returns whether a loss was taken back.
pub fn World.take_back_loss(edit self, site: SiteId, note: Str) -> Bool {
  loss = @latest_losses.get(site) else {
    expect @volume.take_back_loss(site, note) fails Problem(:no_loss_to_take_back(_))
    return false
  }

  if not loss.is_mistake { return false }
  _ = @latest_losses.swap_remove(site)
  before = outline(@volume)
  @volume.take_back_loss(site, note)
  for range, earlier in loss.earlier {
    @collections[range].losses.push(:loss_taken_back(site, note))
    @unsigned[(range, site)] = earlier
    if earlier.is_empty() { _ = @unsigned.swap_remove((range, site)) }
  }

  for range, was in before.ranges {
    expect @volume.range(id_of(range)).history.first_items(was.history.size) == was.history
  }

  for at, place in @places(@window) {
    :held(range, now) = place else continue
    block = @window.start + at
    if now.fresh.has(site) {
      _ = @lost.swap_remove(block)
    } else if loss.untouched.has(block) and not Sites.half_erased.has(site) {
      expect is_erased_since_loss(before.ranges[range].history, site, block)
    }
  }

  true
}

fn is_erased_since_loss(history: [Event], site: SiteId, block: Int) -> Bool {
  lost_at = history.find_last_where(event => event == :lost(site)) else panic("it has the loss")
  history[lost_at..].any(
    event => event is :erased(from, blocks) and from == site and blocks.start <= block < blocks.end
  )
}

pub fn World.sign_off(edit self, site: SiteId, note: Str) {
  for range in 0..@collections.size {
    if @unsigned.swap_remove((range, site)) is not none {
      @collections[range].losses.push(:signed_off(site, note))
    }
  }

  _ = @latest_losses.swap_remove(site)
  @volume.sign_off(site, note)
}

// Takes a step, and keeps track of empty room. No other room that a rule calls for may be given up.
pub fn World.step(edit self) -> Move? {
  down = Sites.known_down.size
  step = @volume.step()
  if Sites.known_down.size > down {
    @lose_track_of_empty_room()
    return step
  }

  move = try step
  if move.action is :scrub(_) { return move }
  for at, place in @places(move.blocks) {
    :held(range, now) = place else continue
    block = move.blocks.start + at
    if move.action is :fill(to) | :transfer(_, to) {
      _ = @emptiness.swap_remove((to, block))
      if not now.fresh.has(to) { @emptiness[(to, block)] = :empty }
    }

    if move.action is :erase(from)
        and Sites.approved[range].has(from)
        and @holders(range, now).size < @collections[range].copies {
      expect @emptiness.has((from, block)) and not @is_readable(block, now)
    }

    if move.action is :erase(from) | :transfer(from, _) { @check_erasure(move, from, block, now) }
  }

  move
}

// Rule 13. The move has just erased this block from a site.
fn World.check_erasure(edit self, move: Move, from: SiteId, block: Int, now: Location) {
  edit loss = @latest_losses.get(from) else return
  was_restorable = loss.restorable.swap_remove(block)
    and loss.untouched.has(block)
    and not Sites.half_erased.has(from)
  range = @range_of(block) else panic("the block was held")
  if not was_restorable or @is_readable(block, now) or not Sites.approved[range].has(from) {
    return
  }

  if move.reason is :making_room {
    @displaced += 1
  } else {
    left = now.stale.count(site => @may_be_restored(site, block))
    expect move.reason == :surplus and left >= @collections[range].copies
  }
}

// After a fault, there's no telling from the steps what has been erased.
fn World.catch_up_on_erasures(edit self) {
  for site in @latest_losses.keys() {
    @latest_losses[site].restorable = @latest_losses[site].restorable.filter(block => {
      range = @range_of(block) else panic("the block was held")
      not is_erased_since_loss(@volume.range(id_of(range)).history, site, block)
    })
  }
}

pub fn World.lose_track_of_empty_room(edit self) {
  @catch_up_on_erasures()
  @emptiness.clear()
  for range in 0..@collections.size {
    for location in @volume.locations(id_of(range)) {
      for site in location.stale {
        for block in blocks_in(location.blocks) { @emptiness[(site, block)] = :unknown }
      }
    }
  }
}
