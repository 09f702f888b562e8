// Follows two collections through a change of mind, a lack of room and an outage. The places and
// the guardians are made up.

import residency { Event, Move, RangeId, Rule, Shortfall, Span, Volume }
import residency/simulated { SimulatedSites }
import residency/sites { SiteId, Sites }

// Every byte of the recordings has this value, so that an inspector can find them on a disk.
const recorded: u8 = 'R'

fn main() {
  var sites = SimulatedSites.new(), volume = Volume.new()
  marae = volume.add_site("the marae", 500)
  office = volume.add_site("the iwi office", 1000)
  city = volume.add_site("the city archive", 2000)
  overseas = volume.add_site("the overseas cloud", 1_000_000)

  recordings = volume.add_range(
    "Oral histories",
    "Kaumātua council",
    Span { start: 0, end: 400 },
    Rule { approved: [office, city], copies: 2 },
  )
  photographs = volume.add_range(
    "Photographs",
    "Whānau trust",
    Span { start: 400, end: 700 },
    Rule { approved: [marae], copies: 1 },
  )
  with Sites = edit sites {
    volume.write(0, List.filled(400 * volume.options.block_size, recorded))
  }

  Console.print(
    "The council withdraws the city archive and approves the marae, but the archive is down."
  )
  sites.take_down(city)
  volume.set_rule(recordings, Rule { approved: [office, marae], copies: 2 })
  work(edit volume, edit sites)
  inspect(volume, sites, recordings, city)

  Console.print("\nThe archive comes back.")
  sites.bring_up(city)
  volume.mark_up(city)
  work(edit volume, edit sites)
  inspect(volume, sites, recordings, city)

  Console.print("\nThe trust approves the iwi office too, so its photographs can make room.")
  volume.set_rule(photographs, Rule { approved: [marae, office], copies: 1 })
  work(edit volume, edit sites)

  Console.print("\nThe iwi office fails.")
  sites.take_down(office)
  var bytes = List.filled(400 * volume.options.block_size, u8(0))
  with Sites = edit sites { volume.read(0, edit bytes) }
  Console.print("  The oral histories can still be read: {bytes.all(byte => byte == recorded)}")
  Console.print("  Bytes ever sent overseas: {sites.bytes_written(overseas)}")

  range = volume.range(recordings)
  Console.print("\nThe history of {range.name}, for the {range.guardians}:")
  for event in range.history { Console.print("  {describe_event(volume, event)}") }
}

// A real program would take these steps between its reads and writes.
fn work(edit volume: Volume, edit sites: SimulatedSites) {
  with Sites = edit sites {
    while volume.step() is some(move) { Console.print("  {describe_move(volume, move)}") }
  }

  for shortfall in volume.plan().shortfalls {
    Console.print("  SHORTFALL {describe_shortfall(volume, shortfall)}")
  }
}

fn inspect(volume: Volume, sites: SimulatedSites, id: RangeId, site: SiteId) {
  state = match volume.range(id).withdrawal(site) else panic("the site was withdrawn") {
    :pending(_) => "pending"
    :awaiting_sign_off => "awaiting sign-off"
    :complete => "complete"
  }

  Console.print(
    "  The withdrawal is {state}. An inspector finds {sites.count_held(site, recorded)} bytes there."
  )
}

fn describe_move(volume: Volume, move: Move) -> Text {
  action = match move.action {
    :fill(site) => "copied to {volume.site(site).name}"
    :erase(site) => "erased from {volume.site(site).name}"
    :transfer(from, to) => "moved from {volume.site(from).name} to {volume.site(to).name}"
    :scrub(site) => "scrubbed at {volume.site(site).name}"
  }

  name = if move.range is some(id) { volume.range(id).name } else { "Free room" }
  "{name} {move.blocks} {action} ({move.reason.name.replace("_", " ")})"
}

fn describe_shortfall(volume: Volume, shortfall: Shortfall) -> Text {
  trouble = match shortfall.cause {
    :no_room => "have no room at an approved site"
    :too_few_sites => "need another approved site"
    :unreachable => "can't be reached"
    :lost => "are lost"
    :unerased(site) => "are still at {volume.site(site).name}"
    :no_sign_off(site) => "may be on a disk that {volume.site(site).name} lost"
  }

  "{volume.range(shortfall.range).name}: {shortfall.blocks} blocks {trouble}"
}

fn describe_event(volume: Volume, event: Event) -> Text {
  match event {
    :approved(site) => "approved {volume.site(site).name}"
    :withdrawn(site) => "withdrew {volume.site(site).name}"
    :withdrawal_complete(site) => "completed the withdrawal from {volume.site(site).name}"
    :copies_set(copies) => "asked for {copies.with_noun("copy", "copies")}"
    :destroyed => "destroyed"
    :placed(site, blocks) => "placed {blocks} at {volume.site(site).name}"
    :erased(site, blocks) => "erased {blocks} from {volume.site(site).name}"
    :lost(site) => "lost what was at {volume.site(site).name}"
    :signed_off(site, note) => "signed off the lost disks of {volume.site(site).name}: {note}"
    :loss_taken_back(site, note) => "took back the loss at {volume.site(site).name}: {note}"
  }
}
