#!/bin/sh
# Builds a program that has added this package, since the compiler holds such a program to stricter
# rules than it does the tests here.
set -eu

. test/importer_setup

cat > src/main.stet <<'STET'
import local/residency { Rule, Span, Volume }
import local/residency/simulated { SimulatedSites }
import local/residency/sites { Sites }

fn main() {
  var volume = Volume.new()
  site = volume.add_site("Marae", 10)
  rule = Rule { approved: [site], copies: 1 }
  id = volume.add_range("Waiata", "Council", Span { start: 0, end: 5 }, rule)
  volume.mark_lost(site)
  volume.take_back_loss(site, "Wrong site")
  volume.mark_lost(site)
  volume.sign_off(site, "Tiwhikete 12 (Ōtaki)")
  volume.destroy(id)
  with Sites = SimulatedSites.new() { _ = volume.settle() }
  Console.print("{volume.range(id).history}")
}
STET

expected='[copies_set(1), approved(0), placed(0, 0..5), lost(0), '\
'loss_taken_back(0, "Wrong site"), lost(0), '\
'signed_off(0, "Tiwhikete 12 (Ōtaki)"), destroyed, withdrawn(0), erased(0, 0..5), '\
'withdrawal_complete(0)]'
printed=$(stet run src/main.stet)
[ "$printed" = "$expected" ] || { echo "the history printed as $printed"; exit 1; }

# The same again with a store in a real file, where a second run has to find what the first did.
add_file_store
cat > src/main.stet <<'STET'
import local/residency { RangeId, Rule, Span, StoredVolume }
import local/residency/simulated { SimulatedSites }
import local/residency/sites { Sites }
import local/residency/store { Store }
import ./file_store { FileStore }

fn first_run() {
  var volume = StoredVolume.new()
  site = volume.add_site("Marae", 10)
  rule = Rule { approved: [site], copies: 1 }
  id = volume.add_range("Waiata", "Council", Span { start: 0, end: 5 }, rule)
  volume.mark_lost(site)
  volume.take_back_loss(site, "Wrong site")
  volume.mark_lost(site)

  // These are enough for the record to be rewritten.
  for _ in 0..100 { volume.sign_off(site, "Tiwhikete 12 (Ōtaki)") }
  volume.destroy(id)
}

fn main() {
  with Store = FileStore { path: "volume.record" }, Sites = SimulatedSites.new() {
    var volume = StoredVolume.open() catch :empty_store { return first_run() }
    _ = volume.settle()
    Console.print("{volume.range(RangeId(0)).history}")
  }
}
STET

stet run src/main.stet
[ "$(wc -c < volume.record)" -lt 4096 ] || { echo "the record wasn't rewritten"; exit 1; }
printed=$(stet run src/main.stet)
[ "$printed" = "$expected" ] || { echo "after a restart, the history was $printed"; exit 1; }
