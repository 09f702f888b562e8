#!/bin/sh
# Builds a program that has added this package, since the compiler holds such a program to stricter
# rules than it does the tests here.
set -eu

package=$PWD
work=$(mktemp -d)
trap 'rm -rf "$work"' EXIT
cd "$work"
stet new . tool empty > /dev/null
stet add "$package" local/residency > /dev/null

cat > src/main.stet <<'STET'
import local/residency { Rule, Span, Volume }
import local/residency/simulated { SimulatedSites }
import local/residency/sites { Sites }

fn main() {
  var volume = Volume.new()
  site = volume.add_site("Marae", 10)
  rule = Rule { approved: [site], copies: 1 }
  id = volume.add_range("Waiata", "Council", Span { start: 0, end: 5 }, rule)
  volume.mark_lost(site)
  volume.sign_off(site, "Tiwhikete 12 (Ōtaki)")
  volume.destroy(id)
  with Sites = SimulatedSites.new() { _ = volume.settle() }
  Console.print("{volume.range(id).history}")
}
STET

expected='[copies_set(1), approved(0), placed(0, 0..5), lost(0), '\
'signed_off(0, "Tiwhikete 12 (Ōtaki)"), destroyed, withdrawn(0), erased(0, 0..5), '\
'withdrawal_complete(0)]'
printed=$(stet run src/main.stet)
[ "$printed" = "$expected" ] || { echo "the history printed as $printed"; exit 1; }
