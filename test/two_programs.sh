#!/bin/sh
# One program uses a record in a real file, while another keeps trying to create a volume there.
set -eu

. test/importer_setup
add_file_store

cat > src/main.stet <<'STET'
import local/residency { Options, RangeId, Rule, Span, StoredVolume }
import local/residency/simulated { SimulatedSites }
import local/residency/sites { SiteId, Sites }
import local/residency/store { Store }
import ./file_store { FileStore }

fn run(job: Str) {
  if job == "create" {
    var volume = StoredVolume.new(Options { block_size: 1, step_blocks: 10, full_percent: 100 })
    approved = [volume.add_site("Marae", 100), volume.add_site("Office", 1000)]
    _ = volume.add_range("A", "Council", Span { start: 0, end: 100 }, Rule { approved, copies: 2 })
  } else if job == "withdraw" {
    var volume = StoredVolume.open()
    for _ in 0..100 { volume.write(0, [7]) }
    volume.withdraw(RangeId(0), SiteId(0))
  } else if job == "intrude" {
    for _ in 0..200 {
      _ = StoredVolume.new() catch :store_in_use { continue }
      panic("the creation wasn't refused")
    }
  } else {
    Console.print("{StoredVolume.open().range(RangeId(0)).rule.approved}")
  }
}

fn main() {
  with Store = FileStore { path: "volume.record" }, Sites = SimulatedSites.new() {
    for job in Env.args() { run("{job}") }
  }
}
STET

stet build -o program > /dev/null

if ./program show 2> /dev/null || [ -e volume.record ]; then
  echo "opening a missing file wasn't refused, or left a file"
  exit 1
fi

# The rounds are bounded by time, since that depends on how fast the disk syncs.
end=$(($(date +%s) + 5))
while [ "$(date +%s)" -lt "$end" ]; do
  rm -f volume.record
  ./program create
  ./program intrude &
  ./program withdraw || { wait; exit 1; }
  wait $!
  list=$(./program show)
  [ "$list" = "[1]" ] || { echo "the record opened with the list $list"; exit 1; }
done
