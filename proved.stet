// Imports every public module, so that the claims about the whole library are checked against each.
import ./residency { Keeper, RangeId, Rule, Span, StoredVolume, Volume }
import ./simulated as _simulated
import ./sites { SiteId }

// A generic function is proved for the types that it's called with. So these make every call, on
// both kinds of volume. They're never run.
pub fn without_store(site: SiteId, range: RangeId, span: Span, rule: Rule) {
  make_every_call(Volume.new(), site, range, span, rule)
}

pub fn with_store(site: SiteId, range: RangeId, span: Span, rule: Rule) {
  make_every_call(StoredVolume.new(), site, range, span, rule)
  make_every_call(StoredVolume.open(), site, range, span, rule)
}

fn make_every_call<K: Keeper>(
  take volume: Volume<K>,
  site: SiteId,
  range: RangeId,
  span: Span,
  rule: Rule,
) {
  var bytes = [u8(0)]
  _ = volume.add_site("site", 1)
  _ = volume.add_range("range", "guardians", span, rule)
  volume.read(0, edit bytes)
  volume.write(0, bytes)
  volume.set_rule(range, rule)
  volume.withdraw(range, site)
  volume.destroy(range)
  volume.mark_down(site)
  volume.mark_up(site)
  volume.mark_lost(site)
  volume.sign_off(site, "note")
  volume.take_back_loss(site, "note")
  _ = (volume.plan(), volume.step(), volume.settle())
  _ = (volume.range(range), volume.locations(range), volume.site(site), volume.extent_count())
}
