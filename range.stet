// A range of a volume: its guardians' rule, and where it has been.

import ./core/span { Span }
import ./sites { SiteId }

// A volume numbers its ranges from 0, in the order they were added.
pub type RangeId = distinct u32

pub type Copies = Int where it >= 1

// Each block is to have `copies` copies, each at a different one of the `approved` sites.
pub data Rule { approved: List<SiteId>, copies: Copies }

pub type Event =
  | approved(SiteId)
  | copies_set(Copies)
  // The site was given these blocks to hold. It's recorded before any of their bytes are sent.
  | placed(SiteId, Span)
  // What the site held can no longer be trusted.
  | lost(SiteId)

pub type Range {
  pub readonly name: Text,
  pub readonly guardians: Text,
  pub readonly span: Span,
  pub readonly rule: Rule,
  // Oldest first. Nothing is ever removed from it.
  pub readonly history: List<Event>,
  // The blocks from here on have never had room at any site, so they've never been written. That's
  // how they're told apart from blocks whose copies were all lost.
  unplaced_from: Size,
}

internal fn Range.new(name: Str, guardians: Str, span: Span, rule: Rule) -> Range {
  approved = Set.of(rule.approved).keys()
  var history = approved.map(site => Event.approved(site))
  history.push(:copies_set(rule.copies))
  Range {
    name,
    guardians,
    span,
    rule: Rule { ..rule, approved },
    history,
    unplaced_from: span.start,
  }
}

pub fn Range.approves(self, site: SiteId) -> Bool { @rule.approved.has(site) }

internal fn Range.is_unplaced(self, block: Size) -> Bool { block >= @unplaced_from }

internal fn Range.record_placement(edit self, site: SiteId, blocks: Span) {
  require @approves(site), @span.covers(blocks)
  require blocks.start <= @unplaced_from

  @unplaced_from = max(@unplaced_from, blocks.end)
  @history.push(:placed(site, blocks))
}

internal fn Range.record_loss(edit self, site: SiteId) { @history.push(:lost(site)) }
