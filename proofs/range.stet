// Lemmas about the number of blocks that a history says a site has.

part of range

proof fn same_counts(now: [Event], was: [Event], span: Span) {
  require follows(now, was, [])
  claim every site: SiteId {
    count_held(now, site, span.start, span.end) == count_held(was, site, span.start, span.end)
  } by {
    count_grows(was, now, site, span, span.first(0))
  }
}

proof fn count_grows(less: [Event], more: [Event], site: SiteId, span: Span, added: Span) {
  require span.covers(added)
  require every block in span.start..span.end {
    if added.has(block) {
      is_held(more, site, block) and not is_held(less, site, block)
    } else {
      is_held(more, site, block) == is_held(less, site, block)
    }
  }

  claim count_held(more, site, span.start, span.end)
    == count_held(less, site, span.start, span.end) + added.size()

  prove count_held(more, site, span.start, added.start)
    == count_held(less, site, span.start, added.start)
  prove count_held(more, site, added.end, span.end) == count_held(less, site, added.end, span.end)
  prove count_held(more, site, added.start, added.end) == added.size()
  prove count_held(less, site, added.start, added.end) == 0
}

internal proof fn Range.counts_what_is_held(self, site: SiteId, blocks: Span) {
  require @span.covers(blocks)
  require every block in blocks.start..blocks.end { is_held(@history, site, block) }
  claim @blocks_at(site) >= blocks.size()

  prove count_held(@history, site, blocks.start, blocks.end) == blocks.size()
}
