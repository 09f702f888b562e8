// The ways in which a call can fail.

part of residency

pub type Problem =
  | unknown_site(SiteId)
  | unknown_range(RangeId)
  | site_too_large
  | empty_range
  | overlaps(RangeId)
  | destroyed(RangeId)
  | partial_block
  | empty_note
  | no_loss_to_take_back(SiteId)
  | store_failed
  | empty_store
  | store_in_use
  | bad_record
  // Each of the rest names the first block that it's about.
  | unmapped(Int)
  | unreachable(Size)
  | lost(Size)
  | no_approved_room(Size)
  | write_failed(Size)

Problem is Shown {
  fn text(self) -> Text {
    match self {
      :unknown_site(site) => "the volume has no site {u32(site)}"
      :unknown_range(range) => "the volume has no range {u32(range)}"
      :site_too_large => "a site can hold at most 2^56 bytes"
      :empty_range => "a range needs at least one block"
      :overlaps(range) => "those blocks overlap range {u32(range)}"
      :destroyed(range) => "range {u32(range)} has been destroyed"
      :partial_block => "the data isn't a whole number of blocks"
      :empty_note => "a note of who vouches for this is needed"
      :no_loss_to_take_back(site) => "site {u32(site)} has no loss that can be taken back"
      :store_failed => "the store has failed, and has to be opened again"
      :empty_store => "the store holds no volume"
      :store_in_use => "the store isn't empty"
      :bad_record => "the store's record is damaged, or isn't a volume's"
      :unmapped(block) => "block {block} isn't in any range"
      :unreachable(block) => "every up-to-date copy of block {block} is at a site that's down"
      :lost(block) => "every up-to-date copy of block {block} has been lost"
      :no_approved_room(block) => "block {block} has no room at an approved site that's up"
      :write_failed(block) => "no approved site took block {block}"
    }
  }
}
