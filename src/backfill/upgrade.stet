// Mends what an earlier build saved, as the server starts.
part of backfill

// Returns whether there was anything to mend.
pub fn Backfill.upgrade(edit self) -> Bool {
  // Data that has no other fault is then valid.
  claim if (old @warehouse).catalog.is_valid()
      and is_consistent(old @warehouse)
      and are_refills_sound(old @warehouse)
      and (old self).batches_are_apart()
      and (old self).batches_match_slices()
      and (old self).is_at_rest_if_closed() {
    @is_valid()
  }

  before = @warehouse
  @warehouse.upgrade()
  @warehouse != before
}
