// Mends the slices that an earlier build saved.
part of warehouse

// Outdates the slices that an earlier build left for DONE to believe, and this one wouldn't have.
pub fn Warehouse.upgrade(edit self) {
  claim @catalog == old @catalog and is_supplied(self) and refills_have_inputs(self)
  claim every t, row in old @slices {
    every i, slice in row {
      is_doubtful = has_expired_input(old self, t, i)
        or (slice.refill is :offered and not @catalog.have_inputs_begun(t, i))
        or (slice.status is :emptied and not slice.is_expired)
      @slices[t][i] == if is_doubtful { outdate(slice) } else { slice }
    }
  }

  @outdate_unsupplied()
  @slices = List.filled_by(@slices.size, t => {
    (row, start) = (@slices[t], @catalog.start_of_inputs(t))
    List.filled_by(row.size, i => {
      is_from_nothing = row[i].refill is :offered and i < start
      was_restored = row[i].status is :emptied and not row[i].is_expired
      if is_from_nothing or was_restored { outdate(row[i]) } else { row[i] }
    })
  })
}
