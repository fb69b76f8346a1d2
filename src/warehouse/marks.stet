// A correction, from its marks to the CLOSE that forgets it.
part of warehouse

pub fn Warehouse.set_marks(edit self, part: Part, is_marked: Bool) {
  require @has(part)
  claim succeeds
    == (@catalog.tables[part.table].inputs.is_empty()
      and (is_marked or not (old self).is_past_unmarking(part)))
  claim if succeeds {
    is_update(old self, self, part, slice => Slice { ..slice, is_marked })
  }

  table = @catalog.tables[part.table]
  if not table.inputs.is_empty() {
    fail Rejection(:derived, "{table.name} is built from other tables, so mark its sources")
  }

  named = @slices[part.table][part.span.start..part.span.end]
  has_correction = named.any(slice => slice.status is :redone)
  if not is_marked and has_correction and not named.any(slice => slice.is_marked) {
    fail Rejection(:used, "the correction has been confirmed, so it can't be taken back")
  }

  update_part(edit @slices, part, slice => Slice { ..slice, is_marked })
}

// The slices that the marks affect, which CONFIRM would spoil.
pub fn Warehouse.spoiled_by_marks(self) -> Flags {
  claim fits(@catalog, result)
  claim every t, row in result {
    every i in 0..row.size {
      row[i] == any u in 0..=t {
        any j, input in @slices[u] {
          reads(@catalog, t, i, u, j) and (input.is_marked or result[u][j])
        }
      }
    }
  }

  affected_by(@catalog, @flags(slice => slice.is_marked))
}

// Adds what the marks spoil to the rebuild, and takes the marked slices to have been corrected.
pub fn Warehouse.accept_marks(edit self) {
  claim @catalog == old @catalog

  // What's left to rebuild is exactly the plan, even where that has finished slices.
  claim every t, row in @slices {
    every i, slice in row {
      not slice.is_marked and slice.status.is_sound != (old self).planned()[t][i]
    }
  }

  // A batch that's already out can't make a spoiled slice sound.
  claim every t, row in @slices {
    every i, slice in row {
      if (old self).spoiled_by_marks()[t][i] { slice.status is :stale | :outdated }
    }
  }

  // A slice that's out stays out, so that it isn't offered twice, and it can only become outdated.
  claim every t, row in @slices {
    every i, slice in row {
      was = (old @slices)[t][i]
      slice.status.is_out() == was.status.is_out()
        and (slice.refill is :idle) == (was.refill is :idle)
        and (not was.status.is_out() or slice.status == was.status or slice.status is :outdated)
        and (was.refill is not :outdated or slice.refill is :outdated)
    }
  }

  // Work that the marks don't affect is left alone, and nothing expires or comes back.
  claim every t, row in old @slices {
    every i, slice in row {
      @slices[t][i].is_expired == slice.is_expired
        and (slice.is_marked or (old self).spoiled_by_marks()[t][i] or @slices[t][i] == slice)
    }
  }

  // Each correction is recorded.
  claim every t, row in old @slices {
    every i, slice in row {
      if slice.is_marked { @slices[t][i].status is not :untouched }
    }
  }

  // The plan is the one that was shown.
  claim @planned() == (old self).planned()
  claim @refills() == (old self).refills()

  @slices = combine(@slices, @spoiled_by_marks(), after_confirm)
  prove every t, row in @slices {
    every i in 0..row.size { not @spoiled_by_marks()[t][i] }
  } by {
    no_marks_spoil_nothing(self, t, i)
  }

  proof same_plan_has_same_refills(old self, self)
}

// Forgets which slices the rebuild has redone.
pub fn Warehouse.close_rebuild(edit self) {
  // Whatever wasn't rebuilt stays stale.
  claim every t, row in old @slices {
    every i, slice in row {
      @slices[t][i]
        == if slice.status.is_sound { Slice { ..slice, status: :untouched } } else { slice }
    }
  }

  @slices = @slices.map(row => row.map(after_close))
}

// ## Terms for claims

// None of these slices is marked now. Either one of them was, or none has been corrected.
pub spec fn is_retraction(before: Warehouse, after: Warehouse, part: Part) -> Bool {
  had_mark = any i in part.span.start..part.span.end { before.slices[part.table][i].is_marked }
  every i in part.span.start..part.span.end {
    slice = after.slices[part.table][i]
    not slice.is_marked and (had_mark or slice.status is not :redone)
  }
}

// Whether these slices have a correction that's been confirmed, and no mark.
pub spec fn Warehouse.is_past_unmarking(self, part: Part) -> Bool {
  row = @slices[part.table]
  has_correction = any i in part.span.start..part.span.end { row[i].status is :redone }
  has_correction and every i in part.span.start..part.span.end { not row[i].is_marked }
}
