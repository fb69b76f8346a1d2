// Which slices the plan has, to rebuild or to refill, and which of them have been confirmed.
part of warehouse

// The slices that are still to be rebuilt, if the marks are confirmed.
pub fn Warehouse.planned(self) -> Flags {
  claim fits(@catalog, result)
  claim every t, row in @slices {
    every i, slice in row {
      result[t][i] == (@spoiled_by_marks()[t][i] or not slice.status.is_sound)
    }
  }

  combine(
    @slices,
    @spoiled_by_marks(),
    (slice, is_spoiled) => is_spoiled or not slice.status.is_sound,
  )
}

// The expired slices that have to be computed again before those can be rebuilt.
pub fn Warehouse.refills(self) -> Flags {
  claim fits(@catalog, result)
  claim result == find_refills(@catalog, @expired(), @planned())
  claim every t, row in @slices {
    every i, slice in row {
      if result[t][i] {
        slice.is_expired
          and slice.status.is_sound
          and not @catalog.tables[t].inputs.is_empty()
          and @catalog.have_inputs_begun(t, i)
      }
    }
  }

  find_refills(@catalog, @expired(), @planned())
}

pub fn Warehouse.planned_or_refills(self) -> Flags {
  claim fits(@catalog, result)
  claim every t, row in result {
    every i in 0..row.size { row[i] == (@planned()[t][i] or @refills()[t][i]) }
  }

  combine(@planned(), @refills(), (is_planned, is_refill) => is_planned or is_refill)
}

// Records which slices the plan that's being confirmed has.
pub fn Warehouse.cover_plan(edit self) {
  claim @catalog == old @catalog and not @has_uncovered_refill()
  claim @refills() == (old self).refills()
  claim every t, row in old @slices {
    every i, slice in row {
      is_covered = (old self).planned()[t][i] or (old self).refills()[t][i]
      @slices[t][i] == Slice { ..slice, is_covered }
    }
  }

  covered = @planned_or_refills()
  @slices = combine(@slices, covered, (slice, is_covered) => Slice { ..slice, is_covered })
  proof same_marks_spoil_the_same(old self, self)
  proof same_plan_has_same_refills(old self, self)
}

pub fn Warehouse.has_uncovered_refill(self) -> Bool {
  claim result == any t, row in @slices {
    any i, slice in row { @refills()[t][i] and not slice.is_covered }
  }

  any t, row in @refills() {
    row.has(true) and any i, is_refill in row { is_refill and not @slices[t][i].is_covered }
  }
}

// ## Terms for claims

// Whether the tables are the same apart from their holds, and no slice is newly marked, unsound or
// expired.
pub spec fn adds_no_work(before: Warehouse, after: Warehouse) -> Bool {
  after.catalog.differs_only_in_holds(before.catalog) and every t, row in after.slices {
    every i, slice in row {
      was = before.slices[t][i]
      (was.is_marked or not slice.is_marked)
        and (slice.status.is_sound or not was.status.is_sound)
        and (was.is_expired or not slice.is_expired)
    }
  }
}

// Whether each sound slice that has come back was derived, and had all of its inputs.
// `refills_do_not_grow` shows why that's enough.
pub spec fn adds_no_refill(before: Warehouse, after: Warehouse) -> Bool {
  adds_no_work(before, after) and every t, row in before.slices {
    every i, was in row {
      if was.status.is_sound and was.is_expired and not after.slices[t][i].is_expired {
        not before.catalog.tables[t].inputs.is_empty()
          and before.catalog.have_inputs_begun(t, i)
          and not has_expired_input(before, t, i)
      }
    }
  }
}
