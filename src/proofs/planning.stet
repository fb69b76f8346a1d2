// Lemmas about what changes a plan. Most go by induction, from a slice's inputs to the slice.
part of warehouse

proof fn no_marks_spoil_nothing(warehouse: Warehouse, t: Size, i: Size) {
  require t < warehouse.slices.size and i < warehouse.slices[t].size
  require every row in warehouse.slices {
    every slice in row { not slice.is_marked }
  }

  claim not warehouse.spoiled_by_marks()[t][i]
  decreases (t, i)

  prove every u, row in warehouse.spoiled_by_marks() {
    every j, is_spoiled in row {
      if reads(warehouse.catalog, t, i, u, j) { not is_spoiled }
    }
  } by {
    no_marks_spoil_nothing(warehouse, u, j)
  }
}

proof fn same_marks_spoil_the_same(before: Warehouse, after: Warehouse) {
  require after.catalog == before.catalog and every t, row in after.slices {
    every i, slice in row { slice.is_marked == before.slices[t][i].is_marked }
  }

  claim after.spoiled_by_marks() == before.spoiled_by_marks()

  prove after.flags(slice => slice.is_marked) == before.flags(slice => slice.is_marked)
}

proof fn same_plan_has_same_refills(before: Warehouse, after: Warehouse) {
  require after.catalog == before.catalog and every t, row in after.slices {
    every i, slice in row {
      slice.is_expired == before.slices[t][i].is_expired
        and after.planned()[t][i] == before.planned()[t][i]
    }
  }

  claim after.refills() == before.refills()

  prove after.expired() == before.expired()
}

// Such a change adds nothing to the plan.
pub proof fn plan_does_not_grow(before: Warehouse, after: Warehouse) {
  require adds_no_work(before, after)
  claim every t, row in after.planned() {
    every i, is_planned in row {
      if is_planned { before.planned()[t][i] }
    }
  }

  prove every t, row in after.spoiled_by_marks() {
    every i, is_spoiled in row {
      if is_spoiled { before.spoiled_by_marks()[t][i] }
    }
  } by {
    fewer_marks_spoil_less(before, after, t, i)
  }
}

proof fn fewer_marks_spoil_less(before: Warehouse, after: Warehouse, t: Size, i: Size) {
  require adds_no_work(before, after) and t < after.slices.size and i < after.slices[t].size
  claim if after.spoiled_by_marks()[t][i] { before.spoiled_by_marks()[t][i] }
  decreases (t, i)

  prove every u, row in after.spoiled_by_marks() {
    every j, is_spoiled in row {
      if reads(after.catalog, t, i, u, j) and is_spoiled { before.spoiled_by_marks()[u][j] }
    }
  } by {
    fewer_marks_spoil_less(before, after, u, j)
  }
}

// After a change that `adds_no_refill`, each refill is one that the plan already had to rebuild or
// to refill.
pub proof fn refills_do_not_grow(before: Warehouse, after: Warehouse) {
  require is_consistent(before) and adds_no_refill(before, after)
  claim if before.outlook() returns earlier and after.outlook() returns later {
    every t, row in later.refills {
      every i, is_refill in row {
        if is_refill { earlier.planned[t][i] or earlier.refills[t][i] }
      }
    }
  }

  plan_does_not_grow(before, after)
  if before.outlook() returns earlier and after.outlook() returns later {
    prove every t, row in earlier.planned {
      every i, was_planned in row {
        was_planned or not reads_any(before.catalog, t, i, earlier.planned)
      }
    }

    prove every t, row in before.slices {
      every i, was in row {
        earlier.expired[t][i] == was.is_expired
          and later.expired[t][i] == after.slices[t][i].is_expired
          and (earlier.planned[t][i] or was.status.is_sound)
      }
    }

    prove every t, row in before.slices {
      every i, was in row {
        if was.is_expired and not after.slices[t][i].is_expired and not earlier.planned[t][i] {
          earlier.refillable[t][i]
        }
      }
    } by {
      supplied_is_refillable(before, earlier, t, i)
    }

    prove every t, row in earlier.planned {
      every i, was_planned in row {
        was_planned or later.expired[t][i] == earlier.expired[t][i] or earlier.refillable[t][i]
      }
    }

    prove is_progress(earlier, later)
    prove every t, row in later.refills {
      every i, is_refill in row {
        if is_refill { earlier.planned[t][i] or earlier.refills[t][i] }
      }
    } by {
      was_in_the_plan(earlier, later, t, i)
    }
  }
}

// Only proofs call this.
fn Warehouse.outlook(self) -> Outlook {
  claim result.is_valid() and result.catalog == @catalog
  claim result.expired == @expired()
    and result.planned == @planned()
    and result.refills == @refills()

  Outlook {
    catalog: @catalog,
    expired: @expired(),
    planned: @planned(),
    refillable: find_refillable(@catalog, @expired(), @planned()),
    refills: @refills(),
  }
}

proof fn supplied_is_refillable(warehouse: Warehouse, outlook: Outlook, t: Size, i: Size) {
  require outlook.is_valid() and outlook.catalog == warehouse.catalog
  require every u, row in warehouse.slices {
    every j, slice in row { outlook.expired[u][j] == slice.is_expired }
  }

  require t < warehouse.slices.size and i < warehouse.slices[t].size
  claim if outlook.expired[t][i] and not outlook.planned[t][i] and not outlook.refillable[t][i] {
    warehouse.catalog.tables[t].inputs.is_empty()
      or not warehouse.catalog.have_inputs_begun(t, i)
      or has_expired_input(warehouse, t, i)
  }
}
