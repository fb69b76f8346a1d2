// Lemmas about the warehouse. Most go by induction, from a slice's inputs to the slice.
part of warehouse

proof fn nothing_is_reached(warehouse: Warehouse, t: Size, i: Size) {
  require warehouse.is_untouched() and t < warehouse.slices.size and i < warehouse.slices[t].size
  claim not warehouse.reached()[t][i]
  decreases (t, i)

  prove every u, row in warehouse.reached() {
    every j, is_reached in row {
      if reads(warehouse.catalog, t, i, u, j) { not is_reached }
    }
  } by {
    nothing_is_reached(warehouse, u, j)
  }
}

// Growth can't reach a slice if there's no rebuild, or if its table and those before it are as they
// were.
proof fn resize_spares(before: Warehouse, after: Warehouse, suspects: Flags, t: Size, i: Size) {
  require is_resize(before, after, suspects) and t < after.slices.size and i < after.slices[t].size
  require (before.is_untouched() and every row in suspects { not row.has(true) })
    or (before.is_valid()
      and is_purge(before, after)
      and t < before.slices.size
      and after.catalog.loaded == before.catalog.loaded
      and before.catalog.tables.is_prefix_of(after.catalog.tables))
  claim after.slices[t][i].status == before.slice_or_new(t, i).status
  decreases (t, i)

  prove every u, row in after.slices {
    every j, input in row {
      if reads(after.catalog, t, i, u, j) { input.status == before.slice_or_new(u, j).status }
    }
  } by {
    resize_spares(before, after, suspects, u, j)
  }
}

proof fn fewer_marks_spoil_less(before: Warehouse, after: Warehouse, t: Size, i: Size) {
  require adds_no_work(before, after) and t < after.slices.size and i < after.slices[t].size
  claim if after.spoiled()[t][i] { before.spoiled()[t][i] }
  decreases (t, i)

  prove every u, row in after.spoiled() {
    every j, is_spoiled in row {
      if reads(after.catalog, t, i, u, j) and is_spoiled { before.spoiled()[u][j] }
    }
  } by {
    fewer_marks_spoil_less(before, after, u, j)
  }
}

proof fn cut_stays_supplied(before: Warehouse, after: Warehouse, day: Day) {
  require is_cut(before, after, day)
  claim if is_supplied(before) { is_supplied(after) }
}

proof fn no_marks_spoil_nothing(warehouse: Warehouse, t: Size, i: Size) {
  require t < warehouse.slices.size and i < warehouse.slices[t].size
  require every row in warehouse.slices {
    every slice in row { not slice.is_marked }
  }

  claim not warehouse.spoiled()[t][i]
  decreases (t, i)

  prove every u, row in warehouse.spoiled() {
    every j, is_spoiled in row {
      if reads(warehouse.catalog, t, i, u, j) { not is_spoiled }
    }
  } by {
    no_marks_spoil_nothing(warehouse, u, j)
  }
}

proof fn same_marks_spoil_the_same(before: Warehouse, after: Warehouse) {
  require after.catalog == before.catalog and every t, row in after.slices {
    every i, slice in row { slice.is_marked == before.slices[t][i].is_marked }
  }

  claim after.spoiled() == before.spoiled()

  prove after.flags(slice => slice.is_marked) == before.flags(slice => slice.is_marked)
}

proof fn same_plan_has_same_refills(before: Warehouse, after: Warehouse) {
  require after.catalog == before.catalog and every t, row in after.slices {
    every i, slice in row {
      slice.is_expired == before.slices[t][i].is_expired
        and after.planned()[t][i] == before.planned()[t][i]
    }
  }

  claim after.refills() == before.refills()

  prove after.expired() == before.expired()
}

// Only proofs call this.
fn Warehouse.outlook(self) -> Outlook {
  claim result.is_valid() and result.catalog == @catalog
  claim result.expired == @expired()
    and result.planned == @planned()
    and result.refills == @refills()

  Outlook {
    catalog: @catalog,
    expired: @expired(),
    planned: @planned(),
    refillable: find_refillable(@catalog, @expired(), @planned()),
    refills: @refills(),
  }
}

proof fn supplied_is_refillable(warehouse: Warehouse, outlook: Outlook, t: Size, i: Size) {
  require outlook.is_valid() and outlook.catalog == warehouse.catalog
  require every u, row in warehouse.slices {
    every j, slice in row { outlook.expired[u][j] == slice.is_expired }
  }

  require t < warehouse.slices.size and i < warehouse.slices[t].size
  claim if outlook.expired[t][i] and not outlook.planned[t][i] and not outlook.refillable[t][i] {
    warehouse.catalog.tables[t].inputs.is_empty()
      or not warehouse.catalog.have_inputs_begun(t, i)
      or has_expired_input(warehouse, t, i)
  }
}

// After a change that `adds_no_refill`, each refill is one that the plan already had to rebuild or
// to refill.
pub proof fn refills_do_not_grow(before: Warehouse, after: Warehouse) {
  require is_consistent(before) and adds_no_refill(before, after)
  claim if before.outlook() returns earlier and after.outlook() returns later {
    every t, row in later.refills {
      every i, is_refill in row {
        if is_refill { earlier.planned[t][i] or earlier.refills[t][i] }
      }
    }
  }

  plan_does_not_grow(before, after)
  if before.outlook() returns earlier and after.outlook() returns later {
    prove every t, row in earlier.planned {
      every i, was_planned in row {
        was_planned or not reads_any(before.catalog, t, i, earlier.planned)
      }
    }

    prove every t, row in before.slices {
      every i, was in row {
        earlier.expired[t][i] == was.is_expired
          and later.expired[t][i] == after.slices[t][i].is_expired
          and (earlier.planned[t][i] or was.status.is_sound)
      }
    }

    prove every t, row in before.slices {
      every i, was in row {
        if was.is_expired and not after.slices[t][i].is_expired and not earlier.planned[t][i] {
          earlier.refillable[t][i]
        }
      }
    } by {
      supplied_is_refillable(before, earlier, t, i)
    }

    prove every t, row in earlier.planned {
      every i, was_planned in row {
        was_planned or later.expired[t][i] == earlier.expired[t][i] or earlier.refillable[t][i]
      }
    }

    prove is_progress(earlier, later)
    prove every t, row in later.refills {
      every i, is_refill in row {
        if is_refill { earlier.planned[t][i] or earlier.refills[t][i] }
      }
    } by {
      was_in_the_plan(earlier, later, t, i)
    }
  }
}
