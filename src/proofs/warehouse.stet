// Lemmas about the warehouse. Each goes by induction, from a slice's inputs to the slice.
part of warehouse

proof fn nothing_is_reached(warehouse: Warehouse, t: Size, i: Size) {
  require warehouse.is_untouched() and t < warehouse.slices.size and i < warehouse.slices[t].size
  claim not warehouse.reached()[t][i]
  decreases (t, i)

  prove every u, row in warehouse.reached() {
    every j, is_reached in row {
      if reads(warehouse.catalog, t, i, u, j) { not is_reached }
    }
  } by {
    nothing_is_reached(warehouse, u, j)
  }
}

// Growth can't reach a slice if there's no rebuild, or if its table and those before it are as they
// were.
proof fn resize_spares(before: Warehouse, after: Warehouse, suspects: Flags, t: Size, i: Size) {
  require is_resize(before, after, suspects) and t < after.slices.size and i < after.slices[t].size
  require (before.is_untouched() and every row in suspects { not row.has(true) })
    or (before.is_valid()
      and is_purge(before, after)
      and t < before.slices.size
      and before.catalog.tables.is_prefix_of(after.catalog.tables))
  claim after.slices[t][i].status == before.slice_or_new(t, i).status
  decreases (t, i)

  prove every u, row in after.slices {
    every j, input in row {
      if reads(after.catalog, t, i, u, j) { input.status == before.slice_or_new(u, j).status }
    }
  } by {
    resize_spares(before, after, suspects, u, j)
  }
}

proof fn fewer_marks_spoil_less(before: Warehouse, after: Warehouse, t: Size, i: Size) {
  require adds_no_work(before, after) and t < after.slices.size and i < after.slices[t].size
  claim if after.spoiled()[t][i] { before.spoiled()[t][i] }
  decreases (t, i)

  prove every u, row in after.spoiled() {
    every j, is_spoiled in row {
      if reads(after.catalog, t, i, u, j) and is_spoiled { before.spoiled()[u][j] }
    }
  } by {
    fewer_marks_spoil_less(before, after, u, j)
  }
}

proof fn cut_stays_supplied(before: Warehouse, after: Warehouse, day: Day) {
  require is_cut(before, after, day)
  claim if is_supplied(before) { is_supplied(after) }
}

proof fn no_marks_spoil_nothing(warehouse: Warehouse, t: Size, i: Size) {
  require t < warehouse.slices.size and i < warehouse.slices[t].size
  require every row in warehouse.slices {
    every slice in row { not slice.is_marked }
  }

  claim not warehouse.spoiled()[t][i]
  decreases (t, i)

  prove every u, row in warehouse.spoiled() {
    every j, is_spoiled in row {
      if reads(warehouse.catalog, t, i, u, j) { not is_spoiled }
    }
  } by {
    no_marks_spoil_nothing(warehouse, u, j)
  }
}

proof fn same_marks_spoil_the_same(before: Warehouse, after: Warehouse) {
  require after.catalog == before.catalog and every t, row in after.slices {
    every i, slice in row { slice.is_marked == before.slices[t][i].is_marked }
  }

  claim after.spoiled() == before.spoiled()

  prove after.flags(slice => slice.is_marked) == before.flags(slice => slice.is_marked)
}

proof fn same_plan_has_same_refills(before: Warehouse, after: Warehouse) {
  require after.catalog == before.catalog and every t, row in after.slices {
    every i, slice in row {
      slice.is_expired == before.slices[t][i].is_expired
        and after.planned()[t][i] == before.planned()[t][i]
    }
  }

  claim after.refills() == before.refills()

  prove after.expired() == before.expired()
  prove after.planned() == before.planned()
}
