// Lemmas about gaining and losing slices. Most go by induction, from a slice's inputs to the slice.
part of warehouse

pub spec fn Warehouse.is_untouched(self) -> Bool {
  every row in @slices {
    every slice in row { slice.status is :untouched }
  }
}

// With no rebuild open or remembered, no new day or table makes anything stale.
pub proof fn growth_needs_a_rebuild(before: Warehouse, after: Warehouse, suspects: Flags) {
  require before.is_untouched() and is_growth(before, after, suspects)
  require suspects.is_empty() or suspects == before.reached()
  claim after.is_untouched()

  prove every t, row in suspects {
    every i, is_suspect in row { not is_suspect }
  } by {
    nothing_is_reached(before, t, i)
  }

  prove every t, row in after.slices {
    every i, slice in row { slice.status is :untouched }
  } by {
    growth_spares_slice(before, after, suspects, t, i)
  }
}

proof fn nothing_is_reached(warehouse: Warehouse, t: Size, i: Size) {
  require warehouse.is_untouched() and t < warehouse.slices.size and i < warehouse.slices[t].size
  claim not warehouse.reached()[t][i]
  decreases (t, i)

  prove every u, row in warehouse.reached() {
    every j, is_reached in row {
      if reads(warehouse.catalog, t, i, u, j) { not is_reached }
    }
  } by {
    nothing_is_reached(warehouse, u, j)
  }
}

// Growth can't reach a slice if there's no rebuild, or if its table and those before it are as they
// were.
proof fn growth_spares_slice(
  before: Warehouse,
  after: Warehouse,
  suspects: Flags,
  t: Size,
  i: Size,
) {
  require is_growth(before, after, suspects) and t < after.slices.size and i < after.slices[t].size
  require (before.is_untouched() and every row in suspects { not row.has(true) })
    or (before.is_valid()
      and is_purge(before, after)
      and t < before.slices.size
      and after.catalog.loaded == before.catalog.loaded
      and before.catalog.tables.is_prefix_of(after.catalog.tables))
  claim after.slices[t][i].status == before.slice_or_new(t, i).status
  decreases (t, i)

  prove every u, row in after.slices {
    every j, input in row {
      if reads(after.catalog, t, i, u, j) { input.status == before.slice_or_new(u, j).status }
    }
  } by {
    growth_spares_slice(before, after, suspects, u, j)
  }
}

proof fn cut_stays_supplied(before: Warehouse, after: Warehouse, day: Day) {
  require is_cut(before, after, day)
  claim if is_supplied(before) { is_supplied(after) }
}
