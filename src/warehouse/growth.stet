// New days and new tables, with what they purge and what they spoil.
part of warehouse

// We don't know when a new table was built. So it's stale wherever a correction affects it, even
// through finished slices. Returns whether the plan grew.
pub fn Warehouse.declare(edit self, declaration: Declaration) -> Bool {
  claim if succeeds {
    is_growth(old self, self, (old self).reached()) and result == adds_unsound_slice(old self, self)
  }

  claim if succeeds { is_purge(old self, self) }
  claim (old @catalog).tables.is_prefix_of(@catalog.tables)

  // A new table does nothing to the slices of the others.
  claim if (old self).is_valid() { (old @slices).is_prefix_of(@slices) }

  var catalog = copy @catalog
  catalog.declare(declaration)
  suspects = @reached()
  has_plan_grown = @grow_to(catalog, suspects)
  prove every t, row in old @slices {
    every i, slice in row { @slices[t][i].is_expired == slice.is_expired }
  }

  prove every t, row in old @slices {
    every i in 0..row.size {
      if has_expired_input(self, t, i) { has_expired_input(old self, t, i) }
    }
  }

  prove every t, row in old @slices {
    every i, slice in row {
      if (old self).is_valid() { @slices[t][i] == slice }
    }
  } by {
    growth_spares_slice(old self, self, suspects, t, i)
  }

  has_plan_grown
}

// A new slice is stale if it reads one of the suspects. Returns whether the plan grew.
pub fn Warehouse.load_through(edit self, day: Day, suspects: Flags) -> Bool {
  proved require @slices.is_empty() or not @catalog.is_loaded_past(day)  // That needs `go_back`.
  claim if succeeds {
    is_growth(old self, self, suspects) and result == adds_unsound_slice(old self, self)
  }

  claim if succeeds { is_purge(old self, self) }
  claim @slices.size == old @slices.size and @catalog.keeps_tables_of(old @catalog)
  claim if (old self).is_valid() and old @catalog.loaded is some(before) and before <= day {
    every t, row in old @slices { row.size <= @slices[t].size }
  }

  var catalog = copy @catalog
  catalog.load_through(day)
  @grow_to(catalog, suspects)
}

// The slices that the rebuild has corrected, spoiled or rebuilt.
pub fn Warehouse.touched(self) -> Flags { @flags(slice => slice.status is not :untouched) }

// The slices that the confirmed corrections affect. These include a day that came in trusted after
// a CLOSE, if it's built from a slice that the rebuild has touched.
pub fn Warehouse.reached(self) -> Flags {
  claim fits(@catalog, result)
  claim every t, row in @slices {
    every i, slice in row {
      result[t][i] == (slice.status is not :untouched or reads_any(@catalog, t, i, result))
    }
  }

  touched = @touched()
  combine(touched, affected_by(@catalog, touched), (is_touched, is_hit) => is_touched or is_hit)
}

// ## The steps of growth

// Takes on a catalog that has more days or tables. Returns whether the plan grew.
fn Warehouse.grow_to(edit self, take catalog: Catalog, suspects: Flags) -> Bool {
  proved require if @catalog.is_valid() {
    every t, row in @slices {
      t < catalog.tables.size and row.size <= catalog.tables[t].timeline.size
    }
  }

  claim @catalog == old catalog
  claim is_consistent(self) and is_supplied(self)
  claim is_growth(old self, self, suspects)
  claim result == adds_unsound_slice(old self, self)
  claim is_purge(old self, self)

  grown = @grown_slices(catalog)
  @slices = spoil_new_readers(catalog, @slices, grown, suspects)
  @catalog = catalog
  @spoil_readers_of_unsound()
  @outdate_unsupplied()
  any t, row in @slices {
    any i, slice in row { grown[t][i].status.is_sound and not slice.status.is_sound }
  }
}

// Adds the new slices. If a month is out, its job may have run without the new days.
fn Warehouse.grown_slices(self, catalog: Catalog) -> Slices {
  claim fits(catalog, result)
  claim every t, row in result {
    table = catalog.tables[t]
    is_purged = (t >= @slices.size or @slices[t].size < row.size) and not table.is_held
    every i, slice in row {
      was = @slice_or_new(t, i)
      is_expired = was.is_expired or (is_purged and table.is_past_retention(i))
      kept = Slice { ..was, is_expired }
      slice == if catalog.has_gained_day(@catalog, t, i) { outdate(kept) } else { kept }
    }
  }

  List.filled_by(catalog.tables.size, t => {
    row = grow_and_purge(@slices.get(t) else [], catalog.tables[t])
    outdate_from(row, catalog.first_to_gain_day(@catalog, t))
  })
}

// The warehouse purges a table when it adds to it, and doesn't spare what had been restored.
fn grow_and_purge(row: [Slice], table: Table) -> List<Slice> {
  require row.size <= table.timeline.size

  if row.size == table.timeline.size { return copy row }
  List.filled_by(table.timeline.size, i => {
    slice = row.get(i) else Slice {}
    is_purged = not table.is_held and table.is_past_retention(i)
    Slice { ..slice, is_expired: slice.is_expired or is_purged }
  })
}

fn outdate_from(take row: List<Slice>, start: Int) -> List<Slice> {
  claim result.size == old row.size
  claim every i, slice in old row {
    result[i] == if i >= start { outdate(slice) } else { slice }
  }

  for i in max(start, 0)..row.size { row[i] = outdate(row[i]) }
  row
}

// Spoils each slice that wasn't there before, if it reads a suspect.
fn spoil_new_readers(catalog: Catalog, before: Slices, grown: Slices, suspects: Flags) -> Slices {
  require fits(catalog, grown)
  claim fits(catalog, result)
  claim every t, row in grown {
    every i, slice in row {
      is_new = t >= before.size or i >= before[t].size
      result[t][i]
        == if is_new and reads_any(catalog, t, i, suspects) { spoil(slice) } else { slice }
    }
  }

  flags = padded(catalog, suspects)
  List.filled_by(grown.size, t => {
    row = grown[t]
    old_size = before.get(t)?.size else 0
    if row.size <= old_size { return row }
    is_reader = reads_flagged(catalog, t, flags)
    List.filled_by(row.size, i => {
      if i >= old_size and is_reader[i] { spoil(row[i]) } else { row[i] }
    })
  })
}

// A finished slice can read a new one, as the summary of a month that's still going on does.
fn Warehouse.spoil_readers_of_unsound(edit self) {
  claim @catalog == old @catalog and is_consistent(self)
  claim every t, row in old @slices {
    every i, slice in row {
      @slices[t][i] == if has_sound_inputs(self, t, i) { slice } else { spoil(slice) }
    }
  }

  undermined = affected_by(@catalog, @flags(slice => not slice.status.is_sound))
  @slices =
    combine(@slices, undermined, (slice, is_hit) => if is_hit { spoil(slice) } else { slice })
}

// ## Terms for claims

// **Growth.** New days and tables spoil a slice just when it reads an unsound one, it's new and
// reads a suspect, or it's out and either reads an expired one or has gained a day. They change no
// other status, and no mark. They outdate a refill for just the same reasons.
pub spec fn is_growth(before: Warehouse, after: Warehouse, suspects: Flags) -> Bool {
  every t, row in after.slices {
    every i, slice in row {
      was = before.slice_or_new(t, i)
      is_new = t >= before.slices.size or i >= before.slices[t].size
      is_job_short =
        has_expired_input(after, t, i) or after.catalog.has_gained_day(before.catalog, t, i)
      is_affected = not has_sound_inputs(after, t, i)
        or (is_new and reads_any(after.catalog, t, i, suspects))
        or (was.status.is_rebuilding and is_job_short)
      is_refill_lost = was.refill is :offered and (is_affected or is_job_short)
      slice.is_marked == was.is_marked
        and slice.is_covered == was.is_covered
        and slice.refill == (if is_refill_lost { :outdated } else { was.refill })
        and slice.status == if is_affected { was.status.once_spoiled() } else { was.status }
    }
  }
}

// **Retention.** A table that gains a slice loses all but its newest ones, unless it's held. No
// other slice expires, and none comes back.
pub spec fn is_purge(before: Warehouse, after: Warehouse) -> Bool {
  every t, row in after.slices {
    has_grown = t >= before.slices.size or before.slices[t].size < row.size
    is_purged = has_grown and not after.catalog.tables[t].is_held
    kept = after.catalog.tables[t].settings.keep else row.size
    every i, slice in row {
      slice.is_expired
        == (before.slice_or_new(t, i).is_expired or (is_purged and i < row.size - kept))
    }
  }
}

// Whether one of the unsound slices is new, or was sound before.
pub spec fn adds_unsound_slice(before: Warehouse, after: Warehouse) -> Bool {
  any t, row in after.slices {
    any i, slice in row {
      before.slice_or_new(t, i).status.is_sound and not slice.status.is_sound
    }
  }
}
