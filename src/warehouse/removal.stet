// Taking days back, and dropping tables.
part of warehouse

pub fn Warehouse.go_back(edit self, day: Day) {
  require @catalog.is_loaded_past(day)
  claim if succeeds { is_cut(old self, self, day) }

  var catalog = copy @catalog
  catalog.load_through(day)
  @slices = List.filled_by(@slices.size, t => cut_row(@slices[t], catalog.tables[t]))
  @catalog = catalog
  proof cut_stays_supplied(old self, self, day)
}

fn cut_row(row: [Slice], table: Table) -> List<Slice> {
  for slice in row[table.timeline.size..] {
    if slice.is_marked {
      fail Rejection(:used, "a later slice of {table.name} is marked")
    }

    if slice.is_in_batch() {
      fail Rejection(:used, "a later slice of {table.name} is in a batch that's out")
    }
  }

  copy row[..table.timeline.size]
}

pub fn Warehouse.drop(edit self, t: Size) {
  require t < @slices.size
  claim fails
    == ((old @catalog).has_reader(t) or (old self).is_corrected_source(t) or (old self).has_mark(t))
  claim if succeeds { is_drop(old self, self, t) }

  var catalog = copy @catalog
  catalog.drop(t)
  table = @catalog.tables[t]
  if table.inputs.is_empty() and @slices[t].any(slice => slice.status is :redone) {
    fail Rejection(:used, "{table.name} has been corrected, so finish and CLOSE the rebuild first")
  }

  if @slices[t].any(slice => slice.is_marked) {
    fail Rejection(:used, "{table.name} has a marked slice, so CONFIRM or UNMARK that first")
  }

  @catalog = catalog
  _ = @slices.remove(t)
}

// ## Terms for claims

// **Going back.** The same tables end on this day. The slices that remain are just as they were,
// and none that has gone was marked or out.
pub spec fn is_cut(before: Warehouse, after: Warehouse, day: Day) -> Bool {
  after.catalog.loaded == day
    and after.catalog.keeps_tables_of(before.catalog)
    and after.slices.size == before.slices.size
    and every t, row in before.slices {
      after.slices[t].size <= row.size and every i, slice in row {
        if i < after.slices[t].size {
          after.slices[t][i] == slice
        } else {
          not slice.is_marked and not slice.status.is_out() and slice.refill is :idle
        }
      }
    }
}

// Whether a table has gone, and each of the others has the same slices, which read the same ones.
pub spec fn is_drop(before: Warehouse, after: Warehouse, dropped: Int) -> Bool {
  after.slices.size == before.slices.size - 1 and every t, table in after.catalog.tables {
    was = place_before_drop(t, dropped)
    table.name == before.catalog.tables[was].name
      and table.timeline == before.catalog.tables[was].timeline
      and after.slices[t] == before.slices[was]
      and every i in 0..table.timeline.size {
        every u, row in after.slices {
          every j in 0..row.size {
            reads(after.catalog, t, i, u, j)
              == reads(before.catalog, was, i, place_before_drop(u, dropped), j)
          }
        }
      }
  }
}

pub spec fn Warehouse.is_corrected_source(self, t: Int) -> Bool {
  @catalog.tables[t].inputs.is_empty() and any slice in @slices[t] { slice.status is :redone }
}

pub spec fn Warehouse.has_mark(self, t: Int) -> Bool {
  any slice in @slices[t] { slice.is_marked }
}
