// The terms in which backfill.stet states the rules that every operation has to keep.
part of backfill

// ## Validity

// What the other claims rely on. It would be slow to test this at each load, so it isn't a claim on
// the type. Instead, state.stet proves it of whatever the server saves and loads.
pub spec fn Backfill.is_valid(self) -> Bool {
  @warehouse.is_valid()
    and @batches_are_apart()
    and @batches_match_slices()
    and @is_at_rest_if_closed()
}

// **Exclusion.** No two batches share a number or a slice.
pub spec fn Backfill.batches_are_apart(self) -> Bool {
  every at, batch in @progress.batches {
    batch.number <= @progress.last_batch_number and every earlier in 0..at {
      other = @progress.batches[earlier]
      other.number < batch.number
        and (other.table != batch.table
          or other.span.end <= batch.span.start
          or batch.span.end <= other.span.start)
    }
  }
}

// Each batch names slices that exist, and a slice is out just when it's in a batch of that kind.
pub spec fn Backfill.batches_match_slices(self) -> Bool {
  tables = @warehouse.catalog.tables
  are_in_range = every batch in @progress.batches {
    any table in tables {
      table.name == batch.table and batch.span.start < batch.span.end <= table.timeline.size
    }
  }

  are_in_range and every t, row in @warehouse.slices {
    every i, slice in row {
      slice.status.is_out() == @has_batch_with(tables[t].name, i, is_refill: false)
        and (slice.refill is not :idle) == @has_batch_with(tables[t].name, i, is_refill: true)
    }
  }
}

spec fn Backfill.has_batch_with(self, table: Name, position: Int, is_refill: Bool) -> Bool {
  any batch in @progress.batches { batch.is_refill == is_refill and batch.has(table, position) }
}

pub spec fn Batch.has(self, table: Name, position: Int) -> Bool {
  @table == table and @span.start <= position < @span.end
}

// With no rebuild open, nothing is out, anything that's stale waits to be confirmed, and only one
// that's remembered has redone slices.
pub spec fn Backfill.is_at_rest_if_closed(self) -> Bool {
  @progress.phase.is_open
    or (@progress.batches.is_empty() and every row in @warehouse.slices {
      every slice in row {
        slice.status is :untouched
          or (slice.status is :stale and @progress.has_unconfirmed_slices)
          or (slice.status is :redone and @progress.phase is :remembered)
      }
    })
}

// ## How a backfill may change

// In each table that's still there, unsound slices are still unsound, and outdated ones outdated.
spec fn forgets_no_work(before: Warehouse, after: Warehouse) -> Bool {
  every t, was in before.catalog.tables {
    every u, table in after.catalog.tables {
      every i, slice in before.slices[t] {
        if table.name == was.name and not slice.status.is_sound {
          table.timeline.first == was.timeline.first
            and i < table.timeline.size
            and not after.slices[u][i].status.is_sound
            and (slice.status is not :outdated or after.slices[u][i].status is :outdated)
        }
      }
    }
  }
}

// Each slice that passed the test still does, unless its table or its day has gone.
pub spec fn keeps_true(before: Warehouse, after: Warehouse, test: pure fn(Slice) -> Bool) -> Bool {
  every t, was in before.catalog.tables {
    every u, table in after.catalog.tables {
      every i, slice in before.slices[t] {
        if table.name == was.name and i < table.timeline.size and test(slice) {
          table.timeline.first == was.timeline.first and test(after.slices[u][i])
        }
      }
    }
  }
}

// Each table that's still there has all of the slices that it had.
pub spec fn removes_no_slice(before: Warehouse, after: Warehouse) -> Bool {
  every was in before.catalog.tables {
    every table in after.catalog.tables {
      if table.name == was.name {
        table.timeline.first == was.timeline.first and table.timeline.size >= was.timeline.size
      }
    }
  }
}

// If a batch could still make a slice sound or bring it back, its days were all loaded before.
spec fn adds_no_day_to_work(before: Warehouse, after: Warehouse) -> Bool {
  every t, table in after.catalog.tables {
    every i, slice in after.slices[t] {
      if slice.can_be_finished() {
        every day: Int {
          if table.timeline.has_day(i, day) and after.catalog.has_loaded(day) {
            before.catalog.has_loaded(day)
          }
        }
      }
    }
  }
}

spec fn spares_held_tables(before: Warehouse, after: Warehouse) -> Bool {
  every t, was in before.catalog.tables {
    every u, table in after.catalog.tables {
      every i, slice in after.slices[u] {
        if table.name == was.name and was.is_held and slice.is_expired {
          before.slice_or_new(t, i).is_expired
        }
      }
    }
  }
}

spec fn keeps_holds(before: Catalog, after: Catalog) -> Bool {
  every was in before.tables {
    every table in after.tables {
      if table.name == was.name { table.is_held == was.is_held }
    }
  }
}

// Each slice that was marked is still there, and still marked.
pub spec fn keeps_marks(before: Warehouse, after: Warehouse) -> Bool {
  every t, was in before.catalog.tables {
    every i, slice in before.slices[t] {
      if slice.is_marked {
        any u, table in after.catalog.tables {
          table.name == was.name
            and table.timeline.first == was.timeline.first
            and after.slice_or_new(u, i).is_marked
        }
      }
    }
  }
}

// If the unsound slices count as confirmed, each of them was unsound and confirmed before.
spec fn confirms_nothing(before: Backfill, after: Backfill) -> Bool {
  after.progress.has_unconfirmed_slices or every t, table in after.warehouse.catalog.tables {
    every i, slice in after.warehouse.slices[t] {
      if not slice.status.is_sound {
        not before.progress.has_unconfirmed_slices
          and any u, was in before.warehouse.catalog.tables {
            was.name == table.name and not before.warehouse.slice_or_new(u, i).status.is_sound
          }
      }
    }
  }
}

spec fn covers_nothing(before: Warehouse, after: Warehouse) -> Bool {
  every t, table in after.catalog.tables {
    every i, slice in after.slices[t] {
      if slice.is_covered {
        any u, was in before.catalog.tables {
          was.name == table.name and before.slice_or_new(u, i).is_covered
        }
      }
    }
  }
}
