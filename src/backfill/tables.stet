// The tables and their days, which can come and go at any stage of a backfill.
part of backfill

const max_unforced_days = 14  // A day that's further ahead than this may well be a typo.

pub fn Backfill.declare(edit self, declaration: Declaration) {
  claim if succeeds {
    is_growth(old @warehouse, @warehouse, (old @warehouse).reached())
  }

  claim if succeeds { is_purge(old @warehouse, @warehouse) }
  claim if (old self).is_valid() { (old @warehouse).slices.is_prefix_of(@warehouse.slices) }

  @note_growth(@warehouse.declare(declaration))
}

// Once there's a table, an earlier day is refused here, and needs `go_back`.
pub fn Backfill.load_through(edit self, day: Day, is_forced: Bool) {
  claim if succeeds and not is_forced and old @warehouse.catalog.loaded is some(loaded) {
    @warehouse.slices.is_empty() or loaded <= day <= loaded + 14
  }

  claim if succeeds and @progress.phase.is_open {
    is_growth(old @warehouse, @warehouse, (old @warehouse).touched())
  }

  claim if succeeds and not @progress.phase.is_open { is_growth(old @warehouse, @warehouse, []) }
  claim if succeeds { is_purge(old @warehouse, @warehouse) }
  claim keeps_batches(old self, self)
  claim if (old self).is_valid() { notes_purges(old self, self) }

  if @catalog().loaded is some(loaded) and not @catalog().tables.is_empty() {
    if day < loaded { fail Rejection(:dates, "going back needs force") }
    if day - loaded > max_unforced_days and not is_forced {
      fail Rejection(:dates, "going more than {max_unforced_days} days ahead needs force")
    }
  }

  // A day that's loaded during a rebuild may have been built before its inputs were finished.
  suspects = if @progress.phase.is_open { @warehouse.touched() } else { [] }
  before = copy @catalog()
  @note_growth(@warehouse.load_through(day, suspects))
  @note_purges(before)
  prove if (old self).is_valid() { @batches_match_slices() } by {
    growth_spares_batches(old self, self)
  }
}

// Says that the days after this one don't exist, as when a later one was mistyped.
pub fn Backfill.go_back(edit self, day: Day) {
  require @catalog().is_loaded_past(day)
  claim if succeeds { is_cut(old @warehouse, @warehouse, day) }

  // It needs no confirmation, and only spares one if nothing is left to rebuild.
  claim @progress.phase == old @progress.phase
  claim if succeeds {
    @progress.has_unconfirmed_slices
      == (old @progress.has_unconfirmed_slices and not @warehouse.is_sound())
  }

  @warehouse.go_back(day)
  prove every batch in @progress.batches {
    every t, table in @warehouse.catalog.tables {
      if (old self).is_valid() and table.name == batch.table {
        batch.span.end <= table.timeline.size
      }
    }
  } by {
    cut_spares_batch(old self, @warehouse, day, batch, t)
  }

  @note_removal()
}

pub fn Backfill.drop(edit self, name: Name) {
  // **Dropping.** Only the named table goes, and every other one reads what it read before.
  claim if succeeds {
    any t, table in (old @warehouse).catalog.tables {
      table.name == name
        and not (old @warehouse).catalog.has_reader(t)
        and not (old @warehouse).is_corrected_source(t)
        and is_drop(old @warehouse, @warehouse, t)
    }
  }

  t = @catalog().find(name)
  if @progress.batches.any(batch => batch.table == name) {
    fail Rejection(:used, "a batch of {name} is out")
  }

  @warehouse.drop(t)

  // Each batch's table is still there, though it may have moved.
  prove every at, table in (old @warehouse).catalog.tables {
    if at != t {
      moved = @warehouse.catalog.tables[if at < t { at } else { at - 1 }]
      moved.name == table.name and moved.timeline == table.timeline
    }
  }

  @note_removal()
}

fn Backfill.note_growth(edit self, has_plan_grown: Bool) {
  if has_plan_grown { @progress.has_unconfirmed_slices = true }
  @progress.revision += 1
}

fn Backfill.note_removal(edit self) {
  if @warehouse.is_sound() { @progress.has_unconfirmed_slices = false }
  @progress.revision += 1
}

// `before` is the catalog as it was before the new days.
fn Backfill.note_purges(edit self, before: Catalog) {
  @progress.batches = @progress.batches.map(batch => {
    t = @part_of(batch).table
    table = @catalog().tables[t]
    has_grown = table.timeline.size > before.tables[t].timeline.size
    Batch { ..batch, was_purged: batch.was_purged or (has_grown and table.has_purge()) }
  })
}

// ## Terms for claims

// The batches are as they were, apart from whether their tables have been purged.
spec fn keeps_batches(before: Backfill, after: Backfill) -> Bool {
  after.progress.batches.size == before.progress.batches.size
    and every at, batch in after.progress.batches {
      batch == Batch { ..before.progress.batches[at], was_purged: batch.was_purged }
    }
}

// A batch's table counts as purged just if it did before, or has now gained a slice with a `keep`
// and no hold.
spec fn notes_purges(before: Backfill, after: Backfill) -> Bool {
  every at, batch in after.progress.batches {
    every t, table in after.warehouse.catalog.tables {
      has_grown = table.timeline.size > before.warehouse.slices[t].size
      if table.name == batch.table {
        batch.was_purged
          == (before.progress.batches[at].was_purged
            or (has_grown and table.settings.keep is not none and not table.is_held))
      }
    }
  }
}
