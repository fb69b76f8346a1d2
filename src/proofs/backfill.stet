// Lemmas about the batches that are out.
part of backfill

// The same slices are out after new days, so the batches still match them.
proof fn growth_spares_batches(before: Backfill, after: Backfill) {
  require before.warehouse.catalog.is_valid() and before.batches_match_slices()
  require keeps_batches(before, after)
  require after.warehouse.catalog.keeps_tables_of(before.warehouse.catalog)
  require after.warehouse.slices.size == before.warehouse.slices.size
  require every t, row in after.warehouse.slices {
    before.warehouse.slices[t].size <= row.size and every i, slice in row {
      was = before.warehouse.slice_or_new(t, i)
      slice.status.is_out() == was.status.is_out()
        and (slice.refill is :idle) == (was.refill is :idle)
    }
  }

  claim after.batches_match_slices()
}

// A batch's last slice was out, so it's still there.
proof fn cut_spares_batch(before: Backfill, after: Warehouse, day: Day, batch: Batch, t: Size) {
  require is_cut(before.warehouse, after, day)
  require before.warehouse.catalog.is_valid() and before.batches_match_slices()
  require before.progress.batches.has(batch)
  require t < after.slices.size and after.catalog.tables[t].name == batch.table
  claim batch.span.end <= after.catalog.tables[t].timeline.size

  last = batch.span.end - 1
  prove before.has_batch_with(batch.table, last, batch.is_refill)
}

// This is only here to be proved: the panics in `part_of`, `after_rebuild_report` and
// `after_refill_report` can't be reached.
pub fn report_never_panics(edit backfill: Backfill, number: Int, outcome: Outcome) {
  proved require backfill.is_valid()
  claim never panics

  _ = backfill.report(number, outcome)
}
