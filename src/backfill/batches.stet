// Hands out batches, and takes their reports.
part of backfill

const max_open_batches = 1_000

// Returns none if no slice is ready.
pub fn Backfill.next_batch(edit self, only_table: Size?, limit: SliceCount) -> Batch? {
  // **Consent.** Nothing is offered from a plan that hasn't been confirmed, or during a pause.
  claim if succeeds { not old @is_planning() and old @progress.phase is :running }

  // Otherwise it's only refused for the quota, and it finds a batch if any slice is ready.
  claim if not old @is_planning() and old @progress.phase is :running {
    succeeds == (old @progress.batches.size < max_open_batches)
  }

  claim if succeeds and result is none {
    identical(self, old self) and every t, row in @warehouse.slices {
      every i, slice in row {
        if (only_table else t) == t
            and (slice.status is :stale or (old @warehouse).refills()[t][i]) {
          not can_offer(@warehouse, t, i)
        }
      }
    }
  }

  // The batch is what was asked for. It joins those that are out, so it shares no slice with them.
  claim if succeeds and result is some(batch) {
    1 <= batch.span.size() <= limit
      and batch.number > old @progress.last_batch_number
      and @progress.batches == old @progress.batches + [batch]
  }

  // The batch names slices that were ready, and it's made when there are no marks to spoil them.
  // **Need.** A refill is one of the plan's, and the last confirmed plan covers it. Each of its
  // table's inputs has something to compute it from.
  claim if succeeds and result is some(batch) {
    any t, table in (old self).warehouse.catalog.tables {
      table.name == batch.table
        and (only_table else t) == t
        and batch.span.end <= table.timeline.size
        and not batch.was_purged
        and every i in batch.span.start..batch.span.end {
          can_offer(old @warehouse, t, i)
            and if batch.is_refill {
              (old @warehouse).refills()[t][i]
                and (old @warehouse).slices[t][i].is_covered
                and (old @warehouse).catalog.have_inputs_begun(t, i)
            } else {
              is_ready(old @warehouse, t, i)
            }
        }
    }
  }

  claim if succeeds {
    every row in (old self).warehouse.slices {
      every slice in row { not slice.is_marked }
    }
  }

  // Offering a refill leaves every slice's standing as it was.
  claim if succeeds and result is some(batch) and batch.is_refill {
    @warehouse.standings() == (old @warehouse).standings()
  }

  if @is_planning() { fail Rejection(:mode, "the plan has to be confirmed first") }
  @check_has_rebuild()
  if @progress.phase is :paused { fail Rejection(:mode, "the rebuild is paused") }
  if @progress.batches.size >= max_open_batches {
    fail Rejection(:limit, "{max_open_batches} batches are out, so report some first")
  }

  Work { part, is_refill } = try @warehouse.find_ready(only_table, limit)

  // Two spans that overlap both have the later of their starts.
  prove if @is_valid() {
    every other in @progress.batches {
      start = max(other.span.start, part.span.start)
      if start < part.span.end {
        can_offer(@warehouse, part.table, start)
          and not @warehouse.slices[part.table][start].status.is_out()
          and not other.has(@warehouse.catalog.tables[part.table].name, start)
      }
    }
  }

  if is_refill { @warehouse.offer_refill(part) } else { @warehouse.offer(part) }
  @progress.last_batch_number += 1
  batch = Batch {
    number: @progress.last_batch_number,
    table: @catalog().tables[part.table].name,
    span: part.span,
    is_refill,
    was_purged: false,
  }

  @progress.batches.push(batch)
  batch
}

// Returns the batch's slices, and its kind.
pub fn Backfill.report(edit self, number: Int, outcome: Outcome) -> Work {
  // Any batch that's out can be reported, once, and the others stay out.
  claim succeeds == any batch in old @progress.batches { batch.number == number }
  claim if (old self).is_valid() {
    every batch: Batch {
      @progress.batches.has(batch)
        == ((old @progress.batches).has(batch) and batch.number != number)
    }
  }

  // **Reporting.** Only that batch's slices change. A rebuild's become sound if it's done, unless
  // they're outdated, and otherwise they're stale. A slice is outdated if, while it was out, it was
  // spoiled, lost an input, gained a day or was restored. An expired one only comes back if it
  // isn't outdated, EXPIRE hasn't named it and its table hasn't been purged. A refill changes no
  // status.
  claim if succeeds {
    table = @warehouse.catalog.tables[result.part.table]
    any batch in old @progress.batches {
      batch.number == number
        and batch.table == table.name
        and batch.span == result.part.span
        and batch.is_refill == result.is_refill
        and is_update(old @warehouse, @warehouse, result.part, slice => if batch.is_refill {
          slice.refill_reported(outcome, batch.was_purged)
        } else {
          slice.reported(outcome, batch.was_purged)
        })
    }
  }

  // Only DONE brings data back, and never data that EXPIRE has named since the batch was handed
  // out.
  claim every t, row in (old @warehouse).slices {
    every i, was in row {
      if was.is_expired and not @warehouse.slices[t][i].is_expired {
        outcome is :done and was.can_come_back()
      }
    }
  }

  // **Standing.** Reporting a refill leaves every slice's standing as it was.
  claim if succeeds and result.is_refill { @warehouse.standings() == (old @warehouse).standings() }

  at = @progress.batches.find_where(batch => batch.number == number)
    else fail Rejection(:missing, "batch {number} isn't out")
  batch = @progress.batches.remove(at)
  part = @part_of(batch)
  if batch.is_refill {
    @warehouse.report_refill(part, outcome, batch.was_purged)
  } else {
    @warehouse.report(part, outcome, batch.was_purged)
  }

  Work { part, is_refill: batch.is_refill }
}

pub fn Backfill.part_of(self, batch: Batch) -> Part {
  table = @catalog().find(batch.table) catch _ { panic("a batch's table is in the catalog") }
  Part { table, span: batch.span }
}
