// A backfill's progress, in the form that every build has saved it in.
//
// That form has no `was_purged`. Earlier builds saved a size for each batch's table, and took the
// table to have been purged if it had more slices than that. A record's own `upgrade` can't see the
// table, so it's converted here as it's loaded, which needs no write at startup.
import ./backfill { Batch, Phase, Progress }
import ./calendar { max_days, Span }
import ./catalog { Catalog, Name }

// These are the only sizes that are saved now. Every table has more slices than the first, and none
// has more than the second.
const size_if_purged = 0
const size_if_not_purged = max_days

pub data SavedBatch {
  number: Int,
  table: Name,
  span: Span,
  table_size: Size = 0,  // The first builds didn't save this, so their batches count as purged.
  is_refill: Bool = false,
}

pub data SavedProgress {
  phase: Phase = :closed,
  revision: Int = 0,
  has_unconfirmed_slices: Bool = false,
  batches: List<SavedBatch> = [],
  last_batch_number: Int = 0,
}

pub fn SavedProgress.new(progress: Progress) -> SavedProgress {
  claim every catalog: Catalog { result.holds(progress, catalog) }

  SavedProgress {
    phase: progress.phase,
    revision: progress.revision,
    has_unconfirmed_slices: progress.has_unconfirmed_slices,
    batches: progress.batches.map(batch => SavedBatch {
      number: batch.number,
      table: batch.table,
      span: batch.span,
      table_size: if batch.was_purged { size_if_purged } else { size_if_not_purged },
      is_refill: batch.is_refill,
    }),
    last_batch_number: progress.last_batch_number,
  }
}

pub fn SavedProgress.load(self, catalog: Catalog) -> Progress {
  claim every progress: Progress { @holds(progress, catalog) == (progress == result) }

  Progress {
    phase: @phase,
    revision: @revision,
    has_unconfirmed_slices: @has_unconfirmed_slices,
    batches: @batches.map(saved => Batch {
      number: saved.number,
      table: saved.table,
      span: saved.span,
      is_refill: saved.is_refill,
      was_purged: saved.was_purged(catalog),
    }),
    last_batch_number: @last_batch_number,
  }
}

fn SavedBatch.was_purged(self, catalog: Catalog) -> Bool {
  if @table_size == size_if_purged { return true }
  if @table_size == size_if_not_purged { return false }
  catalog.tables.any(table => table.name == @table and table.timeline.size > @table_size)
}

// ## Terms for claims

// Whether this progress is what's saved, for a warehouse that has these tables.
pub spec fn SavedProgress.holds(self, progress: Progress, catalog: Catalog) -> Bool {
  progress.phase == @phase
    and progress.revision == @revision
    and progress.has_unconfirmed_slices == @has_unconfirmed_slices
    and progress.last_batch_number == @last_batch_number
    and progress.batches.size == @batches.size
    and every at, saved in @batches { saved.holds(progress.batches[at], catalog) }
}

spec fn SavedBatch.holds(self, batch: Batch, catalog: Catalog) -> Bool {
  has_outgrown = any table in catalog.tables {
    table.name == @table and table.timeline.size > @table_size
  }

  batch.number == @number
    and batch.table == @table
    and batch.span == @span
    and batch.is_refill == @is_refill
    and batch.was_purged == (@table_size == 0 or has_outgrown)
}
