// The course of a backfill. This file has its stages, from the first mark to CLOSE, and ends with
// the Backfill type and the claims that cover all of its operations.
import ./calendar { Day, SliceCount, Span }
import ./catalog { Catalog, Declaration, Name, Part }
import ./rejection { Rejection }
import ./slice { Outcome, Slice }
import ./warehouse {
  adds_no_refill, adds_no_work, are_refills_sound, can_offer, is_consistent, is_cut, is_deletion,
  is_drop, is_growth, is_hold, is_purge, is_ready, is_update, Warehouse, Work,
}

part backfill/terms    // the terms that the claims on Backfill use
part backfill/tables   // LOADED, SOURCE, TABLE and DROP
part backfill/expiry   // HOLD, RELEASE, RESTORE and EXPIRE
part backfill/batches  // NEXT, DONE and FAILED
part backfill/upgrade  // what an earlier build saved
part proofs/backfill

pub table Phase | is_open: Bool {
  closed        | false
  running       | true
  paused        | true
  remembered    | false  // It was closed with slices still stale, so its corrections are kept.
}

// Where the backfill stands, as an analyst is told it.
pub type Mode = idle | planning | rebuilding | paused | finished

// Slices that have been handed out, and whose outcome hasn't been reported yet.
pub data Batch {
  number: Int,
  table: Name,
  span: Span,
  is_refill: Bool,
  was_purged: Bool,  // Its table has been purged since it was handed out.
}

// All that's known besides the warehouse.
pub data Progress {
  phase: Phase = :closed,
  revision: Int = 0,  // This goes up whenever a plan that has been shown may be out of date.
  has_unconfirmed_slices: Bool = false,  // Some slices are stale that no confirmation covers.
  batches: List<Batch> = [],
  last_batch_number: Int = 0,
}

pub fn Backfill.new(take warehouse: Warehouse, take progress: Progress) -> Backfill {
  Backfill { warehouse, progress }
}

pub fn Backfill.catalog(self) -> read Catalog { @warehouse.catalog }

pub fn Backfill.mode(self) -> Mode {
  if @is_planning() { return :planning }
  match @progress.phase {
    :closed => :idle
    :remembered => :finished
    :paused => :paused
    :running if @warehouse.is_sound() and @progress.batches.is_empty() => :finished
    :running => :rebuilding
  }
}

// ## Planning

pub fn Backfill.is_planning(self) -> Bool {
  claim result
    == (@progress.has_unconfirmed_slices or any t, row in @warehouse.slices {
      any i, slice in row {
        slice.is_marked or (@warehouse.refills()[t][i] and not slice.is_covered)
      }
    })

  @progress.has_unconfirmed_slices
    or @warehouse.has_any(slice => slice.is_marked)
    or @warehouse.has_uncovered_refill()
}

pub fn Backfill.set_marks(edit self, part: Part, is_marked: Bool) {
  require @warehouse.has(part)
  claim succeeds
    == (@warehouse.catalog.tables[part.table].inputs.is_empty()
      and (is_marked or not (old @warehouse).is_past_unmarking(part)))
  claim if succeeds {
    is_update(old @warehouse, @warehouse, part, slice => Slice { ..slice, is_marked })
  }

  @warehouse.set_marks(part, is_marked)
  @progress.revision += 1
}

pub fn Backfill.confirm(edit self, revision: Int) {
  // **Confirmation.** Only the latest plan can be confirmed, and it always can be.
  claim succeeds == (old @is_planning() and revision == old @progress.revision)
  claim @warehouse.catalog == old @warehouse.catalog and @progress.batches == old @progress.batches
  claim @progress.revision == old @progress.revision

  // The rebuild can then go on, unless it's paused.
  claim if succeeds {
    not @is_planning() and (@progress.phase is :running or old @progress.phase is :paused)
  }

  // **Correction.** What's left to rebuild is exactly the plan. Whatever the marks affect is stale
  // again, or outdated if it's out, and the rest is left alone.
  claim if succeeds {
    every t, row in (old @warehouse).slices {
      every i, was in row {
        slice = @warehouse.slices[t][i]
        not slice.is_marked
          and slice.is_expired == was.is_expired
          and slice.status.is_sound != (old @warehouse).planned()[t][i]
          and if (old @warehouse).spoiled_by_marks()[t][i] {
            slice.status == was.status.once_spoiled()
          } else {
            if was.is_marked {
              slice.status is not :untouched
            } else {
              slice == Slice { ..was, is_covered: slice.is_covered }
            }
          }
      }
    }
  }

  // It covers just what its plan has to rebuild or to refill.
  claim if succeeds {
    every t, row in (old @warehouse).refills() {
      every i, is_refill in row {
        @warehouse.slices[t][i].is_covered == (is_refill or (old @warehouse).planned()[t][i])
      }
    }
  }

  if not @is_planning() {
    fail Rejection(:mode, "there's no plan waiting to be confirmed")
  }

  if revision != @progress.revision {
    fail Rejection(:changed, "that isn't the latest plan, so look at PLAN again")
  }

  @warehouse.accept_marks()
  @warehouse.cover_plan()
  @progress.has_unconfirmed_slices = false
  if not @progress.phase.is_open { @progress.phase = :running }
}

// ## The rebuild

fn Backfill.check_has_rebuild(self) {
  if not @progress.phase.is_open { fail Rejection(:mode, "there's no rebuild") }
}

// A pause only stops new batches. Those that are out can still be reported.
pub fn Backfill.set_paused(edit self, is_paused: Bool) {
  claim succeeds == (old @progress.phase is :running | :paused)
  claim if succeeds {
    @progress.phase == if is_paused { :paused } else { :running }
  }

  @check_has_rebuild()
  @progress.phase = if is_paused { :paused } else { :running }
}

// Any slices that are still stale become a plan that's waiting to be confirmed.
pub fn Backfill.close(edit self) {
  claim succeeds == (old @progress.phase is not :closed and (old @progress.batches).is_empty())
  claim if succeeds {
    @progress.phase == (if @warehouse.is_sound() { :closed } else { :remembered })
      and @progress.has_unconfirmed_slices == any row in @warehouse.slices {
        any slice in row { not slice.status.is_sound }
      }
  }

  // Nothing is forgotten while there's something left to rebuild.
  claim if not (old @warehouse).is_sound() { @warehouse == old @warehouse }

  if @progress.phase is not :remembered { @check_has_rebuild() }
  if not @progress.batches.is_empty() { fail Rejection(:mode, "some batches are still out") }

  is_finished = @warehouse.is_sound()
  if is_finished { @warehouse.close_rebuild() }
  @progress.phase = if is_finished { :closed } else { :remembered }
  @progress.has_unconfirmed_slices = not is_finished
  @progress.revision += 1
}

// ## What every operation has to keep

pub type Backfill { pub readonly warehouse: Warehouse, pub readonly progress: Progress }
  claim every pub method {
    if (old self).is_valid() { @is_valid() }
  }
  claim every pub method {
    if fails { identical(self, old self) }
  }
  // Only a report makes a slice sound, and nothing revives a slice that has been outdated.
  claim every pub method except [report, go_back] {
    if (old self).is_valid() { forgets_no_work(old @warehouse, @warehouse) }
  }
  // Nor does anything revive a refill that has been outdated.
  claim every pub method except [report] {
    if (old self).is_valid() {
      keeps_true(old @warehouse, @warehouse, slice => slice.refill is :outdated)
    }
  }
  // Nothing lets a rebuild bring back a slice that EXPIRE has named since it was handed out.
  claim every pub method except [report] {
    if (old self).is_valid() {
      keeps_true(old @warehouse, @warehouse, slice => slice.status is :emptied | :outdated)
    }
  }
  // **Backups.** A slice that's out only gets its data back from its own batch. Otherwise its rows
  // may not be the job's, so it's outdated.
  claim every pub method except [report] {
    if (old self).is_valid() {
      keeps_true(old @warehouse, @warehouse, slice => {
        slice.status is :outdated or (slice.status.is_out() and slice.is_expired)
      })
    }
  }
  // **Days.** A table only loses a slice by going back.
  claim every pub method except [go_back] {
    if (old self).is_valid() { removes_no_slice(old @warehouse, @warehouse) }
  }
  // **Whole periods.** No batch can make a slice sound or bring it back once it has gained a day.
  claim every pub method {
    if (old self).is_valid() { adds_no_day_to_work(old @warehouse, @warehouse) }
  }
  // **Expiry.** Data that's gone only comes back if it's restored or rebuilt.
  claim every pub method except [restore, report] {
    if (old self).is_valid() {
      keeps_true(old @warehouse, @warehouse, slice => slice.is_expired)
    }
  }
  // **Holds.** Nothing in a held table expires, and it stays held until it's released or dropped.
  claim every pub method {
    if (old self).is_valid() { spares_held_tables(old @warehouse, @warehouse) }
  }
  claim every pub method except [set_held] {
    if (old self).is_valid() { keeps_holds(old @warehouse.catalog, @warehouse.catalog) }
  }
  // A correction isn't forgotten: a mark stays until it's taken back or confirmed.
  claim every pub method except [set_marks, confirm] {
    if (old self).is_valid() { keeps_marks(old @warehouse, @warehouse) }
  }
  // **Memory.** Only CLOSE forgets that a slice has been corrected, spoiled or rebuilt.
  claim every pub method except [close] {
    if (old self).is_valid() {
      keeps_true(old @warehouse, @warehouse, slice => slice.status is not :untouched)
    }
  }
  // **Plan numbers.** The number goes up whenever the plan may have grown, and never comes back.
  claim every pub method except [confirm] {
    @progress.revision > old @progress.revision
      or (@progress.revision == old @progress.revision and adds_no_work(old @warehouse, @warehouse))
  }
  claim every pub method except [confirm] {
    if (old self).is_valid() and @progress.revision == old @progress.revision {
      adds_no_refill(old @warehouse, @warehouse)
    }
  }
  // Only a confirmation adds to the work that counts as confirmed.
  claim every pub method except [confirm] { confirms_nothing(old self, self) }
  // Only a confirmation covers a slice, or the report that a confirmed rebuild of it is done.
  claim every pub method except [confirm, report] { covers_nothing(old @warehouse, @warehouse) }
  // A batch's number is never used again, so a late report can't be taken for another batch's.
  claim every pub method {
    @progress.last_batch_number >= old @progress.last_batch_number
  }
  // Apart from a new day's purge, a batch stays as it was handed out until it's reported.
  claim every pub method except [next_batch, report, load_through] {
    @progress.batches == old @progress.batches
  }
  // A pause lasts until RESUME or CLOSE.
  claim every pub method except [set_paused, close] {
    if old @progress.phase is :paused { @progress.phase is :paused }
  }
