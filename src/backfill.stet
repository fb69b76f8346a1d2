// The course of a backfill, from its marks and its plan to its last batch.
import ./calendar { Day, SliceCount, Span }
import ./catalog { Catalog, Declaration, Name, Part }
import ./rejection { Rejection }
import ./slice { Outcome, Slice }
import ./warehouse {
  adds_no_refill, adds_no_work, are_refills_sound, can_offer, is_consistent, is_cut, is_deletion,
  is_drop, is_hold, is_purge, is_ready, is_resize, is_update, Warehouse, Work,
}

part backfill/rules  // the Backfill type, and what every operation has to keep
part proofs/backfill

const max_open_batches = 1_000
const max_unforced_days = 14  // A day that's further ahead than this may well be a typo.

pub table Phase | is_open: Bool {
  closed        | false
  running       | true
  paused        | true
  remembered    | false  // It was closed with slices still stale, so its corrections are kept.
}

// Where the backfill stands, as an analyst is told it.
pub type Mode = idle | planning | rebuilding | paused | finished

// Slices that have been handed out, and whose outcome hasn't been reported yet.
pub data Batch {
  number: Int,
  table: Name,
  span: Span,

  // Its table has been purged since it was handed out, if that now has more slices than this.
  // So 0 means that it has, or that an earlier build didn't save its size.
  table_size: Size = 0,
  is_refill: Bool = false,
}

// What's saved besides the warehouse.
pub data Progress {
  phase: Phase = :closed,
  revision: Int = 0,  // This goes up whenever a plan that has been shown may be out of date.
  has_unconfirmed_slices: Bool = false,  // Some slices are stale that no confirmation covers.
  batches: List<Batch> = [],
  last_batch_number: Int = 0,
}

pub fn Backfill.new(take warehouse: Warehouse, take progress: Progress) -> Backfill {
  Backfill { warehouse, progress }
}

pub fn Backfill.mode(self) -> Mode {
  if @is_planning() { return :planning }
  match @progress.phase {
    :closed => :idle
    :remembered => :finished
    :paused => :paused
    :running if @warehouse.is_sound() and @progress.batches.is_empty() => :finished
    :running => :rebuilding
  }
}

// ## The catalog

pub fn Backfill.catalog(self) -> read Catalog { @warehouse.catalog }

pub fn Backfill.declare(edit self, declaration: Declaration) {
  claim if succeeds {
    is_resize(old @warehouse, @warehouse, (old @warehouse).reached())
  }

  claim if succeeds { is_purge(old @warehouse, @warehouse) }
  claim if (old self).is_valid() { (old @warehouse).slices.is_prefix_of(@warehouse.slices) }

  @note_growth(@warehouse.declare(declaration))
}

// Once there's a table, an earlier day is refused here, and needs `go_back`.
pub fn Backfill.load_through(edit self, day: Day, is_forced: Bool) {
  claim if succeeds and not is_forced and old @warehouse.catalog.loaded is some(loaded) {
    @warehouse.slices.is_empty() or loaded <= day <= loaded + 14
  }

  claim if succeeds and @progress.phase.is_open {
    is_resize(old @warehouse, @warehouse, (old @warehouse).touched())
  }

  claim if succeeds and not @progress.phase.is_open { is_resize(old @warehouse, @warehouse, []) }
  claim if succeeds { is_purge(old @warehouse, @warehouse) }
  claim keeps_batches(old self, self)
  claim if (old self).is_valid() { notes_purges(old self, self) }

  if @catalog().loaded is some(loaded) and not @catalog().tables.is_empty() {
    if day < loaded { fail Rejection(:dates, "going back needs force") }
    if day - loaded > max_unforced_days and not is_forced {
      fail Rejection(:dates, "going more than {max_unforced_days} days ahead needs force")
    }
  }

  // A day that's loaded during a rebuild may have been built before its inputs were finished.
  suspects = if @progress.phase.is_open { @warehouse.touched() } else { [] }
  before = copy @catalog()
  @note_growth(@warehouse.load_through(day, suspects))
  @note_table_sizes(before)
  prove if (old self).is_valid() { @batches_match_slices() } by {
    growth_spares_batches(old self, self)
  }
}

// Says that the days after this one don't exist, as when a later one was mistyped.
pub fn Backfill.go_back(edit self, day: Day) {
  require @catalog().is_loaded_past(day)
  claim if succeeds { is_cut(old @warehouse, @warehouse, day) }

  // It needs no confirmation, and only spares one if nothing is left to rebuild.
  claim @progress.phase == old @progress.phase
  claim if succeeds {
    @progress.has_unconfirmed_slices
      == (old @progress.has_unconfirmed_slices and not @warehouse.is_sound())
  }

  claim keeps_batches(old self, self)
  claim if (old self).is_valid() { notes_purges(old self, self) }

  before = copy @catalog()
  @warehouse.go_back(day)
  prove every batch in @progress.batches {
    every t, table in @warehouse.catalog.tables {
      if (old self).is_valid() and table.name == batch.table {
        batch.span.end <= table.timeline.size
      }
    }
  } by {
    cut_spares_batch(old self, @warehouse, day, batch, t)
  }

  @note_table_sizes(before)
  @note_removal()
}

// The batches are as they were, apart from their tables' sizes.
spec fn keeps_batches(before: Backfill, after: Backfill) -> Bool {
  after.progress.batches.size == before.progress.batches.size
    and every at, batch in after.progress.batches {
      batch == Batch { ..before.progress.batches[at], table_size: batch.table_size }
    }
}

// A batch's table counts as purged just if it did before, or has now gained a slice with a `keep`
// and no hold.
spec fn notes_purges(before: Backfill, after: Backfill) -> Bool {
  every at, batch in after.progress.batches {
    every t, table in after.warehouse.catalog.tables {
      old_size = before.warehouse.slices[t].size
      has_grown = table.timeline.size > old_size
      if table.name == batch.table {
        (table.timeline.size > batch.table_size)
          == (old_size > before.progress.batches[at].table_size
            or (has_grown and table.settings.keep is not none and not table.is_held))
      }
    }
  }
}

// Going back doesn't undo a purge, and a table that's held or has no `keep` grows without one.
fn Backfill.note_table_sizes(edit self, before: Catalog) {
  @progress.batches = @progress.batches.map(batch => {
    t = @part_of(batch).table
    table = @catalog().tables[t]
    (old_size, size) = (before.tables[t].timeline.size, table.timeline.size)
    was_purged = old_size > batch.table_size or (size > old_size and table.has_purge())
    Batch { ..batch, table_size: if was_purged { 0 } else { size } }
  })
}

pub fn Backfill.set_held(edit self, name: Name, is_held: Bool) {
  claim succeeds == any table in (old @warehouse).catalog.tables { table.name == name }
  claim @progress == old @progress
  claim if succeeds {
    any t, table in (old @warehouse).catalog.tables {
      table.name == name and is_hold(old @warehouse, @warehouse, t, is_held)
    }
  }

  @warehouse.set_held(@catalog().find(name), is_held)
}

pub fn Backfill.drop(edit self, name: Name) {
  // **Dropping.** Only the named table goes, and every other one reads what it read before.
  claim if succeeds {
    any t, table in (old @warehouse).catalog.tables {
      table.name == name
        and not (old @warehouse).catalog.has_reader(t)
        and not (old @warehouse).is_corrected_source(t)
        and is_drop(old @warehouse, @warehouse, t)
    }
  }

  t = @catalog().find(name)
  if @progress.batches.any(batch => batch.table == name) {
    fail Rejection(:used, "a batch of {name} is out")
  }

  @warehouse.drop(t)

  // Each batch's table is still there, though it may have moved.
  prove every at, table in (old @warehouse).catalog.tables {
    if at != t {
      moved = @warehouse.catalog.tables[if at < t { at } else { at - 1 }]
      moved.name == table.name and moved.timeline == table.timeline
    }
  }

  @note_removal()
}

fn Backfill.note_removal(edit self) {
  if @warehouse.is_sound() { @progress.has_unconfirmed_slices = false }
  @progress.revision += 1
}

fn Backfill.note_growth(edit self, has_plan_grown: Bool) {
  if has_plan_grown { @progress.has_unconfirmed_slices = true }
  @progress.revision += 1
}

// ## Planning

pub fn Backfill.is_planning(self) -> Bool {
  claim result
    == (@progress.has_unconfirmed_slices or any t, row in @warehouse.slices {
      any i, slice in row {
        slice.is_marked or (@warehouse.refills()[t][i] and not slice.is_covered)
      }
    })

  @progress.has_unconfirmed_slices
    or @warehouse.has_any(slice => slice.is_marked)
    or @warehouse.has_uncovered_refill()
}

pub fn Backfill.set_marks(edit self, part: Part, is_marked: Bool) {
  require @warehouse.has(part)
  claim succeeds
    == (@warehouse.catalog.tables[part.table].inputs.is_empty()
      and (is_marked or not (old @warehouse).is_past_unmarking(part)))
  claim if succeeds {
    is_update(old @warehouse, @warehouse, part, slice => Slice { ..slice, is_marked })
  }

  @warehouse.set_marks(part, is_marked)
  @progress.revision += 1
}

pub fn Backfill.restore(edit self, part: Part) {
  require @warehouse.has(part)
  claim fails == (old @warehouse).is_refilling(part)
  claim if succeeds {
    is_update(old @warehouse, @warehouse, part, slice => slice.restored())
  }

  @warehouse.restore(part)
  @progress.revision += 1
}

pub fn Backfill.expire(edit self, part: Part) {
  require @warehouse.has(part)
  claim fails == (old @warehouse).is_holding(part)
  claim if succeeds { is_deletion(old @warehouse, @warehouse, part) }
  claim if succeeds {
    @progress == Progress { ..old @progress, revision: old @progress.revision + 1 }
  }

  // It isn't a correction, so it leaves just the same slices to rebuild.
  claim @warehouse.planned() == (old @warehouse).planned()

  // No job that may have run before the deletion can make those slices count as back.
  claim if succeeds {
    every i in part.span.start..part.span.end {
      not @warehouse.slices[part.table][i].can_come_back()
    }
  }

  @warehouse.expire(part)
  @progress.revision += 1
}

pub fn Backfill.confirm(edit self, revision: Int) {
  // **Confirmation.** Only the latest plan can be confirmed, and it always can be.
  claim succeeds == (old @is_planning() and revision == old @progress.revision)
  claim @warehouse.catalog == old @warehouse.catalog and @progress.batches == old @progress.batches
  claim @progress.revision == old @progress.revision

  // The rebuild can then go on, unless it's paused.
  claim if succeeds {
    not @is_planning() and (@progress.phase is :running or old @progress.phase is :paused)
  }

  // **Correction.** What's left to rebuild is exactly the plan. Whatever the marks affect is stale
  // again, or outdated if it's out, and the rest is left alone.
  claim if succeeds {
    every t, row in (old @warehouse).slices {
      every i, was in row {
        slice = @warehouse.slices[t][i]
        not slice.is_marked
          and slice.is_expired == was.is_expired
          and slice.status.is_sound != (old @warehouse).planned()[t][i]
          and if (old @warehouse).spoiled()[t][i] {
            slice.status == was.status.spoiled()
          } else {
            if was.is_marked {
              slice.status is not :untouched
            } else {
              slice == Slice { ..was, is_covered: slice.is_covered }
            }
          }
      }
    }
  }

  // It covers just what its plan has to rebuild or to refill.
  claim if succeeds {
    every t, row in (old @warehouse).refills() {
      every i, is_refill in row {
        @warehouse.slices[t][i].is_covered == (is_refill or (old @warehouse).planned()[t][i])
      }
    }
  }

  if not @is_planning() {
    fail Rejection(:mode, "there's no plan waiting to be confirmed")
  }

  if revision != @progress.revision {
    fail Rejection(:changed, "that isn't the latest plan, so look at PLAN again")
  }

  @warehouse.accept_marks()
  @warehouse.cover_plan()
  @progress.has_unconfirmed_slices = false
  if not @progress.phase.is_open { @progress.phase = :running }
}

// ## The rebuild

fn Backfill.check_has_rebuild(self) {
  if not @progress.phase.is_open { fail Rejection(:mode, "there's no rebuild") }
}

// A pause only stops new batches. Those that are out can still be reported.
pub fn Backfill.set_paused(edit self, is_paused: Bool) {
  claim succeeds == (old @progress.phase is :running | :paused)
  claim if succeeds {
    @progress.phase == if is_paused { :paused } else { :running }
  }

  @check_has_rebuild()
  @progress.phase = if is_paused { :paused } else { :running }
}

// Any slices that are still stale become a plan that's waiting to be confirmed.
pub fn Backfill.close(edit self) {
  claim succeeds == (old @progress.phase is not :closed and (old @progress.batches).is_empty())
  claim if succeeds {
    @progress.phase == (if @warehouse.is_sound() { :closed } else { :remembered })
      and @progress.has_unconfirmed_slices == any row in @warehouse.slices {
        any slice in row { not slice.status.is_sound }
      }
  }

  // Nothing is forgotten while there's something left to rebuild.
  claim if not (old @warehouse).is_sound() { @warehouse == old @warehouse }

  if @progress.phase is not :remembered { @check_has_rebuild() }
  if not @progress.batches.is_empty() { fail Rejection(:mode, "some batches are still out") }

  is_finished = @warehouse.is_sound()
  if is_finished { @warehouse.close_rebuild() }
  @progress.phase = if is_finished { :closed } else { :remembered }
  @progress.has_unconfirmed_slices = not is_finished
  @progress.revision += 1
}

// ## Batches

// Returns none if no slice is ready.
pub fn Backfill.next_batch(edit self, only_table: Size?, limit: SliceCount) -> Batch? {
  // **Consent.** Nothing is offered from a plan that hasn't been confirmed, or during a pause.
  claim if succeeds { not old @is_planning() and old @progress.phase is :running }

  // Otherwise it's only refused for the quota, and it finds a batch if any slice is ready.
  claim if not old @is_planning() and old @progress.phase is :running {
    succeeds == (old @progress.batches.size < max_open_batches)
  }

  claim if succeeds and result is none {
    identical(self, old self) and every t, row in @warehouse.slices {
      every i, slice in row {
        if (only_table else t) == t
            and (slice.status is :stale or (old @warehouse).refills()[t][i]) {
          not can_offer(@warehouse, t, i)
        }
      }
    }
  }

  // The batch is what was asked for. It joins those that are out, so it shares no slice with them.
  claim if succeeds and result is some(batch) {
    1 <= batch.span.size() <= limit
      and batch.number > old @progress.last_batch_number
      and @progress.batches == old @progress.batches + [batch]
  }

  // The batch names slices that were ready, and it's made when there are no marks to spoil them.
  // **Need.** A refill is one of the plan's, and the last confirmed plan covers it. Each of its
  // table's inputs has something to compute it from.
  claim if succeeds and result is some(batch) {
    any t, table in (old self).warehouse.catalog.tables {
      table.name == batch.table
        and (only_table else t) == t
        and batch.span.end <= table.timeline.size
        and batch.table_size == table.timeline.size
        and every i in batch.span.start..batch.span.end {
          can_offer(old @warehouse, t, i)
            and if batch.is_refill {
              (old @warehouse).refills()[t][i]
                and (old @warehouse).slices[t][i].is_covered
                and (old @warehouse).catalog.have_inputs_begun(t, i)
            } else {
              is_ready(old @warehouse, t, i)
            }
        }
    }
  }

  claim if succeeds {
    every row in (old self).warehouse.slices {
      every slice in row { not slice.is_marked }
    }
  }

  // Offering a refill leaves every slice's standing as it was.
  claim if succeeds and result is some(batch) and batch.is_refill {
    @warehouse.standings() == (old @warehouse).standings()
  }

  if @is_planning() { fail Rejection(:mode, "the plan has to be confirmed first") }
  @check_has_rebuild()
  if @progress.phase is :paused { fail Rejection(:mode, "the rebuild is paused") }
  if @progress.batches.size >= max_open_batches {
    fail Rejection(:limit, "{max_open_batches} batches are out, so report some first")
  }

  Work { part, is_refill } = try @warehouse.find_ready(only_table, limit)

  // Two spans that overlap both have the later of their starts.
  prove if @is_valid() {
    every other in @progress.batches {
      start = max(other.span.start, part.span.start)
      if start < part.span.end {
        can_offer(@warehouse, part.table, start)
          and not @warehouse.slices[part.table][start].status.is_out()
          and not other.has(@warehouse.catalog.tables[part.table].name, start)
      }
    }
  }

  if is_refill { @warehouse.offer_refill(part) } else { @warehouse.offer(part) }
  @progress.last_batch_number += 1
  table = @catalog().tables[part.table]
  batch = Batch {
    number: @progress.last_batch_number,
    table: table.name,
    span: part.span,
    table_size: table.timeline.size,
    is_refill,
  }

  @progress.batches.push(batch)
  batch
}

// Returns the batch's slices, and its kind.
pub fn Backfill.report(edit self, number: Int, outcome: Outcome) -> Work {
  // Any batch that's out can be reported, once, and the others stay out.
  claim succeeds == any batch in old @progress.batches { batch.number == number }
  claim if (old self).is_valid() {
    every batch: Batch {
      @progress.batches.has(batch)
        == ((old @progress.batches).has(batch) and batch.number != number)
    }
  }

  // **Reporting.** Only that batch's slices change. They become sound if it's done, unless a
  // correction has outdated them, and otherwise they're stale. An expired one only comes back if
  // its table hasn't been purged since the batch was handed out. A refill changes no status.
  claim if succeeds {
    table = @warehouse.catalog.tables[result.part.table]
    any batch in old @progress.batches {
      was_purged = table.timeline.size > batch.table_size
      batch.number == number
        and batch.table == table.name
        and batch.span == result.part.span
        and batch.is_refill == result.is_refill
        and is_update(old @warehouse, @warehouse, result.part, slice => if batch.is_refill {
          slice.refill_reported(outcome, was_purged)
        } else {
          slice.reported(outcome, was_purged)
        })
    }
  }

  // Only DONE brings data back, and never data that EXPIRE has named since the batch was handed
  // out.
  claim every t, row in (old @warehouse).slices {
    every i, was in row {
      if was.is_expired and not @warehouse.slices[t][i].is_expired {
        outcome is :done and was.can_come_back()
      }
    }
  }

  // **Standing.** Reporting a refill leaves every slice's standing as it was.
  claim if succeeds and result.is_refill { @warehouse.standings() == (old @warehouse).standings() }

  at = @progress.batches.find_where(batch => batch.number == number)
    else fail Rejection(:missing, "batch {number} isn't out")
  batch = @progress.batches.remove(at)
  part = @part_of(batch)
  was_purged = @catalog().tables[part.table].timeline.size > batch.table_size
  if batch.is_refill {
    @warehouse.report_refill(part, outcome, was_purged)
  } else {
    @warehouse.report(part, outcome, was_purged)
  }

  Work { part, is_refill: batch.is_refill }
}

// Mends what an earlier build saved. Returns whether there was anything to mend.
pub fn Backfill.upgrade(edit self) -> Bool {
  // Data that has no other fault is then valid.
  claim if (old @warehouse).catalog.is_valid()
      and is_consistent(old @warehouse)
      and are_refills_sound(old @warehouse)
      and (old self).batches_are_apart()
      and (old self).batches_match_slices()
      and (old self).is_at_rest_if_closed() {
    @is_valid()
  }

  before = @warehouse
  @warehouse.upgrade()
  @warehouse != before
}

pub fn Backfill.part_of(self, batch: Batch) -> Part {
  table = @catalog().find(batch.table) catch _ { panic("a batch's table is in the catalog") }
  Part { table, span: batch.span }
}
