// The course of a backfill, from its marks and its plan to its last batch.
import ./calendar { Day, SliceCount, Span }
import ./catalog { Catalog, Declaration, Name, Part }
import ./rejection { Rejection }
import ./warehouse { is_drop, is_ready, is_resize, Outcome, Warehouse }

const max_open_batches = 1_000

pub type Phase = closed | running | paused

// Where the backfill stands, as an analyst is told it.
pub type Mode = idle | planning | rebuilding | paused | finished

// Slices that have been handed out, and whose outcome hasn't been reported yet.
pub data Batch { number: Int, table: Name, span: Span }

// What's saved besides the warehouse.
pub data Progress {
  phase: Phase = :closed,
  revision: Int = 0,  // This goes up whenever a plan that has been shown may be out of date.
  has_unconfirmed_slices: Bool = false,  // Some slices are stale that no confirmation covers.
  batches: List<Batch> = [],
  last_batch_number: Int = 0,
}

pub type Backfill { pub readonly warehouse: Warehouse, pub readonly progress: Progress }

pub fn Backfill.new(take warehouse: Warehouse, take progress: Progress) -> Backfill {
  Backfill { warehouse, progress }
}

pub fn Backfill.mode(self) -> Mode {
  if @is_planning() { return :planning }
  match @progress.phase {
    :closed => :idle
    :paused => :paused
    :running => if @warehouse.is_sound() { :finished } else { :rebuilding }
  }
}

// ## The catalog

pub fn Backfill.catalog(self) -> read Catalog { @warehouse.catalog }

pub fn Backfill.declare(edit self, declaration: Declaration) {
  claim if succeeds { is_resize(old @warehouse, @warehouse) }

  @note_growth(@warehouse.declare(declaration))
}

// Going back is for undoing a mistyped day. During a backfill, it would forget stale slices.
pub fn Backfill.load_through(edit self, day: Day) {
  claim if succeeds { is_resize(old @warehouse, @warehouse) }

  if @catalog().loaded is some(loaded) and day < loaded and @mode() is not :idle {
    fail Rejection(:mode, "the last loaded day can't go back during a backfill")
  }

  @note_growth(@warehouse.load_through(day))
}

pub fn Backfill.drop(edit self, name: Name) {
  // **Dropping.** Only the named table goes, and every other one reads what it read before.
  claim if succeeds {
    any t, table in (old @warehouse).catalog.tables {
      table.name == name
        and not (old @warehouse).catalog.has_reader(t)
        and is_drop(old @warehouse, @warehouse, t)
    }
  }

  t = @catalog().find(name)
  if @progress.batches.any(batch => batch.table == name) {
    fail Rejection(:used, "a batch of {name} is out")
  }

  @warehouse.drop(t)
  if @warehouse.is_sound() { @progress.has_unconfirmed_slices = false }
  @progress.revision += 1
}

fn Backfill.note_growth(edit self, has_plan_grown: Bool) {
  if has_plan_grown { @progress.has_unconfirmed_slices = true }
  @progress.revision += 1
}

// ## Planning

pub fn Backfill.is_planning(self) -> Bool {
  @progress.has_unconfirmed_slices or @warehouse.has_any(slice => slice.is_marked)
}

pub fn Backfill.set_marks(edit self, part: Part, is_marked: Bool) {
  require @warehouse.has(part)

  @warehouse.set_marks(part, is_marked)
  @progress.revision += 1
}

pub fn Backfill.restore(edit self, part: Part) {
  require @warehouse.has(part)

  @warehouse.restore(part)
  @progress.revision += 1
}

pub fn Backfill.confirm(edit self, revision: Int) {
  // **Confirmation.** Only the latest plan can be confirmed, and it always can be.
  claim succeeds == (old @is_planning() and revision == old @progress.revision)

  if not @is_planning() {
    fail Rejection(:mode, "there's no plan waiting to be confirmed")
  }

  if revision != @progress.revision {
    fail Rejection(:changed, "that isn't the latest plan, so look at PLAN again")
  }

  @warehouse.accept_marks()
  @progress.has_unconfirmed_slices = false
  if @progress.phase is :closed { @progress.phase = :running }
}

// ## The rebuild

fn Backfill.check_has_rebuild(self) {
  if @progress.phase is :closed { fail Rejection(:mode, "there's no rebuild") }
}

// A pause only stops new batches. Those that are out can still be reported.
pub fn Backfill.set_paused(edit self, is_paused: Bool) {
  @check_has_rebuild()
  @progress.phase = if is_paused { :paused } else { :running }
}

// Any slices that are still stale become a plan that's waiting to be confirmed.
pub fn Backfill.close(edit self) {
  @check_has_rebuild()
  if not @progress.batches.is_empty() { fail Rejection(:mode, "some batches are still out") }

  @warehouse.close_rebuild()
  @progress.phase = :closed
  @progress.has_unconfirmed_slices = not @warehouse.is_sound()
  @progress.revision += 1
}

// ## Batches

// Returns none if no slice is ready.
pub fn Backfill.next_batch(edit self, only_table: Size?, limit: SliceCount) -> Batch? {
  // **Consent.** Nothing is offered from a plan that hasn't been confirmed, or during a pause.
  claim if succeeds { not old @is_planning() and old @progress.phase is :running }

  // The batch names slices that were ready, and it's made when there are no marks to spoil them.
  claim if succeeds and result is some(batch) {
    any t, table in (old self).warehouse.catalog.tables {
      table.name == batch.table
        and batch.span.end <= table.timeline.size
        and every i in batch.span.start..batch.span.end { is_ready((old self).warehouse, t, i) }
    }
  }

  claim if succeeds {
    every row in (old self).warehouse.slices {
      every slice in row { not slice.is_marked }
    }
  }

  if @is_planning() { fail Rejection(:mode, "the plan has to be confirmed first") }
  @check_has_rebuild()
  if @progress.phase is :paused { fail Rejection(:mode, "the rebuild is paused") }
  if @progress.batches.size >= max_open_batches {
    fail Rejection(:limit, "{max_open_batches} batches are out, so report some first")
  }

  part = try @warehouse.find_ready(only_table, limit)
  @warehouse.offer(part)
  @progress.last_batch_number += 1
  table = @catalog().tables[part.table].name
  batch = Batch { number: @progress.last_batch_number, table, span: part.span }
  @progress.batches.push(batch)
  batch
}

// Returns the batch's slices.
pub fn Backfill.report(edit self, number: Int, outcome: Outcome) -> Part {
  at = @progress.batches.find_where(batch => batch.number == number)
    else fail Rejection(:missing, "batch {number} isn't out")
  batch = @progress.batches.remove(at)
  part = @part_of(batch)
  @warehouse.report(part, outcome)
  part
}

pub fn Backfill.part_of(self, batch: Batch) -> Part {
  table = @catalog().find(batch.table) catch _ { panic("a batch's table is in the catalog") }
  Part { table, span: batch.span }
}
