// The course of a backfill, from its marks and its plan to its last batch.
import ./calendar { Day, Span }
import ./catalog { Catalog, Declaration }
import ./rejection { Rejection }
import ./warehouse { Warehouse }

pub type Phase = closed | running

// What's saved besides the warehouse.
pub data Progress {
  phase: Phase = :closed,
  revision: Int = 0,  // This goes up whenever a plan that has been shown may be out of date.
  has_unconfirmed_slices: Bool = false,  // Some slices are stale that no confirmation covers.
}

pub type Backfill { pub readonly warehouse: Warehouse, pub readonly progress: Progress }

pub fn Backfill.new(take warehouse: Warehouse, take progress: Progress) -> Backfill {
  Backfill { warehouse, progress }
}

// ## The catalog

pub fn Backfill.catalog(self) -> read Catalog { @warehouse.catalog }

pub fn Backfill.declare(edit self, declaration: Declaration) {
  @note_growth(@warehouse.declare(declaration))
}

pub fn Backfill.load_through(edit self, day: Day) { @note_growth(@warehouse.load_through(day)) }

fn Backfill.note_growth(edit self, has_plan_grown: Bool) {
  if has_plan_grown { @progress.has_unconfirmed_slices = true }
  @progress.revision += 1
}

// ## Planning

pub fn Backfill.is_planning(self) -> Bool {
  @progress.has_unconfirmed_slices or @warehouse.has_any(slice => slice.is_marked)
}

pub fn Backfill.set_marks(edit self, t: Size, span: Span, is_marked: Bool) {
  require @warehouse.has_span(t, span)

  @warehouse.set_marks(t, span, is_marked)
  @progress.revision += 1
}

pub fn Backfill.confirm(edit self, revision: Int) {
  // **Confirmation.** Only the latest plan can be confirmed, and it always can be.
  claim succeeds == (old @is_planning() and revision == old @progress.revision)

  if not @is_planning() {
    fail Rejection(:mode, "there's no plan waiting to be confirmed")
  }

  if revision != @progress.revision {
    fail Rejection(:changed, "that isn't the latest plan, so look at PLAN again")
  }

  @warehouse.accept_marks()
  @progress.has_unconfirmed_slices = false
  if @progress.phase is :closed { @progress.phase = :running }
}
