// The requests that change something. If one fails, its caller discards what it had changed.
import ./backfill { Backfill, keeps_marks, keeps_true, removes_no_slice }
import ./calendar { Grain }
import ./protocol { Command }
import ./reports
import ./warehouse { is_deletion, is_retraction }

// Returns the reply.
pub fn run(edit backfill: Backfill, command: Command) -> Text {
  // No other command reports a batch, and DONE and FAILED report just what they were told.
  claim before Backfill.report(_, reported, how) { command == :report(reported, how) }
  claim if succeeds and command is :report(_, _) { Backfill.report returned _ }

  // Only CONFIRM confirms a plan, with the analyst's number, and only RESUME and CLOSE end a pause.
  claim before Backfill.confirm(_, confirmed) { command == :confirm(confirmed) }
  claim if old backfill.progress.phase is :paused and command is not :resume | :close {
    backfill.progress.phase is :paused
  }

  claim if succeeds and command is :pause { backfill.progress.phase is :paused }

  // Only HOLD begins a hold, and only RELEASE takes one off.
  claim before Backfill.set_held(_, table, is_held) {
    command == if is_held { :hold(table) } else { :release(table) }
  }

  // Only a LOADED with force takes slices from a table.
  claim if (old backfill).is_valid() and command is not :loaded(_, true) {
    removes_no_slice(old backfill.warehouse, backfill.warehouse)
  }

  // Only UNMARK and CONFIRM take a mark away.
  claim if (old backfill).is_valid() and command is not :unmark(_) | :confirm(_) {
    keeps_marks(old backfill.warehouse, backfill.warehouse)
  }

  // If UNMARK says OK, it has taken a mark back, or there was no correction to take back.
  claim if succeeds and command is :unmark(selection) {
    (old backfill).warehouse.catalog.select(selection) returns named
      and is_retraction(old backfill.warehouse, backfill.warehouse, named)
  }

  // EXPIRE makes just the slices that it names expire.
  claim if succeeds and command is :expire(selection) {
    (old backfill).warehouse.catalog.select(selection) returns named
      and is_deletion(old backfill.warehouse, backfill.warehouse, named)
  }

  // Only RESTORE and DONE bring an expired slice back.
  claim if (old backfill).is_valid() and command is not :restore(_) | :report(_, :done) {
    keeps_true(old backfill.warehouse, backfill.warehouse, slice => slice.is_expired)
  }

  // A command can't get around the claims on Backfill's methods by making another.
  claim Backfill.new never called

  match command {
    :loaded(day, is_forced) => {
      if is_forced and backfill.catalog().is_loaded_past(day) {
        backfill.go_back(day)
      } else {
        backfill.load_through(day, is_forced)
      }

      "OK loaded through {Grain.daily.format(day)}"
    }
    :declare(declaration) => {
      backfill.declare(declaration)
      "OK declared {declaration.name}"
    }
    :drop(name) => {
      backfill.drop(name)
      "OK dropped {name}"
    }
    :mark(selection) => {
      part = backfill.catalog().select(selection)
      backfill.set_marks(part, true)
      "OK marked {backfill.catalog().format(part)}"
    }
    :unmark(selection) => {
      part = backfill.catalog().select(selection)
      backfill.set_marks(part, false)
      "OK unmarked {backfill.catalog().format(part)}"
    }
    :restore(selection) => {
      part = backfill.catalog().select(selection)
      backfill.restore(part)
      "OK restored {backfill.catalog().format(part)}"
    }
    :expire(selection) => {
      part = backfill.catalog().select(selection)
      backfill.expire(part)
      "OK expired {backfill.catalog().format(part)}"
    }
    :hold(name) => {
      backfill.set_held(name, true)
      "OK held {name}"
    }
    :release(name) => {
      backfill.set_held(name, false)
      "OK released {name}"
    }
    :confirm(revision) => {
      backfill.confirm(revision)
      "OK confirmed plan {revision}"
    }
    :next(limit, name) => {
      only_table = name.map(table => backfill.catalog().find(table))
      batch = backfill.next_batch(only_table, limit)
        else return "OK nothing is ready; {reports.advice(backfill, backfill.mode())}"
      "OK {reports.describe_batch(backfill, batch)}"
    }
    :report(number, outcome) => {
      work = backfill.report(number, outcome)
      "OK batch {number} {outcome.name}: {reports.describe_result(backfill.warehouse, work)}"
    }
    :pause => {
      backfill.set_paused(true)
      "OK paused"
    }
    :resume => {
      backfill.set_paused(false)
      "OK resumed"
    }
    :close => {
      backfill.close()
      if backfill.warehouse.is_sound() { "OK closed" } else { "OK closed, with slices still stale" }
    }
  }
}
