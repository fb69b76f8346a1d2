// The requests that change something. If one fails, its caller discards what it had changed.
import ./backfill { Backfill }
import ./calendar { Grain }
import ./protocol { Command }

// Returns the reply.
pub fn run(edit backfill: Backfill, command: Command) -> Text {
  match command {
    :loaded(day) => {
      backfill.load_through(day)
      "OK loaded through {Grain.daily.format(day)}"
    }
    :declare(declaration) => {
      backfill.declare(declaration)
      "OK declared {declaration.name}"
    }
    :mark(selection) => {
      (t, span) = backfill.catalog().select(selection)
      backfill.set_marks(t, span, true)
      "OK marked {backfill.catalog().format(t, span)}"
    }
    :unmark(selection) => {
      (t, span) = backfill.catalog().select(selection)
      backfill.set_marks(t, span, false)
      "OK unmarked {backfill.catalog().format(t, span)}"
    }
    :confirm(revision) => {
      backfill.confirm(revision)
      "OK confirmed plan {revision}"
    }
  }
}
