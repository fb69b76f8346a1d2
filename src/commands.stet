// The requests that change something. If one fails, its caller discards what it had changed.
import ./calendar { Grain }
import ./protocol { Command }
import ./warehouse { Warehouse }

// Returns the reply.
pub fn run(edit warehouse: Warehouse, command: Command) -> Text {
  match command {
    :loaded(day) => {
      warehouse.load_through(day)
      "OK loaded through {Grain.daily.format(day)}"
    }
    :declare(declaration) => {
      warehouse.declare(declaration)
      "OK declared {declaration.name}"
    }
    :mark(selection) => {
      (t, span) = warehouse.catalog.select(selection)
      warehouse.set_marks(t, span, true)
      "OK marked {warehouse.catalog.format(t, span)}"
    }
    :unmark(selection) => {
      (t, span) = warehouse.catalog.select(selection)
      warehouse.set_marks(t, span, false)
      "OK unmarked {warehouse.catalog.format(t, span)}"
    }
  }
}
