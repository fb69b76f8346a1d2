// The requests that change something. If one fails, its caller discards what it had changed.
import ./calendar { Grain }
import ./catalog { Catalog }
import ./protocol { Command }

// Returns the reply.
pub fn run(edit catalog: Catalog, command: Command) -> Text {
  match command {
    :loaded(day) => {
      catalog.load_through(day)
      "OK loaded through {Grain.daily.format(day)}"
    }
    :declare(declaration) => {
      catalog.declare(declaration)
      "OK declared {declaration.name}"
    }
  }
}
