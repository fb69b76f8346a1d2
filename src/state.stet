// The saved data. A command loads it as a plain value, changes that, and saves what differs.
import server/saved_state
import server/store
import ./calendar { Day }
import ./catalog { Catalog, max_tables, Table }

pub type State {
  tables: store.Table<Int, Table> = store.Table(max_rows: max_tables),  // by place in the catalog
  loaded: Day? = none,
}

pub State is store.Tables

pub State is saved_state.Stored {
  fn rules(_before: State, _after: State, edit _tx: saved_state.Tx) {}
}

pub const database = saved_state.Database<State>.new()

pub fn State.load(self) -> Catalog { Catalog { tables: @tables.all().values(), loaded: @loaded } }

pub fn State.save(edit self, catalog: Catalog) {
  for at, table in catalog.tables {
    if @tables.get(at) != table { @tables.put(at, table) }
  }

  @loaded = catalog.loaded
}
