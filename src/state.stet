// The saved data. A command loads it as a plain value, changes that, and saves what differs.
import server/saved_state
import server/store
import ./backfill { Backfill, Progress }
import ./calendar { Day }
import ./catalog { Catalog, max_tables, Table }
import ./warehouse { Slice, Warehouse }

data Row { table: Table, slices: List<Slice> }

pub type State {
  tables: store.Table<Int, Row> = store.Table(max_rows: max_tables),  // by place in the catalog
  loaded: Day? = none,
  progress: Progress = Progress {},
}

pub State is store.Tables

pub State is saved_state.Stored {
  fn rules(_before: State, _after: State, edit _tx: saved_state.Tx) {}
}

pub const database = saved_state.Database<State>.new()

pub fn State.new() -> State { State {} }

pub fn State.load(self) -> Backfill {
  var tables = List<Table>(), slices = List<List<Slice>>()
  for entry in @tables.all() {
    row = entry.value()
    tables.push(row.table)
    slices.push(row.slices)
  }

  Backfill(Warehouse(Catalog { tables, loaded: @loaded }, slices), @progress)
}

pub fn State.save(edit self, backfill: Backfill) {
  warehouse = backfill.warehouse
  for t, table in warehouse.catalog.tables {
    row = Row { table, slices: warehouse.slices[t] }
    if @tables.get(t) != row { @tables.put(t, row) }
  }

  for t in warehouse.slices.size..@tables.size() { @tables.remove(t) }

  @loaded = warehouse.catalog.loaded
  @progress = backfill.progress
}
