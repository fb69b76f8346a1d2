// The saved data. A command loads it as a plain value, changes that, and saves what differs.
import server/rules
import server/saved_state
import server/store
import ./backfill { Backfill, Progress }
import ./calendar { Day }
import ./catalog { Catalog, max_tables, Table }
import ./saved_progress { SavedProgress }
import ./slice { Slice }
import ./warehouse { Warehouse }

part proofs/state

data Row { table: Table, slices: List<Slice> }

pub type State {
  tables: store.Table<Int, Row> = store.Table(max_rows: max_tables),  // by place in the catalog
  loaded: Day? = none,
  progress: SavedProgress = SavedProgress {},
}

pub State is store.Tables

pub State is saved_state.Stored {
  // **Validity.** Every change keeps the state valid. This is proved, and isn't tested as it runs.
  fn rules(before: State, after: State, edit _tx: saved_state.Tx) {
    proved require if before.is_valid() { after.is_valid() }
  }
}

// Whether this backfill is what's saved, with no rows left over.
pub spec fn State.holds(self, backfill: Backfill) -> Bool {
  warehouse = backfill.warehouse
  @loaded == warehouse.catalog.loaded
    and @progress.holds(backfill.progress, warehouse.catalog)
    and @has_no_gaps()
    and @tables.size() == warehouse.slices.size
    and @has_rows_of(warehouse, warehouse.slices.size)
}

// Whether the warehouse's first `count` tables are saved.
spec fn State.has_rows_of(self, warehouse: Warehouse, count: Int) -> Bool {
  every t, table in warehouse.catalog.tables {
    if t < count {
      @tables.row(t) is some(row) and row.table == table and row.slices == warehouse.slices[t]
    }
  }
}

spec fn State.has_no_gaps(self) -> Bool {
  every t: Int { (@tables.row(t) is not none) == (0 <= t < @tables.size()) }
}

pub spec fn State.is_valid(self) -> Bool {
  any backfill: Backfill { @holds(backfill) and backfill.is_valid() }
}

pub const database = saved_state.Database<State>.new()

// At the quotas, one command can rewrite ten million slices, of nine bytes each.
pub const options = saved_state.Options { max_change_bytes: 128 << 20 }

// Makes what an earlier build saved valid, before any request is served.
pub fn upgrade() {
  var trial = database.state().load()
  if not trial.upgrade() { return }
  database.change(rules.no_caller(), (state, _) => {
    var backfill = state.load()
    _ = backfill.upgrade()
    state.save(backfill)
  })
}

pub fn State.new() -> State { State {} }

pub fn State.load(self) -> Backfill {
  // What's loaded is what was saved.
  claim every saved: Backfill {
    if @holds(saved) { result == saved }
  }

  claim if @is_valid() { @holds(result) and result.is_valid() }

  var tables = List<Table>(), slices = List<List<Slice>>()
  for t in 0..@tables.size() {
    invariant tables.size == t and slices.size == t
    invariant every u in 0..t {
      @tables.row(u) is some(done) and done.table == tables[u] and done.slices == slices[u]
    }

    row = @tables.get(t) else panic("the saved tables are numbered from 0")
    tables.push(row.table)
    slices.push(row.slices)
  }

  warehouse = Warehouse(Catalog { tables, loaded: @loaded }, slices)
  progress = @progress.load(warehouse.catalog)
  Backfill(warehouse, progress)
}

pub fn State.save(edit self, backfill: Backfill) {
  claim if (old self).has_no_gaps() { @holds(backfill) }

  warehouse = backfill.warehouse
  for t, table in warehouse.catalog.tables {
    invariant if (old self).has_no_gaps() {
      @has_no_gaps() and @tables.size() == max(t, (old @tables).size())
    }

    row = Row { table, slices: warehouse.slices[t] }
    if @tables.get(t) != row { @tables.put(t, row) }
  }

  rows = @tables.size()
  for t in warehouse.slices.size..rows {
    invariant @has_rows_of(warehouse, warehouse.slices.size)

    // A gap opens here, and is gone once the last row has been removed.
    invariant if (old self).has_no_gaps() {
      @tables.size() == warehouse.slices.size + rows - t and every u: Int {
        (@tables.row(u) is not none) == (0 <= u < warehouse.slices.size or t <= u < rows)
      }
    }

    @tables.remove(t)
  }

  @loaded = warehouse.catalog.loaded
  @progress = SavedProgress(backfill.progress)
}
