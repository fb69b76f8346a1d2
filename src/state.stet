// The saved data.
import server/saved_state
import server/store
import ./catalog { max_tables, Table }
import ./rejection { Rejection }

// Tables are numbered from 0, in the order that they were declared.
pub type State { tables: store.Table<Int, Table> = store.Table(max_rows: max_tables) }

pub State is store.Tables

pub State is saved_state.Stored {
  fn rules(_before: State, _after: State, edit _tx: saved_state.Tx) {}
}

pub const database = saved_state.Database<State>.new()

pub fn State.catalog(self) -> List<Table> { @tables.all().values() }

pub fn State.declare(edit self, take table: Table) {
  if @catalog().any(other => other.name == table.name) {
    fail Rejection(:exists, "there's already a table named {table.name}")
  }

  if @tables.size() >= max_tables { fail Rejection(:limit, "there can be {max_tables} tables") }
  @tables.insert(@tables.size(), table)
}
