// Lets a test write what this build never would.
import ./warehouse { Slices }

pub data SavedData { catalog: Catalog, slices: Slices, progress: SavedProgress }

pub fn read_saved_data(state: State) -> SavedData {
  warehouse = state.load().warehouse
  SavedData { catalog: warehouse.catalog, slices: warehouse.slices, progress: state.progress }
}

pub fn write_saved_data(edit state: State, saved: SavedData) {
  state.save(Backfill(Warehouse(saved.catalog, saved.slices), Progress {}))
  state.progress = saved.progress
}
