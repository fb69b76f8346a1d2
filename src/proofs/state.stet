// Why the server starts with a valid state.
part of state

// A new store starts from the fields' defaults.
pub proof fn new_state_is_valid() {
  claim State {}.is_valid()

  prove State {}.holds(Backfill(Warehouse(Catalog {}, []), Progress {}))
}
