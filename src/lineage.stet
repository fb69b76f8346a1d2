// Follows the declared inputs, to find the slices that a change reaches.
import ./calendar { flagged_spans, is_in_window, Position, SliceCount, Span, Timeline }
import ./catalog { Catalog }

// A flag for each slice of each table.
pub type Flags = List<List<Bool>>

pub fn fits<T>(catalog: Catalog, grid: [List<T>]) -> Bool {
  grid.size == catalog.tables.size
    and every at, table in catalog.tables { grid[at].size == table.timeline.size }
}

// Works out a value for each slice, from its item in `grid` and its flag.
pub fn combine<T, R>(grid: [List<T>], flags: Flags, f: pure fn(T, Bool) -> R) -> List<List<R>> {
  List.filled_by(grid.size, t => List.filled_by(grid[t].size, i => f(grid[t][i], flags[t][i])))
}

pub fn no_flags(catalog: Catalog) -> Flags {
  catalog.tables.map(table => List.filled(table.timeline.size, false))
}

pub fn without(flags: Flags, others: Flags) -> Flags {
  claim result.size == flags.size
  claim every t, row in flags {
    result[t].size == row.size
      and every i, is_flagged in row { result[t][i] == (is_flagged and not others[t][i]) }
  }

  combine(flags, others, (is_flagged, is_other) => is_flagged and not is_other)
}

// Whether slice `i` of table `t` is declared to read slice `j` of table `u`.
pub spec fn reads(catalog: Catalog, t: Int, i: Int, u: Int, j: Int) -> Bool {
  if not (0 <= u <= t < catalog.tables.size) { return false }
  (reader, read) = (catalog.tables[t], catalog.tables[u])
  if not (0 <= i < reader.timeline.size and 0 <= j < read.timeline.size) { return false }
  if u == t { return reader.settings.is_running and j == i - 1 }
  any input in reader.inputs {
    input.table == u and is_in_window(reader.timeline, i, input.window, read.timeline, j)
  }
}

// Whether slice `i` of table `t` reads a flagged slice. The flags needn't cover every slice.
pub spec fn reads_any(catalog: Catalog, t: Int, i: Int, flags: Flags) -> Bool {
  any u, row in flags {
    any j, is_flagged in row { is_flagged and reads(catalog, t, i, u, j) }
  }
}

// Whether a flagged slice reads slice `j` of table `u`.
pub spec fn is_read_by_any(catalog: Catalog, u: Int, j: Int, flags: Flags) -> Bool {
  any t, row in flags {
    any i, is_flagged in row { is_flagged and reads(catalog, t, i, u, j) }
  }
}

// Returns the slices that are affected when the `changed` ones change.
pub fn affected_by(catalog: Catalog, changed: Flags) -> Flags {
  require fits(catalog, changed)
  claim fits(catalog, result)

  // **Exactness.** A slice is affected just when one that it reads is changed or affected.
  claim every t, row in result {
    every i in 0..row.size {
      row[i] == any u in 0..=t {
        any j in 0..result[u].size {
          reads(catalog, t, i, u, j) and (changed[u][j] or result[u][j])
        }
      }
    }
  }

  var affected = Flags(), tainted = Flags()
  for t, table in catalog.tables {
    invariant affected.size == t and tainted.size == t
    invariant every u in 0..t {
      affected[u].size == changed[u].size and tainted[u].size == changed[u].size
    }

    invariant every u in 0..t {
      every j in 0..changed[u].size { tainted[u][j] == (changed[u][j] or affected[u][j]) }
    }

    invariant every s in 0..t {
      every i in 0..affected[s].size {
        affected[s][i] == any u in 0..=s {
          any j in 0..changed[u].size { reads(catalog, s, i, u, j) and tainted[u][j] }
        }
      }
    }

    var row = reads_upstream(catalog, t, tainted)
    if table.settings.is_running { row = carry_forward(row, changed[t]) }
    tainted.push(List.filled_by(row.size, i => row[i] or changed[t][i]))
    affected.push(row)
  }

  affected
}

// Adds the slices that read the seeds, however indirectly, without leaving those `within`.
pub fn spread_to_readers(catalog: Catalog, seeds: Flags, within: Flags) -> Flags {
  require fits(catalog, seeds) and fits(catalog, within)
  claim fits(catalog, result)
  claim every t, row in result {
    every i, is_found in row {
      is_found == (seeds[t][i] or (within[t][i] and reads_any(catalog, t, i, result)))
    }
  }

  var found = copy seeds
  for t, table in catalog.tables {
    if not within[t].has(true) { continue }
    is_reader = reads_upstream(catalog, t, found)
    found[t] = spread_along(seeds[t], within[t], is_reader, table.settings.is_running)
  }

  found
}

// Adds the slices that the seeds read, however indirectly, without leaving those `within`.
pub fn spread_to_inputs(catalog: Catalog, seeds: Flags, within: Flags) -> Flags {
  require fits(catalog, seeds) and fits(catalog, within)
  claim fits(catalog, result)
  claim every u, row in result {
    every j, is_found in row {
      is_found == (seeds[u][j] or (within[u][j] and is_read_by_any(catalog, u, j, result)))
    }
  }

  var found = copy seeds
  for u, table in reverse catalog.tables {
    if not within[u].has(true) { continue }
    is_input = read_by_flagged(catalog, u, found)
    found[u] = spread_back(seeds[u], within[u], is_input, table.settings.is_running)
  }

  found
}

// In a running total, a slice is also reached from the one before it.
fn spread_along(seeds: [Bool], within: [Bool], direct: [Bool], is_running: Bool) -> List<Bool> {
  require within.size == seeds.size and direct.size == seeds.size
  claim result.size == seeds.size
  claim every i in 0..seeds.size {
    is_reached = direct[i] or (is_running and i > 0 and result[i - 1])
    result[i] == (seeds[i] or (within[i] and is_reached))
  }

  var found = copy seeds
  for i in 0..seeds.size {
    is_reached = direct[i] or (is_running and i > 0 and found[i - 1])
    if within[i] and is_reached { found[i] = true }
  }

  found
}

// Going the other way, it's reached from the one after it.
fn spread_back(seeds: [Bool], within: [Bool], direct: [Bool], is_running: Bool) -> List<Bool> {
  require within.size == seeds.size and direct.size == seeds.size
  claim result.size == seeds.size
  claim every i in 0..seeds.size {
    is_reached = direct[i] or (is_running and i + 1 < seeds.size and result[i + 1])
    result[i] == (seeds[i] or (within[i] and is_reached))
  }

  var found = copy seeds
  for i in reverse 0..seeds.size {
    is_reached = direct[i] or (is_running and i + 1 < seeds.size and found[i + 1])
    if within[i] and is_reached { found[i] = true }
  }

  found
}

// Fits the flags to a catalog that has grown. Its new slices aren't flagged.
pub fn padded(catalog: Catalog, flags: Flags) -> Flags {
  List.filled_by(catalog.tables.size, t => {
    row = flags.get(t) else []
    List.filled_by(catalog.tables[t].timeline.size, i => i < row.size and row[i])
  })
}

// For each slice of table `t`, whether it reads a flagged slice itself.
pub fn reads_flagged(catalog: Catalog, t: Size, flags: Flags) -> List<Bool> {
  require fits(catalog, flags) and t < flags.size
  claim result.size == flags[t].size
  claim every i in 0..result.size {
    result[i] == any u in 0..=t {
      any j in 0..flags[u].size { reads(catalog, t, i, u, j) and flags[u][j] }
    }
  }

  upstream = reads_upstream(catalog, t, flags)
  is_running = catalog.tables[t].settings.is_running
  List.filled_by(upstream.size, i => upstream[i] or (is_running and i > 0 and flags[t][i - 1]))
}

// In a running total, a slice is also affected by the one before it.
fn carry_forward(direct: [Bool], changed: [Bool]) -> List<Bool> {
  require direct.size == changed.size
  claim result.size == direct.size
  claim every i in 0..direct.size {
    result[i] == (direct[i] or (i > 0 and (changed[i - 1] or result[i - 1])))
  }

  var affected = List<Bool>()
  for i in 0..direct.size {
    affected.push(direct[i] or (i > 0 and (changed[i - 1] or affected[i - 1])))
  }

  affected
}

// For each slice of table `t`, whether it reads a flagged slice of another table.
fn reads_upstream(catalog: Catalog, t: Size, flags: Flags) -> List<Bool> {
  require t < catalog.tables.size and t <= flags.size
  require every u in 0..t { flags[u].size == catalog.tables[u].timeline.size }
  claim result.size == catalog.tables[t].timeline.size
  claim every i in 0..result.size {
    result[i] == any u in 0..t {
      any j in 0..flags[u].size { reads(catalog, t, i, u, j) and flags[u][j] }
    }
  }

  table = catalog.tables[t]
  var found = List.filled(table.timeline.size, false)
  for at, input in table.inputs {
    invariant every i in 0..found.size {
      found[i] == any done in table.inputs[..at] {
        window_has(
          table.timeline,
          i,
          done.window,
          catalog.tables[done.table].timeline,
          flags[done.table],
        )
      }
    }

    input_timeline = catalog.tables[input.table].timeline
    flag_windows(edit found, table.timeline, input.window, input_timeline, flags[input.table])
  }

  found
}

spec fn window_has(
  reader: Timeline,
  i: Position,
  window: SliceCount,
  input: Timeline,
  flags: [Bool],
) -> Bool {
  any j in 0..input.size {
    j < flags.size and flags[j] and is_in_window(reader, i, window, input, j)
  }
}

// Flags each slice whose window has a flagged slice. The time doesn't depend on the window's
// length.
fn flag_windows(
  edit found: List<Bool>,
  reader: Timeline,
  window: SliceCount,
  input: Timeline,
  flags: [Bool],
) {
  require found.size == reader.size and flags.size == input.size
  claim found.size == reader.size
  claim every i in 0..reader.size {
    found[i] == ((old found)[i] or window_has(reader, i, window, input, flags))
  }

  if not flags.has(true) { return }
  flag_spans(edit found, flagged_spans(flags).map(span => input.readers_in(span, window, reader)))
}

// For each slice of table `u`, whether a flagged slice reads it.
pub fn read_by_flagged(catalog: Catalog, u: Size, flags: Flags) -> List<Bool> {
  require fits(catalog, flags) and u < flags.size
  claim result.size == flags[u].size
  claim every j in 0..result.size {
    result[j] == any t in u..flags.size {
      any i in 0..flags[t].size { reads(catalog, t, i, u, j) and flags[t][i] }
    }
  }

  table = catalog.tables[u]
  size = table.timeline.size
  var found =
    List.filled_by(size, j => table.settings.is_running and j + 1 < size and flags[u][j + 1])
  for t in u + 1..flags.size {
    invariant every j in 0..size {
      found[j] == any s in u..t {
        any i in 0..flags[s].size { reads(catalog, s, i, u, j) and flags[s][i] }
      }
    }

    // The longest window takes in any others that the same reader has on this table.
    reader = catalog.tables[t]
    input =
      reader.inputs.filter(input => input.table == u).max_by(input => input.window) else continue
    flag_inputs(edit found, table.timeline, input.window, reader.timeline, flags[t])
  }

  found
}

// Flags each slice that's in the window of a flagged slice.
fn flag_inputs(
  edit found: List<Bool>,
  input: Timeline,
  window: SliceCount,
  reader: Timeline,
  flags: [Bool],
) {
  require found.size == input.size and flags.size == reader.size
  claim found.size == input.size
  claim every j in 0..input.size {
    found[j]
      == ((old found)[j]
        or any i in 0..reader.size { flags[i] and is_in_window(reader, i, window, input, j) })
  }

  if not flags.has(true) { return }
  flag_spans(edit found, flagged_spans(flags).map(span => reader.window_on(span, window, input)))
}

// If the spans are in order, the time doesn't depend on how much they overlap.
fn flag_spans(edit found: List<Bool>, spans: [Span]) {
  require every span in spans { span.end <= found.size }
  claim found.size == old found.size
  claim every i in 0..found.size {
    found[i] == ((old found)[i] or any span in spans { span.has(i) })
  }

  var previous = Span { start: 0, end: 0 }
  for span in spans {
    start = if previous.has(span.start) { previous.end } else { span.start }
    for i in start..span.end { found[i] = true }
    previous = span
  }
}
