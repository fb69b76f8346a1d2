// Which slices can be trusted.
part of warehouse

// What an analyst is told about a slice.
pub table Standing | is_trusted: Bool {
  trusted          | true
  redone           | true
  wrong            | false
  rebuilding       | false
  stale            | false
}

pub fn Warehouse.standings(self) -> List<List<Standing>> {
  claim fits(@catalog, result)

  // A slice is trusted unless it's marked or in the plan.
  claim every t, row in @slices {
    every i, slice in row {
      result[t][i].is_trusted != (slice.is_marked or @planned()[t][i])
    }
  }

  // **Trust.** A trusted slice reads only trusted slices.
  claim if is_consistent(self) {
    every t, row in result {
      every i, standing in row {
        every u in 0..=t {
          every j in 0..result[u].size {
            if standing.is_trusted and reads(@catalog, t, i, u, j) { result[u][j].is_trusted }
          }
        }
      }
    }
  }

  combine(@slices, @spoiled_by_marks(), standing_of)
}

pub fn Warehouse.standings_of(self, part: Part) -> List<Standing> {
  claim result.size == part.span.size()
  claim every at, standing in result {
    (t, i) = (part.table, part.span.start + at)
    standing.is_trusted != (@slices[t][i].is_marked or @planned()[t][i])
  }

  copy @standings()[part.table][part.span.start..part.span.end]
}

fn standing_of(slice: Slice, is_spoiled: Bool) -> Standing {
  if slice.is_marked { return :wrong }
  if is_spoiled { return :stale }
  match slice.status {
    :untouched => :trusted
    :stale | :outdated => :stale
    :offered | :emptied => :rebuilding
    :redone => :redone
  }
}
