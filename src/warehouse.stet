// The state of every slice, and the rules for how it changes.
import ./calendar { Day, Span }
import ./catalog { Catalog, Declaration }
import ./lineage { affected_by, fits, Flags, reads }
import ./rejection { Rejection }

// How far the confirmed rebuild has got with a slice.
pub table Status | is_sound: Bool {
  untouched      | true
  stale          | false
  redone         | true  // It has been rebuilt or, in a source, corrected.
}

pub data Slice {
  status: Status = :untouched,
  is_marked: Bool = false,  // A source's slice was wrong, and the plan for it isn't confirmed yet.
}

pub type Slices = List<List<Slice>>  // by table, and then by position

// What an analyst is told about a slice.
pub table Standing | is_trusted: Bool {
  trusted          | true
  redone           | true
  wrong            | false
  stale            | false
}

pub type Warehouse { pub readonly catalog: Catalog = Catalog {}, pub readonly slices: Slices = [] }
  claim fits(@catalog, @slices)
  claim every method {
    if is_consistent(old self) { is_consistent(self) }
  }

// **Consistency.** A slice that's sound reads only sound slices.
pub spec fn is_consistent(warehouse: Warehouse) -> Bool {
  every t, row in warehouse.slices {
    every i, slice in row {
      if slice.status.is_sound { has_sound_inputs(warehouse, t, i) }
    }
  }
}

pub spec fn has_sound_inputs(warehouse: Warehouse, t: Int, i: Int) -> Bool {
  every u, row in warehouse.slices {
    every j, input in row {
      if reads(warehouse.catalog, t, i, u, j) { input.status.is_sound }
    }
  }
}

pub fn Warehouse.new(take catalog: Catalog, take slices: Slices) -> Warehouse {
  require fits(catalog, slices)

  Warehouse { catalog, slices }
}

pub fn Warehouse.has_span(self, t: Size, span: Span) -> Bool {
  t < @slices.size and span.end <= @slices[t].size
}

pub fn Warehouse.has_any(self, test: pure fn(Slice) -> Bool) -> Bool {
  @slices.any(row => row.any(test))
}

pub fn Warehouse.flags(self, test: pure fn(Slice) -> Bool) -> Flags { flags_of(@slices, test) }

fn flags_of(slices: Slices, test: pure fn(Slice) -> Bool) -> Flags {
  slices.map(row => row.map(test))
}

// ## The catalog

// Returns whether the plan grew.
pub fn Warehouse.declare(edit self, declaration: Declaration) -> Bool {
  var catalog = copy @catalog
  catalog.declare(declaration)
  @grow_to(catalog)
}

// Returns whether the plan grew.
pub fn Warehouse.load_through(edit self, day: Day) -> Bool {
  var catalog = copy @catalog
  catalog.load_through(day)
  @grow_to(catalog)
}

// We don't know when a new slice was built. So it's stale if it reads any slice that this rebuild
// has touched, even a finished one.
fn Warehouse.grow_to(edit self, take catalog: Catalog) -> Bool {
  claim is_consistent(self)

  grown = List.filled_by(catalog.tables.size, t => {
    List.filled_by(catalog.tables[t].timeline.size, i => @slices.get(t)?.get(i) else Slice {})
  })

  reached = affected_by(catalog, flags_of(grown, slice => slice.status is not :untouched))
  extended = combine(grown, reached, (slice, is_reached) => {
    if is_reached and slice.status is :untouched { spoil(slice) } else { slice }
  })

  // A finished slice can read a new one, as the summary of a month that's still going on does.
  undermined = affected_by(catalog, flags_of(extended, slice => not slice.status.is_sound))
  @slices =
    combine(extended, undermined, (slice, is_hit) => if is_hit { spoil(slice) } else { slice })
  @catalog = catalog
  @slices != grown
}

fn combine<T>(slices: Slices, flags: Flags, f: pure fn(Slice, Bool) -> T) -> List<List<T>> {
  List.filled_by(
    slices.size,
    t => List.filled_by(slices[t].size, i => f(slices[t][i], flags[t][i])),
  )
}

// ## Corrections

pub fn Warehouse.set_marks(edit self, t: Size, span: Span, is_marked: Bool) {
  require @has_span(t, span)
  claim succeeds == @catalog.tables[t].inputs.is_empty()
  claim if succeeds {
    every u, row in @slices {
      every i, slice in row {
        was = (old @slices)[u][i]
        slice
          == if u == t and span.start <= i < span.end { Slice { ..was, is_marked } } else { was }
      }
    }
  }

  table = @catalog.tables[t]
  if not table.inputs.is_empty() {
    fail Rejection(:derived, "{table.name} is built from other tables, so mark its sources")
  }

  @slices[t] = updated(@slices[t], span, slice => Slice { ..slice, is_marked })
}

fn updated(row: [Slice], span: Span, update: pure fn(Slice) -> Slice) -> List<Slice> {
  List.filled_by(row.size, i => if span.start <= i < span.end { update(row[i]) } else { row[i] })
}

// The slices that the marks affect.
pub fn Warehouse.spoiled(self) -> Flags { affected_by(@catalog, @flags(slice => slice.is_marked)) }

// The slices that are still to be rebuilt, if the marks are confirmed.
pub fn Warehouse.planned(self) -> Flags {
  claim fits(@catalog, result)
  claim every t, row in @slices {
    every i, slice in row {
      result[t][i] == (@spoiled()[t][i] or not slice.status.is_sound)
    }
  }

  combine(@slices, @spoiled(), (slice, is_spoiled) => is_spoiled or not slice.status.is_sound)
}

// Adds what the marks spoil to the rebuild, and takes the marked slices to have been corrected.
pub fn Warehouse.accept_marks(edit self) {
  claim @catalog == old @catalog

  // What's left to rebuild is exactly the plan, even where that has finished slices.
  claim every t, row in @slices {
    every i, slice in row {
      not slice.is_marked and slice.status.is_sound != (old self).planned()[t][i]
    }
  }

  @slices = combine(@slices, @spoiled(), (slice, is_spoiled) => {
    var accepted = Slice { ..slice, is_marked: false }
    if slice.is_marked and slice.status is :untouched { accepted.status = :redone }
    if is_spoiled { spoil(accepted) } else { accepted }
  })
}

// What happens to a slice when something that it's built from changes.
fn spoil(slice: Slice) -> Slice { Slice { ..slice, status: :stale } }

// ## Trust

pub fn Warehouse.standings(self) -> List<List<Standing>> {
  claim fits(@catalog, result)

  // A slice is trusted unless it's marked or in the plan.
  claim every t, row in @slices {
    every i, slice in row {
      result[t][i].is_trusted != (slice.is_marked or @planned()[t][i])
    }
  }

  // **Trust.** A trusted slice reads only trusted slices.
  claim if is_consistent(self) {
    every t, row in result {
      every i, standing in row {
        every u in 0..=t {
          every j in 0..result[u].size {
            if standing.is_trusted and reads(@catalog, t, i, u, j) { result[u][j].is_trusted }
          }
        }
      }
    }
  }

  combine(@slices, @spoiled(), standing_of)
}

fn standing_of(slice: Slice, is_spoiled: Bool) -> Standing {
  if slice.is_marked { return :wrong }
  if is_spoiled { return :stale }
  match slice.status {
    :untouched => :trusted
    :stale => :stale
    :redone => :redone
  }
}
