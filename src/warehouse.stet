// The state of every slice, and the rules for how it changes.
import ./calendar { Day, Span }
import ./catalog { Catalog, Declaration }
import ./lineage { affected_by, fits, Flags, reads }
import ./rejection { Rejection }

pub data Slice {
  is_marked: Bool = false,  // A source's slice was wrong, and the plan for it isn't confirmed yet.
}

// What an analyst is told about a slice.
pub table Standing | is_trusted: Bool {
  trusted          | true
  wrong            | false
  stale            | false
}

pub type Warehouse {
  pub readonly catalog: Catalog = Catalog {},
  pub readonly slices: List<List<Slice>> = [],  // by table, and then by position
}
  claim fits(@catalog, @slices)

pub fn Warehouse.new(take catalog: Catalog, take slices: List<List<Slice>>) -> Warehouse {
  require fits(catalog, slices)

  Warehouse { catalog, slices }
}

pub fn Warehouse.has_span(self, t: Size, span: Span) -> Bool {
  t < @slices.size and span.end <= @slices[t].size
}

// ## The catalog

pub fn Warehouse.declare(edit self, declaration: Declaration) {
  var catalog = copy @catalog
  catalog.declare(declaration)
  @change_catalog(catalog)
}

pub fn Warehouse.load_through(edit self, day: Day) {
  var catalog = copy @catalog
  catalog.load_through(day)
  @change_catalog(catalog)
}

fn Warehouse.change_catalog(edit self, take catalog: Catalog) {
  @slices = List.filled_by(catalog.tables.size, t => {
    List.filled_by(catalog.tables[t].timeline.size, i => @slices.get(t)?.get(i) else Slice {})
  })

  @catalog = catalog
}

// ## Corrections

pub fn Warehouse.set_marks(edit self, t: Size, span: Span, is_marked: Bool) {
  require @has_span(t, span)
  claim succeeds == @catalog.tables[t].inputs.is_empty()
  claim if succeeds {
    every u, row in @slices {
      every i, slice in row {
        was = (old @slices)[u][i]
        slice
          == if u == t and span.start <= i < span.end { Slice { ..was, is_marked } } else { was }
      }
    }
  }

  table = @catalog.tables[t]
  if not table.inputs.is_empty() {
    fail Rejection(:derived, "{table.name} is built from other tables, so mark its sources")
  }

  @slices[t] = updated(@slices[t], span, slice => Slice { ..slice, is_marked })
}

fn updated(row: [Slice], span: Span, update: pure fn(Slice) -> Slice) -> List<Slice> {
  List.filled_by(row.size, i => if span.start <= i < span.end { update(row[i]) } else { row[i] })
}

pub fn Warehouse.flags(self, test: pure fn(Slice) -> Bool) -> Flags {
  @slices.map(row => row.map(test))
}

// The slices that the marks affect.
pub fn Warehouse.spoiled(self) -> Flags { affected_by(@catalog, @flags(slice => slice.is_marked)) }

// ## Trust

pub fn Warehouse.standings(self) -> List<List<Standing>> {
  claim fits(@catalog, result)

  // **Trust.** A trusted slice reads only trusted slices.
  claim every t, row in result {
    every i, standing in row {
      every u in 0..=t {
        every j in 0..result[u].size {
          if standing.is_trusted and reads(@catalog, t, i, u, j) { result[u][j].is_trusted }
        }
      }
    }
  }

  spoiled = @spoiled()
  List.filled_by(@slices.size, t => {
    List.filled_by(@slices[t].size, i => standing_of(@slices[t][i], spoiled[t][i]))
  })
}

fn standing_of(slice: Slice, is_spoiled: Bool) -> Standing {
  if slice.is_marked { :wrong } else if is_spoiled { :stale } else { :trusted }
}
