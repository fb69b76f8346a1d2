// What has been declared about the tables: which slices each one has, and what they're built from.
import ./calendar { Dates, Day, Grain, max_days, SliceCount, Span, Timeline }
import ./rejection { Rejection }

pub const max_tables = 500
const max_inputs = 16

pub type Name = Text where is_name(it)

fn is_name(text: Str) -> Bool {
  1 <= text.size <= 128
    and text[0].is_letter()
    and text.bytes.all(c => c is 'a'..='z' | 'A'..='Z' | '0'..='9' | '_' | '.' | '-')
}

// The cost of rebuilding one slice, in a unit of the team's choosing.
pub type Cost = Int where 0 <= it <= 1_000_000_000

// A slice reads an input for the `window` periods that end with its own. They're the reader's
// periods, so a monthly summary of a daily table has a window of 1.
pub data Input { table: Size, window: SliceCount }
pub data NamedInput { name: Name, window: SliceCount }

pub data Settings {
  keep: SliceCount? = none,  // Only this many of the newest slices are kept.
  cost: Cost = 1,
  is_running: Bool = false,  // Each slice also reads the one before it, as a running total does.
}

// A table with no inputs is a source.
pub data Table {
  name: Name,
  timeline: Timeline,
  inputs: List<Input>,
  settings: Settings,
  is_held: Bool = false,  // Its purge is switched off.
}

pub fn Table.is_past_retention(self, position: Int) -> Bool {
  @settings.keep is some(keep) and position < @timeline.size - keep
}

// Whether gaining a slice purges it.
pub fn Table.has_purge(self) -> Bool { @settings.keep is not none and not @is_held }

// Some of a table's slices, as a request names them. With no dates, it means all of them.
pub data Selection { name: Name, dates: Dates? }

// Consecutive slices of the table at this place in the catalog.
pub data Part { table: Size, span: Span }

pub data Declaration {
  name: Name,
  grain: Grain,
  since: Day,
  inputs: List<NamedInput>,
  settings: Settings,
}

// A table only reads those that come before it, so there are no cycles.
pub data Catalog {
  tables: List<Table> = [],
  loaded: Day? = none,  // the last day that the warehouse has data for
}
  where every at, table in tables {
    every input in table.inputs { input.table < at }
  }

// No two tables have the same name, and each has its slices through the last loaded day.
pub spec fn Catalog.is_valid(self) -> Bool {
  every t, table in @tables {
    @loaded is some(day)
      and table.timeline.has_day(table.timeline.size - 1, day)
      and every u in 0..t { @tables[u].name != table.name }
  }
}

// Whether each of the earlier tables is still in its place, and differs only in where it ends.
pub spec fn Catalog.keeps_tables_of(self, earlier: Catalog) -> Bool {
  earlier.tables.size <= @tables.size and every t, table in earlier.tables {
    @tables[t]
      == Table { ..table, timeline: Timeline { ..table.timeline, size: @tables[t].timeline.size } }
  }
}

pub spec fn Catalog.differs_only_in_holds(self, other: Catalog) -> Bool {
  @loaded == other.loaded
    and @tables.size == other.tables.size
    and every t, table in @tables { table == Table { ..other.tables[t], is_held: table.is_held } }
}

// Whether each of a table's inputs has begun by the last day of its slice.
pub spec fn Catalog.have_inputs_begun(self, t: Int, i: Int) -> Bool {
  opaque
  every input in @tables[t].inputs {
    not @tables[t].timeline.ends_before(i, @tables[input.table].timeline)
  }
}

// The position by which all of a table's inputs have begun.
pub fn Catalog.start_of_inputs(self, t: Size) -> Int {
  require t < @tables.size
  claim every i in 0..@tables[t].timeline.size { (i >= result) == @have_inputs_begun(t, i) }

  table = @tables[t]
  table.inputs.map(input => table.timeline.start_of(@tables[input.table].timeline)).max() else 0
}

pub fn Catalog.find(self, name: Name) -> Size {
  @tables.find_where(table => table.name == name)
    else fail Rejection(:missing, "there's no table named {name}")
}

pub fn Catalog.select(self, selection: Selection) -> Part {
  // The part is the slices that the request named.
  claim if succeeds {
    table = @tables[result.table]
    table.name == selection.name and match selection.dates {
      some(dates) => table.timeline.is_span_of(result.span, dates)
      none => result.span.start == 0 and result.span.end == table.timeline.size
    }
  }

  t = @find(selection.name)
  timeline = @tables[t].timeline
  dates = selection.dates else return Part { table: t, span: timeline.whole() }
  span = timeline.span_of(dates)
    else fail Rejection(:dates, "{selection.name} only has {timeline.format(timeline.whole())}")
  Part { table: t, span }
}

// Writes some slices as a request would name them.
pub fn Catalog.format(self, part: Part) -> Text {
  table = @tables[part.table]
  "{table.name} {table.timeline.format(part.span)}"
}

pub fn Catalog.declare(edit self, declaration: Declaration) {
  claim if (old self).is_valid() { @is_valid() }
  claim @loaded == old @loaded
  claim if succeeds {
    @tables.size == old @tables.size + 1 and (old @tables).is_prefix_of(@tables)
  }

  // The new table is the one that was declared.
  claim if succeeds {
    added = @tables[@tables.size - 1]
    added.name == declaration.name
      and added.settings == declaration.settings
      and not added.is_held
      and added.timeline.grain == declaration.grain
      and added.timeline.has_day(0, declaration.since)
      and added.inputs.size == declaration.inputs.size
      and every k, input in added.inputs {
        @tables[input.table].name == declaration.inputs[k].name
          and input.window == declaration.inputs[k].window
      }
  }

  Declaration { name, grain, since, inputs, settings } = declaration
  if @tables.any(table => table.name == name) {
    fail Rejection(:exists, "there's already a table named {name}")
  }

  if @tables.size >= max_tables { fail Rejection(:limit, "there can be {max_tables} tables") }
  if inputs.size > max_inputs {
    fail Rejection(:limit, "a table can have {max_inputs} inputs")
  }

  loaded = @loaded else fail Rejection(:dates, "first give the warehouse's last day, with LOADED")
  table = Table {
    name,
    timeline: timeline_for(name, grain, since, loaded),
    inputs: inputs.map(input => Input { table: @find(input.name), window: input.window }),
    settings,
  }

  // allow(slow-guard): tables are seldom declared, and there are at most 500 to check.
  @tables.push(table)
}

// Where the table that's now at `at` was, before the one at `dropped` went.
pub spec fn place_before_drop(at: Int, dropped: Int) -> Int {
  if at < dropped { at } else { at + 1 }
}

pub spec fn Catalog.has_reader(self, t: Int) -> Bool {
  any table in @tables {
    any input in table.inputs { input.table == t }
  }
}

pub fn Catalog.drop(edit self, t: Size) {
  require t < @tables.size
  claim fails == (old self).has_reader(t)
  claim if succeeds {
    @loaded == old @loaded and @tables.size == old @tables.size - 1
  }

  // The other tables are as they were, and their inputs follow the tables that have moved.
  claim if succeeds {
    every at, table in @tables {
      was = (old @tables)[place_before_drop(at, t)]
      table.name == was.name
        and table.timeline == was.timeline
        and table.settings == was.settings
        and table.is_held == was.is_held
        and table.inputs.size == was.inputs.size
        and every k, input in table.inputs {
          input.window == was.inputs[k].window
            and place_before_drop(input.table, t) == was.inputs[k].table
        }
    }
  }

  if @tables.first_where(table => table.inputs.any(input => input.table == t)) is some(reader) {
    fail Rejection(:used, "{reader.name} reads {@tables[t].name}")
  }

  @tables = List.filled_by(@tables.size - 1, at => {
    table = @tables[if at < t { at } else { at + 1 }]
    Table { ..table, inputs: table.inputs.map(input => renumber(input, t)) }
  })
}

fn renumber(input: Input, dropped: Size) -> Input {
  if input.table > dropped { Input { ..input, table: input.table - 1 } } else { input }
}

pub spec fn Catalog.has_loaded(self, day: Int) -> Bool { @loaded is some(loaded) and day <= loaded }

// Whether a slice has a day that the earlier catalog hadn't loaded. A month can, without being new.
pub spec fn Catalog.has_gained_day(self, earlier: Catalog, t: Int, i: Int) -> Bool {
  timeline = @tables[t].timeline
  earlier.loaded is some(last)
    and @has_loaded(last + 1)
    and last + 1 < timeline.grain.first_day(timeline.first + i + 1)
}

// The position from which a table's slices have gained a day.
pub fn Catalog.first_to_gain_day(self, earlier: Catalog, t: Size) -> Int {
  require t < @tables.size
  claim every i in 0..@tables[t].timeline.size { (i >= result) == @has_gained_day(earlier, t, i) }

  timeline = @tables[t].timeline
  if earlier.loaded is some(last) and @is_loaded_past(last) {
    timeline.grain.period_of(last + 1) - timeline.first
  } else {
    timeline.size
  }
}

pub fn Catalog.is_loaded_past(self, day: Day) -> Bool { @loaded is some(loaded) and day < loaded }

// Gives every table its slices through this day.
pub fn Catalog.load_through(edit self, day: Day) {
  claim if (old self).is_valid() { @is_valid() }
  claim if succeeds {
    @loaded == day and @tables.size == old @tables.size and @keeps_tables_of(old self)
  }

  // No table's start moves.
  claim if succeeds {
    every t, table in old @tables {
      every i in 0..table.timeline.size {
        @have_inputs_begun(t, i) == (old self).have_inputs_begun(t, i)
      }
    }
  }

  // Only going back takes slices away.
  claim if succeeds and (old self).is_valid() and old @loaded is some(before) and before <= day {
    every t, table in old @tables { table.timeline.size <= @tables[t].timeline.size }
  }

  @tables = @tables.map(table => Table {
    ..table,
    timeline: timeline_for(table.name, table.timeline.grain, table.timeline.first_day(), day),
  })

  @loaded = day
}

fn timeline_for(name: Name, grain: Grain, since: Day, last: Day) -> Timeline {
  first: Day = grain.first_day(grain.period_of(since))
  if first > last {
    fail Rejection(:dates, "{name} would start after the last loaded day")
  }

  Timeline.covering(grain, Dates { first, last })
    else fail Rejection(:limit, "{name} would have over {max_days} days of history")
}
