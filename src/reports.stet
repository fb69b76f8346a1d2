// The replies to the requests that only read.
import ./calendar { max_days, runs, Span }
import ./catalog { Catalog, Input, Selection, Table }
import ./protocol { Query }
import ./warehouse { Warehouse }

pub fn answer(warehouse: Warehouse, query: Query) -> Text {
  match query {
    :tables => list_tables(warehouse.catalog)
    :trust(selection) => show_trust(warehouse, selection)
  }
}

// Details are indented, so a client reads until it gets a line that isn't.
fn reply(details: [Text], summary: Str) -> Text {
  details.map(line => "  {line}\n").join("") + "OK {summary}"
}

// ## TABLES

fn list_tables(catalog: Catalog) -> Text {
  details = catalog.tables.map(table => describe_table(catalog, table))
  reply(details, details.size.with_noun("table", "tables"))
}

fn describe_table(catalog: Catalog, table: Table) -> Text {
  timeline = table.timeline
  var line = "{table.name} {timeline.grain.name} {timeline.format(timeline.whole())}"
  if not table.inputs.is_empty() {
    line.add(" {table.inputs.map(input => describe_input(catalog, input)).join(",")}")
    if table.settings.is_running { line.add(" running") }
    line.add(" cost={table.settings.cost}")
  }

  line
}

fn describe_input(catalog: Catalog, input: Input) -> Text {
  name = catalog.tables[input.table].name
  if input.window == 1 { return name }
  if input.window == max_days { "{name}:all" } else { "{name}:{input.window}" }
}

// ## TRUST

fn show_trust(warehouse: Warehouse, selection: Selection) -> Text {
  (t, span) = warehouse.catalog.select(selection)
  timeline = warehouse.catalog.tables[t].timeline
  standings = copy warehouse.standings()[t][span.start..span.end]
  details = runs(standings).map(run => {
    dates = timeline.format(Span { start: span.start + run.start, end: span.start + run.end })
    "{dates} {standings[run.start].name}"
  })

  untrusted = standings.count(standing => not standing.is_trusted)
  summary: Text = if untrusted == 0 {
    "trusted"
  } else {
    "untrusted: {untrusted} of {slices(span.size())}"
  }

  reply(details, summary)
}

fn slices(count: Int) -> Text { count.with_noun("slice", "slices") }
