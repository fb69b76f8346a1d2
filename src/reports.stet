// The replies to the requests that only read.
import ./calendar { max_days }
import ./catalog { Catalog, Input, Table }
import ./protocol { Query }

pub fn answer(catalog: Catalog, query: Query) -> Text {
  match query {
    :tables => reply(
      catalog.tables.map(table => describe_table(catalog, table)),
      catalog.tables.size.with_noun("table", "tables"),
    )
  }
}

// Details are indented, so a client reads until it gets a line that isn't.
fn reply(details: [Text], summary: Str) -> Text {
  details.map(line => "  {line}\n").join("") + "OK {summary}"
}

fn describe_table(catalog: Catalog, table: Table) -> Text {
  timeline = table.timeline
  var line = "{table.name} {timeline.grain.name} {timeline.format(timeline.whole())}"
  if not table.inputs.is_empty() {
    line.add(" {table.inputs.map(input => describe_input(catalog, input)).join(",")}")
    if table.settings.is_running { line.add(" running") }
    line.add(" cost={table.settings.cost}")
  }

  line
}

fn describe_input(catalog: Catalog, input: Input) -> Text {
  name = catalog.tables[input.table].name
  if input.window == 1 { return name }
  if input.window == max_days { "{name}:all" } else { "{name}:{input.window}" }
}
