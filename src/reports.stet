// Writes the replies to the queries, and the parts of those to NEXT, DONE and FAILED that describe
// a batch or give advice. Nothing here changes the backfill.
import ./backfill { Backfill, Batch, Mode }
import ./calendar { flagged_spans, max_days, runs, Span }
import ./catalog { Catalog, Input, Selection, Table }
import ./lineage { Flags }
import ./plan { find_at_risk, Plan, Step, total_cost, total_slices }
import ./protocol { Query, Verb }
import ./warehouse { Standing, Warehouse, Work }

// A line of PLAN or HOLDS lists this many ranges of dates, and only counts the rest.
const max_spans_shown = 20

pub fn answer(backfill: Backfill, query: Query) -> Text {
  match query {
    :help => show_help()
    :status => show_status(backfill)
    :tables => list_tables(backfill.catalog())
    :plan => show_plan(backfill)
    :holds => show_holds(backfill.warehouse)
    :batches => list_batches(backfill)
    :trust(selection) => show_trust(backfill.warehouse, selection)
  }
}

// Details are indented, so a client reads until it gets a line that isn't.
fn reply(details: [Text], summary: Str) -> Text {
  details.map(line => "  {line}\n").join("") + "OK {summary}"
}

// Unlike `with_noun`, this puts no commas in the number, which a script may have to read.
fn counted(count: Int, one: Str, many: Str) -> Text {
  "{count} {if count == 1 { one } else { many }}"
}

fn slices(count: Int) -> Text { counted(count, "slice", "slices") }

// ## HELP

fn show_help() -> Text {
  var details = Verb.all.map(verb => "{verb.usage} - {verb.purpose}")
  details.push("Dates look like 2026-03-02, 2026-03 or 2026-03-02..2026-03-04.")
  details.push("Inputs look like orders,sales:7,refunds:all, where 7 and all are windows.")
  details.push("Settings are running, cost=N for each slice, and keep=N slices.")
  reply(details, "{Verb.all.size} commands")
}

// ## STATUS

fn show_status(backfill: Backfill) -> Text {
  var details = List<Text>(), untrusted = 0
  for t, row in backfill.warehouse.standings() {
    var counts = List<Text>()
    for standing in Standing.all {
      count = row.count(other => other == standing)
      if count > 0 and standing is not :trusted { counts.push("{count} {standing.name}") }
      if not standing.is_trusted { untrusted += count }
    }

    if not counts.is_empty() {
      details.push("{backfill.catalog().tables[t].name} {counts.join(", ")}")
    }
  }

  mode = backfill.mode()
  reply(details, "{mode.name}: {slices(untrusted)} untrusted; {advice(backfill, mode)}")
}

// What the analyst should do next.
pub fn advice(backfill: Backfill, mode: Mode) -> Text {
  match mode {
    :idle if backfill.catalog().tables.is_empty() => "begin with LOADED, SOURCE and TABLE"
    :idle => "MARK any dates that were wrong"
    :planning => "look at the PLAN, and CONFIRM it"
    :paused => "RESUME to go on"
    :finished => "CLOSE the rebuild"
    :rebuilding if backfill.warehouse.find_ready(none, 1) is some(work) =>
      "ask for the NEXT batch, of {backfill.catalog().tables[work.part.table].name}"
    :rebuilding if backfill.progress.batches.is_empty() => "RESTORE the inputs that the PLAN lists"
    :rebuilding => "report the BATCHES that are out"
  }
}

// ## TABLES

fn list_tables(catalog: Catalog) -> Text {
  details = catalog.tables.map(table => describe_table(catalog, table))
  reply(details, counted(details.size, "table", "tables"))
}

fn describe_table(catalog: Catalog, table: Table) -> Text {
  timeline = table.timeline
  var line = "{table.name} {timeline.grain.name} {timeline.format(timeline.whole())}"
  if not table.inputs.is_empty() {
    line.add(" {table.inputs.map(input => describe_input(catalog, input)).join(",")}")
    if table.settings.is_running { line.add(" running") }
    line.add(" cost={table.settings.cost}")
  }

  if table.settings.keep is some(keep) { line.add(" keep={keep}") }
  line
}

fn describe_input(catalog: Catalog, input: Input) -> Text {
  name = catalog.tables[input.table].name
  if input.window == 1 { return name }
  if input.window == max_days { "{name}:all" } else { "{name}:{input.window}" }
}

// ## PLAN

fn show_plan(backfill: Backfill) -> Text {
  warehouse = backfill.warehouse
  catalog = warehouse.catalog
  plan = Plan(warehouse)
  var details = describe_flags("marked", catalog, warehouse.flags(slice => slice.is_marked))
  details += describe_steps("rebuild", catalog, plan.steps)
  details += describe_steps("refill", catalog, plan.refills)
  details += describe_flags("expired", catalog, plan.expired_inputs)
  details += describe_flags("restore", catalog, plan.to_restore)
  details += describe_flags("blocked", catalog, plan.blocked)
  var summary = "plan {backfill.progress.revision}: "
  summary.add("{slices(total_slices(plan.steps))}, cost {total_cost(plan.steps)}")
  if plan.blocked_slices() > 0 { summary.add(", {plan.blocked_slices()} blocked") }
  if not plan.refills.is_empty() {
    summary.add("; {total_slices(plan.refills)} to refill, cost {total_cost(plan.refills)}")
  }

  reply(details, summary)
}

fn describe_steps(label: Str, catalog: Catalog, steps: [Step]) -> List<Text> {
  steps.map(step => {
    dates = describe_spans(catalog.tables[step.table], step.spans)
    "{label} {dates} ({slices(step.slices)}, cost {step.cost})"
  })
}

// Returns a line for each table that has a flagged slice.
fn describe_flags(label: Str, catalog: Catalog, flags: Flags) -> List<Text> {
  var lines = List<Text>()
  for t, row in flags {
    if row.has(true) {
      lines.push("{label} {describe_spans(catalog.tables[t], flagged_spans(row))}")
    }
  }

  lines
}

fn describe_spans(table: Table, spans: [Span]) -> Text {
  shown = spans.first_items(max_spans_shown).map(span => table.timeline.format(span))
  hidden = spans.size - shown.size
  line = "{table.name} {shown.join(",")}"
  if hidden == 0 { line } else { "{line} and {counted(hidden, "more range", "more ranges")}" }
}

// ## HOLDS

fn show_holds(warehouse: Warehouse) -> Text {
  at_risk = find_at_risk(warehouse)
  var details = List<Text>()
  for t, table in warehouse.catalog.tables {
    if table.is_held {
      details.push("held {table.name}")
    } else if at_risk[t].has(true) {
      details.push("needed {describe_spans(table, flagged_spans(at_risk[t]))}")
    }
  }

  held = warehouse.catalog.tables.count(table => table.is_held)
  reply(details, "{held} held, {details.size - held} needed")
}

// ## BATCHES, NEXT, DONE and FAILED

fn list_batches(backfill: Backfill) -> Text {
  details = backfill.progress.batches.map(batch => describe_batch(backfill, batch))
  reply(details, "{counted(details.size, "batch", "batches")} out")
}

pub fn describe_batch(backfill: Backfill, batch: Batch) -> Text {
  part = backfill.part_of(batch)
  size = part.span.size()
  cost = size * backfill.catalog().tables[part.table].settings.cost
  line = "batch {batch.number} {backfill.catalog().format(part)} ({slices(size)}, cost {cost})"
  if batch.is_refill { "{line} refill" } else { line }
}

// Counts how the slices of a batch that has just been reported have ended up.
pub fn describe_result(warehouse: Warehouse, work: Work) -> Text {
  span = work.part.span
  if work.is_refill {
    row = warehouse.slices[work.part.table]
    expired = row[span.start..span.end].count(slice => slice.is_expired)
    return "{span.size() - expired} refilled, {expired} expired"
  }

  trusted = warehouse.standings_of(work.part).count(standing => standing.is_trusted)
  "{trusted} trusted, {span.size() - trusted} stale"
}

// ## TRUST

fn show_trust(warehouse: Warehouse, selection: Selection) -> Text {
  part = warehouse.catalog.select(selection)
  span = part.span
  timeline = warehouse.catalog.tables[part.table].timeline
  standings = warehouse.standings_of(part)
  row = warehouse.slices[part.table][span.start..span.end]
  labels = List.filled_by(row.size, i => (standings[i], row[i].is_expired))
  details = runs(labels).map(run => {
    dates = timeline.format(Span { start: span.start + run.start, end: span.start + run.end })
    (standing, is_expired) = labels[run.start]
    if is_expired { "{dates} {standing.name} expired" } else { "{dates} {standing.name}" }
  })

  untrusted = standings.count(standing => not standing.is_trusted)
  summary: Text = if untrusted == 0 {
    "trusted"
  } else {
    "untrusted: {untrusted} of {slices(span.size())}"
  }

  reply(details, summary)
}
