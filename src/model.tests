// Runs random sessions against a slow model that's written from the spec, with plain dates and
// sets. It only sees the console's replies, so it also covers parsing, saving and reporting.
import sim
import time { Date }
import ./console { Session }

// A slice of the table "t{table}", and the days that it covers.
data Cell { table: Int, first: Date, last: Date }

data ModelTable {
  is_monthly: Bool,
  since: Date,
  inputs: List<(Int, Int)>,  // each with its window
  is_running: Bool,
  cost: Int,
  keep: Int?,
}

type Standing = trusted | redone | wrong | rebuilding | stale

type Model {
  loaded: Date = Date { year: 2028, month: 2, day: 26 },
  tables: List<ModelTable> = [],
  inputs: Map<Cell, List<Cell>> = Map(),  // Every slice, after those that it reads.
  marked: Set<Cell> = Set(),
  unsound: Set<Cell> = Set(),
  touched: Set<Cell> = Set(),  // by the rebuild that's open
  expired: Set<Cell> = Set(),
  batches: Map<Text, List<Cell>> = Map(),
  hopeful: Set<Cell> = Set(),  // out in a batch, with the same inputs as when it was offered
  has_rebuild: Bool = false,
  is_paused: Bool = false,
  has_unseen_work: Bool = false,
}

fn shifted(date: Date, days: Int) -> Date { date.plus_days(days) else panic("it's in range") }

fn Model.cells(self, table: Int) -> List<Cell> {
  since = @tables[table].since
  if not @tables[table].is_monthly {
    return since.through(@loaded).map(day => Cell { table, first: day, last: day })
  }

  months = since.year_month().through(@loaded.year_month())
  months.map(month => Cell { table, first: month.first_day(), last: month.last_day() })
}

fn Model.reads(self, cell: Cell, other: Cell) -> Bool {
  table = @tables[cell.table]
  if other.table == cell.table {
    return table.is_running and shifted(other.last, 1) == cell.first
  }

  table.inputs.any(((input, window)) => {
    start = if table.is_monthly {
      cell.first.plus_months(1 - window)
    } else {
      cell.first.plus_days(1 - window)
    }

    input == other.table
      and other.first <= cell.last
      and other.last >= (start else panic("it's in range"))
  })
}

fn Model.inputs_of(self, cell: Cell) -> List<Cell> {
  @inputs.get(cell) else panic("there's no such slice")
}

fn Model.affected(self, changed: Set<Cell>) -> Set<Cell> {
  var found = Set<Cell>()
  if changed.is_empty() { return found }
  for cell, inputs in @inputs {
    if inputs.any(input => changed.has(input) or found.has(input)) { found.add(cell) }
  }

  found
}

// `spoiled` is what the marks affect.
fn Model.standing(self, cell: Cell, spoiled: Set<Cell>) -> Standing {
  if @marked.has(cell) { return :wrong }
  if spoiled.has(cell) { return :stale }
  if not @touched.has(cell) { return :trusted }
  if @hopeful.has(cell) { return :rebuilding }
  if @unsound.has(cell) { :stale } else { :redone }
}

fn Model.is_planning(self) -> Bool { @has_unseen_work or not @marked.is_empty() }

fn Model.is_ready(self, cell: Cell) -> Bool {
  @unsound.has(cell)
    and not @batches.any((_, cells) => cells.has(cell))
    and @inputs_of(cell).all(input => not @unsound.has(input) and not @expired.has(input))
}

fn Model.spoil(edit self, cells: Set<Cell>) {
  @unsound.add_all(cells)
  @touched.add_all(cells)
  @hopeful = @hopeful.difference(cells)
}

// Takes in new tables and days.
fn Model.grow(edit self) {
  var all = List<Cell>()
  for t, table in @tables {
    cells = @cells(t)
    if table.keep is some(keep) and not cells.all(cell => @inputs.has(cell)) {
      @expired.extend(cells.first_items(max(cells.size - keep, 0)))
    }

    all += cells
  }

  @inputs = Map.of(all, cell => (cell, all.filter(other => @reads(cell, other))))
  added = @affected(@touched).difference(@touched)
  if not added.is_empty() { @has_unseen_work = true }
  @spoil(added.union(@affected(added)))
}

// ## Reading replies

fn Model.named(self, name: Str, ranges: Str) -> List<Cell> {
  cells = @cells(name[1..].to_int() else panic("that isn't a table"))
  ranges.split(',').list().flat_map(range => {
    (from, to) = range.cut_text("..")
    (first, last) = (first_day_of(from), first_day_of(to else from))
    cells.filter(cell => first <= cell.first <= last)
  })
}

fn first_day_of(period: Str) -> Date {
  Date.parse(period) else Date.parse("{period}-01") else panic("that isn't a day or a month")
}

// Writes consecutive slices as a range.
fn Model.dates(self, cells: [Cell]) -> Text {
  first = @label(cells[0])
  if cells.size == 1 { first } else { "{first}..{@label(cells[cells.size - 1])}" }
}

fn Model.label(self, cell: Cell) -> Text {
  if @tables[cell.table].is_monthly { "{cell.first.year_month()}" } else { "{cell.first}" }
}

// The slices on the lines of a plan that begin with this word.
fn Model.listed(self, plan: Str, word: Str) -> Set<Cell> {
  var cells = Set<Cell>()
  for line in plan.lines() {
    words = line.words().list()
    if words[0] == word { cells.extend(@named(words[1], words[2])) }
  }

  cells
}

fn slices(count: Int) -> Text { count.with_noun("slice", "slices") }

fn Model.check_plan(self, plan: Set<Cell>, reply: Str) {
  expect @listed(reply, "marked") == @marked
  expect @listed(reply, "rebuild") == plan

  expired = @expired.intersection(Set.of(plan.keys().flat_map(cell => @inputs_of(cell))))
  to_restore = expired.difference(plan)
  expect @listed(reply, "expired") == expired
  expect @listed(reply, "restore") == to_restore

  // A slice is blocked if rebuilding everything that can be would still leave it out.
  var blocked = Set<Cell>()
  for cell, inputs in @inputs {
    if plan.has(cell) and inputs.any(input => to_restore.has(input) or blocked.has(input)) {
      blocked.add(cell)
    }
  }

  expect @listed(reply, "blocked") == blocked

  var summary = ": {slices(plan.size)}, cost {plan.keys().sum(cell => @tables[cell.table].cost)}"
  if not blocked.is_empty() { summary.add(", {blocked.size} blocked") }
  expect reply.ends_with(summary)
}

fn Model.check_trust(self, table: Int, spoiled: Set<Cell>, reply: Str) {
  cells = @cells(table)
  var expected = "", untrusted = 0
  for run in cells.chunks_by(cell => (@standing(cell, spoiled), @expired.has(cell))) {
    standing = @standing(run[0], spoiled)
    expected.add("  {@dates(run)} {standing.name}")
    expected.add(if @expired.has(run[0]) { " expired\n" } else { "\n" })
    if standing is :wrong | :rebuilding | :stale { untrusted += run.size }
  }

  if untrusted == 0 {
    expected.add("OK trusted")
  } else {
    expected.add("OK untrusted: {untrusted} of {slices(cells.size)}")
  }

  expect reply == expected
}

fn Model.check_status(self, spoiled: Set<Cell>, reply: Str) {
  var expected = ""
  for t, _ in @tables {
    standings = @cells(t).map(cell => @standing(cell, spoiled))
    shown = Standing.all.filter(standing => standing is not :trusted and standings.has(standing))
    counts = shown.map(standing => "{standings.count(other => other == standing)} {standing.name}")
    if not counts.is_empty() { expected.add("  t{t} {counts.join(", ")}\n") }
  }

  (mode, advice) = @stage()
  untrusted = @unsound.union(spoiled).union(@marked)
  expect reply == "{expected}OK {mode}: {slices(untrusted.size)} untrusted; {advice}"
}

// The mode that STATUS shows, and its advice.
fn Model.stage(self) -> (Text, Text) {
  if @is_planning() { return ("planning", "look at the PLAN, and CONFIRM it") }
  if not @has_rebuild { return ("idle", "MARK any dates that were wrong") }
  if @is_paused { return ("paused", "RESUME to go on") }
  if @unsound.is_empty() { return ("finished", "CLOSE the rebuild") }
  if @inputs.keys().first_where(cell => @is_ready(cell)) is some(ready) {
    return ("rebuilding", "ask for the NEXT batch, of t{ready.table}")
  }

  if @batches.is_empty() {
    return ("rebuilding", "RESTORE the inputs that the PLAN lists")
  }

  ("rebuilding", "report the BATCHES that are out")
}

fn Model.describe_batch(self, number: Str, cells: [Cell]) -> Text {
  table = cells[0].table
  cost = cells.size * @tables[table].cost
  "batch {number} t{table} {@dates(cells)} ({slices(cells.size)}, cost {cost})"
}

fn Model.check_batches(self, reply: Str) {
  lines = @batches.map((number, cells) => "  {@describe_batch(number, cells)}\n")
  expect reply == "{lines.join("")}OK {lines.size.with_noun("batch", "batches")} out"
}

fn Model.check(self, edit session: Session) {
  spoiled = @affected(@marked)
  @check_plan(@unsound.union(spoiled), session.send("PLAN"))
  @check_status(spoiled, session.send("STATUS"))
  @check_batches(session.send("BATCHES"))
  for t, _ in @tables { @check_trust(t, spoiled, session.send("TRUST t{t}")) }
}

// ## Steps

fn Model.declare(edit self, edit session: Session, is_source: Bool) {
  table = ModelTable {
    is_monthly: Sim.below(3) == 0,
    since: shifted(Date { year: 2028, month: 2, day: 26 }, -[3, 9, 28][Sim.below(3)]),
    inputs: List.filled_by(if is_source { 0 } else { 1 + Sim.below(2) }, _ => {
      (Sim.below(@tables.size), [1, 1, 2, 7, 40][Sim.below(5)])
    }),
    is_running: not is_source and Sim.below(4) == 0,
    cost: Sim.below(9),
    keep: if Sim.below(4) == 0 { 1 + Sim.below(9) } else { none },
  }

  var request = "t{@tables.size} {if table.is_monthly { "monthly" } else { "daily" }} {table.since}"
  if not is_source {
    request.add(" {table.inputs.map(((t, window)) => "t{t}:{window}").join(",")} cost={table.cost}")
  }

  if table.is_running { request.add(" running") }
  if table.keep is some(keep) { request.add(" keep={keep}") }
  session.run(["{if is_source { "SOURCE" } else { "TABLE" }} {request}"])
  @tables.push(table)
  @grow()
}

// Sends a command about some of a table's slices, and returns them.
fn Model.send_about(self, edit session: Session, verb: Str, table: Int, most: Int) -> List<Cell> {
  all = @cells(table)
  cells = copy all[Sim.below(all.size)..].first_items(1 + Sim.below(most))
  session.run(["{verb} t{table} {@dates(cells)}"])
  cells
}

fn Model.confirm(edit self, edit session: Session) {
  number = session.plan_number()
  expect session.send("CONFIRM {number}").starts_with("OK") == @is_planning()
  if not @is_planning() { return }
  @spoil(@affected(@marked))
  @touched.add_all(@marked)
  @marked = Set()
  @has_rebuild = true
  @has_unseen_work = false
}

fn Model.next(edit self, edit session: Session) {
  limit = 1 + Sim.below(20)
  reply = session.send("NEXT {limit}")
  expect (reply == "ERR mode") == (@is_planning() or @is_paused or not @has_rebuild)
  if reply == "ERR mode" { return }
  ["OK", "batch", number, name, dates, ..] = reply.words().list()[..] else {
    expect not @unsound.keys().any(cell => @is_ready(cell))
    return
  }

  cells = @named(name, dates)
  expect 1 <= cells.size <= limit and cells.all(cell => @is_ready(cell))
  expect not @batches.has(number)
  @hopeful.extend(cells)
  @batches[number] = cells
}

fn Model.report(edit self, edit session: Session, is_done: Bool) {
  if @batches.is_empty() { return }
  number = @batches.keys()[Sim.below(@batches.size)]
  session.run(["{if is_done { "DONE" } else { "FAILED" }} {number}"])
  cells = @batches[number]
  @batches.retain((other, _) => other != number)
  for cell in cells {
    if is_done and @hopeful.has(cell) {
      @unsound.swap_remove(cell)
      @expired.swap_remove(cell)
    }

    @hopeful.swap_remove(cell)
  }
}

fn Model.set_paused(edit self, edit session: Session, is_paused: Bool) {
  expect session.send(if is_paused { "PAUSE" } else { "RESUME" }).starts_with("OK") == @has_rebuild
  @is_paused = is_paused and @has_rebuild
}

fn Model.close(edit self, edit session: Session) {
  can_close = @has_rebuild and @batches.is_empty()
  expect session.send("CLOSE").starts_with("OK") == can_close
  if not can_close { return }
  @touched = @unsound
  @has_rebuild = false
  @is_paused = false
  @has_unseen_work = not @unsound.is_empty()
}

// The first two tables are the sources.
fn Model.step(edit self, edit session: Session) {
  match Sim.below(30) {
    0..=2 => @marked.extend(@send_about(edit session, "MARK", Sim.below(2), 3))
    3 => @marked = @marked.difference(Set.of(@send_about(edit session, "UNMARK", Sim.below(2), 30)))
    4..=5 => {
      restored = @send_about(edit session, "RESTORE", Sim.below(@tables.size), 30)
      @expired = @expired.difference(Set.of(restored))
    }
    6 => {
      @loaded = shifted(@loaded, Sim.below(5))
      session.run(["LOADED {@loaded}"])
      @grow()
    }
    7 => if @tables.size < 7 { @declare(edit session, false) }
    8 => @close(edit session)
    9 => @set_paused(edit session, not @is_paused and Sim.below(2) == 0)
    10 => @report(edit session, false)
    11..=16 => @confirm(edit session)
    17..=23 => @next(edit session)
    else => @report(edit session, true)
  }
}

test "the console agrees with a slow model" {
  set_time_limit(120s)
  simulate(() => {
    var model = Model {}
    var session = Session(["LOADED {model.loaded}"])
    for t in 0..5 { model.declare(edit session, t < 2) }
    for _ in 0..80 {
      model.step(edit session)
      model.check(edit session)
    }
  })
}
