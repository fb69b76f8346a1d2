// Runs random sessions against a slow model that's written from the spec, with plain dates and
// sets. It only sees the console's replies, so it also covers parsing, saving and reporting.
import sim
import time { Date }
import ./console { Session }

const first_loaded = Date { year: 2028, month: 2, day: 26 }

// A slice of the table "t{table}", and the days that it covers.
data Cell { table: Int, first: Date, last: Date }

data ModelTable {
  is_monthly: Bool,
  since: Date,
  inputs: List<(Int, Int)>,  // each with its window
  is_running: Bool,
  cost: Int,
  keep: Int?,
}

type Standing = trusted | redone | wrong | rebuilding | stale

type Model {
  keep_share: Int,  // how many tables in four have a `keep`
  loaded: Date = first_loaded,
  tables: Map<Int, ModelTable> = Map(),   // by the number in the name, in the order declared
  cells: Map<Int, List<Cell>> = Map(),    // by table
  inputs: Map<Cell, List<Cell>> = Map(),  // Every slice, after those that it reads.
  marked: Set<Cell> = Set(),
  unsound: Set<Cell> = Set(),
  touched: Set<Cell> = Set(),  // by the rebuild that's open or remembered
  expired: Set<Cell> = Set(),
  batches: Map<Text, List<Cell>> = Map(),
  hopeful: Set<Cell> = Set(),  // out in a batch that can still make it trusted
  purged: Set<Cell> = Set(),  // in a table that has been purged since it was last offered
  deleted: Set<Cell> = Set(),  // named by EXPIRE since it was last offered
  refilling: Set<Cell> = Set(),  // out in a refill batch
  ruined: Set<Cell> = Set(),  // spoiled, or short of an input or a day, since it was last offered
  covered: Set<Cell> = Set(),  // by the last confirmed plan
  held: Set<Int> = Set(),
  has_rebuild: Bool = false,
  is_remembered: Bool = false,  // The last CLOSE left stale slices.
  is_paused: Bool = false,
  has_unseen_work: Bool = false,
  plan_numbers: List<Text> = [],   // all that there have been, ending with the current one
  batch_numbers: List<Text> = [],  // all that have been handed out
}

fn shifted(date: Date, days: Int) -> Date { date.plus_days(days) else panic("it's in range") }

fn Model.list_cells(self, table: Int) -> List<Cell> {
  since = @tables[table].since
  if not @tables[table].is_monthly {
    return since.through(@loaded).map(day => Cell { table, first: day, last: day })
  }

  months = since.year_month().through(@loaded.year_month())
  months.map(month => Cell { table, first: month.first_day(), last: month.last_day() })
}

fn Model.list_inputs(self, cell: Cell) -> List<Cell> {
  table = @tables[cell.table]
  var inputs = List<Cell>()
  for (input, window) in table.inputs {
    moved = if table.is_monthly {
      cell.first.plus_months(1 - window)
    } else {
      cell.first.plus_days(1 - window)
    }

    start = moved else panic("it's in range")
    inputs += @cells[input].filter(other => other.first <= cell.last and other.last >= start)
  }

  if table.is_running {
    day_before = shifted(cell.first, -1)
    inputs += @cells[cell.table].filter(other => other.last == day_before)
  }

  inputs
}

fn Model.inputs_of(self, cell: Cell) -> List<Cell> {
  @inputs.get(cell) else panic("there's no such slice")
}

fn Model.affected(self, changed: Set<Cell>) -> Set<Cell> {
  var found = Set<Cell>()
  if changed.is_empty() { return found }
  for cell, inputs in @inputs {
    if inputs.any(input => changed.has(input) or found.has(input)) { found.add(cell) }
  }

  found
}

fn Model.plan(self) -> Set<Cell> { @unsound.union(@affected(@marked)) }

fn Model.refills(self) -> Set<Cell> {
  plan = @plan()
  var refillable = Set<Cell>()
  for cell, inputs in @inputs {
    if not @expired.has(cell) or @tables[cell.table].inputs.is_empty() or plan.has(cell) {
      continue
    }

    if @tables[cell.table].inputs.any(((t, _)) => cell.last < @cells[t][0].first) { continue }
    if inputs.all(input => not @expired.has(input) or refillable.has(input)) {
      refillable.add(cell)
    }
  }

  var refills = Set<Cell>(), readers = plan.keys()
  while refills.size < refillable.size and readers.pop() is some(reader) {
    for input in @inputs_of(reader) {
      if refillable.has(input) and refills.add(input) { readers.push(input) }
    }
  }

  refills
}

// `spoiled` is what the marks affect.
fn Model.standing(self, cell: Cell, spoiled: Set<Cell>) -> Standing {
  if @marked.has(cell) { return :wrong }
  if spoiled.has(cell) { return :stale }
  if not @touched.has(cell) { return :trusted }
  if @hopeful.has(cell) { return :rebuilding }
  if @unsound.has(cell) { :stale } else { :redone }
}

fn Model.plan_number(self) -> Text { @plan_numbers[@plan_numbers.size - 1] }

fn Model.is_planning(self) -> Bool {
  @has_unseen_work or not @marked.is_empty() or not @covered.has_all(@refills())
}

fn Model.ready(self) -> List<Cell> {
  wanted = @unsound.union(@refills())
  @inputs.keys().filter(cell => {
    wanted.has(cell)
      and not @batches.any((_, cells) => cells.has(cell))
      and @inputs_of(cell).all(input => not @unsound.has(input) and not @expired.has(input))
  })
}

fn Model.spoil(edit self, cells: Set<Cell>) {
  @unsound.add_all(cells)
  @touched.add_all(cells)
  @hopeful = @hopeful.difference(cells)
  @ruined.add_all(cells)
}

// Catches up with a change to the tables or the days.
fn Model.reshape(edit self) {
  before = replace(edit @cells, Map())
  var all = List<Cell>()
  for t, table in @tables {
    cells = @list_cells(t)
    has_grown = cells.size > (before.get(t)?.size else 0)
    if table.keep is some(keep) and has_grown and not @held.has(t) {
      @expired.extend(cells.first_items(max(cells.size - keep, 0)))
      @purged.extend(cells)
    }

    all += cells
    @cells[t] = cells
  }

  new_cells = all.filter(cell => not @inputs.has(cell))
  @inputs = Map.of(all, cell => (cell, @list_inputs(cell)))
  existing = Set.of(all)
  @marked = @marked.intersection(existing)
  @unsound = @unsound.intersection(existing)
  @touched = @touched.intersection(existing)
  @expired = @expired.intersection(existing)
  @covered = @covered.intersection(existing)

  affected = @affected(@touched)
  suspect = if @has_rebuild { @touched } else { @unsound }
  added = Set.of(new_cells.filter(cell => {
    if not before.has(cell.table) { return affected.has(cell) }
    @inputs_of(cell).any(input => suspect.has(input))
  }))

  if not added.is_empty() { @has_unseen_work = true }
  @spoil(added.union(@affected(added)))
  @note_lost_inputs()
}

fn Model.note_lost_inputs(edit self) {
  @spoil(Set.of(@hopeful.keys().filter(cell => @lacks_input(cell))))
  @ruined.extend(@refilling.keys().filter(cell => @lacks_input(cell)))
}

fn Model.note_new_days(edit self, days: [Date]) {
  grown = Set.of(@inputs.keys().filter(cell => days.any(day => cell.first <= day <= cell.last)))
  @spoil(@hopeful.intersection(grown))
  @ruined.add_all(@refilling.intersection(grown))
}

fn Model.lacks_input(self, cell: Cell) -> Bool {
  @inputs_of(cell).any(input => @expired.has(input))
}

// ## Reading replies

fn Model.named(self, name: Str, ranges: Str) -> List<Cell> {
  cells = @cells[name[1..].to_int() else panic("that isn't a table")]
  ranges.split(',').list().flat_map(range => {
    (from, to) = range.cut_text("..")
    (first, last) = (first_day_of(from), first_day_of(to else from))
    cells.filter(cell => first <= cell.first <= last)
  })
}

fn first_day_of(period: Str) -> Date {
  Date.parse(period) else Date.parse("{period}-01") else panic("that isn't a day or a month")
}

// Writes consecutive slices as a range.
fn Model.dates(self, cells: [Cell]) -> Text {
  first = @label(cells[0])
  if cells.size == 1 { first } else { "{first}..{@label(cells[cells.size - 1])}" }
}

fn Model.label(self, cell: Cell) -> Text {
  if @tables[cell.table].is_monthly { "{cell.first.year_month()}" } else { "{cell.first}" }
}

// The slices on the lines of a plan that begin with this word.
fn Model.listed(self, plan: Str, word: Str) -> Set<Cell> {
  var cells = Set<Cell>()
  for line in plan.lines() {
    words = line.words().list()
    if words[0] == word { cells.extend(@named(words[1], words[2])) }
  }

  cells
}

fn slices(count: Int) -> Text { count.with_noun("slice", "slices") }

fn Model.cost(self, cells: Set<Cell>) -> Int { cells.keys().sum(cell => @tables[cell.table].cost) }

fn Model.check_plan(self, plan: Set<Cell>, reply: Str) {
  expect @listed(reply, "marked") == @marked
  expect @listed(reply, "rebuild") == plan

  refills = @refills()
  expect @listed(reply, "refill") == refills

  expired = @expired.intersection(Set.of(plan.keys().flat_map(cell => @inputs_of(cell))))
  to_restore = expired.difference(plan).difference(refills)
  expect @listed(reply, "expired") == expired
  expect @listed(reply, "restore") == to_restore

  // A slice is blocked if rebuilding everything that can be would still leave it out.
  var blocked = Set<Cell>()
  for cell, inputs in @inputs {
    if plan.has(cell) and inputs.any(input => to_restore.has(input) or blocked.has(input)) {
      blocked.add(cell)
    }
  }

  expect @listed(reply, "blocked") == blocked

  var summary = "OK plan {@plan_number()}: {slices(plan.size)}, cost {@cost(plan)}"
  if not blocked.is_empty() { summary.add(", {blocked.size} blocked") }
  if not refills.is_empty() {
    summary.add("; {refills.size} to refill, cost {@cost(refills)}")
  }

  expect reply.ends_with(summary)
}

fn Model.check_holds(self, reply: Str) {
  read = Set.of(@plan().union(@refills()).keys().flat_map(cell => @inputs_of(cell)))
  var expected = ""
  for t, table in @tables {
    if @held.has(t) {
      expected.add("  held t{t}\n")
    } else if table.keep is some(keep) {
      doomed = @cells[t].first_items(max(@cells[t].size + 1 - keep, 0))
      needed = doomed.chunks_by(cell => read.has(cell)).filter(run => read.has(run[0]))
      dates = needed.map(run => @dates(run)).join(",")
      if not needed.is_empty() { expected.add("  needed t{t} {dates}\n") }
    }
  }

  expect reply == "{expected}OK {@held.size} held, {expected.count("needed")} needed"
}

fn Model.check_trust(self, table: Int, spoiled: Set<Cell>, reply: Str) {
  cells = @cells[table]
  var expected = "", untrusted = 0
  for run in cells.chunks_by(cell => (@standing(cell, spoiled), @expired.has(cell))) {
    standing = @standing(run[0], spoiled)
    expected.add("  {@dates(run)} {standing.name}")
    expected.add(if @expired.has(run[0]) { " expired\n" } else { "\n" })
    if standing is :wrong | :rebuilding | :stale { untrusted += run.size }
  }

  if untrusted == 0 {
    expected.add("OK trusted")
  } else {
    expected.add("OK untrusted: {untrusted} of {slices(cells.size)}")
  }

  expect reply == expected
}

fn Model.check_status(self, spoiled: Set<Cell>, reply: Str) {
  var expected = ""
  for t, _ in @tables {
    standings = @cells[t].map(cell => @standing(cell, spoiled))
    shown = Standing.all.filter(standing => standing is not :trusted and standings.has(standing))
    counts = shown.map(standing => "{standings.count(other => other == standing)} {standing.name}")
    if not counts.is_empty() { expected.add("  t{t} {counts.join(", ")}\n") }
  }

  (mode, advice) = @stage()
  untrusted = @unsound.union(spoiled).union(@marked)
  expect reply == "{expected}OK {mode}: {slices(untrusted.size)} untrusted; {advice}"
}

// The mode that STATUS shows, and its advice.
fn Model.stage(self) -> (Text, Text) {
  if @is_planning() { return ("planning", "look at the PLAN, and CONFIRM it") }
  if not @has_rebuild and @is_remembered { return ("finished", "CLOSE the rebuild") }
  if not @has_rebuild and @tables.is_empty() {
    return ("idle", "begin with LOADED, SOURCE and TABLE")
  }

  if not @has_rebuild { return ("idle", "MARK any dates that were wrong") }
  if @is_paused { return ("paused", "RESUME to go on") }
  if @unsound.is_empty() and @batches.is_empty() { return ("finished", "CLOSE the rebuild") }
  if @ready().first() is some(ready) {
    return ("rebuilding", "ask for the NEXT batch, of t{ready.table}")
  }

  if @batches.is_empty() {
    return ("rebuilding", "RESTORE the inputs that the PLAN lists")
  }

  ("rebuilding", "report the BATCHES that are out")
}

fn Model.describe_batch(self, number: Str, cells: [Cell]) -> Text {
  table = cells[0].table
  cost = cells.size * @tables[table].cost
  kind = if @refilling.has(cells[0]) { " refill" } else { "" }
  "batch {number} t{table} {@dates(cells)} ({slices(cells.size)}, cost {cost}){kind}"
}

fn Model.check_batches(self, reply: Str) {
  lines = @batches.map((number, cells) => "  {@describe_batch(number, cells)}\n")
  expect reply == "{lines.join("")}OK {lines.size.with_noun("batch", "batches")} out"
}

fn Model.check(self, edit session: Session) {
  spoiled = @affected(@marked)
  @check_plan(@unsound.union(spoiled), session.send("PLAN"))
  @check_status(spoiled, session.send("STATUS"))
  @check_holds(session.send("HOLDS"))
  @check_batches(session.send("BATCHES"))
  for t, _ in @tables { @check_trust(t, spoiled, session.send("TRUST t{t}")) }
}

// ## Steps

// Sends a request that has to succeed, and to give the plan a number that it has never had.
fn Model.revise(edit self, edit session: Session, request: Str) {
  session.run([request])
  number = session.plan_number()
  expect not @plan_numbers.has(number)
  @plan_numbers.push(number)
}

fn Model.load(edit self, edit session: Session, day: Date, is_forced: Bool) {
  request = if is_forced { "LOADED {day} force" } else { "LOADED {day}" }
  is_earlier = day < @loaded
  needs_force = not @tables.is_empty() and (is_earlier or day > shifted(@loaded, 14))
  in_use = @marked.keys() + @batches.values().flat_map(cells => cells)
  if (needs_force and not is_forced) or @cells.any((_, cells) => day < cells[0].first) {
    expect session.send(request) == "ERR dates"
  } else if in_use.any(cell => day < cell.first) {
    expect session.send(request) == "ERR used"
  } else {
    @revise(edit session, request)
    if day > @loaded { @note_new_days(shifted(@loaded, 1).through(day)) }
    @loaded = day
    @reshape()
    if is_earlier and @unsound.is_empty() { @has_unseen_work = false }
  }
}

// Tries a day on either side of what needs force, and then goes back.
fn Model.mistype(edit self, edit session: Session) {
  meant = shifted(@loaded, Sim.below(2))
  @load(edit session, shifted(@loaded, 14 + Sim.below(2)), Sim.below(2) == 0)
  @check(edit session)
  @load(edit session, meant, true)
}

// A dropped table's name is used again.
fn Model.declare(edit self, edit session: Session, is_source: Bool) {
  var id = 0
  while @tables.has(id) { id += 1 }
  table = ModelTable {
    is_monthly: Sim.below(3) == 0,
    since: shifted(@loaded, -sim.one_of([0, 3, 9, 28])),
    inputs: List.filled_by(if is_source { 0 } else { 1 + Sim.below(2) }, _ => {
      (@any_table(), sim.one_of([1, 1, 2, 7, 40]))
    }),
    is_running: not is_source and Sim.below(4) == 0,
    cost: Sim.below(9),
    keep: if Sim.below(4) < @keep_share { 1 + Sim.below(9) } else { none },
  }

  var request = "t{id} {if table.is_monthly { "monthly" } else { "daily" }} {table.since}"
  if not is_source {
    request.add(" {table.inputs.map(((t, window)) => "t{t}:{window}").join(",")} cost={table.cost}")
  }

  if table.is_running { request.add(" running") }
  if table.keep is some(keep) { request.add(" keep={keep}") }
  @revise(edit session, "{if is_source { "SOURCE" } else { "TABLE" }} {request}")
  @tables[id] = table
  @reshape()
}

fn Model.drop(edit self, edit session: Session, table: Int) {
  is_read = @tables.any((_, other) => other.inputs.any(((input, _)) => input == table))
  is_corrected = @tables[table].inputs.is_empty() and @touched.any(cell => cell.table == table)
  is_marked = @marked.any(cell => cell.table == table)
  if is_read or is_corrected or is_marked or @batches.any((_, cells) => cells[0].table == table) {
    expect session.send("DROP t{table}") == "ERR used"
    return
  }

  @revise(edit session, "DROP t{table}")
  @tables.retain((t, _) => t != table)
  @held.swap_remove(table)
  @reshape()
  if @unsound.is_empty() { @has_unseen_work = false }
}

fn Model.set_held(edit self, edit session: Session, table: Int, is_held: Bool) {
  if is_held {
    expect session.send("HOLD t{table}") == "OK held t{table}"
    @held.add(table)
  } else {
    expect session.send("RELEASE t{table}") == "OK released t{table}"
    @held.swap_remove(table)
  }
}

fn Model.any_table(self) -> Int { sim.one_of(@tables.keys()) }

fn Model.any_source(self) -> Int {
  sim.one_of(@tables.keys().filter(t => @tables[t].inputs.is_empty()))
}

fn Model.any_cells(self, table: Int, most: Int) -> List<Cell> {
  all = @cells[table]
  copy all[Sim.below(all.size)..].first_items(1 + Sim.below(most))
}

fn Model.mark(edit self, edit session: Session, source: Int) {
  cells = @any_cells(source, 3)
  @revise(edit session, "MARK t{source} {@dates(cells)}")
  @marked.extend(cells)
}

fn Model.unmark(edit self, edit session: Session, source: Int) {
  has_dates = Sim.below(4) < 3
  cells = if has_dates { @any_cells(source, 30) } else { @cells[source] }
  request = if has_dates { "UNMARK t{source} {@dates(cells)}" } else { "UNMARK t{source}" }
  if @touched.has_any(Set.of(cells)) and not @marked.has_any(Set.of(cells)) {
    expect session.send(request) == "ERR used"
    return
  }

  @revise(edit session, request)
  @marked = @marked.difference(Set.of(cells))
}

fn Model.restore(edit self, edit session: Session, cells: [Cell]) {
  request = "RESTORE t{cells[0].table} {@dates(cells)}"
  if cells.any(cell => @refilling.has(cell)) {
    expect session.send(request) == "ERR used"
    return
  }

  @revise(edit session, request)
  back = @expired.intersection(Set.of(cells))
  @expired = @expired.difference(back)
  @spoil(@hopeful.intersection(back))
}

fn Model.restore_batch(edit self, edit session: Session) {
  if not @batches.is_empty() { @restore(edit session, sim.one_of(@batches.values())) }
}

fn Model.expire(edit self, edit session: Session, cells: [Cell]) {
  request = "EXPIRE t{cells[0].table} {@dates(cells)}"
  if @held.has(cells[0].table) and not @expired.has_all(Set.of(cells)) {
    expect session.send(request) == "ERR used"
    return
  }

  @revise(edit session, request)
  @expired.extend(cells)
  @deleted.extend(cells)
  @note_lost_inputs()
}

// Names a slice that's out, or one of its inputs.
fn Model.expire_in_use(edit self, edit session: Session) {
  out = @batches.values().flat_map(cells => cells)
  if out.is_empty() { return }
  cell = sim.one_of(out)
  @expire(edit session, [sim.one_of([cell] + @inputs_of(cell).last_items(2))])
}

fn Model.confirm(edit self, edit session: Session) {
  for outdated in @plan_numbers[..@plan_numbers.size - 1].last_items(2) {
    expect session.send("CONFIRM {outdated}")
      == if @is_planning() { "ERR changed" } else { "ERR mode" }
  }

  expect session.send("CONFIRM {@plan_number()}").starts_with("OK") == @is_planning()
  if not @is_planning() { return }
  @covered = @plan().union(@refills())
  @spoil(@affected(@marked))
  @touched.add_all(@marked)
  @marked = Set()
  @has_rebuild = true
  @has_unseen_work = false
}

fn Model.next(edit self, edit session: Session, only_table: Int?) {
  limit = 1 + Sim.below(sim.one_of([3, 20]))
  reply = session.send(if only_table is some(t) { "NEXT {limit} t{t}" } else { "NEXT {limit}" })
  expect (reply == "ERR mode") == (@is_planning() or @is_paused or not @has_rebuild)
  if reply == "ERR mode" { return }

  ready = @ready().filter(cell => (only_table else cell.table) == cell.table)
  ["OK", "batch", number, ..] = reply.words().list()[..] else {
    expect ready.is_empty() and reply == "OK nothing is ready; {@stage().1}"
    return
  }

  is_refill = not @unsound.has(ready[0])
  var cells = List<Cell>()
  for cell in @cells[ready[0].table].filter(cell => cell.first >= ready[0].first) {
    if cells.size == limit or not ready.has(cell) or @unsound.has(cell) == is_refill { break }
    cells.push(cell)
  }

  if is_refill { @refilling.extend(cells) } else { @hopeful.extend(cells) }
  expect reply == "OK {@describe_batch(number, cells)}"
  expect not @batch_numbers.has(number)
  @batch_numbers.push(number)
  @ruined = @ruined.difference(Set.of(cells))
  @purged = @purged.difference(Set.of(cells))
  @deleted = @deleted.difference(Set.of(cells))
  @batches[number] = cells
}

fn Model.report(edit self, edit session: Session, numbers: [Text], outcome: Str) {
  if numbers.is_empty() { return }
  number = sim.one_of(numbers)
  reply = session.send("{outcome} {number}")
  cells = @batches.get(number) else {
    expect reply == "ERR missing"
    return
  }

  @batches.retain((other, _) => other != number)
  lost = @purged.union(@deleted)
  if @refilling.has(cells[0]) {
    back = cells.filter(cell => outcome == "done" and not lost.has(cell) and not @ruined.has(cell))
    @expired = @expired.difference(Set.of(back))
    @refilling = @refilling.difference(Set.of(cells))
    expect reply
      == "OK batch {number} {outcome}: {back.size} refilled, {cells.size - back.size} expired"
    return
  }

  for cell in cells {
    if outcome == "done" and @hopeful.has(cell) {
      @unsound.swap_remove(cell)
      if not lost.has(cell) { @expired.swap_remove(cell) }
    }

    @hopeful.swap_remove(cell)
  }

  plan = @plan()
  stale = cells.count(cell => plan.has(cell))
  expect reply == "OK batch {number} {outcome}: {cells.size - stale} trusted, {stale} stale"
}

fn Model.set_paused(edit self, edit session: Session, is_paused: Bool) {
  expect session.send(if is_paused { "PAUSE" } else { "RESUME" }).starts_with("OK") == @has_rebuild
  @is_paused = is_paused and @has_rebuild
}

fn Model.close(edit self, edit session: Session) {
  if not (@has_rebuild or @is_remembered) or not @batches.is_empty() {
    expect session.send("CLOSE") == "ERR mode"
    return
  }

  @revise(edit session, "CLOSE")
  @is_remembered = not @unsound.is_empty()
  if not @is_remembered { @touched = Set() }
  @has_rebuild = false
  @is_paused = false
  @has_unseen_work = not @unsound.is_empty()
}

// The columns say how often each step is taken, in two kinds of session.
table Step        | rebuilding: Size | reshaping: Size {
  mark            | 3                | 3
  unmark          | 1                | 1
  restore         | 2                | 1
  restore_batch   | 1                | 1
  expire          | 2                | 1
  expire_in_use   | 2                | 1
  load            | 1                | 3
  load_earlier    | 1                | 3
  mistype         | 1                | 1
  add_source      | 0                | 1
  add_table       | 1                | 4
  drop            | 1                | 7
  close           | 1                | 3
  pause_or_resume | 1                | 1
  hold_or_release | 2                | 2
  confirm         | 6                | 5
  next            | 6                | 4
  next_of_table   | 3                | 3
  done            | 6                | 5
  failed          | 1                | 1
  done_again      | 1                | 1
}

fn Model.step(edit self, edit session: Session, step: Step) {
  if @tables.is_empty() { return @declare(edit session, true) }
  match step {
    :mark => @mark(edit session, @any_source())
    :unmark => @unmark(edit session, @any_source())
    :restore => @restore(edit session, @any_cells(@any_table(), 30))
    :restore_batch => @restore_batch(edit session)
    :expire => @expire(edit session, @any_cells(@any_table(), 9))
    :expire_in_use => @expire_in_use(edit session)
    :load => @load(edit session, shifted(@loaded, Sim.below(5)), Sim.below(4) == 0)
    :load_earlier => @load(edit session, shifted(@loaded, -1 - Sim.below(5)), Sim.below(4) > 0)
    :mistype => @mistype(edit session)
    :add_source | :add_table => if @tables.size < 7 { @declare(edit session, step is :add_source) }
    :drop => @drop(edit session, @any_table())
    :close => @close(edit session)
    :pause_or_resume => @set_paused(edit session, not @is_paused and Sim.below(2) == 0)
    :hold_or_release => @set_held(edit session, @any_table(), Sim.below(2) == 0)
    :confirm => @confirm(edit session)
    :next => @next(edit session, none)
    :next_of_table => @next(edit session, @any_table())
    :done | :failed => @report(edit session, @batches.keys(), step.name)
    :done_again => @report(edit session, @batch_numbers, "done")
  }
}

fn run_session(weight: fn(Step) -> Size, keep_share: Int = 1) {
  steps = Step.all.flat_map(step => List.filled(weight(step), step))
  var model = Model { keep_share }, session = Session([])
  model.revise(edit session, "LOADED {first_loaded}")
  for t in 0..5 { model.declare(edit session, t < 2) }
  for _ in 0..90 {
    model.step(edit session, sim.one_of(steps))
    model.check(edit session)
  }
}

test "the console agrees with a slow model through long rebuilds" {
  set_time_limit(120s)
  simulate(() => run_session(step => step.rebuilding))
}

test "the console agrees with a slow model while tables and days come and go" {
  set_time_limit(120s)
  simulate(() => run_session(step => step.reshaping))
}

test "the console agrees with a slow model when most tables are purged, and need refills" {
  set_time_limit(120s)
  simulate(() => run_session(step => step.rebuilding, keep_share: 3))
}
