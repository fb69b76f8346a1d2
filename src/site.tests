// Tests rules 2, 9 and 13 against what a warehouse really holds. The claims and the model only
// know what the console has been told, but here a job runs at any time between its NEXT and its
// report.
import sim
import ./calendar { Dates, Grain }
import ./console { Session }

// Each of these daily tables reads the one before it, and the first is a source.
table Table | window: Int | keep: Int {
  orders    | 0           | 9
  sales     | 1           | 3
  recent    | 3           | 1
  trend     | 2           | 5
}

// Days are counted from 1970-01-01, when all of the tables begin.
data Job { number: Text, table: Table, dates: Dates, is_refill: Bool }

type Site {
  session: Session,
  today: Int = 10,
  stored: Set<(Table, Int)> = Set(),  // the slices that really have data
  bad: Set<(Table, Int)> = Set(),     // from an old backup, or from a job that lacked an input
  held: Set<Table> = Set(),           // the tables whose purge is switched off
  jobs: List<Job> = [],               // handed out, and not yet run
  finished: List<Job> = [],           // run, and not yet reported
}

fn date(day: Int) -> Text { Grain.daily.format(day) }

fn table_named(name: Str) -> Table { Table.from_name(name) else panic("that isn't a table") }

fn dates_named(text: Str) -> Dates { Dates.parse(text) else panic("those aren't dates") }

fn Table.input(self) -> Table { Table.all[Int(self) - 1] }

fn Site.new() -> Site {
  var site = Site { session: Session([]) }
  site.session.run([
    "LOADED {date(site.today)}",
    "SOURCE orders daily {date(0)} keep={Table.orders.keep}",
  ])
  for table in Table.all[1..] {
    site.session.run([
      "TABLE {table.name} daily {date(0)} {table.input().name}:{table.window} keep={table.keep}",
    ])
  }

  for day in 0..=site.today { site.add_and_purge(day) }
  site
}

fn Site.add_and_purge(edit self, newest: Int) {
  for table in Table.all { @stored.add((table, newest)) }
  @stored.retain(((table, day)) => @held.has(table) or day > newest - table.keep)
}

fn Site.store(edit self, table: Table, dates: Dates) {
  for day in dates.first..=dates.last { @stored.add((table, day)) }
}

fn Site.has_inputs(self, table: Table, day: Int) -> Bool {
  every read in max(day - table.window + 1, 0)..=day { @stored.has((table.input(), read)) }
}

fn Site.is_refilling(self, table: Table, dates: Dates) -> Bool {
  (@jobs + @finished).any(job => {
    job.is_refill
      and job.table == table
      and job.dates.first <= dates.last
      and dates.first <= job.dates.last
  })
}

fn Site.is_shown_expired(edit self, table: Table, day: Int) -> Bool {
  @session.send("TRUST {table.name} {date(day)}").contains(" expired")
}

fn Site.load_a_day(edit self) {
  @today += 1
  @add_and_purge(@today)
  @session.run(["LOADED {date(@today)}"])
}

// The day stays if it's the first, or the console says that it's in use.
fn Site.take_back_a_day(edit self) {
  if @today == 0 { return }
  reply = @session.send("LOADED {date(@today - 1)} force")
  if reply == "ERR used" { return }
  expect reply.starts_with("OK")
  for table in Table.all {
    @stored.swap_remove((table, @today))
    @bad.swap_remove((table, @today))
  }

  @today -= 1
}

// Deletes a slice by hand. If a job is out, it's often one that the job writes or reads.
fn Site.delete_a_slice(edit self) {
  var choices = Table.all.map(table => (table, Sim.below(@today + 1)))
  for job in @jobs + @finished {
    choices += [(job.table, job.dates.last), (job.table.input(), job.dates.last)]
  }

  (table, day) = sim.one_of(choices)
  @stored.swap_remove((table, day))
  @bad.swap_remove((table, day))
  if @held.has(table) { @session.run(["RELEASE {table.name}"]) }
  @session.run(["EXPIRE {table.name} {date(day)}"])
  if @held.has(table) { @session.run(["HOLD {table.name}"]) }
}

// Restores a rebuild's expired slices from a backup that's older than the correction.
fn Site.restore_over_a_job(edit self) {
  rebuilds = (@jobs + @finished).filter(job => not job.is_refill)
  if rebuilds.is_empty() { return }
  job = sim.one_of(rebuilds)
  for day in job.dates.first..=job.dates.last {
    if not @is_shown_expired(job.table, day) { continue }
    @stored.add((job.table, day))
    @bad.add((job.table, day))
  }

  @session.run(["RESTORE {job.table.name} {date(job.dates.first)}..{date(job.dates.last)}"])
}

// Holds some of the tables that HOLDS asks for, and releases some of those that are held.
fn Site.change_holds(edit self) {
  reply = @session.send("HOLDS")
  for line in reply.lines() {
    match line.words().list()[..] {
      ["needed", name, ..] if Sim.below(3) < 2 => {
        @held.add(table_named(name))
        @session.run(["HOLD {name}"])
      }
      ["held", name] if Sim.below(3) == 2 => {
        @held.swap_remove(table_named(name))
        @session.run(["RELEASE {name}"])
      }
      else => {}
    }
  }
}

// Restores what the plan lists, and confirms it if it's waiting.
fn Site.follow_plan(edit self) {
  plan = @session.send("PLAN")
  for line in plan.lines() {
    ["restore", name, ranges] = line.words().list()[..] else continue
    for range in ranges.split(',') {
      if @is_refilling(table_named(name), dates_named(range)) {
        expect @session.send("RESTORE {name} {range}") == "ERR used"
        continue
      }

      @store(table_named(name), dates_named(range))
      @session.run(["RESTORE {name} {range}"])
    }
  }

  if @session.send("STATUS").contains("OK planning") { @session.confirm() }
}

fn Site.ask_for_job(edit self) {
  reply = @session.send("NEXT")
  ["OK", "batch", number, name, dates, ..] = reply.words().list()[..] else return
  job = Job {
    number,
    table: table_named(name),
    dates: dates_named(dates),
    is_refill: reply.ends_with(" refill"),
  }

  for day in job.dates.first..=job.dates.last { expect @has_inputs(job.table, day) }
  @jobs.push(job)
}

// A job over a missing input succeeds quietly, with a figure that's too small.
fn Site.run_job(edit self) {
  job = @jobs.pop() else return
  for day in job.dates.first..=job.dates.last {
    @bad.swap_remove((job.table, day))
    if not @has_inputs(job.table, day) { @bad.add((job.table, day)) }
  }

  @store(job.table, job.dates)
  @finished.push(job)
}

fn Site.send_report(edit self) {
  if @finished.pop() is some(job) {
    @session.run(["DONE {job.number}"])
    if job.is_refill { @delete_expired_rows(job) }
  }

  for (table, day) in copy @bad {
    if @is_refilling(table, Dates { first: day, last: day }) {
      expect @is_shown_expired(table, day)
    } else {
      expect @session.send("TRUST {table.name} {date(day)}").contains("OK untrusted")
    }
  }
}

// README.md says to do this.
fn Site.delete_expired_rows(edit self, job: Job) {
  for day in job.dates.first..=job.dates.last {
    if not @is_shown_expired(job.table, day) { continue }
    @stored.swap_remove((job.table, day))
    @bad.swap_remove((job.table, day))
  }
}

fn Site.finish(edit self) {
  for _ in 0..60 {
    @follow_plan()
    if @session.send("STATUS").contains("OK finished") { break }
    @ask_for_job()
    @run_job()
    @send_report()
  }

  expect @session.send("CLOSE") == "OK closed"
}

fn Site.mark_a_day(edit self) { @session.run(["MARK orders {date(Sim.below(@today + 1))}"]) }

type Event =
  | mark
  | load
  | take_back
  | delete
  | restore
  | change_holds
  | follow_plan
  | ask
  | run
  | report

test "a batch's inputs are really there, no bad figure is trusted, and the plan gets finished" {
  simulate(() => {
    var site = Site()
    for _ in 0..3 {
      for _ in 0..Sim.below(3) { site.take_back_a_day() }
      site.mark_a_day()
      for _ in 0..30 {
        match sim.one_of(Event.all) {
          :mark => site.mark_a_day()
          :load => site.load_a_day()
          :take_back => site.take_back_a_day()
          :delete => site.delete_a_slice()
          :restore => site.restore_over_a_job()
          :change_holds => site.change_holds()
          :follow_plan => site.follow_plan()
          :ask => site.ask_for_job()
          :run => site.run_job()
          :report => site.send_report()
        }
      }

      site.finish()
    }
  })
}
