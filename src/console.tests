// A console with no network or disk, for the tests of other modules.
import ./commands
import ./protocol
import ./reports
import ./state { State }

pub type Session { pub state: State = State.new() }

pub fn Session.new(requests: [Str]) -> Session {
  var session = Session {}
  session.run(requests)
  session
}

// Returns the reply, or just "ERR" and the code if the request is refused.
pub fn Session.send(edit self, request: Str) -> Text {
  @respond(request) catch e { "ERR {e.code.name}" }
}

// Sends requests that all have to succeed.
pub fn Session.run(edit self, requests: [Str]) {
  for request in requests { expect not @send(request).starts_with("ERR") }
}

// The number of the plan that PLAN shows.
pub fn Session.plan_number(edit self) -> Text {
  plan = @send("PLAN")
  summary = plan.cut_text("OK plan ").1 else panic("PLAN always has a summary")
  summary.cut(':').0
}

pub fn Session.confirm(edit self) {
  number = @plan_number()
  @run(["CONFIRM {number}"])
}

fn Session.respond(edit self, request: Str) -> Text {
  match protocol.parse(request) {
    :query(query) => reports.answer(@state.load(), query)
    :command(command) => {
      var draft = @state.load()
      reply = commands.run(edit draft, command)
      @state.save(draft)
      reply
    }
  }
}

// A source, a rolling window, a monthly summary and a running total.
pub fn shop() -> Session {
  Session([
    "LOADED 2026-04-10",
    "SOURCE orders daily 2026-01-01",
    "TABLE sales daily 2026-01-01 orders cost=4",
    "TABLE weekly daily 2026-01-01 sales:7 cost=2",
    "TABLE revenue monthly 2026-01 sales cost=30",
    "TABLE lifetime monthly 2026-01 revenue running",
  ])
}

// The shop, with a confirmed plan for three wrong days.
pub fn shop_rebuilding() -> Session {
  var session = shop()
  session.run(["MARK orders 2026-03-02..2026-03-04"])
  session.confirm()
  session
}

// Requests batches and reports them done until none is ready. Returns their tables and dates.
pub fn Session.rebuild(edit self) -> List<Text> {
  var parts = List<Text>()
  loop {
    reply = @send("NEXT")
    ["OK", "batch", number, table, dates, ..] = reply.words().list()[..] else return parts
    @run(["DONE {number}"])
    parts.push("{table} {dates}")
  }
}

// Tables that are kept for 60 days, for 10 days and forever.
pub fn short_memory() -> Session {
  Session([
    "LOADED 2026-04-10",
    "SOURCE clicks daily 2026-01-01 keep=60",
    "TABLE visits daily 2026-01-01 clicks keep=10",
    "TABLE traffic monthly 2026-01 visits",
    "TABLE ever monthly 2026-01 traffic running",
  ])
}

// A rolling window on a source that's kept for 45 days.
pub const weekly_setup: [Str] = [
  "LOADED 2026-04-10",
  "SOURCE orders daily 2026-01-01 keep=45",
  "TABLE weekly daily 2026-01-01 orders:7 cost=2",
]

pub fn weekly_orders() -> Session { Session(weekly_setup) }

// The orders begin on March 1, but the tables that are built from them go back to January.
pub fn late_orders() -> Session {
  Session([
    "LOADED 2026-04-10",
    "SOURCE orders daily 2026-03-01 keep=45",
    "TABLE stg daily 2026-01-01 orders keep=10 cost=2",
    "TABLE avg3 daily 2026-01-01 stg:3 cost=5",
  ])
}

// The orders are kept from February 25, and their staging table from April 1.
pub const staged_setup: [Str] = [
  "LOADED 2026-04-10",
  "SOURCE orders daily 2026-01-01 keep=45",
  "TABLE stg daily 2026-01-01 orders keep=10 cost=2",
  "TABLE avg3 daily 2026-01-01 stg:3 cost=5",
]

pub fn staged_orders() -> Session { Session(staged_setup) }
