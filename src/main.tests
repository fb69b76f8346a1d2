// These tests run the real main on a simulated network, disk and clock.
import tasks
import server/rules
import server/scenarios {
  checkpoint, power_loss, send_sigterm, set_disk_fault, start, wait, write_bytes,
}
import ./console { Session, staged_setup, weekly_setup }
import ./state { SavedData, write_saved_data }

with scenarios

pub fn with_server(scenario: fn()) { scenarios.run(main, settings: ["--port", "8090"], scenario) }

// Starts the server on a data folder that already has this in it.
pub fn with_server_on(saved: SavedData, scenario: fn()) {
  scenarios.run(() => main_on(saved), settings: ["--port", "8090"], scenario)
}

fn main_on(saved: SavedData) -> u8 {
  save_to_data_folder(saved) catch _ { return 1 }
  main()
}

fn save_to_data_folder(saved: SavedData) {
  with saved_state.Store = database.open_in("data", saved_state.Options {}) {
    database.change(rules.no_caller(), (stored, _) => write_saved_data(edit stored, saved))
    database.close()
  }
}

// Sends a request on the named connection, which stays open. The reply is empty if none came.
pub fn send(connection: Str, request: Str) -> Text {
  write_bytes(connection, "{request}\n", 10s).bytes().utf8_lossy().trim_end()
}

pub fn run(requests: [Str]) {
  for request in requests { expect send("setup", request).starts_with("OK ") }
}

// Leaves plan 5 waiting to be confirmed.
pub fn mark_three_days() {
  run([
    "LOADED 2026-04-30",
    "SOURCE orders daily 2026-01",
    "TABLE sales daily 2026-01 orders",
    "TABLE revenue monthly 2026-01 sales",
    "MARK orders 2026-03-02..2026-03-04",
  ])
}

test "a declared table survives a power failure" {
  with_server(() => {
    expect send("before", "LOADED 2026-04-30") == "OK loaded through 2026-04-30"
    expect send("before", "SOURCE orders daily 2026-01") == "OK declared orders"
    power_loss()
    start([])
    expect send("after", "TABLES") == "  orders daily 2026-01-01..2026-04-30\nOK 1 table"
    expect send("after", "SOURCE orders monthly 2026-01").starts_with("ERR exists ")
  })
}

test "a rebuild carries on from where it was after a power failure" {
  with_server(() => {
    mark_three_days()
    run(["CONFIRM 5", "NEXT 1", "DONE 1", "NEXT", "MARK orders 2026-03-04", "PAUSE"])
    queries = ["STATUS", "PLAN", "BATCHES", "TABLES", "TRUST sales"]
    replies = queries.map(query => send("before", query))

    power_loss()
    start([])
    expect queries.map(query => send("after", query)) == replies
    expect send("after", "CONFIRM 6") == "OK confirmed plan 6"
    expect send("after", "NEXT") == "ERR mode the rebuild is paused"
    expect send("after", "DONE 2") == "OK batch 2 done: 1 trusted, 1 stale"
  })
}

test "a correction that CLOSE left unfinished is remembered after a power failure" {
  with_server(() => {
    run(weekly_setup)
    run(["MARK orders 2026-04-01", "CONFIRM 4", "CLOSE", "DROP weekly"])
    power_loss()
    start([])
    expect send("after", "STATUS").starts_with("  orders 1 redone\nOK finished")
    expect send("after", "TABLE weekly daily 2026-01-01 orders:7 cost=3") == "OK declared weekly"
    expect send("after", "PLAN")
      == "  rebuild weekly 2026-04-01..2026-04-07 (7 slices, cost 21)\nOK plan 7: 7 slices, cost 21"
    expect send("after", "NEXT").starts_with("ERR mode ")
  })
}

test "a hold survives a power failure, and protects only its own table" {
  with_server(() => {
    run(staged_setup)
    run(["MARK orders 2026-02-27", "HOLD stg"])
    power_loss()
    start([])
    expect send("after", "HOLDS") == "  needed orders 2026-02-25\n  held stg\nOK 1 held, 1 needed"
    expect send("after", "CONFIRM 5") == "OK confirmed plan 5"
    expect send("after", "NEXT")
      == "OK batch 1 stg 2026-02-25..2026-02-26 (2 slices, cost 4) refill"
    expect send("after", "LOADED 2026-04-11") == "OK loaded through 2026-04-11"
    expect send("after", "DONE 1") == "OK batch 1 done: 1 refilled, 1 expired"
    expect send("after", "PLAN").contains("  restore stg 2026-02-25\n")
  })
}

test "slices that EXPIRE named stay expired through a power failure and a new day" {
  with_server(() => {
    run(staged_setup)
    run(["EXPIRE stg 2026-04-03..2026-04-04"])
    power_loss()
    start([])
    expect send("after", "LOADED 2026-04-11") == "OK loaded through 2026-04-11"
    expect send("after", "RESTORE stg 2026-04-04") == "OK restored stg 2026-04-04"
    expect send("after", "TRUST stg") == """
        2026-01-01..2026-04-01 trusted expired
        2026-04-02 trusted
        2026-04-03 trusted expired
        2026-04-04..2026-04-11 trusted
      OK trusted
      """
  })
}

test "a slice that's restored while it's out is stale, even after a power failure and DONE" {
  with_server(() => {
    run(staged_setup)
    run(["MARK orders 2026-03-10", "CONFIRM 5", "NEXT", "DONE 1", "NEXT", "RESTORE stg 2026-03"])
    expect send("before", "TRUST stg 2026-03-10").starts_with("  2026-03-10 stale\n")
    power_loss()
    start([])
    expect send("after", "DONE 2") == "OK batch 2 done: 0 trusted, 1 stale"
    expect send("after", "NEXT") == "OK batch 3 stg 2026-03-10 (1 slice, cost 2)"
  })
}

test "a purge still counts for the batches that were out, after going back, a hold and a restart" {
  with_server(() => {
    run(staged_setup)
    run(["MARK orders 2026-03-10", "CONFIRM 5", "NEXT", "NEXT"])
    run(["LOADED 2026-04-11", "LOADED 2026-04-10 force", "HOLD stg"])
    power_loss()
    start([])
    expect send("after", "DONE 1") == "OK batch 1 done: 0 refilled, 2 expired"
    expect send("after", "DONE 2") == "OK batch 2 done: 1 trusted, 0 stale"
    expect send("after", "TRUST stg 2026-03-10") == "  2026-03-10 redone expired\nOK trusted"
    expect send("after", "NEXT")
      == "OK batch 3 stg 2026-03-08..2026-03-12 (5 slices, cost 10) refill"
  })
}

test "a rebuilt slice that's spoiled while its refill is out waits for that, through a restart" {
  with_server(() => {
    run(staged_setup)
    run(["MARK orders 2026-04-05", "CONFIRM 5", "NEXT", "DONE 1", "EXPIRE stg 2026-04-05", "NEXT"])
    run(["MARK orders 2026-04-05", "CONFIRM 7"])
    expect send("before", "TRUST stg 2026-04-05").starts_with("  2026-04-05 stale expired\n")
    expect send("before", "NEXT") == "OK nothing is ready; report the BATCHES that are out"
    power_loss()
    start([])
    expect send("after", "FAILED 2") == "OK batch 2 failed: 0 refilled, 1 expired"
    expect send("after", "NEXT") == "OK batch 3 stg 2026-04-05 (1 slice, cost 2)"
  })
}

test "the server starts on a full disk, and answers queries" {
  with_server(() => {
    mark_three_days()
    send_sigterm()
    set_disk_fault(:full)
    start([])
    expect send("reader", "TRUST sales").ends_with("OK untrusted: 3 of 120 slices")
  })
}

test "whatever fails, a confirmation happens whole or not at all, and an answered one is kept" {
  with_server(() => {
    mark_three_days()
    reply = simulate(() => send("writer", "CONFIRM 5"))

    status = send("reader", "STATUS")
    was_saved =
      status.starts_with("  orders 3 redone\n  sales 3 stale\n  revenue 1 stale\nOK rebuilding")
    was_dropped =
      status.starts_with("  orders 3 wrong\n  sales 3 stale\n  revenue 1 stale\nOK planning")
    expect was_saved or (was_dropped and not reply.starts_with("OK"))
  })
}

// `whole_session` and `refill_session` have every command, each of which succeeds and changes
// something. They're written in stages, so that a test can stop at one.
const sales_declared: List<Str> = [
  "LOADED 2026-04-30",
  "SOURCE orders daily 2026-01 keep=40",
  "SOURCE spare daily 2026-01",
  "TABLE sales daily 2026-01 orders",
]

const plan_8_waiting: List<Str> = sales_declared + [
  "LOADED 2026-04-20 force",
  "MARK orders 2026-03-02..2026-03-05",
  "UNMARK orders 2026-03-05",
  "RESTORE orders 2026-03",
]

// Batch 1 has March 2 of sales, and two more slices are ready.
const first_batch_out: List<Str> = plan_8_waiting + ["CONFIRM 8", "NEXT 1"]

const whole_session: List<Str> = first_batch_out + [
  "DROP spare",
  "PAUSE",
  "DONE 1",
  "RESUME",
  "NEXT",
  "FAILED 2",
  "CLOSE",
  "DROP sales",
  "CLOSE",
]

const running_total_marked: List<Str> = [
  "LOADED 2026-04-20",
  "SOURCE orders daily 2026-04",
  "TABLE sales daily 2026-04 orders running keep=5",
  "MARK orders 2026-04-03",
]

// Batch 1 refills April 1 of sales.
const refill_out: List<Str> = running_total_marked + ["CONFIRM 4", "NEXT"]

// Batch 2 rebuilds April 3 of sales, which has expired.
const expired_rebuild_out: List<Str> = refill_out + [
  "HOLD sales",
  "LOADED 2026-04-21",
  "RELEASE sales",
  "DONE 1",
  "RESTORE sales 2026-04-02",
  "CONFIRM 6",
  "NEXT",
]

const refill_session: List<Str> = expired_rebuild_out + ["EXPIRE sales 2026-04-03", "DONE 2"]

// Between them, these show all that's saved of those sessions.
const overview: [Str] = [
  "TABLES", "STATUS", "PLAN", "HOLDS", "BATCHES", "TRUST orders", "TRUST sales",
]

// Cuts a refusal down to its code, as a `Session` does.
fn ask(connection: Str, request: Str) -> Text {
  reply = send(connection, request)
  if reply.starts_with("ERR ") { reply.words().list()[..2].join(" ") } else { reply }
}

fn look(connection: Str) -> List<Text> { overview.map(query => ask(connection, query)) }

// What a console that never crashes would show after these requests.
fn look_after(requests: [Str]) -> List<Text> {
  var session = Session(requests)
  overview.map(query => session.send(query))
}

test "every kind of change survives a power failure just after its reply" {
  requests = each(whole_session, refill_session)
  with_server(() => {
    for at, request in requests {
      expect send("writer-{at}", request).starts_with("OK ")
      power_loss()
      start([])
      expect look("reader-{at}") == look_after(requests[..=at])
    }
  })
}

// Sends the last of the requests through `send_with_faults`, which returns its reply.
fn check_whole_or_nothing(requests: [Str], send_with_faults: fn(Str) -> Text) {
  at = requests.size - 1
  (before, after) = (look_after(requests[..at]), look_after(requests))
  expect before != after
  with_server(() => {
    run(requests[..at])
    is_answered = send_with_faults(requests[at]).starts_with("OK")

    // A change that lost its connection may still be being saved, and land between two queries.
    if not is_answered { wait(10s) }
    seen = look("reader")
    expect seen == after or (seen == before and not is_answered)
  })
}

test "whatever fails, every kind of change happens whole or not at all, and an answered one is kept" {
  set_time_limit(120s)
  at = each(0..whole_session.size)
  check_whole_or_nothing(whole_session[..=at], request => simulate(() => send("writer", request)))
}

test "whatever fails, each step of a refill, a hold or an EXPIRE happens whole or not at all" {
  set_time_limit(120s)
  at = each(running_total_marked.size..refill_session.size)
  check_whole_or_nothing(refill_session[..=at], request => simulate(() => send("writer", request)))
}

test "a change stays whole if its connection is reset during a slow flush" {
  check_whole_or_nothing(
    sales_declared,
    request => simulate(
      replay: "random_fault(step, 1), random_fault(step, 2), random_fault(step, 6), order(3439025472), dice(54450)",
      () => send("writer", request),
    ),
  )
}

test "a report that can't be saved doesn't make anything trusted" {
  with_server(() => {
    mark_three_days()
    run(["CONFIRM 5", "NEXT"])
    set_disk_fault(:full)
    expect send("writer", "DONE 1") == "ERR down the change may not have been saved"
    expect send("reader", "TRUST sales").ends_with("OK untrusted: 3 of 120 slices")

    set_disk_fault(:ok)
    expect send("reader", "DONE 1") == "OK batch 1 done: 3 trusted, 0 stale"
  })
}

test "analysts who ask at once never get the same slice" {
  with_server(() => {
    mark_three_days()
    run(["CONFIRM 5"])
    replies = simulate(only: [], () => tasks.map_index(3, i => send("analyst-{i}", "NEXT 2")))
    expect replies.sorted() == [
      "OK batch 1 sales 2026-03-02..2026-03-03 (2 slices, cost 2)",
      "OK batch 2 sales 2026-03-04 (1 slice, cost 1)",
      "OK nothing is ready; report the BATCHES that are out",
    ]
  })
}

test "a correction that races with a report and a confirmation always leaves its slice stale" {
  with_server(() => {
    mark_three_days()
    run(["CONFIRM 5", "NEXT"])
    requests = ["DONE 1", "MARK orders 2026-03-03", "CONFIRM 6"]
    _ = simulate(only: [], () => tasks.map(requests, request => send(request, request)))
    expect send("reader", "TRUST sales 2026-03-02..2026-03-04")
      .starts_with("  2026-03-02 redone\n  2026-03-03 stale\n  2026-03-04 redone\n")
  })
}

test "two commands that race have the replies and the effect of one after the other" {
  requests = each(
    ["DONE 1", "DONE 1"],
    ["DONE 1", "FAILED 1"],
    ["FAILED 1", "NEXT"],
    ["FAILED 1", "DROP sales"],
    ["DONE 1", "CLOSE"],
    ["NEXT", "PAUSE"],
    ["NEXT", "MARK orders 2026-03-03"],
    ["NEXT", "TABLE extra daily 2026-01 orders"],
    ["NEXT sales", "DROP spare"],
    ["NEXT", "LOADED 2026-03-03 force"],
    ["DONE 1", "LOADED 2026-04-21"],
    ["DONE 1", "EXPIRE orders 2026-03-02"],
    ["DONE 1", "EXPIRE sales 2026-03-02"],
    ["NEXT", "EXPIRE orders 2026-03-03"],
  )

  check_race(first_batch_out, requests)
}

test "two commands that race while a refill is out are served one after the other" {
  requests = each(
    ["DONE 1", "RESTORE sales 2026-04-01"],
    ["DONE 1", "LOADED 2026-04-21"],
    ["DONE 1", "NEXT"],
    ["HOLD sales", "LOADED 2026-04-21"],
    ["DONE 1", "EXPIRE sales 2026-04-01"],
    ["HOLD sales", "EXPIRE sales 2026-04-20"],
  )

  check_race(refill_out, requests)
}

test "a RESTORE that races with the DONE of its slice is served before it or after it" {
  check_race(expired_rebuild_out, ["DONE 2", "RESTORE sales 2026-04-03"])
}

test "an UNMARK that races with CONFIRM is served before it or after it" {
  check_race(plan_8_waiting, ["CONFIRM 8", "UNMARK orders"])
}

fn check_race(setup: [Str], requests: [Str]) {
  outcomes = [[0, 1], [1, 0]].map(order => {
    var session = Session(setup), replies: List<Text> = ["", ""]
    for i in order { replies[i] = session.send(requests[i]) }
    replies + overview.map(query => session.send(query))
  })

  with_server(() => {
    run(setup)
    replies = simulate(only: [], () => tasks.map_index(2, i => ask("analyst-{i}", requests[i])))
    expect outcomes.has(replies + look("reader"))
  })
}

test "a stranger's first line closes the connection, but an analyst's typo doesn't" {
  with_server(() => {
    reply = write_bytes("stranger", "EHLO there\nLOADED 2026-04-30\n", 1s)
    expect reply.bytes().starts_with("ERR unknown ")
    expect reply.is_closed()

    expect send("analyst", "\r\ntables\r") == "OK 0 tables"
    expect send("analyst", "TABELS").starts_with("ERR unknown ")
    expect send("analyst", "TABLES") == "OK 0 tables"
  })
}

test "a line that's too long is refused" {
  with_server(() => {
    expect send("analyst", "x".repeat(5_000)) == "ERR limit a line can have 4096 bytes"
  })
}

test "a shutdown doesn't wait for an idle client" {
  with_server(() => {
    expect send("analyst", "TABLES") == "OK 0 tables"
    since = checkpoint()
    send_sigterm()
    expect since.exit_codes() == [0]
    expect checkpoint().at - since.at < 1000
  })
}
