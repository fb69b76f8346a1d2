// LOADED, which adds days to every table or takes them back.
import server/scenarios
import ./console { Session, short_memory, staged_orders, weekly_orders }
import ./main { mark_three_days, send, with_server }

with scenarios

test "LOADED takes one day, and not a month or a range" {
  var session = weekly_orders()
  dates = each("2026-04", "2026-04-11..2026-04-12", "2026-04-11..2026-04-11", "2026-04-11 now")
  expect session.send("LOADED {dates}{each("", " force")}") == "ERR syntax"
}

test "without force, LOADED goes up to 14 days ahead, and not back" {
  var session = weekly_orders()
  expect session.send("LOADED 2026-04-25") == "ERR dates"
  session.run(["LOADED 2026-04-24", "LOADED 2026-04-24", "LOADED 2026-04-24 force"])
  expect session.send(each("LOADED 2026-04-23", "LOADED 2025-12-31 force")) == "ERR dates"

  session.run(["DROP weekly", "DROP orders", "LOADED 2036-04-10", "LOADED 2016-04-10"])
}

test "a LOADED that's refused for lack of force says so" {
  with_server(() => {
    mark_three_days()
    for request in ["LOADED 2026-04-29", "LOADED 2036-05-01"] {
      reply = send("analyst", request)
      expect reply.starts_with("ERR dates ") and reply.contains("force")
    }
  })
}

// ## Going back

test "a mistyped day can be undone, but what it made expire stays expired" {
  var session = short_memory()
  visits = session.send("TRUST visits")
  session.run(["LOADED 2036-04-10 force", "LOADED 2026-04-10 force"])

  // The console can't tell a typo from days that were taken back, whose purges really happened.
  expect session.send("TRUST visits") == "  2026-01-01..2026-04-10 trusted expired\nOK trusted"
  session.run(["RESTORE visits 2026-04-01..2026-04-10"])
  expect session.send("TRUST visits") == visits

  session.run(["MARK clicks 2026-04-10"])
  expect session.send("LOADED 2026-04-09 force") == "ERR used"
}

test "a mistyped year needs force, and can be undone during a rebuild" {
  var session = weekly_orders()
  session.run(["TABLE total daily 2026-01-01 orders running", "MARK orders 2026-04-01"])
  session.confirm()
  session.run(["NEXT"])
  for day in ["2036-04-11", "2026-04-11"] {
    expect session.send("LOADED {day}") == "ERR dates"
    expect session.send("LOADED {day} force") == "OK loaded through {day}"
  }

  plan = session.send("PLAN")
  expect plan.contains("  rebuild total 2026-04-01..2026-04-11 (11 slices, cost 11)\n")
  expect plan.contains("  restore orders 2026-03-26..2026-04-11\n")
  expect plan.ends_with(": 18 slices, cost 25, 18 blocked")
  expect session.send("DONE 1") == "OK batch 1 done: 0 trusted, 7 stale"
}

test "going back can't remove a slice that's marked or out" {
  var session = weekly_orders()
  session.run(["MARK orders 2026-04-09"])
  expect session.send("LOADED 2026-04-08 force") == "ERR used"
  session.confirm()
  expect session.send("NEXT").starts_with("OK batch 1 weekly 2026-04-09..2026-04-10 ")
  expect session.send("LOADED 2026-04-09 force") == "ERR used"
  session.run(["FAILED 1", "LOADED 2026-04-09 force"])
  expect session.send("NEXT") == "OK batch 2 weekly 2026-04-09 (1 slice, cost 2)"
}

// ## Months
// A monthly table's newest slice goes on gaining days, even while it's out in a batch.

// Batch 1 is out, with March and April of rev.
fn rebuilding_april(loaded: Str) -> Session {
  var session = staged_orders()
  session.run(["LOADED {loaded} force", "TABLE rev monthly 2026-03 orders", "HOLD orders"])
  session.run(["RESTORE orders 2026-03", "MARK orders 2026-03-31..2026-04-01"])
  session.confirm()
  expect session.send("NEXT rev") == "OK batch 1 rev 2026-03..2026-04 (2 slices, cost 2)"
  session
}

test "a month that gains a day while it's out is stale, and is offered again with no CONFIRM" {
  var session = staged_orders()
  session.run(["TABLE rev monthly 2026-03 orders", "MARK orders 2026-03-31..2026-04-01"])
  session.run(["CONFIRM 6", "NEXT rev", "LOADED 2026-04-11"])
  expect session.send("TRUST rev").starts_with("  2026-03 rebuilding\n  2026-04 stale\n")
  expect session.send("NEXT rev").starts_with("OK nothing is ready")
  expect session.send("DONE 1") == "OK batch 1 done: 1 trusted, 1 stale"
  expect session.send("NEXT rev") == "OK batch 2 rev 2026-04 (1 slice, cost 1)"
}

test "a month gains a day just when LOADED moves forward from one that isn't its last" {
  (first, second, third, counts) = each(
    ("04-10", "04-10", "04-10", "2 trusted, 0 stale"),
    ("04-10", "04-09", "04-09", "2 trusted, 0 stale"),
    ("04-30", "05-01", "05-02", "2 trusted, 0 stale"),
    ("04-29", "04-30", "04-30", "1 trusted, 1 stale"),
    ("04-29", "06-01", "06-01", "1 trusted, 1 stale"),
    ("04-10", "04-09", "04-10", "1 trusted, 1 stale"),
    ("04-10", "04-11", "04-10", "1 trusted, 1 stale"),
  )

  var session = rebuilding_april("2026-{first}")
  session.run(["LOADED 2026-{second} force", "LOADED 2026-{third} force"])
  expect session.send("DONE 1") == "OK batch 1 done: {counts}"
}

test "a month that gains a day while it's out is stale, even if it only reads months" {
  var session = staged_orders()
  session.run(["SOURCE budget monthly 2026-04", "TABLE goal monthly 2026-04 budget"])
  session.run(["MARK budget 2026-04", "CONFIRM 7", "NEXT"])
  if each(false, true) { session.run(["EXPIRE goal 2026-04"]) }
  session.run(["LOADED 2026-04-11"])
  expect session.send("DONE 1") == "OK batch 1 done: 0 trusted, 1 stale"
}

test "a month that gains a day while its refill is out keeps its standing, and stays expired" {
  var session = staged_orders()
  session.run(["TABLE rev monthly 2026-04 orders", "SOURCE budget monthly 2026-04"])
  session.run(["TABLE gap monthly 2026-04 rev,budget", "EXPIRE rev 2026-04"])
  session.run(["MARK budget 2026-04", "CONFIRM 9", "NEXT", "LOADED 2026-04-11"])
  expect session.send("DONE 1") == "OK batch 1 done: 0 refilled, 1 expired"
  expect session.send("TRUST rev") == "  2026-04 trusted expired\nOK trusted"
  expect session.send("NEXT") == "OK batch 2 rev 2026-04 (1 slice, cost 1) refill"
}
