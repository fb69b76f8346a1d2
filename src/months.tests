// A monthly table's newest slice goes on gaining days, even while it's out in a batch.
import ./console { Session, staged_orders }

// Batch 1 is out, with March and April of rev.
fn rebuilding_april(loaded: Str) -> Session {
  var session = staged_orders()
  session.run(["LOADED {loaded} force", "TABLE rev monthly 2026-03 orders", "HOLD orders"])
  session.run(["RESTORE orders 2026-03", "MARK orders 2026-03-31..2026-04-01"])
  session.confirm()
  expect session.send("NEXT rev") == "OK batch 1 rev 2026-03..2026-04 (2 slices, cost 2)"
  session
}

test "a month that gains a day while it's out is stale, and is offered again with no CONFIRM" {
  var session = staged_orders()
  session.run(["TABLE rev monthly 2026-03 orders", "MARK orders 2026-03-31..2026-04-01"])
  session.run(["CONFIRM 6", "NEXT rev", "LOADED 2026-04-11"])
  expect session.send("TRUST rev").starts_with("  2026-03 rebuilding\n  2026-04 stale\n")
  expect session.send("NEXT rev").starts_with("OK nothing is ready")
  expect session.send("DONE 1") == "OK batch 1 done: 1 trusted, 1 stale"
  expect session.send("NEXT rev") == "OK batch 2 rev 2026-04 (1 slice, cost 1)"
}

test "a month gains a day just when LOADED moves forward from one that isn't its last" {
  (first, second, third, counts) = each(
    ("04-10", "04-10", "04-10", "2 trusted, 0 stale"),
    ("04-10", "04-09", "04-09", "2 trusted, 0 stale"),
    ("04-30", "05-01", "05-02", "2 trusted, 0 stale"),
    ("04-29", "04-30", "04-30", "1 trusted, 1 stale"),
    ("04-29", "06-01", "06-01", "1 trusted, 1 stale"),
    ("04-10", "04-09", "04-10", "1 trusted, 1 stale"),
    ("04-10", "04-11", "04-10", "1 trusted, 1 stale"),
  )

  var session = rebuilding_april("2026-{first}")
  session.run(["LOADED 2026-{second} force", "LOADED 2026-{third} force"])
  expect session.send("DONE 1") == "OK batch 1 done: {counts}"
}

test "a month that gains a day while it's out is stale, even if it only reads months" {
  var session = staged_orders()
  session.run(["SOURCE budget monthly 2026-04", "TABLE goal monthly 2026-04 budget"])
  session.run(["MARK budget 2026-04", "CONFIRM 7", "NEXT"])
  if each(false, true) { session.run(["EXPIRE goal 2026-04"]) }
  session.run(["LOADED 2026-04-11"])
  expect session.send("DONE 1") == "OK batch 1 done: 0 trusted, 1 stale"
}

test "a month that gains a day while its refill is out keeps its standing, and stays expired" {
  var session = staged_orders()
  session.run(["TABLE rev monthly 2026-04 orders", "SOURCE budget monthly 2026-04"])
  session.run(["TABLE gap monthly 2026-04 rev,budget", "EXPIRE rev 2026-04"])
  session.run(["MARK budget 2026-04", "CONFIRM 9", "NEXT", "LOADED 2026-04-11"])
  expect session.send("DONE 1") == "OK batch 1 done: 0 refilled, 1 expired"
  expect session.send("TRUST rev") == "  2026-04 trusted expired\nOK trusted"
  expect session.send("NEXT") == "OK batch 2 rev 2026-04 (1 slice, cost 1) refill"
}
