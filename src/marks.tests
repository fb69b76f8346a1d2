// MARK and UNMARK.
import server/scenarios
import ./console { shop, staged_orders }
import ./main { mark_three_days, run, send, with_server }

with scenarios

test "a mark spoils what's built from it at once, until it's taken back" {
  var session = shop()
  expect session.send("MARK orders 2026-03-02..2026-03-04")
    == "OK marked orders 2026-03-02..2026-03-04"
  expect session.send("TRUST orders 2026-03-04") == "  2026-03-04 wrong\nOK untrusted: 1 of 1 slice"
  expect session.send("TRUST weekly 2026-03") == """
      2026-03-01 trusted
      2026-03-02..2026-03-10 stale
      2026-03-11..2026-03-31 trusted
    OK untrusted: 9 of 31 slices
    """

  session.run(["UNMARK orders 2026-03-03..2026-03-09"])
  expect session.send("TRUST weekly").ends_with("OK untrusted: 7 of 100 slices")
  session.run(["UNMARK orders"])
  expect session.send("TRUST lifetime") == "  2026-01..2026-04 trusted\nOK trusted"
}

test "UNMARK is refused if it names a confirmed correction and no mark" {
  var session = staged_orders()
  session.run(["MARK orders 2026-04-05", "CONFIRM 5"])
  expect session.send(each("UNMARK orders 2026-04-05", "UNMARK orders")) == "ERR used"
  expect session.send("PLAN").ends_with("OK plan 5: 4 slices, cost 17")

  session.run(["UNMARK orders 2026-04-06", "MARK orders 2026-04-07", "UNMARK orders"])
  expect session.send("TRUST orders 2026-04-05..2026-04-07")
    == "  2026-04-05 redone\n  2026-04-06..2026-04-07 trusted\nOK trusted"
}

test "UNMARK takes back a second mark, and is otherwise refused until CLOSE forgets the first" {
  var session = staged_orders()
  session.run(["MARK orders 2026-04-05", "CONFIRM 5", "MARK orders 2026-04-05", "UNMARK orders"])
  session.run(["CLOSE"])
  expect session.send("UNMARK orders") == "ERR used"

  session.confirm()
  _ = session.rebuild()
  expect session.send("UNMARK stg") == "ERR derived"
  session.run(["CLOSE", "UNMARK orders"])
}

test "only a source's loaded days can be marked" {
  var session = shop()
  expect session.send("MARK sales 2026-03-02") == "ERR derived"
  expect session.send("MARK refunds 2026-03-02") == "ERR missing"
  expect session.send("MARK orders") == "ERR syntax"
  expect session.send("MARK orders 2026-04-10..2026-04-11") == "ERR dates"
  expect session.send("MARK orders 2025-12-31..2026-01-01") == "ERR dates"
  expect session.send("TRUST revenue 2026-05") == "ERR dates"
}

test "a mark also spoils tables and days that are added later" {
  var session = shop()
  session.run([
    "MARK orders 2026-04-10",
    "LOADED 2026-05-01 force",
    "TABLE copy monthly 2026-04 weekly",
  ])
  expect session.send("TRUST weekly").contains("2026-04-10..2026-04-16 stale")
  expect session.send("TRUST copy").starts_with("  2026-04 stale\n  2026-05 trusted\n")
}

test "an UNMARK that's too late says that the correction has been confirmed" {
  with_server(() => {
    mark_three_days()
    run(["CONFIRM 5"])
    expect send("analyst", "UNMARK orders")
      == "ERR used the correction has been confirmed, so it can't be taken back"
  })
}
