import ./console { late_orders, Session, staged_orders }

test "the plan refills the expired inputs that it doesn't rebuild" {
  var session = staged_orders()
  session.run(["MARK orders 2026-03-10"])
  expect session.send("PLAN") == """
      marked orders 2026-03-10
      rebuild stg 2026-03-10 (1 slice, cost 2)
      rebuild avg3 2026-03-10..2026-03-12 (3 slices, cost 15)
      refill stg 2026-03-08..2026-03-09,2026-03-11..2026-03-12 (4 slices, cost 8)
      expired stg 2026-03-08..2026-03-12
    OK plan 5: 4 slices, cost 17; 4 to refill, cost 8
    """
}

test "a slice whose source has expired isn't refilled, and blocks its readers" {
  var session = staged_orders()
  session.run(["MARK orders 2026-02-26"])
  expect session.send("PLAN").ends_with("""
      refill stg 2026-02-25,2026-02-27..2026-02-28 (3 slices, cost 6)
      expired stg 2026-02-24..2026-02-28
      restore stg 2026-02-24
      blocked avg3 2026-02-26
    OK plan 5: 4 slices, cost 17, 1 blocked; 3 to refill, cost 6
    """)
}

test "a slice that ends before its input begins has to be restored, and isn't refilled" {
  var session = late_orders()
  session.run(["MARK orders 2026-03-01"])
  expect session.send("PLAN") == """
      marked orders 2026-03-01
      rebuild stg 2026-03-01 (1 slice, cost 2)
      rebuild avg3 2026-03-01..2026-03-03 (3 slices, cost 15)
      refill stg 2026-03-02..2026-03-03 (2 slices, cost 4)
      expired stg 2026-02-27..2026-03-03
      restore stg 2026-02-27..2026-02-28
      blocked avg3 2026-03-01..2026-03-02
    OK plan 5: 4 slices, cost 17, 2 blocked; 2 to refill, cost 4
    """

  session.confirm()
  expect session.rebuild() == ["stg 2026-03-01", "stg 2026-03-02..2026-03-03", "avg3 2026-03-03"]
  session.run(["RESTORE stg 2026-02-27..2026-02-28"])
  expect session.rebuild() == ["avg3 2026-03-01..2026-03-02"]
}

test "any one input that begins after a slice's last day stops its refill, in either grain" {
  (grain, late, to_restore) = each(
    ("daily", "daily 2026-02-28", "2026-01-01..2026-02-27"),
    ("daily", "monthly 2026-02-28", "2026-01-01..2026-01-31"),
    ("monthly", "daily 2026-02-28", "2026-01"),
    ("monthly", "daily 2026-03-01", "2026-01..2026-02"),
    ("monthly", "monthly 2026-02", "2026-01"),
  )

  var session = Session([
    "LOADED 2026-04-10",
    "SOURCE early daily 2025-12",
    "SOURCE late {late}",
    "TABLE both {grain} 2026-01 {each("early,late", "late:3,early", "early,late:all")} keep=1",
    "TABLE ever monthly 2026-04 both:all",
    "MARK early 2026-04-10",
  ])
  expect session.send("PLAN").contains("  restore both {to_restore}\n")
}

test "an expired slice from before its input began stops the refills that would read it" {
  var session = late_orders()
  session.run(["TABLE total daily 2026-02 orders running keep=1", "MARK orders 2026-04-10"])
  expect session.send("PLAN").contains("  restore total 2026-04-09\n")

  session.run(["RESTORE total 2026-02-28"])
  expect session.send("PLAN").contains("  refill total 2026-03-01..2026-04-09 ")
}

test "a running total is refilled from its last slice that's still there" {
  var session = staged_orders()
  session.run(["TABLE total daily 2026-03-05 stg running keep=10", "MARK orders 2026-03-10"])
  expect session.send("PLAN").contains("""
    refill stg 2026-03-05..2026-03-09,2026-03-11..2026-03-31 (26 slices, cost 52)
      refill total 2026-03-05..2026-03-09 (5 slices, cost 5)
      expired stg 2026-03-08..2026-03-31
    """)

  session.run(["RESTORE total 2026-03-09"])
  expect session.send("PLAN").ends_with("OK plan 7: 36 slices, cost 49; 23 to refill, cost 46")
}

test "the plan waits for CONFIRM for as long as it has a refill that wasn't confirmed" {
  var session = staged_orders()
  session.run(["MARK orders 2026-02-26", "CONFIRM 5", "RESTORE orders 2026-02-24"])
  expect session.send("PLAN").ends_with("OK plan 6: 4 slices, cost 17; 4 to refill, cost 8")
  expect session.send("STATUS").contains("OK planning")
  expect session.send("NEXT") == "ERR mode"

  session.run(["RESTORE stg 2026-02-24"])
  expect session.send("STATUS").contains("OK rebuilding")
  expect session.send("NEXT") == "OK batch 1 stg 2026-02-25 (1 slice, cost 2) refill"
}

test "refills that a purge adds after a hold wait for CONFIRM" {
  var session = staged_orders()
  session.run([
    "MARK orders 2026-04-03",
    "CONFIRM 5",
    "HOLD stg",
    "LOADED 2026-04-11",
    "RELEASE stg",
  ])
  expect session.send("TRUST stg 2026-04-01") == "  2026-04-01 trusted\nOK trusted"

  session.run(["LOADED 2026-04-12"])
  expect session.send("PLAN").contains("  refill stg 2026-04-01..2026-04-02 (2 slices, cost 4)\n")
  expect session.send("NEXT") == "ERR mode"
  session.run(["CONFIRM 7", "NEXT"])
}

test "only the last confirmed plan covers a refill" {
  var session = staged_orders()
  session.run(["MARK orders 2026-03-10", "CONFIRM 5", "RESTORE stg 2026-03-08"])
  is_confirmed_again = each(false, true)
  if is_confirmed_again { session.run(["MARK orders 2026-04-06", "CONFIRM 7"]) }
  session.run(["LOADED 2026-04-11"])
  expect session.send("STATUS").contains("OK planning") == is_confirmed_again
}

// Refill batch 1 is out, with March 8 and 9 of stg.
fn refilling() -> Session {
  var session = staged_orders()
  session.run(["MARK orders 2026-03-10", "CONFIRM 5"])
  expect session.send("NEXT") == "OK batch 1 stg 2026-03-08..2026-03-09 (2 slices, cost 4) refill"
  session
}

test "refills come in batches of their own, keep their standing, and are expired until DONE" {
  var session = refilling()
  expect session.send("NEXT") == "OK batch 2 stg 2026-03-10 (1 slice, cost 2)"
  expect session.send("NEXT") == "OK batch 3 stg 2026-03-11..2026-03-12 (2 slices, cost 4) refill"
  expect session.send("BATCHES").ends_with("(2 slices, cost 4) refill\nOK 3 batches out")
  expect session.send("TRUST stg 2026-03-09") == "  2026-03-09 trusted expired\nOK trusted"
  expect session.send("RESTORE stg 2026-03-09") == "ERR used"
  expect session.send("DONE 1") == "OK batch 1 done: 2 refilled, 0 expired"
  expect session.send("FAILED 3") == "OK batch 3 failed: 0 refilled, 2 expired"

  session.run(["DONE 2", "NEXT", "DONE 4"])
  expect session.send("TRUST stg 2026-03-08..2026-03-12") == """
      2026-03-08..2026-03-09 trusted
      2026-03-10 redone
      2026-03-11..2026-03-12 trusted
    OK trusted
    """
  expect session.send("NEXT") == "OK batch 5 avg3 2026-03-10..2026-03-12 (3 slices, cost 15)"
}

test "a refill that a confirmed correction spoils stays expired, and is rebuilt after its report" {
  var session = refilling()
  session.run(["MARK orders 2026-03-09", "CONFIRM 6"])
  expect session.send("NEXT") == "OK batch 2 stg 2026-03-07 (1 slice, cost 2) refill"
  expect session.send("DONE 1") == "OK batch 1 done: 1 refilled, 1 expired"
  expect session.send("TRUST stg")
    .contains("  2026-03-08 trusted\n  2026-03-09..2026-03-10 stale expired\n")
  expect session.send("NEXT") == "OK batch 3 stg 2026-03-09..2026-03-10 (2 slices, cost 4)"
}

test "a spoiled refill is still out, so it can't be rebuilt, restored or taken back" {
  var session = refilling()
  session.run(["MARK orders 2026-03-09", "CONFIRM 6", "NEXT"])
  expect session.send(each("RESTORE stg 2026-03-09", "LOADED 2026-03-08 force")) == "ERR used"
  expect session.send("NEXT") == "OK batch 3 stg 2026-03-10 (1 slice, cost 2)"
}

test "a mark that isn't confirmed doesn't stop a refill" {
  var session = refilling()
  session.run(["MARK orders 2026-03-09"])
  expect session.send("DONE 1") == "OK batch 1 done: 2 refilled, 0 expired"
  expect session.send("TRUST stg").contains("  2026-03-08 trusted\n  2026-03-09 stale\n")
}

test "a purge undoes a refill, which is offered again with no CONFIRM" {
  var session = refilling()
  session.run(["NEXT", "LOADED 2026-04-11"])
  expect session.send("DONE 1") == "OK batch 1 done: 0 refilled, 2 expired"
  expect session.send("DONE 2") == "OK batch 2 done: 1 trusted, 0 stale"
  expect session.send("NEXT") == "OK batch 3 stg 2026-03-08..2026-03-12 (5 slices, cost 10) refill"
}

test "a refill whose input expires while it's out stays expired, even if that input is restored" {
  var session = staged_orders()
  session.run(["MARK orders 2026-02-27", "HOLD stg", "CONFIRM 5", "NEXT", "LOADED 2026-04-11"])
  session.run(["RESTORE orders 2026-02-25"])
  expect session.send("DONE 1") == "OK batch 1 done: 1 refilled, 1 expired"
  expect session.send("NEXT") == "OK batch 2 stg 2026-02-25 (1 slice, cost 2) refill"
}

test "a refill that a new day spoils stays expired" {
  var session = Session([
    "LOADED 2026-05-01",
    "SOURCE orders daily 2026-04",
    "TABLE weekly daily 2026-04 orders:7",
    "TABLE peak monthly 2026-04 weekly keep=1",
    "TABLE share daily 2026-04 peak",
  ])

  // This leaves the current month of peak expired and sound, and its next day suspect.
  session.run(["MARK orders 2026-04-10", "CONFIRM 6", "NEXT", "DONE 1", "NEXT"])
  session.run(["LOADED 2026-06-01 force", "DONE 2", "LOADED 2026-04-10 force"])
  expect session.send("NEXT") == "OK batch 3 peak 2026-04 (1 slice, cost 1) refill"
  session.run(["LOADED 2026-04-11"])
  expect session.send("DONE 3") == "OK batch 3 done: 0 refilled, 1 expired"
}

test "a refill that's no longer needed isn't offered, but one that's out has to be reported" {
  var session = refilling()
  session.run(["DROP avg3"])
  expect session.rebuild() == ["stg 2026-03-10"]
  expect session.send("STATUS")
    .ends_with("OK rebuilding: 0 slices untrusted; report the BATCHES that are out")
  expect session.send("CLOSE") == "ERR mode"
  expect session.send("DROP stg") == "ERR used"
  expect session.send("DONE 1") == "OK batch 1 done: 2 refilled, 0 expired"
  expect session.send("CLOSE") == "OK closed"
}
