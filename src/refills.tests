import ./console { staged_orders }

test "the plan refills the expired inputs that it doesn't rebuild" {
  var session = staged_orders()
  session.run(["MARK orders 2026-03-10"])
  expect session.send("PLAN") == """
      marked orders 2026-03-10
      rebuild stg 2026-03-10 (1 slice, cost 2)
      rebuild avg3 2026-03-10..2026-03-12 (3 slices, cost 15)
      refill stg 2026-03-08..2026-03-09,2026-03-11..2026-03-12 (4 slices, cost 8)
      expired stg 2026-03-08..2026-03-12
    OK plan 5: 4 slices, cost 17; 4 to refill, cost 8
    """
}

test "a slice whose source has expired isn't refilled, and blocks its readers" {
  var session = staged_orders()
  session.run(["MARK orders 2026-02-26"])
  expect session.send("PLAN").ends_with("""
      refill stg 2026-02-25,2026-02-27..2026-02-28 (3 slices, cost 6)
      expired stg 2026-02-24..2026-02-28
      restore stg 2026-02-24
      blocked avg3 2026-02-26
    OK plan 5: 4 slices, cost 17, 1 blocked; 3 to refill, cost 6
    """)
}

test "a running total is refilled from its last slice that's still there" {
  var session = staged_orders()
  session.run(["TABLE total daily 2026-03-05 stg running keep=10", "MARK orders 2026-03-10"])
  expect session.send("PLAN").contains("""
    refill stg 2026-03-05..2026-03-09,2026-03-11..2026-03-31 (26 slices, cost 52)
      refill total 2026-03-05..2026-03-09 (5 slices, cost 5)
      expired stg 2026-03-08..2026-03-31
    """)

  session.run(["RESTORE total 2026-03-09"])
  expect session.send("PLAN").ends_with("OK plan 7: 36 slices, cost 49; 23 to refill, cost 46")
}

test "the plan waits for CONFIRM for as long as it has a refill that wasn't confirmed" {
  var session = staged_orders()
  session.run(["MARK orders 2026-02-26", "CONFIRM 5", "RESTORE orders 2026-02-24"])
  expect session.send("PLAN").ends_with("OK plan 6: 4 slices, cost 17; 4 to refill, cost 8")
  expect session.send("STATUS").contains("OK planning")
  expect session.send("NEXT") == "ERR mode"

  session.run(["RESTORE stg 2026-02-24"])
  expect session.send("STATUS").contains("OK rebuilding")
}

test "refills that a purge adds after a hold wait for CONFIRM" {
  var session = staged_orders()
  session.run([
    "MARK orders 2026-04-03",
    "CONFIRM 5",
    "HOLD stg",
    "LOADED 2026-04-11",
    "RELEASE stg",
  ])
  expect session.send("TRUST stg 2026-04-01") == "  2026-04-01 trusted\nOK trusted"

  session.run(["LOADED 2026-04-12"])
  expect session.send("PLAN").contains("  refill stg 2026-04-01..2026-04-02 (2 slices, cost 4)\n")
  expect session.send("NEXT") == "ERR mode"
  session.run(["CONFIRM 7", "NEXT"])
}

test "only the last confirmed plan covers a refill" {
  var session = staged_orders()
  session.run(["MARK orders 2026-03-10", "CONFIRM 5", "RESTORE stg 2026-03-08"])
  is_confirmed_again = each(false, true)
  if is_confirmed_again { session.run(["MARK orders 2026-04-06", "CONFIRM 7"]) }
  session.run(["LOADED 2026-04-11"])
  expect session.send("STATUS").contains("OK planning") == is_confirmed_again
}
