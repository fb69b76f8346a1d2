import ./console { staged_orders }

test "the plan refills the expired inputs that it doesn't rebuild" {
  var session = staged_orders()
  session.run(["MARK orders 2026-03-10"])
  expect session.send("PLAN") == """
      marked orders 2026-03-10
      rebuild stg 2026-03-10 (1 slice, cost 2)
      rebuild avg3 2026-03-10..2026-03-12 (3 slices, cost 15)
      refill stg 2026-03-08..2026-03-09,2026-03-11..2026-03-12 (4 slices, cost 8)
      expired stg 2026-03-08..2026-03-12
    OK plan 5: 4 slices, cost 17; 4 to refill, cost 8
    """
}

test "a slice whose source has expired isn't refilled, and blocks its readers" {
  var session = staged_orders()
  session.run(["MARK orders 2026-02-26"])
  expect session.send("PLAN").ends_with("""
      refill stg 2026-02-25,2026-02-27..2026-02-28 (3 slices, cost 6)
      expired stg 2026-02-24..2026-02-28
      restore stg 2026-02-24
      blocked avg3 2026-02-26
    OK plan 5: 4 slices, cost 17, 1 blocked; 3 to refill, cost 6
    """)
}

test "a running total is refilled from its last slice that's still there" {
  var session = staged_orders()
  session.run(["TABLE total daily 2026-03-05 stg running keep=10", "MARK orders 2026-03-10"])
  expect session.send("PLAN").contains("""
    refill stg 2026-03-05..2026-03-09,2026-03-11..2026-03-31 (26 slices, cost 52)
      refill total 2026-03-05..2026-03-09 (5 slices, cost 5)
      expired stg 2026-03-08..2026-03-31
    """)

  session.run(["RESTORE total 2026-03-09"])
  expect session.send("PLAN").ends_with("OK plan 7: 36 slices, cost 49; 23 to refill, cost 46")
}
