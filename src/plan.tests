import ./console { shop, short_memory }

test "the plan lists each affected slice once, with its cost" {
  var session = shop()
  expect session.send("PLAN") == "OK plan 6: 0 slices, cost 0"

  session.run(["MARK orders 2026-03-02..2026-03-04", "MARK orders 2026-03-07"])
  expect session.send("PLAN") == """
      marked orders 2026-03-02..2026-03-04,2026-03-07
      rebuild sales 2026-03-02..2026-03-04,2026-03-07 (4 slices, cost 16)
      rebuild weekly 2026-03-02..2026-03-13 (12 slices, cost 24)
      rebuild revenue 2026-03 (1 slice, cost 30)
      rebuild lifetime 2026-03..2026-04 (2 slices, cost 2)
    OK plan 8: 19 slices, cost 72
    """
}

test "a long list of dates is cut short, but all of it is counted" {
  var session = shop()
  for month in 1..=2 {
    for day in 1..28 by 2 { session.run(["MARK orders 2026-0{month}-{day.zero_pad(2)}"]) }
  }

  expect session.send("PLAN").contains(",2026-02-11 and 8 more ranges (28 slices, cost 112)\n")
}

test "the plan shows its expired inputs, which of them to restore, and what they block" {
  var session = short_memory()
  session.run(["MARK clicks 2026-03-05"])
  expect session.send("PLAN") == """
      marked clicks 2026-03-05
      rebuild visits 2026-03-05 (1 slice, cost 1)
      rebuild traffic 2026-03 (1 slice, cost 1)
      rebuild ever 2026-03..2026-04 (2 slices, cost 2)
      expired visits 2026-03-01..2026-03-31
      restore visits 2026-03-01..2026-03-04,2026-03-06..2026-03-31
      blocked traffic 2026-03
      blocked ever 2026-03..2026-04
    OK plan 6: 4 slices, cost 4, 3 blocked
    """

  session.run(["RESTORE visits 2026-03"])
  expect session.send("PLAN").ends_with("(2 slices, cost 2)\nOK plan 7: 4 slices, cost 4")
}

test "a running total needs the slice before its first stale one" {
  var session = shop()
  session.run(["TABLE total daily 2026-01 orders running keep=3", "MARK orders 2026-04-08"])
  expect session.send("PLAN")
    .contains("restore total 2026-04-07\n  blocked total 2026-04-08..2026-04-10\n")
}
