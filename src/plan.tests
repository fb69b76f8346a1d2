import ./console { shop, short_memory }

test "the plan lists each affected slice once, with its cost" {
  var session = shop()
  expect session.send("PLAN") == "OK plan 6: 0 slices, cost 0"

  session.run(["MARK orders 2026-03-02..2026-03-04", "MARK orders 2026-03-07"])
  expect session.send("PLAN") == """
      marked orders 2026-03-02..2026-03-04,2026-03-07
      rebuild sales 2026-03-02..2026-03-04,2026-03-07 (4 slices, cost 16)
      rebuild weekly 2026-03-02..2026-03-13 (12 slices, cost 24)
      rebuild revenue 2026-03 (1 slice, cost 30)
      rebuild lifetime 2026-03..2026-04 (2 slices, cost 2)
    OK plan 8: 19 slices, cost 72
    """
}

test "a long list of dates is cut short, but all of it is counted" {
  var session = shop()
  for month in 1..=2 {
    for day in 1..28 by 2 { session.run(["MARK orders 2026-0{month}-{day.zero_pad(2)}"]) }
  }

  expect session.send("PLAN").contains(",2026-02-11 and 8 more ranges (28 slices, cost 112)\n")
}

test "the plan shows its expired inputs, which of them to restore, and what they block" {
  var session = short_memory()
  session.run(["MARK clicks 2026-02-15"])  // The clicks are kept from 2026-02-10.
  expect session.send("PLAN") == """
      marked clicks 2026-02-15
      rebuild visits 2026-02-15 (1 slice, cost 1)
      rebuild traffic 2026-02 (1 slice, cost 1)
      rebuild ever 2026-02..2026-04 (3 slices, cost 3)
      refill visits 2026-02-10..2026-02-14,2026-02-16..2026-02-28 (18 slices, cost 18)
      expired visits 2026-02-01..2026-02-28
      restore visits 2026-02-01..2026-02-09
      blocked traffic 2026-02
      blocked ever 2026-02..2026-04
    OK plan 6: 5 slices, cost 5, 4 blocked; 18 to refill, cost 18
    """

  session.run(["RESTORE visits 2026-02"])
  expect session.send("PLAN").ends_with("(3 slices, cost 3)\nOK plan 7: 5 slices, cost 5")
}

test "a running total needs the slice before its first stale one" {
  var session = short_memory()
  session.run(["TABLE total daily 2026-01 clicks running keep=3", "MARK clicks 2026-04-08"])
  expect session.send("PLAN")
    .contains("restore total 2026-04-07\n  blocked total 2026-04-08..2026-04-10\n")
}
