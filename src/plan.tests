import ./console { shop }

test "the plan lists each affected slice once, with its cost" {
  var session = shop()
  expect session.send("PLAN") == "OK plan 6: 0 slices, cost 0"

  session.run(["MARK orders 2026-03-02..2026-03-04", "MARK orders 2026-03-07"])
  expect session.send("PLAN") == """
      marked orders 2026-03-02..2026-03-04,2026-03-07
      rebuild sales 2026-03-02..2026-03-04,2026-03-07 (4 slices, cost 16)
      rebuild weekly 2026-03-02..2026-03-13 (12 slices, cost 24)
      rebuild revenue 2026-03 (1 slice, cost 30)
      rebuild lifetime 2026-03..2026-04 (2 slices, cost 2)
    OK plan 8: 19 slices, cost 72
    """
}

test "a long list of dates is cut short, but all of it is counted" {
  var session = shop()
  for month in 1..=2 {
    for day in 1..28 by 2 { session.run(["MARK orders 2026-0{month}-{day.zero_pad(2)}"]) }
  }

  expect session.send("PLAN").contains(",2026-02-11 and 8 more ranges (28 slices, cost 112)\n")
}
