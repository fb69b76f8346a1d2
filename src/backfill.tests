import ./console { shop }

test "confirming takes the source as corrected, and leaves the rest stale" {
  var session = shop()
  expect session.send("CONFIRM 6") == "ERR mode"
  session.run(["MARK orders 2026-03-02"])
  expect session.send("CONFIRM 7") == "OK confirmed plan 7"
  expect session.send("CONFIRM 7") == "ERR mode"
  expect session.send("TRUST orders 2026-03-02") == "  2026-03-02 redone\nOK trusted"

  session.run(["UNMARK orders"])
  expect session.send("TRUST sales 2026-03-02").starts_with("  2026-03-02 stale\n")
}

test "a plan that has changed since it was shown can't be confirmed" {
  var session = shop()
  session.run(["MARK orders 2026-04-08..2026-04-09"])
  shown = session.plan_number()
  session.run([
    each(
      "MARK orders 2026-01-05",
      "UNMARK orders 2026-04-09",
      "LOADED 2026-04-11",
      "TABLE more daily 2026-01 sales",
    ),
  ])
  expect session.send("CONFIRM {shown}") == "ERR changed"
  session.confirm()
}

test "new days and tables join a confirmed plan, which then needs confirming again" {
  var session = shop()
  session.run(["MARK orders 2026-04-09"])
  session.confirm()
  session.run(["SOURCE refunds daily 2026-01"])
  expect session.send("CONFIRM 8") == "ERR mode"

  session.run(["LOADED 2026-05-01"])
  expect session.send("TRUST weekly").contains("2026-04-09..2026-04-15 stale")
  expect session.send("TRUST lifetime").contains("2026-04..2026-05 stale")
  session.confirm()

  session.run(["TABLE net daily 2026-01 orders,refunds"])
  expect session.send("TRUST net").contains("2026-04-09 stale")
  session.confirm()
}
