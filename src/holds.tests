// HOLD and RELEASE, which switch a table's purge off and on, and HOLDS.
import ./console { staged_orders }

test "nothing in a held table expires, until its first new slice after RELEASE" {
  var session = staged_orders()
  for _ in 0..2 { expect session.send("HOLD stg") == "OK held stg" }
  session.run(["LOADED 2026-04-24"])
  for _ in 0..2 { expect session.send("RELEASE stg") == "OK released stg" }
  expect session.plan_number() == "5"
  session.run(["LOADED 2026-04-24"])
  expect session.send("TRUST stg").starts_with("  2026-01-01..2026-03-31 trusted expired\n")

  session.run(["LOADED 2026-04-25"])
  expect session.send("TRUST stg").starts_with("  2026-01-01..2026-04-15 trusted expired\n")
  expect session.send("HOLD avg3") == "OK held avg3"
  expect session.send(each("HOLD nope", "RELEASE nope")) == "ERR missing"
}

test "a hold outlasts CLOSE, but not DROP" {
  var session = staged_orders()
  session.run(["MARK orders 2026-04-05", "HOLD stg", "CONFIRM 5"])
  _ = session.rebuild()
  session.run(["CLOSE", "LOADED 2026-04-11"])
  expect session.send("TRUST stg 2026-04-01") == "  2026-04-01 trusted\nOK trusted"

  session.run(["DROP avg3", "DROP stg", "TABLE stg daily 2026-01 orders keep=10"])
  session.run(["LOADED 2026-04-12"])
  expect session.send("TRUST stg 2026-04-02") == "  2026-04-02 trusted expired\nOK trusted"
}

test "a slice that's gained during a hold is no purge for a batch, but a hold doesn't undo one" {
  var session = staged_orders()
  session.run(["DROP avg3", "MARK orders 2026-03-10", "CONFIRM 6", "NEXT"])
  (requests, label) = each(
    (["HOLD stg", "LOADED 2026-04-11", "RELEASE stg"], "redone"),
    (["HOLD stg", "RELEASE stg", "LOADED 2026-04-11"], "redone expired"),
    (["LOADED 2026-04-11", "HOLD stg", "LOADED 2026-04-12"], "redone expired"),
  )

  session.run(requests)
  session.run(["DONE 1"])
  expect session.send("TRUST stg 2026-03-10") == "  2026-03-10 {label}\nOK trusted"
}

test "HOLDS shows what the plan reads and the next purge wouldn't keep" {
  var session = staged_orders()
  expect session.send("HOLDS") == "OK 0 held, 0 needed"
  session.run(["MARK orders 2026-02-27"])
  expect session.send("HOLDS") == """
      needed orders 2026-02-25
      needed stg 2026-02-25..2026-03-01
    OK 0 held, 2 needed
    """

  session.run(["HOLD avg3", "HOLD orders"])
  expect session.send("HOLDS")
    == "  held orders\n  needed stg 2026-02-25..2026-03-01\n  held avg3\nOK 2 held, 1 needed"
}

test "HOLDS looks only one slice ahead, so a longer LOADED can still block the rebuild" {
  var session = staged_orders()
  session.run(["MARK orders 2026-02-28", "HOLD stg"])
  expect session.send("HOLDS").ends_with("OK 1 held, 0 needed")

  session.run(["CONFIRM 5", "LOADED 2026-04-13"])
  plan = session.send("PLAN")
  expect plan.contains("  restore stg 2026-02-26..2026-02-27\n")
  expect plan.ends_with("OK plan 6: 4 slices, cost 17, 2 blocked; 2 to refill, cost 4")
}

test "a line of HOLDS is cut short after 20 ranges" {
  var session = staged_orders()
  for day in 1..=31 by 2 { session.run(["MARK orders 2026-01-{day.zero_pad(2)}"]) }
  for day in 2..=10 by 2 { session.run(["MARK orders 2026-02-{day.zero_pad(2)}"]) }
  holds = session.send("HOLDS")
  line = holds.lines()[0]
  expect line.starts_with("  needed orders ") and line.ends_with(",2026-02-08 and 1 more range")
}
