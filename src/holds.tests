// HOLD and RELEASE, which switch a table's purge off and on, and HOLDS.
import ./console { staged_orders }

test "nothing in a held table expires, until its first new slice after RELEASE" {
  var session = staged_orders()
  for _ in 0..2 { expect session.send("HOLD stg") == "OK held stg" }
  session.run(["LOADED 2026-04-24"])
  for _ in 0..2 { expect session.send("RELEASE stg") == "OK released stg" }
  expect session.plan_number() == "5"
  session.run(["LOADED 2026-04-24"])
  expect session.send("TRUST stg").starts_with("  2026-01-01..2026-03-31 trusted expired\n")

  session.run(["LOADED 2026-04-25"])
  expect session.send("TRUST stg").starts_with("  2026-01-01..2026-04-15 trusted expired\n")
  expect session.send("HOLD avg3") == "OK held avg3"
  expect session.send(each("HOLD nope", "RELEASE nope")) == "ERR missing"
}

test "a hold outlasts CLOSE, but not DROP" {
  var session = staged_orders()
  session.run(["MARK orders 2026-04-05", "HOLD stg", "CONFIRM 5"])
  _ = session.rebuild()
  session.run(["CLOSE", "LOADED 2026-04-11"])
  expect session.send("TRUST stg 2026-04-01") == "  2026-04-01 trusted\nOK trusted"

  session.run(["DROP avg3", "DROP stg", "TABLE stg daily 2026-01 orders keep=10"])
  session.run(["LOADED 2026-04-12"])
  expect session.send("TRUST stg 2026-04-02") == "  2026-04-02 trusted expired\nOK trusted"
}

test "a slice that's gained during a hold is no purge for a batch, but a hold doesn't undo one" {
  var session = staged_orders()
  session.run(["DROP avg3", "MARK orders 2026-03-10", "CONFIRM 6", "NEXT"])
  (requests, label) = each(
    (["HOLD stg", "LOADED 2026-04-11", "RELEASE stg"], "redone"),
    (["HOLD stg", "RELEASE stg", "LOADED 2026-04-11"], "redone expired"),
    (["LOADED 2026-04-11", "HOLD stg", "LOADED 2026-04-12"], "redone expired"),
  )

  session.run(requests)
  session.run(["DONE 1"])
  expect session.send("TRUST stg 2026-03-10") == "  2026-03-10 {label}\nOK trusted"
}

test "HOLDS shows what the plan reads and the next purge wouldn't keep" {
  var session = staged_orders()
  expect session.send("HOLDS") == "OK 0 held, 0 needed"
  session.run(["MARK orders 2026-02-27"])
  expect session.send("HOLDS") == """
      needed orders 2026-02-25
      needed stg 2026-02-25..2026-03-01
    OK 0 held, 2 needed
    """

  session.run(["HOLD avg3", "HOLD orders"])
  expect session.send("HOLDS")
    == "  held orders\n  needed stg 2026-02-25..2026-03-01\n  held avg3\nOK 2 held, 1 needed"
}
