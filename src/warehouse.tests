import ./console { shop, short_memory, staged_orders, weekly_orders }

test "a mark spoils what's built from it at once, until it's taken back" {
  var session = shop()
  expect session.send("MARK orders 2026-03-02..2026-03-04")
    == "OK marked orders 2026-03-02..2026-03-04"
  expect session.send("TRUST orders 2026-03-04") == "  2026-03-04 wrong\nOK untrusted: 1 of 1 slice"
  expect session.send("TRUST weekly 2026-03") == """
      2026-03-01 trusted
      2026-03-02..2026-03-10 stale
      2026-03-11..2026-03-31 trusted
    OK untrusted: 9 of 31 slices
    """

  session.run(["UNMARK orders 2026-03-03..2026-03-09"])
  expect session.send("TRUST weekly").ends_with("OK untrusted: 7 of 100 slices")
  session.run(["UNMARK orders"])
  expect session.send("TRUST lifetime") == "  2026-01..2026-04 trusted\nOK trusted"
}

test "UNMARK is refused if it names a confirmed correction and no mark" {
  var session = staged_orders()
  session.run(["MARK orders 2026-04-05", "CONFIRM 5"])
  expect session.send(each("UNMARK orders 2026-04-05", "UNMARK orders")) == "ERR used"
  expect session.send("PLAN").ends_with("OK plan 5: 4 slices, cost 17")

  session.run(["UNMARK orders 2026-04-06", "MARK orders 2026-04-07", "UNMARK orders"])
  expect session.send("TRUST orders 2026-04-05..2026-04-07")
    == "  2026-04-05 redone\n  2026-04-06..2026-04-07 trusted\nOK trusted"
}

test "UNMARK takes back a second mark, and is otherwise refused until CLOSE forgets the first" {
  var session = staged_orders()
  session.run(["MARK orders 2026-04-05", "CONFIRM 5", "MARK orders 2026-04-05", "UNMARK orders"])
  session.run(["CLOSE"])
  expect session.send("UNMARK orders") == "ERR used"

  session.confirm()
  _ = session.rebuild()
  expect session.send("UNMARK stg") == "ERR derived"
  session.run(["CLOSE", "UNMARK orders"])
}

test "only a source's loaded days can be marked" {
  var session = shop()
  expect session.send("MARK sales 2026-03-02") == "ERR derived"
  expect session.send("MARK refunds 2026-03-02") == "ERR missing"
  expect session.send("MARK orders") == "ERR syntax"
  expect session.send("MARK orders 2026-04-10..2026-04-11") == "ERR dates"
  expect session.send("MARK orders 2025-12-31..2026-01-01") == "ERR dates"
  expect session.send("TRUST revenue 2026-05") == "ERR dates"
}

test "a mark also spoils tables and days that are added later" {
  var session = shop()
  session.run([
    "MARK orders 2026-04-10",
    "LOADED 2026-05-01 force",
    "TABLE copy monthly 2026-04 weekly",
  ])
  expect session.send("TRUST weekly").contains("2026-04-10..2026-04-16 stale")
  expect session.send("TRUST copy").starts_with("  2026-04 stale\n  2026-05 trusted\n")
}

test "slices expire as days are loaded, even those that were restored" {
  var session = short_memory()
  session.run(["RESTORE visits 2026-02", "LOADED 2026-04-10", "SOURCE other daily 2026-01"])
  expect session.send("TRUST visits") == """
      2026-01-01..2026-01-31 trusted expired
      2026-02-01..2026-02-28 trusted
      2026-03-01..2026-03-31 trusted expired
      2026-04-01..2026-04-10 trusted
    OK trusted
    """

  session.run(["LOADED 2026-04-11"])
  expect session.send("TRUST visits").starts_with("  2026-01-01..2026-04-01 trusted expired\n")
}

test "a slice waits until each expired input has been rebuilt, refilled or restored" {
  var session = short_memory()
  session.run(["MARK clicks 2026-02-15"])
  session.confirm()
  expect session.rebuild()
    == ["visits 2026-02-10..2026-02-14", "visits 2026-02-15", "visits 2026-02-16..2026-02-28"]

  session.run(["RESTORE visits 2026-02-01..2026-02-08"])
  expect session.rebuild().is_empty()
  session.run(["RESTORE visits 2026-02-09"])
  expect session.rebuild() == ["traffic 2026-02", "ever 2026-02", "ever 2026-03", "ever 2026-04"]
}

test "restoring a stale slice doesn't make it sound" {
  var session = short_memory()
  session.run(["MARK clicks 2026-01-05"])
  session.confirm()
  session.run(["RESTORE visits 2026-01"])
  expect session.send("TRUST visits 2026-01-05").starts_with("  2026-01-05 stale\n")
  expect session.rebuild().is_empty()
}

test "taking back loaded days doesn't bring back what has expired" {
  var session = short_memory()  // The clicks of 2026-02-09 are the latest to have expired.
  session.run(["LOADED 2026-04-08 force"])
  if each(false, true) { session.run(["LOADED 2026-04-09"]) }
  session.run(["MARK clicks 2026-02-09"])
  session.confirm()
  expect session.rebuild() == ["visits 2026-02-10..2026-02-28"]
  expect session.send("PLAN").contains("  restore clicks 2026-02-09\n")
}

test "a late report doesn't bring back a slice that was purged while its batch was out" {
  var session = short_memory()  // The visits of 2026-04-01 are the next to expire.
  session.run(["TABLE bounces daily 2026-01 visits", "MARK clicks 2026-04-01"])
  session.confirm()
  session.run(["NEXT"])
  session.run(each(["DONE 1", "LOADED 2026-04-11"], ["LOADED 2026-04-11", "DONE 1"]))
  expect session.send("NEXT bounces").starts_with("OK nothing is ready")
  expect session.send("TRUST visits 2026-04-01") == "  2026-04-01 redone expired\nOK trusted"

  session.run(["RESTORE visits 2026-04-01"])
  expect session.send("NEXT bounces").starts_with("OK batch 2 bounces 2026-04-01 ")
}

test "a slice whose input expires while it's out is stale, even if that input is restored" {
  var session = weekly_orders()  // The orders of 2026-02-25 are the next to expire.
  session.run(["MARK orders 2026-03-03"])
  session.confirm()
  expect session.send("NEXT").starts_with("OK batch 1 weekly 2026-03-03..2026-03-09 ")
  session.run(["LOADED 2026-04-11"])
  expect session.send("TRUST weekly")
    .contains("  2026-03-03 stale\n  2026-03-04..2026-03-09 rebuilding\n")

  session.run(["RESTORE orders 2026-02-25"])
  expect session.send("NEXT") == "OK nothing is ready; report the BATCHES that are out"
  expect session.send("DONE 1") == "OK batch 1 done: 6 trusted, 1 stale"
  expect session.send("NEXT") == "OK batch 2 weekly 2026-03-03 (1 slice, cost 2)"
}

test "a running total that loses its previous slice while it's out waits for that to be restored" {
  var session = weekly_orders()
  session.run(["TABLE total daily 2026-01 orders running keep=3", "MARK orders 2026-04-09"])
  session.confirm()
  session.run(["NEXT total", "LOADED 2026-04-11"])
  session.confirm()
  expect session.send("DONE 1") == "OK batch 1 done: 0 trusted, 1 stale"
  expect session.send("NEXT total").starts_with("OK nothing is ready")

  session.run(["RESTORE total 2026-04-08"])
  expect session.send("NEXT total").starts_with("OK batch 2 total 2026-04-09 ")
}

test "nothing in a held table expires, until its first new slice after RELEASE" {
  var session = staged_orders()
  for _ in 0..2 { expect session.send("HOLD stg") == "OK held stg" }
  session.run(["LOADED 2026-04-24"])
  for _ in 0..2 { expect session.send("RELEASE stg") == "OK released stg" }
  expect session.plan_number() == "5"
  session.run(["LOADED 2026-04-24"])
  expect session.send("TRUST stg").starts_with("  2026-01-01..2026-03-31 trusted expired\n")

  session.run(["LOADED 2026-04-25"])
  expect session.send("TRUST stg").starts_with("  2026-01-01..2026-04-15 trusted expired\n")
  expect session.send("HOLD avg3") == "OK held avg3"
  expect session.send(each("HOLD nope", "RELEASE nope")) == "ERR missing"
}

test "a hold outlasts CLOSE, but not DROP" {
  var session = staged_orders()
  session.run(["MARK orders 2026-04-05", "HOLD stg", "CONFIRM 5"])
  _ = session.rebuild()
  session.run(["CLOSE", "LOADED 2026-04-11"])
  expect session.send("TRUST stg 2026-04-01") == "  2026-04-01 trusted\nOK trusted"

  session.run(["DROP avg3", "DROP stg", "TABLE stg daily 2026-01 orders keep=10"])
  session.run(["LOADED 2026-04-12"])
  expect session.send("TRUST stg 2026-04-02") == "  2026-04-02 trusted expired\nOK trusted"
}

test "a slice that's gained during a hold is no purge for a batch, but a hold doesn't undo one" {
  var session = staged_orders()
  session.run(["DROP avg3", "MARK orders 2026-03-10", "CONFIRM 6", "NEXT"])
  (requests, label) = each(
    (["HOLD stg", "LOADED 2026-04-11", "RELEASE stg"], "redone"),
    (["HOLD stg", "RELEASE stg", "LOADED 2026-04-11"], "redone expired"),
    (["LOADED 2026-04-11", "HOLD stg", "LOADED 2026-04-12"], "redone expired"),
  )

  session.run(requests)
  session.run(["DONE 1"])
  expect session.send("TRUST stg 2026-03-10") == "  2026-03-10 {label}\nOK trusted"
}
