// CONFIRM, NEXT, DONE, FAILED, PAUSE, RESUME and CLOSE.
import ./console { Session, shop, shop_rebuilding, short_memory, staged_orders, weekly_orders }

test "confirming takes the source as corrected, and leaves the rest stale" {
  var session = shop()
  expect session.send("CONFIRM 6") == "ERR mode"
  session.run(["MARK orders 2026-03-02"])
  expect session.send("CONFIRM 7") == "OK confirmed plan 7"
  expect session.send("CONFIRM 7") == "ERR mode"
  expect session.send("TRUST orders 2026-03-02") == "  2026-03-02 redone\nOK trusted"

  expect session.send("UNMARK orders") == "ERR used"
  expect session.send("TRUST sales 2026-03-02").starts_with("  2026-03-02 stale\n")
}

test "a plan that has changed since it was shown can't be confirmed" {
  var session = shop()
  session.run(["MARK orders 2026-04-08..2026-04-09"])
  shown = session.plan_number()
  session.run([
    each(
      "MARK orders 2026-01-05",
      "UNMARK orders 2026-04-09",
      "LOADED 2026-04-11",
      "TABLE more daily 2026-01 sales",
    ),
  ])
  expect session.send("CONFIRM {shown}") == "ERR changed"
  session.confirm()
}

test "new days and tables join a confirmed plan, which then needs confirming again" {
  var session = shop()
  session.run(["MARK orders 2026-04-09"])
  session.confirm()
  session.run(["SOURCE refunds daily 2026-01"])
  expect session.send("CONFIRM 8") == "ERR mode"

  session.run(["LOADED 2026-05-01 force"])
  expect session.send("TRUST weekly").contains("2026-04-09..2026-04-15 stale")
  expect session.send("TRUST lifetime").contains("2026-04..2026-05 stale")
  session.confirm()

  session.run(["TABLE net daily 2026-01 orders,refunds"])
  expect session.send("TRUST net").contains("2026-04-09 stale")
  session.confirm()
}

test "dropping what enlarged a plan only spares its confirmation if nothing is left to rebuild" {
  var session = Session([
    "LOADED 2026-04-10",
    "SOURCE orders daily 2026-04",
    "TABLE sales daily 2026-04 orders",
  ])
  session.run(["MARK orders 2026-04-02", "CONFIRM 4", "NEXT", "TABLE extra daily 2026-04 orders"])
  if each(true, false) {
    session.run(["DONE 1", "DROP extra"])
  } else {
    session.run(["DROP extra", "DONE 1", "LOADED 2026-04-11"])
    expect session.send("STATUS").contains("OK planning: 0 slices untrusted")
    session.confirm()
  }

  expect session.send("STATUS").contains("OK finished: 0 slices untrusted")
}

test "nothing is offered before the plan is confirmed" {
  var session = shop()
  expect session.send("NEXT") == "ERR mode"
  session.run(["MARK orders 2026-03-02"])
  expect session.send("NEXT") == "ERR mode"
}

test "NEXT checks its arguments before the mode, and hands out 31 slices by default" {
  var session = staged_orders()
  expect session.send("NEXT nope") == "ERR missing"
  expect session.send("NEXT 0") == "ERR syntax"
  expect session.send("NEXT") == "ERR mode"

  session.run(["MARK orders 2026-03-01..2026-04-10", "RESTORE stg 2026-02-27..2026-02-28"])
  session.run(["CONFIRM 6"])
  expect session.send("NEXT") == "OK batch 1 stg 2026-03-01..2026-03-31 (31 slices, cost 62)"
  expect session.send("NEXT") == "OK batch 2 stg 2026-04-01..2026-04-10 (10 slices, cost 20)"
}

test "batches come in the order of their inputs, and a running total's come one at a time" {
  var session = shop_rebuilding()
  expect session.rebuild() == [
    "sales 2026-03-02..2026-03-04",
    "weekly 2026-03-02..2026-03-10",
    "revenue 2026-03",
    "lifetime 2026-03",
    "lifetime 2026-04",
  ]
  expect session.send("TRUST lifetime")
    == "  2026-01..2026-02 trusted\n  2026-03..2026-04 redone\nOK trusted"
}

test "a window's slice is ready as soon as its own days are" {
  var session = shop_rebuilding()
  expect session.send("NEXT 2") == "OK batch 1 sales 2026-03-02..2026-03-03 (2 slices, cost 8)"
  expect session.send("NEXT weekly") == "OK nothing is ready; ask for the NEXT batch, of sales"
  expect session.send("TRUST sales").contains("2026-03-03 rebuilding\n  2026-03-04 stale\n")
  expect session.send("DONE 1") == "OK batch 1 done: 2 trusted, 0 stale"
  expect session.send("NEXT 9 weekly")
    == "OK batch 2 weekly 2026-03-02..2026-03-03 (2 slices, cost 4)"
  expect session.send("NEXT revenue") == "OK nothing is ready; ask for the NEXT batch, of sales"
}

test "a failed batch is offered again, and a batch is reported only once" {
  var session = shop_rebuilding()
  session.run(["NEXT"])
  expect session.send("BATCHES")
    == "  batch 1 sales 2026-03-02..2026-03-04 (3 slices, cost 12)\nOK 1 batch out"
  expect session.send("FAILED 1") == "OK batch 1 failed: 0 trusted, 3 stale"
  expect session.send("NEXT").starts_with("OK batch 2 sales 2026-03-02..2026-03-04 ")
  expect session.send("DONE 1") == "ERR missing"
  expect session.send("NEXT") == "OK nothing is ready; report the BATCHES that are out"
}

test "a new correction makes just the finished slices that it affects stale again" {
  var session = shop_rebuilding()
  _ = session.rebuild()
  session.run(["MARK orders 2026-03-04"])
  expect session.send("TRUST weekly").contains("03-03 redone\n  2026-03-04..2026-03-10 stale\n")
  expect session.send("NEXT") == "ERR mode"
  session.confirm()
  expect session.rebuild()[..2] == ["sales 2026-03-04", "weekly 2026-03-04..2026-03-10"]
}

test "a batch that was out during a correction can't make its spoiled slices trusted" {
  var session = shop_rebuilding()
  session.run(["NEXT", "MARK orders 2026-03-04"])
  is_reported_first = each(true, false)
  if not is_reported_first {
    session.confirm()
    expect session.send("NEXT") == "OK nothing is ready; report the BATCHES that are out"
  }

  expect session.send("DONE 1") == "OK batch 1 done: 2 trusted, 1 stale"
  if is_reported_first { session.confirm() }
  expect session.send("NEXT").starts_with("OK batch 2 sales 2026-03-04 ")
}

test "a finished summary is stale again when its month gains a stale day" {
  var session = shop()
  session.run(["TABLE peak monthly 2026-01 weekly", "MARK orders 2026-04-10"])
  session.confirm()
  _ = session.rebuild()
  session.run(["LOADED 2026-04-11"])
  session.confirm()
  expect session.rebuild() == ["weekly 2026-04-11", "peak 2026-04"]
}

test "there's a quota on the batches that are out" {
  var session = shop()
  session.run(["LOADED 2028-12-31 force", "MARK orders 2026-01..2028-12"])
  session.confirm()
  for _ in 0..max_open_batches { session.run(["NEXT 1"]) }
  expect session.send("NEXT 1") == "ERR limit"
  session.run(["DONE 7", "NEXT 1"])
}

test "a pause stops new batches but not reports, and outlasts a new confirmation" {
  var session = shop_rebuilding()
  session.run(["NEXT", "PAUSE", "PAUSE"])
  expect session.send("DONE 1") == "OK batch 1 done: 3 trusted, 0 stale"
  expect session.send("NEXT") == "ERR mode"

  session.run(["MARK orders 2026-01-01", "RESUME"])
  expect session.send("NEXT") == "ERR mode"
  session.run(["PAUSE"])
  session.confirm()
  expect session.send("NEXT") == "ERR mode"
  session.run(["RESUME", "NEXT"])
}

test "closing a blocked rebuild leaves its slices stale, for a later plan" {
  var session = short_memory()
  session.run(["MARK clicks 2026-02-15"])
  session.confirm()
  _ = session.rebuild()
  expect session.send("NEXT") == "OK nothing is ready; RESTORE the inputs that the PLAN lists"
  expect session.send("CLOSE") == "OK closed, with slices still stale"
  expect session.send("TRUST traffic 2026-02").starts_with("  2026-02 stale\n")

  session.run(["RESTORE visits 2026-02"])
  expect session.send("NEXT") == "ERR mode"
  session.confirm()
  expect session.rebuild() == ["traffic 2026-02", "ever 2026-02", "ever 2026-03", "ever 2026-04"]
}

test "a table that's declared again is stale, until a CLOSE leaves nothing to rebuild" {
  var session = weekly_orders()
  session.run(["MARK orders 2026-04-01"])
  session.confirm()
  expect session.send("CLOSE") == "OK closed, with slices still stale"
  session.run(["DROP weekly", "TABLE weekly daily 2026-01-01 orders:7 cost=3"])
  expect session.send("TRUST weekly").ends_with("OK untrusted: 7 of 100 slices")

  session.run(["DROP weekly"])
  expect session.send(each("PAUSE", "RESUME", "NEXT")) == "ERR mode"
  expect session.send("CLOSE") == "OK closed"
  expect session.send("STATUS").starts_with("OK idle")
  session.run(["TABLE weekly daily 2026-01-01 orders:7 cost=3"])
  expect session.send("TRUST weekly").ends_with("OK trusted")
}

test "a day that's loaded between CLOSE and CONFIRM comes in trusted, and stays so" {
  var session = weekly_orders()
  session.run(["MARK orders 2026-04-09"])
  session.confirm()
  session.run(["CLOSE", "LOADED 2026-04-11", "TABLE copy daily 2026-01-01 orders"])
  expect session.send("PLAN") == """
      rebuild weekly 2026-04-09..2026-04-10 (2 slices, cost 4)
      rebuild copy 2026-04-09 (1 slice, cost 1)
    OK plan 7: 3 slices, cost 5
    """

  session.confirm()
  session.run(["LOADED 2026-04-12"])
  expect session.send("PLAN")
    .starts_with("  rebuild weekly 2026-04-09..2026-04-10,2026-04-12 (3 slices, cost 6)\n")
}

test "a correction affects a new table through a day that came in trusted, but not a new day" {
  var session = weekly_orders()
  session.run(["TABLE total daily 2026-01 orders running", "MARK orders 2026-04-10"])
  session.confirm()
  session.run(["NEXT total", "DONE 1", "CLOSE", "LOADED 2026-04-11", "CLOSE"])
  session.run(["TABLE copy daily 2026-01 total"])
  expect session.send("TRUST copy").contains("  2026-04-10..2026-04-11 stale\n")

  session.confirm()
  session.run(["LOADED 2026-04-12"])
  expect session.send("TRUST total")
    .ends_with(" redone\n  2026-04-11..2026-04-12 trusted\nOK trusted")

  session.run(["MARK orders 2026-04-10"])
  expect session.send("TRUST total").contains("  2026-04-10..2026-04-12 stale\n")
}
