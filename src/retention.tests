// What a table loses to its `keep`, and what that does to the batches that are out.
import ./console { shop, short_memory, weekly_orders }

test "slices expire as days are loaded, even those that were restored" {
  var session = short_memory()
  session.run(["RESTORE visits 2026-02", "LOADED 2026-04-10", "SOURCE other daily 2026-01"])
  expect session.send("TRUST visits") == """
      2026-01-01..2026-01-31 trusted expired
      2026-02-01..2026-02-28 trusted
      2026-03-01..2026-03-31 trusted expired
      2026-04-01..2026-04-10 trusted
    OK trusted
    """

  session.run(["LOADED 2026-04-11"])
  expect session.send("TRUST visits").starts_with("  2026-01-01..2026-04-01 trusted expired\n")
}

test "taking back loaded days doesn't bring back what has expired" {
  var session = short_memory()  // The clicks of 2026-02-09 are the latest to have expired.
  session.run(["LOADED 2026-04-08 force"])
  if each(false, true) { session.run(["LOADED 2026-04-09"]) }
  session.run(["MARK clicks 2026-02-09"])
  session.confirm()
  expect session.rebuild() == ["visits 2026-02-10..2026-02-28"]
  expect session.send("PLAN").contains("  restore clicks 2026-02-09\n")
}

test "a late report doesn't bring back a slice that was purged while its batch was out" {
  var session = short_memory()  // The visits of 2026-04-01 are the next to expire.
  session.run(["TABLE bounces daily 2026-01 visits", "MARK clicks 2026-04-01"])
  session.confirm()
  session.run(["NEXT"])
  session.run(each(["DONE 1", "LOADED 2026-04-11"], ["LOADED 2026-04-11", "DONE 1"]))
  expect session.send("NEXT bounces").starts_with("OK nothing is ready")
  expect session.send("TRUST visits 2026-04-01") == "  2026-04-01 redone expired\nOK trusted"

  session.run(["RESTORE visits 2026-04-01"])
  expect session.send("NEXT bounces").starts_with("OK batch 2 bounces 2026-04-01 ")
}

test "a batch's table is purged by gaining a slice, whether or not it also loses one" {
  var session = weekly_orders()
  session.run(["TABLE stg daily 2026-01-01 orders keep=5", "MARK orders 2026-04-01"])
  session.confirm()
  session.run(["NEXT stg"])
  (first, second, label) = each(
    ("LOADED 2026-04-09 force", "LOADED 2026-04-10", "redone expired"),
    ("LOADED 2026-04-11", "LOADED 2026-04-10 force", "redone expired"),
    ("LOADED 2026-04-09 force", "LOADED 2026-04-08 force", "redone"),
  )

  session.run([first, second])
  expect session.send("DONE 1") == "OK batch 1 done: 1 trusted, 0 stale"
  expect session.send("TRUST stg 2026-04-01") == "  2026-04-01 {label}\nOK trusted"
}

test "a new day doesn't undo a rebuild or a refill in a table with no keep" {
  var session = shop()
  session.run(["EXPIRE sales 2026-03-01..2026-03-02", "MARK orders 2026-03-02"])
  session.confirm()
  expect session.send("NEXT") == "OK batch 1 sales 2026-03-01 (1 slice, cost 4) refill"
  expect session.send("NEXT") == "OK batch 2 sales 2026-03-02 (1 slice, cost 4)"
  session.run(["LOADED 2026-04-11", "DONE 1", "DONE 2"])
  expect session.send("TRUST sales 2026-03-01..2026-03-02")
    == "  2026-03-01 trusted\n  2026-03-02 redone\nOK trusted"
}

test "a slice whose input expires while it's out is stale, even if that input is restored" {
  var session = weekly_orders()  // The orders of 2026-02-25 are the next to expire.
  session.run(["MARK orders 2026-03-03"])
  session.confirm()
  expect session.send("NEXT").starts_with("OK batch 1 weekly 2026-03-03..2026-03-09 ")
  session.run(["LOADED 2026-04-11"])
  expect session.send("TRUST weekly")
    .contains("  2026-03-03 stale\n  2026-03-04..2026-03-09 rebuilding\n")

  session.run(["RESTORE orders 2026-02-25"])
  expect session.send("NEXT") == "OK nothing is ready; report the BATCHES that are out"
  expect session.send("DONE 1") == "OK batch 1 done: 6 trusted, 1 stale"
  expect session.send("NEXT") == "OK batch 2 weekly 2026-03-03 (1 slice, cost 2)"
}

test "a running total that loses its previous slice while it's out waits for that to be restored" {
  var session = weekly_orders()
  session.run(["TABLE total daily 2026-01 orders running keep=3", "MARK orders 2026-04-09"])
  session.confirm()
  session.run(["NEXT total", "LOADED 2026-04-11"])
  session.confirm()
  expect session.send("DONE 1") == "OK batch 1 done: 0 trusted, 1 stale"
  expect session.send("NEXT total").starts_with("OK nothing is ready")

  session.run(["RESTORE total 2026-04-08"])
  expect session.send("NEXT total").starts_with("OK batch 2 total 2026-04-09 ")
}
