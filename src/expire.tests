// EXPIRE, which says that slices are gone.
import ./console { staged_orders }

test "EXPIRE makes just the named slices expire, and spoils nothing" {
  var session = staged_orders()
  expect session.send("EXPIRE stg 2026-04-03..2026-04-04")
    == "OK expired stg 2026-04-03..2026-04-04"
  expect session.send("TRUST stg") == """
      2026-01-01..2026-03-31 trusted expired
      2026-04-01..2026-04-02 trusted
      2026-04-03..2026-04-04 trusted expired
      2026-04-05..2026-04-10 trusted
    OK trusted
    """
  expect session.send("TRUST avg3") == "  2026-01-01..2026-04-10 trusted\nOK trusted"
  expect session.send("PLAN") == "OK plan 5: 0 slices, cost 0"
  expect session.send("STATUS").starts_with("OK idle")
}

test "EXPIRE takes back a RESTORE, and changes the plan number" {
  var session = staged_orders()
  session.run(["MARK orders 2026-03-10", "RESTORE stg 2026-03"])
  expect session.send("PLAN").ends_with("OK plan 6: 4 slices, cost 17")
  expect session.send("EXPIRE stg 2026-03") == "OK expired stg 2026-03-01..2026-03-31"
  expect session.send("CONFIRM 6") == "ERR changed"
  expect session.send("PLAN").ends_with("OK plan 7: 4 slices, cost 17; 4 to refill, cost 8")
}

test "a source slice that's gone blocks the rebuild until it's restored, with no CONFIRM" {
  var session = staged_orders()
  session.run(["MARK orders 2026-04-05", "CONFIRM 5", "EXPIRE orders 2026-04-05"])
  plan = session.send("PLAN")
  expect plan.contains("  restore orders 2026-04-05\n")
  expect plan.ends_with("OK plan 6: 4 slices, cost 17, 4 blocked")
  expect session.send("NEXT") == "OK nothing is ready; RESTORE the inputs that the PLAN lists"

  session.run(["RESTORE orders 2026-04-05"])
  expect session.send("NEXT") == "OK batch 1 stg 2026-04-05 (1 slice, cost 2)"
}

test "a rebuilt slice that's gone is refilled, with no CONFIRM" {
  var session = staged_orders()
  session.run(["MARK orders 2026-04-05", "CONFIRM 5", "NEXT", "DONE 1", "EXPIRE stg 2026-04-05"])
  expect session.send("TRUST stg 2026-04-05") == "  2026-04-05 redone expired\nOK trusted"
  expect session.send("NEXT") == "OK batch 2 stg 2026-04-05 (1 slice, cost 2) refill"
  session.run(["DONE 2"])
  expect session.send("NEXT") == "OK batch 3 avg3 2026-04-05..2026-04-07 (3 slices, cost 15)"
}

test "a refill that EXPIRE adds to the confirmed plan waits for CONFIRM" {
  var session = staged_orders()
  session.run(["MARK orders 2026-04-05", "CONFIRM 5", "EXPIRE stg 2026-04-04"])
  expect session.send("NEXT") == "ERR mode"
  session.run(["CONFIRM 6"])
  expect session.send("NEXT") == "OK batch 1 stg 2026-04-04 (1 slice, cost 2) refill"
}

test "a day names its month, and EXPIRE can be repeated" {
  var session = staged_orders()
  session.run(["TABLE revenue monthly 2026-01 stg"])
  for _ in 0..2 {
    expect session.send("EXPIRE revenue 2026-02-14") == "OK expired revenue 2026-02"
  }

  expect session.send("TRUST revenue")
    == "  2026-01 trusted\n  2026-02 trusted expired\n  2026-03..2026-04 trusted\nOK trusted"
  expect session.send("PLAN") == "OK plan 7: 0 slices, cost 0"
}

test "an EXPIRE that's refused changes nothing" {
  var session = staged_orders()
  expect session.send("EXPIRE nope 2026-04-01") == "ERR missing"
  expect session.send("EXPIRE stg") == "ERR syntax"
  expect session.send("EXPIRE stg 2026-04-10..2026-04-11") == "ERR dates"
  expect session.send("TRUST stg 2026-04-10") == "  2026-04-10 trusted\nOK trusted"
  expect session.send("PLAN") == "OK plan 4: 0 slices, cost 0"
}

test "a batch can't make a slice trusted if EXPIRE named its input, even if that's restored" {
  var session = staged_orders()
  session.run(["MARK orders 2026-03-10", "RESTORE stg 2026-03", "CONFIRM 6", "NEXT", "DONE 1"])
  expect session.send("NEXT") == "OK batch 2 avg3 2026-03-10..2026-03-12 (3 slices, cost 15)"
  session.run(["EXPIRE stg 2026-03-09", "RESTORE stg 2026-03-09"])
  expect session.send("DONE 2") == "OK batch 2 done: 1 trusted, 2 stale"
  expect session.send("NEXT") == "OK batch 3 avg3 2026-03-10..2026-03-11 (2 slices, cost 10)"
}

test "a refill can't bring a slice back if EXPIRE named its input, even if that's restored" {
  var session = staged_orders()
  session.run(["MARK orders 2026-03-10", "CONFIRM 5", "NEXT"])
  session.run(["EXPIRE orders 2026-03-09", "RESTORE orders 2026-03-09"])
  expect session.send("DONE 1") == "OK batch 1 done: 1 refilled, 1 expired"
  expect session.send("NEXT") == "OK batch 2 stg 2026-03-09 (1 slice, cost 2) refill"
}

test "EXPIRE is refused in a held table, unless its slices have all expired already" {
  var session = staged_orders()
  session.run(["HOLD stg"])
  expect session.send("EXPIRE stg 2026-03-31..2026-04-01") == "ERR used"
  expect session.send("TRUST stg 2026-04-01") == "  2026-04-01 trusted\nOK trusted"
  expect session.plan_number() == "4"

  session.run(["EXPIRE stg 2026-03", "EXPIRE orders 2026-04-01"])
  session.run(["RELEASE stg", "EXPIRE stg 2026-03-31..2026-04-01", "HOLD stg"])
  expect session.send("TRUST stg").starts_with("  2026-01-01..2026-04-01 trusted expired\n")
}

test "a late report doesn't bring back a rebuilt slice that EXPIRE named" {
  var session = staged_orders()
  day = each("2026-03-10", "2026-04-05")  // The first has expired already.
  session.run(["MARK orders {day}", "CONFIRM 5", "RESTORE stg 2026-03-08..2026-03-09", "NEXT"])
  session.run(each(["DONE 1", "EXPIRE stg {day}"], ["EXPIRE stg {day}", "DONE 1"]))
  expect session.send("TRUST stg {day}") == "  {day} redone expired\nOK trusted"
  expect session.send("NEXT 1") == "OK batch 2 stg {day} (1 slice, cost 2) refill"
}

test "EXPIRE leaves the rest of a batch alone, and a slice that's then restored is stale" {
  var session = staged_orders()
  session.run(["DROP avg3", "MARK orders 2026-03-10..2026-03-12", "CONFIRM 6", "NEXT"])
  session.run(["EXPIRE stg 2026-03-11..2026-03-12", "RESTORE stg 2026-03-12"])
  expect session.send("TRUST stg")
    .contains("  2026-03-10..2026-03-11 rebuilding expired\n  2026-03-12 stale\n")
  expect session.send("DONE 1") == "OK batch 1 done: 2 trusted, 1 stale"
  expect session.send("TRUST stg")
    .contains("  2026-03-10 redone\n  2026-03-11 redone expired\n  2026-03-12 stale\n")
}

test "a slice that EXPIRE named is still out, and is stale if its input is corrected or expires" {
  var session = staged_orders()
  session.run(["MARK orders 2026-04-05", "CONFIRM 5", "NEXT", "EXPIRE stg 2026-04-05"])
  expect session.send("NEXT") == "OK nothing is ready; report the BATCHES that are out"
  expect session.send("LOADED 2026-04-04 force") == "ERR used"
  session.run(
    each(
      ["MARK orders 2026-04-05", "CONFIRM 7"],
      ["EXPIRE orders 2026-04-05", "RESTORE orders 2026-04-05"],
    )
  )
  expect session.send("DONE 1") == "OK batch 1 done: 0 trusted, 1 stale"

  session.run(["NEXT", "DONE 2"])
  expect session.send("TRUST stg 2026-04-05") == "  2026-04-05 redone\nOK trusted"
}

test "a refill doesn't bring back a slice that EXPIRE named while it was out" {
  var session = staged_orders()
  session.run(["MARK orders 2026-03-10", "CONFIRM 5", "NEXT", "EXPIRE stg 2026-03-09"])
  expect session.send("DONE 1") == "OK batch 1 done: 1 refilled, 1 expired"
  expect session.send("NEXT") == "OK batch 2 stg 2026-03-09 (1 slice, cost 2) refill"
  expect session.send("DONE 2") == "OK batch 2 done: 1 refilled, 0 expired"
}
