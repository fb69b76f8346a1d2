// RESTORE, which says that expired slices are back.
import ./console { short_memory, staged_orders }

test "a slice waits until each expired input has been rebuilt, refilled or restored" {
  var session = short_memory()
  session.run(["MARK clicks 2026-02-15"])
  session.confirm()
  expect session.rebuild()
    == ["visits 2026-02-10..2026-02-14", "visits 2026-02-15", "visits 2026-02-16..2026-02-28"]

  session.run(["RESTORE visits 2026-02-01..2026-02-08"])
  expect session.rebuild().is_empty()
  session.run(["RESTORE visits 2026-02-09"])
  expect session.rebuild() == ["traffic 2026-02", "ever 2026-02", "ever 2026-03", "ever 2026-04"]
}

test "restoring a stale slice doesn't make it sound" {
  var session = short_memory()
  session.run(["MARK clicks 2026-01-05"])
  session.confirm()
  session.run(["RESTORE visits 2026-01"])
  expect session.send("TRUST visits 2026-01-05").starts_with("  2026-01-05 stale\n")
  expect session.rebuild().is_empty()
}

test "RESTORE makes stale just those of a batch's slices that it brings back" {
  var session = staged_orders()
  session.run(["MARK orders 2026-04-05..2026-04-06", "CONFIRM 5", "NEXT"])
  session.run(["EXPIRE stg 2026-04-05", "RESTORE stg 2026-04-01..2026-04-10"])
  expect session.send("NEXT") == "OK nothing is ready; report the BATCHES that are out"
  expect session.send("DONE 1") == "OK batch 1 done: 1 trusted, 1 stale"
  expect session.send("NEXT") == "OK batch 2 stg 2026-04-05 (1 slice, cost 2)"
}

test "a RESTORE of slices that hadn't expired changes nothing for their batch" {
  var session = staged_orders()
  session.run(["MARK orders 2026-04-05..2026-04-06", "CONFIRM 5", "NEXT"])
  session.run(["RESTORE stg 2026-04-01..2026-04-10"])
  expect session.send("DONE 1") == "OK batch 1 done: 2 trusted, 0 stale"
}
