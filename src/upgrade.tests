// What the server makes of data that an earlier build saved.
import server/scenarios
import ./console { late_orders, Session, staged_orders, weekly_orders }
import ./main { run, send, with_server_on }
import ./state { read_saved_data, SavedData }

with scenarios

// Sends the requests, and then alters the data to what an earlier build would have saved.
fn on_earlier_build(
  take session: Session,
  requests: [Str],
  alter: fn(edit SavedData),
) -> SavedData {
  session.run(requests)
  var saved = read_saved_data(session.state)
  alter(edit saved)
  saved
}

test "a batch that lost an input under an earlier build can't make that slice trusted" {
  // Batch 1 is out, and its first slice is still offered though an input has expired.
  requests = ["MARK orders 2026-03-03", "CONFIRM 4", "NEXT", "LOADED 2026-04-11"]
  earlier = on_earlier_build(weekly_orders(), requests, saved => {
    for edit slice in saved.slices[1] {
      if slice.status is :outdated { slice.status = :offered }
    }
  })

  with_server_on(earlier, () => {
    run(["RESTORE orders 2026-02-25"])
    expect send("analyst", "DONE 1") == "OK batch 1 done: 6 trusted, 1 stale"
  })
}

test "a slice that was expired and restored while it was out under an earlier build is stale" {
  // Batch 1 is out, and its first slice was expired and then restored.
  requests = ["MARK orders 2026-04-05..2026-04-06", "CONFIRM 5", "NEXT", "EXPIRE stg 2026-04-05"]
  earlier = on_earlier_build(staged_orders(), requests, saved => {
    for edit slice in saved.slices[1] {
      if slice.status is :emptied { slice.is_expired = false }
    }
  })

  with_server_on(earlier, () => {
    expect send("analyst", "DONE 1") == "OK batch 1 done: 1 trusted, 1 stale"
  })
}

test "a refill that an earlier build offered from before its input began doesn't come back" {
  // Refill batch 1 is out, with February 28 and March 1, though the orders begin in March.
  requests = ["MARK orders 2026-03-02", "CONFIRM 5", "NEXT"]
  earlier = on_earlier_build(staged_orders(), requests, saved => {
    saved.catalog = late_orders().state.load().catalog()
    saved.slices[0].remove_range(0, 31 + 28)
  })

  with_server_on(earlier, () => {
    expect send("analyst", "DONE 1") == "OK batch 1 done: 1 refilled, 1 expired"
    plan = send("analyst", "PLAN")
    expect plan.contains("  restore stg 2026-02-28\n") and plan.contains("OK plan 5: ")
  })
}

// An earlier build didn't record what a confirmed plan covers.
fn confirmed_by_earlier_build(day: Str) -> SavedData {
  on_earlier_build(staged_orders(), ["MARK orders {day}", "CONFIRM 5"], saved => {
    for edit row in saved.slices {
      for edit slice in row { slice.is_covered = false }
    }
  })
}

test "a rebuild that an earlier build saved waits for its refills to be confirmed" {
  with_server_on(confirmed_by_earlier_build("2026-03-10"), () => {
    expect send("analyst", "NEXT").starts_with("ERR mode ")
    run(["CONFIRM 5"])
    expect send("analyst", "NEXT").ends_with(" refill")
  })
}

test "what an earlier build's plan had to rebuild can be refilled with no CONFIRM" {
  with_server_on(confirmed_by_earlier_build("2026-04-03"), () => {
    run(["NEXT", "DONE 1", "LOADED 2026-04-13", "RESTORE stg 2026-04-01..2026-04-02"])
    expect send("analyst", "NEXT") == "OK batch 2 stg 2026-04-03 (1 slice, cost 2) refill"
    run(["DONE 2"])
    expect send("analyst", "TRUST stg 2026-04-03") == "  2026-04-03 redone\nOK trusted"
  })
}

test "a batch was purged under an earlier build if its table has outgrown the size that it saved" {
  (table_size, counts, label) = each(
    (0, "0 refilled, 2 expired", "redone expired"),
    (99, "0 refilled, 2 expired", "redone expired"),
    (100, "2 refilled, 0 expired", "redone"),  // That's how many slices stg has.
  )

  requests = ["MARK orders 2026-03-10", "CONFIRM 5", "NEXT", "NEXT", "HOLD stg"]
  earlier = on_earlier_build(staged_orders(), requests, saved => {
    for edit batch in saved.progress.batches { batch.table_size = table_size }
  })

  with_server_on(earlier, () => {
    // Going back undoes no purge, and a held table's new day isn't one.
    run(each([], ["LOADED 2026-04-08 force"], ["LOADED 2026-04-11"]))
    expect send("analyst", "DONE 1") == "OK batch 1 done: {counts}"
    expect send("analyst", "DONE 2") == "OK batch 2 done: 1 trusted, 0 stale"
    expect send("analyst", "TRUST stg 2026-03-10") == "  2026-03-10 {label}\nOK trusted"
  })
}
