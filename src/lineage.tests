import ./calendar { Dates, flagged_spans }
import ./console { Session, shop }

// Lists what's affected when some days of the first table change.
fn affected(session: Session, days: Str) -> List<Text> {
  catalog = session.state.load().warehouse.catalog
  dates = Dates.parse(days) else panic("those aren't dates")
  var changed = catalog.tables.map(table => List.filled(table.timeline.size, false))
  for day in dates.first..=dates.last { changed[0][day - catalog.tables[0].timeline.first] = true }

  var lines = List<Text>()
  for t, row in affected_by(catalog, changed) {
    table = catalog.tables[t]
    for span in flagged_spans(row) { lines.push("{table.name} {table.timeline.format(span)}") }
  }

  lines
}

test "a change follows windows, summaries and running totals" {
  expect affected(shop(), "2026-02-26..2026-02-28") == [
    "sales 2026-02-26..2026-02-28",
    "weekly 2026-02-26..2026-03-06",
    "revenue 2026-02",
    "lifetime 2026-02..2026-04",
  ]
}

test "a window stops at the last loaded day, and reaches back before its own table began" {
  var session = shop()
  session.run(["TABLE late daily 2026-04-09 orders:3"])
  expect affected(session, "2026-04-07") == [
    "sales 2026-04-07",
    "weekly 2026-04-07..2026-04-10",
    "revenue 2026-04",
    "lifetime 2026-04",
    "late 2026-04-09",
  ]
}

test "a window is counted in the reader's periods, whatever its input's are" {
  session = Session([
    "LOADED 2028-12-31",
    "SOURCE orders daily 2027-01-01",
    "TABLE quarter monthly 2027-01 orders:3",
    "TABLE share daily 2027-01-01 quarter:2",
    "TABLE ever monthly 2028-06 orders:all",
  ])
  expect affected(session, "2027-12-31")
    == ["quarter 2027-12..2028-02", "share 2027-12-01..2028-03-01", "ever 2028-06..2028-12"]
}
