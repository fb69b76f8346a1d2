fn dates(text: Str) -> Dates { Dates.parse(text) else panic("those aren't dates") }

fn covering(grain: Grain, text: Str) -> Text {
  timeline = Timeline.covering(grain, dates(text)) else return "too long"
  "{timeline.size}: {timeline.format(timeline.whole())}"
}

test "every month starts on the day that the time library says" {
  for year in 0..=9999 {
    for month in 1..=12 {
      expect month_start(12 * year + month - 1) == time.Date { year, month, day: 1 }.day_number()
    }
  }
}

test "dates are a day, a month or a range of either" {
  expect covering(:daily, "2026-03-02") == "1: 2026-03-02"
  expect covering(:daily, "2028-02") == "29: 2028-02-01..2028-02-29"
  expect covering(:daily, "2026-12-30..2027-01") == "33: 2026-12-30..2027-01-31"
  expect covering(:monthly, "2026-12-31..2027-01-01") == "2: 2026-12..2027-01"
  expect covering(:monthly, "0000-01") == "1: 0000-01"
  expect covering(:daily, "9999-12-31") == "1: 9999-12-31"
}

test "malformed or backward dates aren't read" {
  text = each("", "..", "2026", "2026-02-29", "2026-03..", "..2026-03", "2026-03-02..2026-03-01")
  expect Dates.parse(text) is none
}

test "a timeline covers at most 20,000 days" {
  expect covering(:daily, "2000-01-01..2054-10-03") == "20000: 2000-01-01..2054-10-03"
  expect covering(:monthly, "2000-01-09..2054-10-03") == "658: 2000-01..2054-10"
  expect covering(each(Grain.all), "2000-01-01..2054-10-04") == "too long"
}
