// Days and months as numbers, and the slices that a table has.
//
// A *period* is a day, counted from 1970-01-01, or a month, counted from 0000-01. A table has a
// slice for each period from its first, and a slice's *position* counts from there.
import time

// A table's history can be 54 years long. So a window of this many periods takes in all of it.
pub const max_days = 20_000

pub type Grain = daily | monthly

pub type Day = time.DayNumber

// This leaves room for a window that reaches outside the years that can be written.
pub type Period = Int where -10_000_000 <= it <= 10_000_000

// ## Periods

// Counting years from March puts the leap day last, and the months then follow a regular pattern.
fn month_start(month: Period) -> Int {
  year = (month - 2).floor_div(12)
  months_since_march = (month - 2).floor_mod(12)
  leap_days = year.floor_div(4) - year.floor_div(100) + year.floor_div(400)
  365 * year + leap_days + (153 * months_since_march + 2) / 5 - 719_468
}

fn month_of(day: Period) -> Period {
  claim month_start(result) <= day < month_start(result + 1)

  // There are 4,800 months in 146,097 days. Starting mid-month makes this right, or one too late.
  estimate = ((day + 719_528 + 15) * 4_800).floor_div(146_097)
  if month_start(estimate) <= day { estimate } else { estimate - 1 }
}

pub fn Grain.first_day(self, period: Period) -> Int {
  match self {
    :daily => period
    :monthly => month_start(period)
  }
}

pub fn Grain.period_of(self, day: Period) -> Period {
  match self {
    :daily => day
    :monthly => month_of(day)
  }
}

// Writes a period as 2026-03-02 or 2026-03.
pub fn Grain.format(self, period: Period) -> Text {
  date = time.Date.from_day_number(@first_day(period))
  match self {
    :daily => "{date}"
    :monthly => "{date.year_month()}"
  }
}

// ## Dates

// The days from `first` through `last`.
pub data Dates { first: Day, last: Day } where first <= last

// Reads a day, a month, or a range of them such as 2026-03-02..2026-04.
pub fn Dates.parse(text: Str) -> Dates? {
  (from, to) = text.cut_text("..")
  first = (try parse_period(from)).first
  last = (try parse_period(to else from)).last
  if first <= last { Dates { first, last } } else { none }
}

fn parse_period(text: Str) -> Dates? {
  if time.Date.parse(text) is some(date) {
    return Dates { first: date.day_number(), last: date.day_number() }
  }

  month = try time.YearMonth.parse(text)
  Dates { first: month.first_day().day_number(), last: month.last_day().day_number() }
}

// ## Timelines

pub type SliceCount = Int where 1 <= it <= max_days
pub type Position = Int where 0 <= it < max_days

// The positions from `start` up to `end`, which isn't included.
pub data Span { start: Size, end: Size } where start <= end

pub fn Span.size(self) -> Size { @end - @start }

pub fn Span.has(self, position: Int) -> Bool { @start <= position < @end }

// The periods that a table has slices for.
pub data Timeline { grain: Grain, first: Int where -1_000_000 <= it <= 3_000_000, size: SliceCount }

// Whether the day is in the slice at this position.
pub spec fn Timeline.has_day(self, position: Position, day: Int) -> Bool {
  @grain.first_day(@first + position) <= day < @grain.first_day(@first + position + 1)
}

// Whether the slice at this position is over before the other timeline's first day.
pub spec fn Timeline.ends_before(self, position: Position, other: Timeline) -> Bool {
  opaque
  @grain.first_day(@first + position + 1) <= other.grain.first_day(other.first)
}

// The position at which the other timeline begins. It's negative if that's before this one does.
pub fn Timeline.start_of(self, other: Timeline) -> Int {
  claim every i in 0..@size { (i < result) == @ends_before(i, other) }

  convert(other.first, other.first, other.grain, @grain).0 - @first
}

// Returns none if that history is too long. A month has a slice as soon as it has begun.
pub fn Timeline.covering(grain: Grain, dates: Dates) -> Timeline? {
  claim if result is some(timeline) {
    timeline.grain == grain
      and timeline.has_day(0, dates.first)
      and timeline.has_day(timeline.size - 1, dates.last)
  }

  first = grain.period_of(dates.first)
  if dates.last - grain.first_day(first) >= max_days { return none }
  Timeline { grain, first, size: grain.period_of(dates.last) - first + 1 }
}

pub fn Timeline.first_day(self) -> Day { @grain.first_day(@first) }

pub fn Timeline.whole(self) -> Span { Span { start: 0, end: @size } }

// Whether the span runs from the slice that has the first day through the one that has the last.
pub spec fn Timeline.is_span_of(self, span: Span, dates: Dates) -> Bool {
  span.start < span.end <= @size
    and @has_day(span.start, dates.first)
    and @has_day(span.end - 1, dates.last)
}

// The slices that have any of these days. Returns none unless the table has a slice for each day.
pub fn Timeline.span_of(self, dates: Dates) -> Span? {
  claim (result is not none)
    == (@grain.first_day(@first) <= dates.first and dates.last < @grain.first_day(@first + @size))
  claim if result is some(span) { @is_span_of(span, dates) }

  start = @grain.period_of(dates.first) - @first
  end = @grain.period_of(dates.last) - @first + 1
  if start >= 0 and end <= @size { Span { start, end } } else { none }
}

// Whether the spans have every flagged position, and no other.
pub spec fn cover_just(spans: [Span], flags: [Bool]) -> Bool {
  (every span in spans { span.end <= flags.size }) and every i, is_flagged in flags {
    is_flagged == any span in spans { span.has(i) }
  }
}

// The longest spans of flagged slices, in order.
pub fn flagged_spans(flags: [Bool]) -> List<Span> {
  claim cover_just(result, flags)
  claim every span in result { span.start < span.end }

  runs(flags).filter(span => flags[span.start])
}

// Splits the positions into the longest spans whose items are equal.
pub fn runs<T: Equal>(items: [T]) -> List<Span> {
  claim every i in 0..items.size {
    any span in result { span.has(i) }
  }

  claim every span in result {
    span.start < span.end <= items.size
      and every i in span.start + 1..span.end { items[i] == items[span.start] }
  }

  var spans = List<Span>(), start = 0
  for end in 1..=items.size {
    if end == items.size or items[end] != items[start] {
      spans.push(Span { start, end })
      start = end
    }
  }

  spans
}

// Writes a span as `Dates.parse` reads it.
pub fn Timeline.format(self, span: Span) -> Text {
  require span.start < span.end <= @size

  first = @grain.format(@first + span.start)
  if span.size() == 1 { first } else { "{first}..{@grain.format(@first + span.end - 1)}" }
}

// ## Windows

// Whether the input's slice has a day in the `window` periods that end with the reader's slice.
pub spec fn is_in_window(
  reader: Timeline,
  position: Position,
  window: SliceCount,
  input: Timeline,
  input_position: Position,
) -> Bool {
  opaque
  window_start = reader.grain.first_day(reader.first + position - window + 1)
  window_end = reader.grain.first_day(reader.first + position + 1)
  slice_start = input.grain.first_day(input.first + input_position)
  slice_end = input.grain.first_day(input.first + input_position + 1)
  slice_start < window_end and window_start < slice_end
}

// The input's slices that are in the window of any of these slices.
pub fn Timeline.window_on(self, span: Span, window: SliceCount, input: Timeline) -> Span {
  require span.start < span.end <= @size
  claim result.end <= input.size
  claim every other in 0..input.size {
    result.has(other)
      == any i in span.start..span.end { is_in_window(self, i, window, input, other) }
  }

  (oldest, newest) = (@first + span.start, @first + span.end - 1)
  (first, last) = convert(oldest - window + 1, newest, @grain, input.grain)
  found = input.span_of_periods(first, last)
  prove every other in 0..input.size {
    if found.has(other) {
      is_in_window(self, @nearest_in(span, input, other), window, input, other)
    }
  }

  found
}

// The reader's slices that have any of these slices in their windows.
pub fn Timeline.readers_in(self, span: Span, window: SliceCount, reader: Timeline) -> Span {
  require span.start < span.end <= @size
  claim result.end <= reader.size
  claim every other in 0..reader.size {
    result.has(other)
      == any j in span.start..span.end { is_in_window(reader, other, window, self, j) }
  }

  (first, last) = convert(@first + span.start, @first + span.end - 1, @grain, reader.grain)
  found = reader.span_of_periods(first, last + window - 1)
  prove every other in 0..reader.size {
    if found.has(other) {
      is_in_window(reader, other, window, self, @nearest_in(span, reader, other))
    }
  }

  found
}

// The slice in the span that's nearest to the start of another table's slice.
spec fn Timeline.nearest_in(self, span: Span, other: Timeline, position: Position) -> Int {
  period = other.first + position
  max(span.start, min(span.end - 1, convert(period, period, other.grain, @grain).0 - @first))
}

// The first and the last period of the grain `to` that share a day with these periods.
fn convert(first: Period, last: Period, from: Grain, to: Grain) -> (Int, Int) {
  match (from, to) {
    (:daily, :daily) | (:monthly, :monthly) => (first, last)
    (:daily, :monthly) => (month_of(first), month_of(last))
    (:monthly, :daily) => (month_start(first), month_start(last + 1) - 1)
  }
}

// Leaves out the periods that the table has no slices for.
fn Timeline.span_of_periods(self, first: Int, last: Int) -> Span {
  require first <= last

  Span { start: (first - @first).clamp(0, @size), end: (last + 1 - @first).clamp(0, @size) }
}
