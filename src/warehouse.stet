// The state of every slice, and the rules for how it changes.
import ./calendar { Day, SliceCount, Span }
import ./catalog { Catalog, Declaration, Part, place_before_drop, Table }
import ./lineage { affected_by, combine, fits, Flags, padded, reads, reads_any, reads_flagged }
import ./refills { find_refillable, find_refills, is_progress, Outlook, was_in_the_plan }
import ./rejection { Rejection }
import ./slice {
  after_close, after_confirm, after_expire, after_rebuild_offer, after_rebuild_report,
  after_refill_offer, after_refill_report, after_restore, Outcome, outdate, Slice, spoil, Status,
}

part warehouse/expiry, warehouse/growth, warehouse/removal, warehouse/upgrade
part proofs/warehouse

pub type Slices = List<List<Slice>>  // by table, and then by position

// What an analyst is told about a slice.
pub table Standing | is_trusted: Bool {
  trusted          | true
  redone           | true
  wrong            | false
  rebuilding       | false
  stale            | false
}

pub type Warehouse { pub readonly catalog: Catalog = Catalog {}, pub readonly slices: Slices = [] }
  claim fits(@catalog, @slices)
  claim every method {
    if fails { identical(self, old self) }
  }
  claim every method {
    if is_consistent(old self) { is_consistent(self) }
  }
  claim every pub method {
    if (old self).is_valid() { @is_valid() }
  }

pub spec fn Warehouse.is_valid(self) -> Bool {
  @catalog.is_valid()
    and is_consistent(self)
    and is_supplied(self)
    and are_refills_sound(self)
    and refills_have_inputs(self)
}

// **Supply.** A slice that its batch could still make sound or bring back has all of its inputs.
// Since an outdated slice stays so until it's reported, it has had them ever since it was offered.
pub spec fn is_supplied(warehouse: Warehouse) -> Bool {
  every t, row in warehouse.slices {
    every i, slice in row {
      if slice.can_be_finished() { not has_expired_input(warehouse, t, i) }
    }
  }
}

// A slice that a refill could still bring back isn't a source's. It's sound, so its inputs are too.
pub spec fn are_refills_sound(warehouse: Warehouse) -> Bool {
  every t, table in warehouse.catalog.tables {
    every slice in warehouse.slices[t] {
      if slice.refill is :offered { slice.status.is_sound and not table.inputs.is_empty() }
    }
  }
}

// Nor does it end before one of its table's inputs begins.
spec fn refills_have_inputs(warehouse: Warehouse) -> Bool {
  every t, row in warehouse.slices {
    every i, slice in row {
      if slice.refill is :offered { warehouse.catalog.have_inputs_begun(t, i) }
    }
  }
}

pub spec fn has_expired_input(warehouse: Warehouse, t: Int, i: Int) -> Bool {
  any u, row in warehouse.slices {
    any j, input in row { input.is_expired and reads(warehouse.catalog, t, i, u, j) }
  }
}

// **Consistency.** A slice that's sound, or could be once its batch is done, reads only sound ones.
pub spec fn is_consistent(warehouse: Warehouse) -> Bool {
  every t, row in warehouse.slices {
    every i, slice in row {
      if slice.status.is_sound or slice.status.is_rebuilding { has_sound_inputs(warehouse, t, i) }
    }
  }
}

pub spec fn has_sound_inputs(warehouse: Warehouse, t: Int, i: Int) -> Bool {
  every u, row in warehouse.slices {
    every j, input in row {
      if reads(warehouse.catalog, t, i, u, j) { input.status.is_sound }
    }
  }
}

pub fn Warehouse.new(take catalog: Catalog, take slices: Slices) -> Warehouse {
  require fits(catalog, slices)

  Warehouse { catalog, slices }
}

pub fn Warehouse.has(self, part: Part) -> Bool {
  part.table < @slices.size and part.span.end <= @slices[part.table].size
}

pub fn Warehouse.has_any(self, test: pure fn(Slice) -> Bool) -> Bool {
  @slices.any(row => row.any(test))
}

pub fn Warehouse.is_sound(self) -> Bool { not @has_any(slice => not slice.status.is_sound) }

pub fn Warehouse.flags(self, test: pure fn(Slice) -> Bool) -> Flags { flags_of(@slices, test) }

pub fn Warehouse.expired(self) -> Flags { @flags(slice => slice.is_expired) }

fn flags_of(slices: Slices, test: pure fn(Slice) -> Bool) -> Flags {
  slices.map(row => row.map(test))
}

// Whether `after` is `before` with `update` applied to a part, and nothing else changed.
pub spec fn is_update(
  before: Warehouse,
  after: Warehouse,
  part: Part,
  update: pure fn(Slice) -> Slice,
) -> Bool {
  after.catalog == before.catalog and every t, row in before.slices {
    every i, slice in row {
      after.slices[t][i] == if t == part.table and part.span.has(i) { update(slice) } else { slice }
    }
  }
}

fn update_part(edit slices: Slices, part: Part, update: pure fn(Slice) -> Slice) {
  row = slices[part.table]
  slices[part.table] =
    List.filled_by(row.size, i => if part.span.has(i) { update(row[i]) } else { row[i] })
}

pub spec fn Warehouse.slice_or_new(self, t: Int, i: Int) -> Slice {
  if 0 <= t < @slices.size and 0 <= i < @slices[t].size { @slices[t][i] } else { Slice {} }
}

pub spec fn Warehouse.is_untouched(self) -> Bool {
  every row in @slices {
    every slice in row { slice.status is :untouched }
  }
}

// With no rebuild open or remembered, no new day or table makes anything stale.
pub proof fn growth_needs_a_rebuild(before: Warehouse, after: Warehouse, suspects: Flags) {
  require before.is_untouched() and is_resize(before, after, suspects)
  require suspects.is_empty() or suspects == before.reached()
  claim after.is_untouched()

  prove every t, row in suspects {
    every i, is_suspect in row { not is_suspect }
  } by {
    nothing_is_reached(before, t, i)
  }

  prove every t, row in after.slices {
    every i, slice in row { slice.status is :untouched }
  } by {
    resize_spares(before, after, suspects, t, i)
  }
}

// ## Corrections

// None of these slices is marked now. Either one of them was, or none has been corrected.
pub spec fn is_retraction(before: Warehouse, after: Warehouse, part: Part) -> Bool {
  had_mark = any i in part.span.start..part.span.end { before.slices[part.table][i].is_marked }
  every i in part.span.start..part.span.end {
    slice = after.slices[part.table][i]
    not slice.is_marked and (had_mark or slice.status is not :redone)
  }
}

// Whether these slices have a correction that's been confirmed, and no mark.
pub spec fn Warehouse.is_past_unmarking(self, part: Part) -> Bool {
  row = @slices[part.table]
  has_correction = any i in part.span.start..part.span.end { row[i].status is :redone }
  has_correction and every i in part.span.start..part.span.end { not row[i].is_marked }
}

pub fn Warehouse.set_marks(edit self, part: Part, is_marked: Bool) {
  require @has(part)
  claim succeeds
    == (@catalog.tables[part.table].inputs.is_empty()
      and (is_marked or not (old self).is_past_unmarking(part)))
  claim if succeeds {
    is_update(old self, self, part, slice => Slice { ..slice, is_marked })
  }

  table = @catalog.tables[part.table]
  if not table.inputs.is_empty() {
    fail Rejection(:derived, "{table.name} is built from other tables, so mark its sources")
  }

  named = @slices[part.table][part.span.start..part.span.end]
  has_correction = named.any(slice => slice.status is :redone)
  if not is_marked and has_correction and not named.any(slice => slice.is_marked) {
    fail Rejection(:used, "the correction has been confirmed, so it can't be taken back")
  }

  update_part(edit @slices, part, slice => Slice { ..slice, is_marked })
}

// The slices that the marks affect.
pub fn Warehouse.spoiled(self) -> Flags {
  claim fits(@catalog, result)
  claim every t, row in result {
    every i in 0..row.size {
      row[i] == any u in 0..=t {
        any j, input in @slices[u] {
          reads(@catalog, t, i, u, j) and (input.is_marked or result[u][j])
        }
      }
    }
  }

  affected_by(@catalog, @flags(slice => slice.is_marked))
}

// The slices that are still to be rebuilt, if the marks are confirmed.
pub fn Warehouse.planned(self) -> Flags {
  claim fits(@catalog, result)
  claim every t, row in @slices {
    every i, slice in row {
      result[t][i] == (@spoiled()[t][i] or not slice.status.is_sound)
    }
  }

  combine(@slices, @spoiled(), (slice, is_spoiled) => is_spoiled or not slice.status.is_sound)
}

// The expired slices that have to be computed again before those can be rebuilt.
pub fn Warehouse.refills(self) -> Flags {
  claim fits(@catalog, result)
  claim result == find_refills(@catalog, @expired(), @planned())
  claim every t, row in @slices {
    every i, slice in row {
      if result[t][i] {
        slice.is_expired
          and slice.status.is_sound
          and not @catalog.tables[t].inputs.is_empty()
          and @catalog.have_inputs_begun(t, i)
      }
    }
  }

  find_refills(@catalog, @expired(), @planned())
}

pub fn Warehouse.planned_or_refills(self) -> Flags {
  claim fits(@catalog, result)
  claim every t, row in result {
    every i in 0..row.size { row[i] == (@planned()[t][i] or @refills()[t][i]) }
  }

  combine(@planned(), @refills(), (is_planned, is_refill) => is_planned or is_refill)
}

// Whether the tables are the same apart from their holds, and no slice is newly marked, unsound or
// expired.
pub spec fn adds_no_work(before: Warehouse, after: Warehouse) -> Bool {
  after.catalog.differs_only_in_holds(before.catalog) and every t, row in after.slices {
    every i, slice in row {
      was = before.slices[t][i]
      (was.is_marked or not slice.is_marked)
        and (slice.status.is_sound or not was.status.is_sound)
        and (was.is_expired or not slice.is_expired)
    }
  }
}

// Such a change adds nothing to the plan.
pub proof fn plan_does_not_grow(before: Warehouse, after: Warehouse) {
  require adds_no_work(before, after)
  claim every t, row in after.planned() {
    every i, is_planned in row {
      if is_planned { before.planned()[t][i] }
    }
  }

  prove every t, row in after.spoiled() {
    every i, is_spoiled in row {
      if is_spoiled { before.spoiled()[t][i] }
    }
  } by {
    fewer_marks_spoil_less(before, after, t, i)
  }
}

// Whether each sound slice that has come back was derived, and had all of its inputs.
// `refills_do_not_grow` shows why that's enough.
pub spec fn adds_no_refill(before: Warehouse, after: Warehouse) -> Bool {
  adds_no_work(before, after) and every t, row in before.slices {
    every i, was in row {
      if was.status.is_sound and was.is_expired and not after.slices[t][i].is_expired {
        not before.catalog.tables[t].inputs.is_empty()
          and before.catalog.have_inputs_begun(t, i)
          and not has_expired_input(before, t, i)
      }
    }
  }
}

// Adds what the marks spoil to the rebuild, and takes the marked slices to have been corrected.
pub fn Warehouse.accept_marks(edit self) {
  claim @catalog == old @catalog

  // What's left to rebuild is exactly the plan, even where that has finished slices.
  claim every t, row in @slices {
    every i, slice in row {
      not slice.is_marked and slice.status.is_sound != (old self).planned()[t][i]
    }
  }

  // A batch that's already out can't make a spoiled slice sound.
  claim every t, row in @slices {
    every i, slice in row {
      if (old self).spoiled()[t][i] { slice.status is :stale | :outdated }
    }
  }

  // A slice that's out stays out, so that it isn't offered twice.
  claim every t, row in @slices {
    every i, slice in row {
      was = (old @slices)[t][i]
      slice.status.is_out() == was.status.is_out()
        and (slice.refill is :idle) == (was.refill is :idle)
    }
  }

  // Work that the marks don't affect is left alone, and nothing expires or comes back.
  claim every t, row in old @slices {
    every i, slice in row {
      @slices[t][i].is_expired == slice.is_expired
        and (slice.is_marked or (old self).spoiled()[t][i] or @slices[t][i] == slice)
    }
  }

  // Each correction is recorded.
  claim every t, row in old @slices {
    every i, slice in row {
      if slice.is_marked { @slices[t][i].status is not :untouched }
    }
  }

  // The plan is the one that was shown.
  claim @planned() == (old self).planned()
  claim @refills() == (old self).refills()

  @slices = combine(@slices, @spoiled(), after_confirm)
  prove every t, row in @slices {
    every i in 0..row.size { not @spoiled()[t][i] }
  } by {
    no_marks_spoil_nothing(self, t, i)
  }

  proof same_plan_has_same_refills(old self, self)
}

// Records which slices the plan that's being confirmed has.
pub fn Warehouse.cover_plan(edit self) {
  claim @catalog == old @catalog and not @has_uncovered_refill()
  claim every t, row in old @slices {
    every i, slice in row {
      is_covered = (old self).planned()[t][i] or (old self).refills()[t][i]
      @slices[t][i] == Slice { ..slice, is_covered }
    }
  }

  covered = @planned_or_refills()
  @slices = combine(@slices, covered, (slice, is_covered) => Slice { ..slice, is_covered })
  proof same_marks_spoil_the_same(old self, self)
  proof same_plan_has_same_refills(old self, self)
}

pub fn Warehouse.has_uncovered_refill(self) -> Bool {
  claim result == any t, row in @slices {
    any i, slice in row { @refills()[t][i] and not slice.is_covered }
  }

  any t, row in @refills() {
    row.has(true) and any i, is_refill in row { is_refill and not @slices[t][i].is_covered }
  }
}

// ## Batches

// What one batch does.
pub data Work { part: Part, is_refill: Bool }

// Whether a slice's inputs are sound and unexpired, and no refill of it is out.
pub spec fn can_offer(warehouse: Warehouse, t: Int, i: Int) -> Bool {
  warehouse.slices[t][i].refill is :idle and every u, row in warehouse.slices {
    every j, input in row {
      if reads(warehouse.catalog, t, i, u, j) { input.status.is_sound and not input.is_expired }
    }
  }
}

pub spec fn is_ready(warehouse: Warehouse, t: Int, i: Int) -> Bool {
  warehouse.slices[t][i].status is :stale and can_offer(warehouse, t, i)
}

// Finds up to `limit` consecutive slices to rebuild or to refill, in the first table that has any.
pub fn Warehouse.find_ready(self, only_table: Size?, limit: SliceCount) -> Work? {
  claim if result is some(Work { part, .. }) {
    @has(part) and 1 <= part.span.size() <= limit and (only_table else part.table) == part.table
  }

  // **Order.** A slice is only offered once its inputs are sound, and none has expired.
  claim if result is some(Work { part, is_refill }) {
    every i in part.span.start..part.span.end {
      can_offer(self, part.table, i)
        and if is_refill { @refills()[part.table][i] } else { is_ready(self, part.table, i) }
    }
  }

  // Work is never held back.
  claim if result is none {
    every t, row in @slices {
      every i, slice in row {
        if (only_table else t) == t and (slice.status is :stale or @refills()[t][i]) {
          not can_offer(self, t, i)
        }
      }
    }
  }

  refills = @refills()
  unusable = @flags(slice => slice.is_expired or not slice.status.is_sound)
  for t, row in @slices {
    invariant every s in 0..t {
      every i, slice in @slices[s] {
        if (only_table else s) == s and (slice.status is :stale or refills[s][i]) {
          not can_offer(self, s, i)
        }
      }
    }

    if (only_table else t) != t { continue }
    wanted = List.filled_by(row.size, i => row[i].status is :stale or refills[t][i])
    if not wanted.has(true) { continue }
    is_waiting = reads_flagged(@catalog, t, unusable)
    ready =
      List.filled_by(row.size, i => wanted[i] and not row[i].is_in_refill() and not is_waiting[i])
    prove every i in 0..row.size { ready[i] == (wanted[i] and can_offer(self, t, i)) }

    // The earliest ready slice decides which kind of batch this is.
    earliest = ready.find(true) else continue
    is_refill = refills[t][earliest]
    alike = List.filled_by(row.size, i => ready[i] and refills[t][i] == is_refill)
    return Work { part: Part { table: t, span: span_from(earliest, alike, limit) }, is_refill }
  }

  none
}

fn span_from(start: Size, flags: [Bool], limit: SliceCount) -> Span {
  require start < flags.size and flags[start]
  claim 1 <= result.size() <= limit
    and result.end <= flags.size
    and every i in result.start..result.end { flags[i] }

  var end = start + 1
  while end < flags.size and end - start < limit and flags[end] { end += 1 }
  Span { start, end }
}

pub fn Warehouse.offer(edit self, part: Part) {
  require @has(part)
  proved require every i in part.span.start..part.span.end { is_ready(self, part.table, i) }
  claim is_update(old self, self, part, slice => Slice { ..slice, status: :offered })

  update_part(edit @slices, part, after_rebuild_offer)
}

pub fn Warehouse.offer_refill(edit self, part: Part) {
  require @has(part)
  proved require not @catalog.tables[part.table].inputs.is_empty()
  proved require every i in part.span.start..part.span.end {
    @slices[part.table][i].status.is_sound
      and can_offer(self, part.table, i)
      and @catalog.have_inputs_begun(part.table, i)
  }

  claim is_update(old self, self, part, slice => Slice { ..slice, refill: :offered })
  claim @standings() == (old self).standings()

  update_part(edit @slices, part, after_refill_offer)
  proof same_marks_spoil_the_same(old self, self)
}

pub fn Warehouse.report(edit self, part: Part, outcome: Outcome, was_purged: Bool) {
  require @has(part)
  claim is_update(old self, self, part, slice => slice.reported(outcome, was_purged))

  // A slice only becomes sound if its batch is done, and no input has changed since the offer.
  claim every t, row in old @slices {
    every i, slice in row {
      is_finished =
        t == part.table and part.span.has(i) and outcome is :done and slice.status.is_rebuilding
      @slices[t][i].status.is_sound == (slice.status.is_sound or is_finished)
    }
  }

  update_part(edit @slices, part, slice => after_rebuild_report(slice, outcome, was_purged))
}

pub fn Warehouse.report_refill(edit self, part: Part, outcome: Outcome, was_purged: Bool) {
  require @has(part)
  claim is_update(old self, self, part, slice => slice.refill_reported(outcome, was_purged))
  claim @standings() == (old self).standings()

  // A slice only comes back if it's sound, and its inputs are sound and unexpired.
  claim every t, row in old @slices {
    every i, was in row {
      if (old self).is_valid() and was.is_expired and not @slices[t][i].is_expired {
        was.status.is_sound
          and has_sound_inputs(old self, t, i)
          and not has_expired_input(old self, t, i)
      }
    }
  }

  update_part(edit @slices, part, slice => after_refill_report(slice, outcome, was_purged))
  proof same_marks_spoil_the_same(old self, self)
}

// Forgets which slices the rebuild has redone.
pub fn Warehouse.close_rebuild(edit self) {
  // Whatever wasn't rebuilt stays stale.
  claim every t, row in old @slices {
    every i, slice in row { @slices[t][i].status.is_sound == slice.status.is_sound }
  }

  claim every t, row in old @slices {
    every i, slice in row {
      @slices[t][i]
        == if slice.status.is_sound { Slice { ..slice, status: :untouched } } else { slice }
    }
  }

  @slices = @slices.map(row => row.map(after_close))
}

// ## Trust

pub fn Warehouse.standings(self) -> List<List<Standing>> {
  claim fits(@catalog, result)

  // A slice is trusted unless it's marked or in the plan.
  claim every t, row in @slices {
    every i, slice in row {
      result[t][i].is_trusted != (slice.is_marked or @planned()[t][i])
    }
  }

  // **Trust.** A trusted slice reads only trusted slices.
  claim if is_consistent(self) {
    every t, row in result {
      every i, standing in row {
        every u in 0..=t {
          every j in 0..result[u].size {
            if standing.is_trusted and reads(@catalog, t, i, u, j) { result[u][j].is_trusted }
          }
        }
      }
    }
  }

  combine(@slices, @spoiled(), standing_of)
}

pub fn Warehouse.standings_of(self, part: Part) -> List<Standing> {
  claim result.size == part.span.size()
  claim every at, standing in result {
    (t, i) = (part.table, part.span.start + at)
    standing.is_trusted != (@slices[t][i].is_marked or @planned()[t][i])
  }

  copy @standings()[part.table][part.span.start..part.span.end]
}

fn standing_of(slice: Slice, is_spoiled: Bool) -> Standing {
  if slice.is_marked { return :wrong }
  if is_spoiled { return :stale }
  match slice.status {
    :untouched => :trusted
    :stale | :outdated => :stale
    :offered | :emptied => :rebuilding
    :redone => :redone
  }
}
