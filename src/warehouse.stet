// The state of every slice, and the rules for how it changes.
import ./calendar { Day, SliceCount, Span }
import ./catalog { Catalog, Declaration, Part, place_before_drop, Table }
import ./lineage { affected_by, combine, fits, Flags, padded, reads, reads_any, reads_flagged }
import ./refills { find_refillable, find_refills, is_progress, Outlook, was_in_the_plan }
import ./rejection { Rejection }
import ./slice {
  after_close, after_confirm, after_expire, after_rebuild_offer, after_rebuild_report,
  after_refill_offer, after_refill_report, after_restore, Outcome, outdate, Slice, spoil, Status,
}

part proofs/warehouse

pub type Slices = List<List<Slice>>  // by table, and then by position

// What an analyst is told about a slice.
pub table Standing | is_trusted: Bool {
  trusted          | true
  redone           | true
  wrong            | false
  rebuilding       | false
  stale            | false
}

pub type Warehouse { pub readonly catalog: Catalog = Catalog {}, pub readonly slices: Slices = [] }
  claim fits(@catalog, @slices)
  claim every method {
    if fails { identical(self, old self) }
  }
  claim every method {
    if is_consistent(old self) { is_consistent(self) }
  }
  claim every pub method {
    if (old self).is_valid() { @is_valid() }
  }

pub spec fn Warehouse.is_valid(self) -> Bool {
  @catalog.is_valid()
    and is_consistent(self)
    and is_supplied(self)
    and are_refills_sound(self)
    and refills_have_inputs(self)
}

// **Supply.** A slice that its batch could still make sound or bring back has all of its inputs.
// Since an outdated slice stays so until it's reported, it has had them ever since it was offered.
pub spec fn is_supplied(warehouse: Warehouse) -> Bool {
  every t, row in warehouse.slices {
    every i, slice in row {
      if slice.can_be_finished() { not has_expired_input(warehouse, t, i) }
    }
  }
}

// A slice that a refill could still bring back isn't a source's. It's sound, so its inputs are too.
pub spec fn are_refills_sound(warehouse: Warehouse) -> Bool {
  every t, table in warehouse.catalog.tables {
    every slice in warehouse.slices[t] {
      if slice.refill is :offered { slice.status.is_sound and not table.inputs.is_empty() }
    }
  }
}

// Nor does it end before one of its table's inputs begins.
spec fn refills_have_inputs(warehouse: Warehouse) -> Bool {
  every t, row in warehouse.slices {
    every i, slice in row {
      if slice.refill is :offered { warehouse.catalog.have_inputs_begun(t, i) }
    }
  }
}

pub spec fn has_expired_input(warehouse: Warehouse, t: Int, i: Int) -> Bool {
  any u, row in warehouse.slices {
    any j, input in row { input.is_expired and reads(warehouse.catalog, t, i, u, j) }
  }
}

// **Consistency.** A slice that's sound, or could be once its batch is done, reads only sound ones.
pub spec fn is_consistent(warehouse: Warehouse) -> Bool {
  every t, row in warehouse.slices {
    every i, slice in row {
      if slice.status.is_sound or slice.status.is_rebuilding { has_sound_inputs(warehouse, t, i) }
    }
  }
}

pub spec fn has_sound_inputs(warehouse: Warehouse, t: Int, i: Int) -> Bool {
  every u, row in warehouse.slices {
    every j, input in row {
      if reads(warehouse.catalog, t, i, u, j) { input.status.is_sound }
    }
  }
}

pub fn Warehouse.new(take catalog: Catalog, take slices: Slices) -> Warehouse {
  require fits(catalog, slices)

  Warehouse { catalog, slices }
}

pub fn Warehouse.has(self, part: Part) -> Bool {
  part.table < @slices.size and part.span.end <= @slices[part.table].size
}

pub fn Warehouse.has_any(self, test: pure fn(Slice) -> Bool) -> Bool {
  @slices.any(row => row.any(test))
}

pub fn Warehouse.is_sound(self) -> Bool { not @has_any(slice => not slice.status.is_sound) }

pub fn Warehouse.flags(self, test: pure fn(Slice) -> Bool) -> Flags { flags_of(@slices, test) }

pub fn Warehouse.expired(self) -> Flags { @flags(slice => slice.is_expired) }

fn flags_of(slices: Slices, test: pure fn(Slice) -> Bool) -> Flags {
  slices.map(row => row.map(test))
}

// Whether `after` is `before` with `update` applied to a part, and nothing else changed.
pub spec fn is_update(
  before: Warehouse,
  after: Warehouse,
  part: Part,
  update: pure fn(Slice) -> Slice,
) -> Bool {
  after.catalog == before.catalog and every t, row in before.slices {
    every i, slice in row {
      after.slices[t][i] == if t == part.table and part.span.has(i) { update(slice) } else { slice }
    }
  }
}

fn update_part(edit slices: Slices, part: Part, update: pure fn(Slice) -> Slice) {
  row = slices[part.table]
  slices[part.table] =
    List.filled_by(row.size, i => if part.span.has(i) { update(row[i]) } else { row[i] })
}

// ## The catalog

pub spec fn Warehouse.slice_or_new(self, t: Int, i: Int) -> Slice {
  if 0 <= t < @slices.size and 0 <= i < @slices[t].size { @slices[t][i] } else { Slice {} }
}

// The slices that the rebuild has corrected, spoiled or rebuilt.
pub fn Warehouse.touched(self) -> Flags { @flags(slice => slice.status is not :untouched) }

// The slices that the confirmed corrections affect. These include a day that came in trusted after
// a CLOSE, if it's built from a slice that the rebuild has touched.
pub fn Warehouse.reached(self) -> Flags {
  claim fits(@catalog, result)
  claim every t, row in @slices {
    every i, slice in row {
      result[t][i] == (slice.status is not :untouched or reads_any(@catalog, t, i, result))
    }
  }

  touched = @touched()
  combine(touched, affected_by(@catalog, touched), (is_touched, is_hit) => is_touched or is_hit)
}

// **Growth.** New days and tables spoil a slice just when it reads an unsound one, it's new and
// reads a suspect, or it's out and either reads an expired one or has gained a day. They change no
// other status, and no mark. They outdate a refill for just the same reasons.
pub spec fn is_resize(before: Warehouse, after: Warehouse, suspects: Flags) -> Bool {
  every t, row in after.slices {
    every i, slice in row {
      was = before.slice_or_new(t, i)
      is_new = t >= before.slices.size or i >= before.slices[t].size
      is_job_short =
        has_expired_input(after, t, i) or after.catalog.has_gained_day(before.catalog, t, i)
      is_affected = not has_sound_inputs(after, t, i)
        or (is_new and reads_any(after.catalog, t, i, suspects))
        or (was.status.is_rebuilding and is_job_short)
      is_refill_lost = was.refill is :offered and (is_affected or is_job_short)
      slice.is_marked == was.is_marked
        and slice.is_covered == was.is_covered
        and slice.refill == (if is_refill_lost { :outdated } else { was.refill })
        and slice.status == if is_affected { was.status.spoiled() } else { was.status }
    }
  }
}

// **Retention.** A table that gains a slice loses all but its newest ones, unless it's held. No
// other slice expires, and none comes back.
pub spec fn is_purge(before: Warehouse, after: Warehouse) -> Bool {
  every t, row in after.slices {
    has_grown = t >= before.slices.size or before.slices[t].size < row.size
    is_purged = has_grown and not after.catalog.tables[t].is_held
    kept = after.catalog.tables[t].settings.keep else row.size
    every i, slice in row {
      slice.is_expired
        == (before.slice_or_new(t, i).is_expired or (is_purged and i < row.size - kept))
    }
  }
}

// Whether one of the unsound slices is new, or was sound before.
pub spec fn adds_unsound_slice(before: Warehouse, after: Warehouse) -> Bool {
  any t, row in after.slices {
    any i, slice in row {
      before.slice_or_new(t, i).status.is_sound and not slice.status.is_sound
    }
  }
}

pub spec fn Warehouse.is_untouched(self) -> Bool {
  every row in @slices {
    every slice in row { slice.status is :untouched }
  }
}

// With no rebuild open or remembered, no new day or table makes anything stale.
pub proof fn growth_needs_a_rebuild(before: Warehouse, after: Warehouse, suspects: Flags) {
  require before.is_untouched() and is_resize(before, after, suspects)
  require suspects.is_empty() or suspects == before.reached()
  claim after.is_untouched()

  prove every t, row in suspects {
    every i, is_suspect in row { not is_suspect }
  } by {
    nothing_is_reached(before, t, i)
  }

  prove every t, row in after.slices {
    every i, slice in row { slice.status is :untouched }
  } by {
    resize_spares(before, after, suspects, t, i)
  }
}

// We don't know when a new table was built. So it's stale wherever a correction affects it, even
// through finished slices. Returns whether the plan grew.
pub fn Warehouse.declare(edit self, declaration: Declaration) -> Bool {
  claim if succeeds {
    is_resize(old self, self, (old self).reached()) and result == adds_unsound_slice(old self, self)
  }

  claim if succeeds { is_purge(old self, self) }
  claim (old @catalog).tables.is_prefix_of(@catalog.tables)

  // A new table does nothing to the slices of the others.
  claim if (old self).is_valid() { (old @slices).is_prefix_of(@slices) }

  var catalog = copy @catalog
  catalog.declare(declaration)
  suspects = @reached()
  has_plan_grown = @resize_to(catalog, suspects)
  prove every t, row in old @slices {
    every i, slice in row { @slices[t][i].is_expired == slice.is_expired }
  }

  prove every t, row in old @slices {
    every i in 0..row.size {
      if has_expired_input(self, t, i) { has_expired_input(old self, t, i) }
    }
  }

  prove every t, row in old @slices {
    every i, slice in row {
      if (old self).is_valid() { @slices[t][i] == slice }
    }
  } by {
    resize_spares(old self, self, suspects, t, i)
  }

  has_plan_grown
}

// A new slice is stale if it reads one of the suspects. Returns whether the plan grew.
pub fn Warehouse.load_through(edit self, day: Day, suspects: Flags) -> Bool {
  claim if succeeds {
    is_resize(old self, self, suspects) and result == adds_unsound_slice(old self, self)
  }

  claim if succeeds { is_purge(old self, self) }
  claim @slices.size == old @slices.size and @catalog.keeps_tables_of(old @catalog)
  claim if (old self).is_valid() and old @catalog.loaded is some(before) and before <= day {
    every t, row in old @slices { row.size <= @slices[t].size }
  }

  var catalog = copy @catalog
  catalog.load_through(day)
  @resize_to(catalog, suspects)
}

// **Going back.** The same tables end on this day. The slices that remain are just as they were,
// and none that has gone was marked or out.
pub spec fn is_cut(before: Warehouse, after: Warehouse, day: Day) -> Bool {
  after.catalog.loaded == day
    and after.catalog.keeps_tables_of(before.catalog)
    and after.slices.size == before.slices.size
    and every t, row in before.slices {
      after.slices[t].size <= row.size and every i, slice in row {
        if i < after.slices[t].size {
          after.slices[t][i] == slice
        } else {
          not slice.is_marked and not slice.status.is_out() and slice.refill is :idle
        }
      }
    }
}

pub fn Warehouse.go_back(edit self, day: Day) {
  require @catalog.is_loaded_past(day)
  claim if succeeds { is_cut(old self, self, day) }

  var catalog = copy @catalog
  catalog.load_through(day)
  @slices = List.filled_by(@slices.size, t => cut_row(@slices[t], catalog.tables[t]))
  @catalog = catalog
  proof cut_stays_supplied(old self, self, day)
}

fn cut_row(row: [Slice], table: Table) -> List<Slice> {
  for slice in row[table.timeline.size..] {
    if slice.is_marked {
      fail Rejection(:used, "a later slice of {table.name} is marked")
    }

    if slice.is_in_batch() {
      fail Rejection(:used, "a later slice of {table.name} is in a batch that's out")
    }
  }

  copy row[..table.timeline.size]
}

// Whether a table has gone, and each of the others has the same slices, which read the same ones.
pub spec fn is_drop(before: Warehouse, after: Warehouse, dropped: Int) -> Bool {
  after.slices.size == before.slices.size - 1 and every t, table in after.catalog.tables {
    was = place_before_drop(t, dropped)
    table.name == before.catalog.tables[was].name
      and table.timeline == before.catalog.tables[was].timeline
      and after.slices[t] == before.slices[was]
      and every i in 0..table.timeline.size {
        every u, row in after.slices {
          every j in 0..row.size {
            reads(after.catalog, t, i, u, j)
              == reads(before.catalog, was, i, place_before_drop(u, dropped), j)
          }
        }
      }
  }
}

pub spec fn Warehouse.is_corrected_source(self, t: Int) -> Bool {
  @catalog.tables[t].inputs.is_empty() and any slice in @slices[t] { slice.status is :redone }
}

pub spec fn Warehouse.has_mark(self, t: Int) -> Bool {
  any slice in @slices[t] { slice.is_marked }
}

pub fn Warehouse.drop(edit self, t: Size) {
  require t < @slices.size
  claim fails
    == ((old @catalog).has_reader(t) or (old self).is_corrected_source(t) or (old self).has_mark(t))
  claim if succeeds { is_drop(old self, self, t) }

  var catalog = copy @catalog
  catalog.drop(t)
  table = @catalog.tables[t]
  if table.inputs.is_empty() and @slices[t].any(slice => slice.status is :redone) {
    fail Rejection(:used, "{table.name} has been corrected, so finish and CLOSE the rebuild first")
  }

  if @slices[t].any(slice => slice.is_marked) {
    fail Rejection(:used, "{table.name} has a marked slice, so CONFIRM or UNMARK that first")
  }

  @catalog = catalog
  _ = @slices.remove(t)
}

fn Warehouse.resize_to(edit self, take catalog: Catalog, suspects: Flags) -> Bool {
  claim @catalog == old catalog
  claim is_consistent(self) and is_supplied(self)
  claim is_resize(old self, self, suspects)
  claim result == adds_unsound_slice(old self, self)
  claim is_purge(old self, self)

  // Loading days or declaring a table never makes a slice sound, or takes back a mark.
  claim every t, row in old @slices {
    every i, slice in row {
      if t < @slices.size and i < @slices[t].size {
        @slices[t][i].is_marked == slice.is_marked
          and (slice.status.is_sound or not @slices[t][i].status.is_sound)
      }
    }
  }

  resized = List.filled_by(catalog.tables.size, t => {
    row = resize_row(@slices.get(t) else [], catalog.tables[t])

    // If a month is out, its job may have run without the new days.
    outdate_from(row, catalog.first_to_gain_day(@catalog, t))
  })

  flags = padded(catalog, suspects)
  extended = List.filled_by(resized.size, t => {
    row = resized[t]
    old_size = @slices.get(t)?.size else 0
    if row.size <= old_size { return row }
    is_reader = reads_flagged(catalog, t, flags)
    List.filled_by(row.size, i => {
      if i >= old_size and is_reader[i] { spoil(row[i]) } else { row[i] }
    })
  })

  // A finished slice can read a new one, as the summary of a month that's still going on does.
  undermined = affected_by(catalog, flags_of(extended, slice => not slice.status.is_sound))
  @slices =
    combine(extended, undermined, (slice, is_hit) => if is_hit { spoil(slice) } else { slice })
  @catalog = catalog
  spec spread = self
  prove every t, row in @slices {
    every i in 0..row.size { undermined[t][i] == not has_sound_inputs(self, t, i) }
  }

  prove every t, row in @slices {
    every i, slice in row {
      was = resized[t][i]
      is_new = t >= old @slices.size or i >= (old @slices)[t].size
      is_hit = undermined[t][i] or (is_new and reads_any(@catalog, t, i, suspects))
      slice.status == (if is_hit { was.status.spoiled() } else { was.status })
        and slice.refill == if is_hit and was.refill is :offered { :outdated } else { was.refill }
    }
  }

  @outdate_unsupplied()
  prove every t, row in @slices {
    every i, slice in row {
      slice.is_expired == spread.slices[t][i].is_expired
        and slice.is_expired == resized[t][i].is_expired
        and slice.status.is_sound == spread.slices[t][i].status.is_sound
    }
  }

  prove every t, row in @slices {
    every i in 0..row.size { undermined[t][i] == not has_sound_inputs(self, t, i) }
  }

  prove every t, row in @slices {
    every i in 0..row.size {
      has_expired_input(self, t, i) == has_expired_input(spread, t, i)
    }
  }

  any t, row in @slices {
    any i, slice in row { resized[t][i].status.is_sound and not slice.status.is_sound }
  }
}

// A job over a missing input succeeds quietly, so its DONE can't be believed.
pub fn Warehouse.outdate_unsupplied(edit self) {
  claim @catalog == old @catalog and is_supplied(self)
  claim every t, row in old @slices {
    every i, slice in row {
      is_lost = has_expired_input(old self, t, i)
      @slices[t][i] == Slice {
        ..slice,
        status: if is_lost and slice.status.is_rebuilding { :outdated } else { slice.status },
        refill: if is_lost and slice.refill is :offered { :outdated } else { slice.refill },
      }
    }
  }

  expired = @expired()
  @slices = List.filled_by(@slices.size, t => {
    row = @slices[t]
    if not row.any(slice => slice.is_finishable()) { return row }
    lacks_input = reads_flagged(@catalog, t, expired)
    List.filled_by(row.size, i => if lacks_input[i] { outdate(row[i]) } else { row[i] })
  })
}

// Outdates the slices that an earlier build left for DONE to believe, and this one wouldn't have.
pub fn Warehouse.upgrade(edit self) {
  claim @catalog == old @catalog and is_supplied(self) and refills_have_inputs(self)
  claim every t, row in old @slices {
    every i, slice in row {
      is_doubtful = has_expired_input(old self, t, i)
        or (slice.refill is :offered and not @catalog.have_inputs_begun(t, i))
        or (slice.status is :emptied and not slice.is_expired)
      @slices[t][i] == if is_doubtful { outdate(slice) } else { slice }
    }
  }

  @outdate_unsupplied()
  @slices = List.filled_by(@slices.size, t => {
    (row, start) = (@slices[t], @catalog.start_of_inputs(t))
    List.filled_by(row.size, i => {
      is_from_nothing = row[i].refill is :offered and i < start
      was_restored = row[i].status is :emptied and not row[i].is_expired
      if is_from_nothing or was_restored { outdate(row[i]) } else { row[i] }
    })
  })
}

fn outdate_from(take row: List<Slice>, start: Int) -> List<Slice> {
  claim result.size == old row.size
  claim every i, slice in old row {
    result[i] == if i >= start { outdate(slice) } else { slice }
  }

  for i in max(start, 0)..row.size { row[i] = outdate(row[i]) }
  row
}

// The warehouse purges a table when it adds to it, and doesn't spare what had been restored.
fn resize_row(row: [Slice], table: Table) -> List<Slice> {
  if table.timeline.size <= row.size { return copy row[..table.timeline.size] }
  List.filled_by(table.timeline.size, i => {
    slice = row.get(i) else Slice {}
    is_purged = not table.is_held and table.is_past_retention(i)
    Slice { ..slice, is_expired: slice.is_expired or is_purged }
  })
}

// Whether a table is now held or not, as given, and nothing else has changed.
pub spec fn is_hold(before: Warehouse, after: Warehouse, t: Int, is_held: Bool) -> Bool {
  after.slices == before.slices
    and after.catalog.loaded == before.catalog.loaded
    and every u, table in before.catalog.tables {
      after.catalog.tables[u] == if u == t { Table { ..table, is_held } } else { table }
    }
}

pub fn Warehouse.set_held(edit self, t: Size, is_held: Bool) {
  require t < @slices.size
  claim is_hold(old self, self, t, is_held)

  @catalog.tables[t].is_held = is_held
}

pub spec fn Warehouse.is_refilling(self, part: Part) -> Bool {
  any i in part.span.start..part.span.end { @slices[part.table][i].refill is not :idle }
}

pub fn Warehouse.restore(edit self, part: Part) {
  require @has(part)
  claim fails == (old self).is_refilling(part)
  claim if succeeds { is_update(old self, self, part, slice => slice.restored()) }

  // The job could still overwrite the restored rows with bad ones.
  if @slices[part.table][part.span.start..part.span.end].any(slice => slice.is_in_refill()) {
    fail Rejection(:used, "one of those slices is in a refill batch that's out")
  }

  update_part(edit @slices, part, after_restore)
}

// Whether a hold is keeping one of these slices.
pub spec fn Warehouse.is_holding(self, part: Part) -> Bool {
  @catalog.tables[part.table].is_held
    and any i in part.span.start..part.span.end { not @slices[part.table][i].is_expired }
}

// **Deletion.** The named slices have expired, no other has, and none has come back. Apart from
// that, a slice only changes if it's out, and it's named or reads an expired one.
pub spec fn is_deletion(before: Warehouse, after: Warehouse, part: Part) -> Bool {
  after.catalog == before.catalog and every t, row in before.slices {
    every i, was in row {
      is_named = t == part.table and part.span.has(i)
      is_lost = has_expired_input(after, t, i)
      is_hit = is_named or is_lost
      hit_status: Status = if is_lost { :outdated } else { :emptied }
      after.slices[t][i] == Slice {
        ..was,
        is_expired: was.is_expired or is_named,
        status: if is_hit and was.status.is_rebuilding { hit_status } else { was.status },
        refill: if is_hit and was.refill is :offered { :outdated } else { was.refill },
      }
    }
  }
}

pub fn Warehouse.expire(edit self, part: Part) {
  require @has(part)
  claim fails == (old self).is_holding(part)
  claim if succeeds { is_deletion(old self, self, part) }
  claim @planned() == (old self).planned()

  // Nothing in a held table may expire.
  table = @catalog.tables[part.table]
  named = @slices[part.table][part.span.start..part.span.end]
  if table.is_held and named.any(slice => not slice.is_expired) {
    fail Rejection(:used, "{table.name} is held, so RELEASE it first")
  }

  update_part(edit @slices, part, after_expire)
  @outdate_unsupplied()
  proof same_marks_spoil_the_same(old self, self)
}

// ## Corrections

// None of these slices is marked now. Either one of them was, or none has been corrected.
pub spec fn is_retraction(before: Warehouse, after: Warehouse, part: Part) -> Bool {
  had_mark = any i in part.span.start..part.span.end { before.slices[part.table][i].is_marked }
  every i in part.span.start..part.span.end {
    slice = after.slices[part.table][i]
    not slice.is_marked and (had_mark or slice.status is not :redone)
  }
}

// Whether these slices have a correction that's been confirmed, and no mark.
pub spec fn Warehouse.is_past_unmarking(self, part: Part) -> Bool {
  row = @slices[part.table]
  has_correction = any i in part.span.start..part.span.end { row[i].status is :redone }
  has_correction and every i in part.span.start..part.span.end { not row[i].is_marked }
}

pub fn Warehouse.set_marks(edit self, part: Part, is_marked: Bool) {
  require @has(part)
  claim succeeds
    == (@catalog.tables[part.table].inputs.is_empty()
      and (is_marked or not (old self).is_past_unmarking(part)))
  claim if succeeds {
    is_update(old self, self, part, slice => Slice { ..slice, is_marked })
  }

  table = @catalog.tables[part.table]
  if not table.inputs.is_empty() {
    fail Rejection(:derived, "{table.name} is built from other tables, so mark its sources")
  }

  named = @slices[part.table][part.span.start..part.span.end]
  has_correction = named.any(slice => slice.status is :redone)
  if not is_marked and has_correction and not named.any(slice => slice.is_marked) {
    fail Rejection(:used, "the correction has been confirmed, so it can't be taken back")
  }

  update_part(edit @slices, part, slice => Slice { ..slice, is_marked })
}

// The slices that the marks affect.
pub fn Warehouse.spoiled(self) -> Flags {
  claim fits(@catalog, result)
  claim every t, row in result {
    every i in 0..row.size {
      row[i] == any u in 0..=t {
        any j, input in @slices[u] {
          reads(@catalog, t, i, u, j) and (input.is_marked or result[u][j])
        }
      }
    }
  }

  affected_by(@catalog, @flags(slice => slice.is_marked))
}

// The slices that are still to be rebuilt, if the marks are confirmed.
pub fn Warehouse.planned(self) -> Flags {
  claim fits(@catalog, result)
  claim every t, row in @slices {
    every i, slice in row {
      result[t][i] == (@spoiled()[t][i] or not slice.status.is_sound)
    }
  }

  combine(@slices, @spoiled(), (slice, is_spoiled) => is_spoiled or not slice.status.is_sound)
}

// The expired slices that have to be computed again before those can be rebuilt.
pub fn Warehouse.refills(self) -> Flags {
  claim fits(@catalog, result)
  claim result == find_refills(@catalog, @expired(), @planned())
  claim every t, row in @slices {
    every i, slice in row {
      if result[t][i] {
        slice.is_expired
          and slice.status.is_sound
          and not @catalog.tables[t].inputs.is_empty()
          and @catalog.have_inputs_begun(t, i)
      }
    }
  }

  find_refills(@catalog, @expired(), @planned())
}

pub fn Warehouse.planned_or_refills(self) -> Flags {
  claim fits(@catalog, result)
  claim every t, row in result {
    every i in 0..row.size { row[i] == (@planned()[t][i] or @refills()[t][i]) }
  }

  combine(@planned(), @refills(), (is_planned, is_refill) => is_planned or is_refill)
}

// Whether the tables are the same apart from their holds, and no slice is newly marked, unsound or
// expired.
pub spec fn adds_no_work(before: Warehouse, after: Warehouse) -> Bool {
  after.catalog.differs_only_in_holds(before.catalog) and every t, row in after.slices {
    every i, slice in row {
      was = before.slices[t][i]
      (was.is_marked or not slice.is_marked)
        and (slice.status.is_sound or not was.status.is_sound)
        and (was.is_expired or not slice.is_expired)
    }
  }
}

// Such a change adds nothing to the plan.
pub proof fn plan_does_not_grow(before: Warehouse, after: Warehouse) {
  require adds_no_work(before, after)
  claim every t, row in after.planned() {
    every i, is_planned in row {
      if is_planned { before.planned()[t][i] }
    }
  }

  prove every t, row in after.spoiled() {
    every i, is_spoiled in row {
      if is_spoiled { before.spoiled()[t][i] }
    }
  } by {
    fewer_marks_spoil_less(before, after, t, i)
  }
}

// Whether each sound slice that has come back was derived, and had all of its inputs.
// `refills_do_not_grow` shows why that's enough.
pub spec fn adds_no_refill(before: Warehouse, after: Warehouse) -> Bool {
  adds_no_work(before, after) and every t, row in before.slices {
    every i, was in row {
      if was.status.is_sound and was.is_expired and not after.slices[t][i].is_expired {
        not before.catalog.tables[t].inputs.is_empty()
          and before.catalog.have_inputs_begun(t, i)
          and not has_expired_input(before, t, i)
      }
    }
  }
}

// Adds what the marks spoil to the rebuild, and takes the marked slices to have been corrected.
pub fn Warehouse.accept_marks(edit self) {
  claim @catalog == old @catalog

  // What's left to rebuild is exactly the plan, even where that has finished slices.
  claim every t, row in @slices {
    every i, slice in row {
      not slice.is_marked and slice.status.is_sound != (old self).planned()[t][i]
    }
  }

  // A batch that's already out can't make a spoiled slice sound.
  claim every t, row in @slices {
    every i, slice in row {
      if (old self).spoiled()[t][i] { slice.status is :stale | :outdated }
    }
  }

  // A slice that's out stays out, so that it isn't offered twice.
  claim every t, row in @slices {
    every i, slice in row {
      was = (old @slices)[t][i]
      slice.status.is_out() == was.status.is_out()
        and (slice.refill is :idle) == (was.refill is :idle)
    }
  }

  // Work that the marks don't affect is left alone, and nothing expires or comes back.
  claim every t, row in old @slices {
    every i, slice in row {
      @slices[t][i].is_expired == slice.is_expired
        and (slice.is_marked or (old self).spoiled()[t][i] or @slices[t][i] == slice)
    }
  }

  // Each correction is recorded.
  claim every t, row in old @slices {
    every i, slice in row {
      if slice.is_marked { @slices[t][i].status is not :untouched }
    }
  }

  // The plan is the one that was shown.
  claim @planned() == (old self).planned()
  claim @refills() == (old self).refills()

  @slices = combine(@slices, @spoiled(), after_confirm)
  prove every t, row in @slices {
    every i in 0..row.size { not @spoiled()[t][i] }
  } by {
    no_marks_spoil_nothing(self, t, i)
  }

  proof same_plan_has_same_refills(old self, self)
}

// Records which slices the plan that's being confirmed has.
pub fn Warehouse.cover_plan(edit self) {
  claim @catalog == old @catalog and not @has_uncovered_refill()
  claim every t, row in old @slices {
    every i, slice in row {
      is_covered = (old self).planned()[t][i] or (old self).refills()[t][i]
      @slices[t][i] == Slice { ..slice, is_covered }
    }
  }

  covered = @planned_or_refills()
  @slices = combine(@slices, covered, (slice, is_covered) => Slice { ..slice, is_covered })
  proof same_marks_spoil_the_same(old self, self)
  proof same_plan_has_same_refills(old self, self)
}

pub fn Warehouse.has_uncovered_refill(self) -> Bool {
  claim result == any t, row in @slices {
    any i, slice in row { @refills()[t][i] and not slice.is_covered }
  }

  any t, row in @refills() {
    row.has(true) and any i, is_refill in row { is_refill and not @slices[t][i].is_covered }
  }
}

// ## Batches

// What one batch does.
pub data Work { part: Part, is_refill: Bool }

// Whether a slice's inputs are sound and unexpired, and no refill of it is out.
pub spec fn can_offer(warehouse: Warehouse, t: Int, i: Int) -> Bool {
  warehouse.slices[t][i].refill is :idle and every u, row in warehouse.slices {
    every j, input in row {
      if reads(warehouse.catalog, t, i, u, j) { input.status.is_sound and not input.is_expired }
    }
  }
}

pub spec fn is_ready(warehouse: Warehouse, t: Int, i: Int) -> Bool {
  warehouse.slices[t][i].status is :stale and can_offer(warehouse, t, i)
}

// Finds up to `limit` consecutive slices to rebuild or to refill, in the first table that has any.
pub fn Warehouse.find_ready(self, only_table: Size?, limit: SliceCount) -> Work? {
  claim if result is some(Work { part, .. }) {
    @has(part) and 1 <= part.span.size() <= limit and (only_table else part.table) == part.table
  }

  // **Order.** A slice is only offered once its inputs are sound, and none has expired.
  claim if result is some(Work { part, is_refill }) {
    every i in part.span.start..part.span.end {
      can_offer(self, part.table, i)
        and if is_refill { @refills()[part.table][i] } else { is_ready(self, part.table, i) }
    }
  }

  // Work is never held back.
  claim if result is none {
    every t, row in @slices {
      every i, slice in row {
        if (only_table else t) == t and (slice.status is :stale or @refills()[t][i]) {
          not can_offer(self, t, i)
        }
      }
    }
  }

  refills = @refills()
  unusable = @flags(slice => slice.is_expired or not slice.status.is_sound)
  for t, row in @slices {
    invariant every s in 0..t {
      every i, slice in @slices[s] {
        if (only_table else s) == s and (slice.status is :stale or refills[s][i]) {
          not can_offer(self, s, i)
        }
      }
    }

    if (only_table else t) != t { continue }
    wanted = List.filled_by(row.size, i => row[i].status is :stale or refills[t][i])
    if not wanted.has(true) { continue }
    is_waiting = reads_flagged(@catalog, t, unusable)
    ready =
      List.filled_by(row.size, i => wanted[i] and not row[i].is_in_refill() and not is_waiting[i])
    prove every i in 0..row.size { ready[i] == (wanted[i] and can_offer(self, t, i)) }

    // The earliest ready slice decides which kind of batch this is.
    earliest = ready.find(true) else continue
    is_refill = refills[t][earliest]
    alike = List.filled_by(row.size, i => ready[i] and refills[t][i] == is_refill)
    return Work { part: Part { table: t, span: span_from(earliest, alike, limit) }, is_refill }
  }

  none
}

fn span_from(start: Size, flags: [Bool], limit: SliceCount) -> Span {
  require start < flags.size and flags[start]
  claim 1 <= result.size() <= limit
    and result.end <= flags.size
    and every i in result.start..result.end { flags[i] }

  var end = start + 1
  while end < flags.size and end - start < limit and flags[end] { end += 1 }
  Span { start, end }
}

pub fn Warehouse.offer(edit self, part: Part) {
  require @has(part)
  proved require every i in part.span.start..part.span.end { is_ready(self, part.table, i) }
  claim is_update(old self, self, part, slice => Slice { ..slice, status: :offered })

  update_part(edit @slices, part, after_rebuild_offer)
}

pub fn Warehouse.offer_refill(edit self, part: Part) {
  require @has(part)
  proved require not @catalog.tables[part.table].inputs.is_empty()
  proved require every i in part.span.start..part.span.end {
    @slices[part.table][i].status.is_sound
      and can_offer(self, part.table, i)
      and @catalog.have_inputs_begun(part.table, i)
  }

  claim is_update(old self, self, part, slice => Slice { ..slice, refill: :offered })
  claim @standings() == (old self).standings()

  update_part(edit @slices, part, after_refill_offer)
  proof same_marks_spoil_the_same(old self, self)
}

pub fn Warehouse.report(edit self, part: Part, outcome: Outcome, was_purged: Bool) {
  require @has(part)
  claim is_update(old self, self, part, slice => slice.reported(outcome, was_purged))

  // A slice only becomes sound if its batch is done, and no input has changed since the offer.
  claim every t, row in old @slices {
    every i, slice in row {
      is_finished =
        t == part.table and part.span.has(i) and outcome is :done and slice.status.is_rebuilding
      @slices[t][i].status.is_sound == (slice.status.is_sound or is_finished)
    }
  }

  update_part(edit @slices, part, slice => after_rebuild_report(slice, outcome, was_purged))
}

pub fn Warehouse.report_refill(edit self, part: Part, outcome: Outcome, was_purged: Bool) {
  require @has(part)
  claim is_update(old self, self, part, slice => slice.refill_reported(outcome, was_purged))
  claim @standings() == (old self).standings()

  // A slice only comes back if it's sound, and its inputs are sound and unexpired.
  claim every t, row in old @slices {
    every i, was in row {
      if (old self).is_valid() and was.is_expired and not @slices[t][i].is_expired {
        was.status.is_sound
          and has_sound_inputs(old self, t, i)
          and not has_expired_input(old self, t, i)
      }
    }
  }

  update_part(edit @slices, part, slice => after_refill_report(slice, outcome, was_purged))
  proof same_marks_spoil_the_same(old self, self)
}

// Forgets which slices the rebuild has redone.
pub fn Warehouse.close_rebuild(edit self) {
  // Whatever wasn't rebuilt stays stale.
  claim every t, row in old @slices {
    every i, slice in row { @slices[t][i].status.is_sound == slice.status.is_sound }
  }

  claim every t, row in old @slices {
    every i, slice in row {
      @slices[t][i]
        == if slice.status.is_sound { Slice { ..slice, status: :untouched } } else { slice }
    }
  }

  @slices = @slices.map(row => row.map(after_close))
}

// ## Trust

pub fn Warehouse.standings(self) -> List<List<Standing>> {
  claim fits(@catalog, result)

  // A slice is trusted unless it's marked or in the plan.
  claim every t, row in @slices {
    every i, slice in row {
      result[t][i].is_trusted != (slice.is_marked or @planned()[t][i])
    }
  }

  // **Trust.** A trusted slice reads only trusted slices.
  claim if is_consistent(self) {
    every t, row in result {
      every i, standing in row {
        every u in 0..=t {
          every j in 0..result[u].size {
            if standing.is_trusted and reads(@catalog, t, i, u, j) { result[u][j].is_trusted }
          }
        }
      }
    }
  }

  combine(@slices, @spoiled(), standing_of)
}

pub fn Warehouse.standings_of(self, part: Part) -> List<Standing> {
  claim result.size == part.span.size()
  claim every at, standing in result {
    (t, i) = (part.table, part.span.start + at)
    standing.is_trusted != (@slices[t][i].is_marked or @planned()[t][i])
  }

  copy @standings()[part.table][part.span.start..part.span.end]
}

fn standing_of(slice: Slice, is_spoiled: Bool) -> Standing {
  if slice.is_marked { return :wrong }
  if is_spoiled { return :stale }
  match slice.status {
    :untouched => :trusted
    :stale | :outdated => :stale
    :offered | :emptied => :rebuilding
    :redone => :redone
  }
}
