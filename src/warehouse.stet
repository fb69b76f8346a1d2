// The state of every slice, and what has to hold between a slice and its inputs. The operations are
// in the parts, and slice.stet has what they do to each slice.
import ./calendar { Day, SliceCount, Span }
import ./catalog { Catalog, Declaration, Part, place_before_drop, Table }
import ./lineage { affected_by, combine, fits, Flags, padded, reads, reads_any, reads_flagged }
import ./refills { find_refillable, find_refills, is_progress, Outlook, was_in_the_plan }
import ./rejection { Rejection }
import ./slice {
  after_close, after_confirm, after_expire, after_rebuild_offer, after_rebuild_report,
  after_refill_offer, after_refill_report, after_restore, Outcome, outdate, Slice, spoil, Status,
}

part warehouse/growth    // LOADED, SOURCE and TABLE
part warehouse/removal   // going back, and DROP
part warehouse/expiry    // HOLD, RELEASE, RESTORE and EXPIRE
part warehouse/marks     // MARK, UNMARK, CONFIRM and CLOSE
part warehouse/planning  // what's left to rebuild and to refill
part warehouse/batches   // NEXT, DONE and FAILED
part warehouse/trust     // TRUST and STATUS
part warehouse/upgrade   // what an earlier build saved
part proofs/growth, proofs/planning

pub type Slices = List<List<Slice>>  // by table, and then by position

pub type Warehouse { pub readonly catalog: Catalog = Catalog {}, pub readonly slices: Slices = [] }
  claim fits(@catalog, @slices)
  claim every method {
    if fails { identical(self, old self) }
  }
  claim every method {
    if is_consistent(old self) { is_consistent(self) }
  }
  claim every pub method {
    if (old self).is_valid() { @is_valid() }
  }

pub fn Warehouse.new(take catalog: Catalog, take slices: Slices) -> Warehouse {
  require fits(catalog, slices)

  Warehouse { catalog, slices }
}

pub fn Warehouse.has(self, part: Part) -> Bool {
  part.table < @slices.size and part.span.end <= @slices[part.table].size
}

pub fn Warehouse.has_any(self, test: pure fn(Slice) -> Bool) -> Bool {
  @slices.any(row => row.any(test))
}

pub fn Warehouse.is_sound(self) -> Bool { not @has_any(slice => not slice.status.is_sound) }

pub fn Warehouse.flags(self, test: pure fn(Slice) -> Bool) -> Flags {
  @slices.map(row => row.map(test))
}

pub fn Warehouse.expired(self) -> Flags { @flags(slice => slice.is_expired) }

fn update_part(edit slices: Slices, part: Part, update: pure fn(Slice) -> Slice) {
  row = slices[part.table]
  slices[part.table] =
    List.filled_by(row.size, i => if part.span.has(i) { update(row[i]) } else { row[i] })
}

// ## Validity

pub spec fn Warehouse.is_valid(self) -> Bool {
  @catalog.is_valid()
    and is_consistent(self)
    and is_supplied(self)
    and are_refills_sound(self)
    and refills_have_inputs(self)
}

// **Supply.** A slice that its batch could still make sound or bring back has all of its inputs.
// Since an outdated slice stays so until it's reported, it has had them ever since it was offered.
pub spec fn is_supplied(warehouse: Warehouse) -> Bool {
  every t, row in warehouse.slices {
    every i, slice in row {
      if slice.can_be_finished() { not has_expired_input(warehouse, t, i) }
    }
  }
}

// A slice that a refill could still bring back isn't a source's. It's sound, so its inputs are too.
pub spec fn are_refills_sound(warehouse: Warehouse) -> Bool {
  every t, table in warehouse.catalog.tables {
    every slice in warehouse.slices[t] {
      if slice.refill is :offered { slice.status.is_sound and not table.inputs.is_empty() }
    }
  }
}

// Nor does it end before one of its table's inputs begins.
spec fn refills_have_inputs(warehouse: Warehouse) -> Bool {
  every t, row in warehouse.slices {
    every i, slice in row {
      if slice.refill is :offered { warehouse.catalog.have_inputs_begun(t, i) }
    }
  }
}

pub spec fn has_expired_input(warehouse: Warehouse, t: Int, i: Int) -> Bool {
  any u, row in warehouse.slices {
    any j, input in row { input.is_expired and reads(warehouse.catalog, t, i, u, j) }
  }
}

// **Consistency.** A slice that's sound, or could be once its batch is done, reads only sound ones.
pub spec fn is_consistent(warehouse: Warehouse) -> Bool {
  every t, row in warehouse.slices {
    every i, slice in row {
      if slice.status.is_sound or slice.status.is_rebuilding { has_sound_inputs(warehouse, t, i) }
    }
  }
}

pub spec fn has_sound_inputs(warehouse: Warehouse, t: Int, i: Int) -> Bool {
  every u, row in warehouse.slices {
    every j, input in row {
      if reads(warehouse.catalog, t, i, u, j) { input.status.is_sound }
    }
  }
}

// ## Terms for claims

// Whether `after` is `before` with `update` applied to a part, and nothing else changed.
pub spec fn is_update(
  before: Warehouse,
  after: Warehouse,
  part: Part,
  update: pure fn(Slice) -> Slice,
) -> Bool {
  after.catalog == before.catalog and every t, row in before.slices {
    every i, slice in row {
      after.slices[t][i] == if t == part.table and part.span.has(i) { update(slice) } else { slice }
    }
  }
}

pub spec fn Warehouse.slice_or_new(self, t: Int, i: Int) -> Slice {
  if 0 <= t < @slices.size and 0 <= i < @slices[t].size { @slices[t][i] } else { Slice {} }
}
