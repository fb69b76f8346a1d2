// Finds the slices that are ready, hands them out, and takes them back.
part of warehouse

// What one batch does.
pub data Work { part: Part, is_refill: Bool }

// Finds up to `limit` consecutive slices to rebuild or to refill, in the first table that has any.
pub fn Warehouse.find_ready(self, only_table: Size?, limit: SliceCount) -> Work? {
  claim if result is some(Work { part, .. }) {
    @has(part) and 1 <= part.span.size() <= limit and (only_table else part.table) == part.table
  }

  // **Order.** A slice is only offered once its inputs are sound, and none has expired.
  claim if result is some(Work { part, is_refill }) {
    every i in part.span.start..part.span.end {
      can_offer(self, part.table, i)
        and if is_refill { @refills()[part.table][i] } else { is_ready(self, part.table, i) }
    }
  }

  // Work is never held back.
  claim if result is none {
    every t, row in @slices {
      every i, slice in row {
        if (only_table else t) == t and (slice.status is :stale or @refills()[t][i]) {
          not can_offer(self, t, i)
        }
      }
    }
  }

  refills = @refills()
  unusable = @flags(slice => slice.is_expired or not slice.status.is_sound)
  for t, row in @slices {
    invariant every s in 0..t {
      every i, slice in @slices[s] {
        if (only_table else s) == s and (slice.status is :stale or refills[s][i]) {
          not can_offer(self, s, i)
        }
      }
    }

    if (only_table else t) != t { continue }
    wanted = List.filled_by(row.size, i => row[i].status is :stale or refills[t][i])
    if not wanted.has(true) { continue }
    is_waiting = reads_flagged(@catalog, t, unusable)
    ready =
      List.filled_by(row.size, i => wanted[i] and not row[i].is_in_refill() and not is_waiting[i])
    prove every i in 0..row.size { ready[i] == (wanted[i] and can_offer(self, t, i)) }

    // The earliest ready slice decides which kind of batch this is.
    earliest = ready.find(true) else continue
    is_refill = refills[t][earliest]
    alike = List.filled_by(row.size, i => ready[i] and refills[t][i] == is_refill)
    return Work { part: Part { table: t, span: span_from(earliest, alike, limit) }, is_refill }
  }

  none
}

fn span_from(start: Size, flags: [Bool], limit: SliceCount) -> Span {
  require start < flags.size and flags[start]
  claim 1 <= result.size() <= limit
    and result.end <= flags.size
    and every i in result.start..result.end { flags[i] }

  var end = start + 1
  while end < flags.size and end - start < limit and flags[end] { end += 1 }
  Span { start, end }
}

pub fn Warehouse.offer(edit self, part: Part) {
  require @has(part)
  proved require every i in part.span.start..part.span.end { is_ready(self, part.table, i) }
  claim is_update(old self, self, part, slice => Slice { ..slice, status: :offered })

  update_part(edit @slices, part, after_rebuild_offer)
}

pub fn Warehouse.offer_refill(edit self, part: Part) {
  require @has(part)
  proved require not @catalog.tables[part.table].inputs.is_empty()
  proved require every i in part.span.start..part.span.end {
    @slices[part.table][i].status.is_sound
      and can_offer(self, part.table, i)
      and @catalog.have_inputs_begun(part.table, i)
  }

  claim is_update(old self, self, part, slice => Slice { ..slice, refill: :offered })
  claim @standings() == (old self).standings()

  update_part(edit @slices, part, after_refill_offer)
  proof same_marks_spoil_the_same(old self, self)
}

pub fn Warehouse.report(edit self, part: Part, outcome: Outcome, was_purged: Bool) {
  require @has(part)
  claim is_update(old self, self, part, slice => slice.reported(outcome, was_purged))

  // A slice only becomes sound if its batch is done, and no input has changed since the offer.
  claim every t, row in old @slices {
    every i, slice in row {
      is_finished =
        t == part.table and part.span.has(i) and outcome is :done and slice.status.is_rebuilding
      @slices[t][i].status.is_sound == (slice.status.is_sound or is_finished)
    }
  }

  update_part(edit @slices, part, slice => after_rebuild_report(slice, outcome, was_purged))
}

pub fn Warehouse.report_refill(edit self, part: Part, outcome: Outcome, was_purged: Bool) {
  require @has(part)
  claim is_update(old self, self, part, slice => slice.refill_reported(outcome, was_purged))
  claim @standings() == (old self).standings()

  // A slice only comes back if it's sound, and its inputs are sound and unexpired.
  claim every t, row in old @slices {
    every i, was in row {
      if (old self).is_valid() and was.is_expired and not @slices[t][i].is_expired {
        was.status.is_sound
          and has_sound_inputs(old self, t, i)
          and not has_expired_input(old self, t, i)
      }
    }
  }

  update_part(edit @slices, part, slice => after_refill_report(slice, outcome, was_purged))
  proof same_marks_spoil_the_same(old self, self)
}

// ## Terms for claims

// Whether a slice's inputs are sound and unexpired, and no refill of it is out.
pub spec fn can_offer(warehouse: Warehouse, t: Int, i: Int) -> Bool {
  warehouse.slices[t][i].refill is :idle and every u, row in warehouse.slices {
    every j, input in row {
      if reads(warehouse.catalog, t, i, u, j) { input.status.is_sound and not input.is_expired }
    }
  }
}

pub spec fn is_ready(warehouse: Warehouse, t: Int, i: Int) -> Bool {
  warehouse.slices[t][i].status is :stale and can_offer(warehouse, t, i)
}
