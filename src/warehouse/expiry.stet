// Holds, and the data that an analyst says is gone or back. Purges come with growth.
part of warehouse

pub fn Warehouse.set_held(edit self, t: Size, is_held: Bool) {
  require t < @slices.size
  claim is_hold(old self, self, t, is_held)

  @catalog.tables[t].is_held = is_held
}

pub fn Warehouse.restore(edit self, part: Part) {
  require @has(part)
  claim fails == (old self).is_refilling(part)
  claim if succeeds { is_update(old self, self, part, slice => slice.restored()) }

  // The job could still overwrite the restored rows with bad ones.
  if @slices[part.table][part.span.start..part.span.end].any(slice => slice.is_in_refill()) {
    fail Rejection(:used, "one of those slices is in a refill batch that's out")
  }

  update_part(edit @slices, part, after_restore)
}

pub fn Warehouse.expire(edit self, part: Part) {
  require @has(part)
  claim fails == (old self).is_holding(part)
  claim if succeeds { is_deletion(old self, self, part) }
  claim @planned() == (old self).planned()

  // Nothing in a held table may expire.
  table = @catalog.tables[part.table]
  named = @slices[part.table][part.span.start..part.span.end]
  if table.is_held and named.any(slice => not slice.is_expired) {
    fail Rejection(:used, "{table.name} is held, so RELEASE it first")
  }

  update_part(edit @slices, part, after_expire)
  @outdate_unsupplied()
  proof same_marks_spoil_the_same(old self, self)
}

// A job over a missing input succeeds quietly, so its DONE can't be believed.
pub fn Warehouse.outdate_unsupplied(edit self) {
  claim @catalog == old @catalog and is_supplied(self)
  claim every t, row in old @slices {
    every i, slice in row {
      is_lost = has_expired_input(old self, t, i)
      @slices[t][i] == Slice {
        ..slice,
        status: if is_lost and slice.status.is_rebuilding { :outdated } else { slice.status },
        refill: if is_lost and slice.refill is :offered { :outdated } else { slice.refill },
      }
    }
  }

  expired = @expired()
  @slices = List.filled_by(@slices.size, t => {
    row = @slices[t]
    if not row.any(slice => slice.is_finishable()) { return row }
    lacks_input = reads_flagged(@catalog, t, expired)
    List.filled_by(row.size, i => if lacks_input[i] { outdate(row[i]) } else { row[i] })
  })
}

// ## Terms for claims

// Whether a table is now held or not, as given, and nothing else has changed.
pub spec fn is_hold(before: Warehouse, after: Warehouse, t: Int, is_held: Bool) -> Bool {
  after.slices == before.slices
    and after.catalog.loaded == before.catalog.loaded
    and every u, table in before.catalog.tables {
      after.catalog.tables[u] == if u == t { Table { ..table, is_held } } else { table }
    }
}

pub spec fn Warehouse.is_refilling(self, part: Part) -> Bool {
  any i in part.span.start..part.span.end { @slices[part.table][i].refill is not :idle }
}

// Whether a hold is keeping one of these slices.
pub spec fn Warehouse.is_holding(self, part: Part) -> Bool {
  @catalog.tables[part.table].is_held
    and any i in part.span.start..part.span.end { not @slices[part.table][i].is_expired }
}

// **Deletion.** The named slices have expired, no other has, and none has come back. Apart from
// that, a slice only changes if it's out, and it's named or reads an expired one.
pub spec fn is_deletion(before: Warehouse, after: Warehouse, part: Part) -> Bool {
  after.catalog == before.catalog and every t, row in before.slices {
    every i, was in row {
      is_named = t == part.table and part.span.has(i)
      is_lost = has_expired_input(after, t, i)
      is_hit = is_named or is_lost
      hit_status: Status = if is_lost { :outdated } else { :emptied }
      after.slices[t][i] == Slice {
        ..was,
        is_expired: was.is_expired or is_named,
        status: if is_hit and was.status.is_rebuilding { hit_status } else { was.status },
        refill: if is_hit and was.refill is :offered { :outdated } else { was.refill },
      }
    }
  }
}
