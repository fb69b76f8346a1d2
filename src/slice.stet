// The state of one slice, and every way in which its status or its refill changes.
//
// A slice can be out in two kinds of batch. A *rebuild* is recorded in its `status`. A *refill*
// only brings back its data, and has to leave the status alone, so it's recorded in `refill`.
//
//   status                   | refill   | Out in  | What DONE can do
//   -------------------------|----------|---------|----------------------------------------
//   untouched, stale, redone | idle     | nothing |
//   offered                  | idle     | rebuild | make it redone, and bring its data back
//   emptied                  | idle     | rebuild | make it redone
//   outdated                 | idle     | rebuild | nothing, so it's left stale
//   untouched, redone        | offered  | refill  | bring its data back
//   untouched, stale, redone | outdated | refill  | nothing, so it's left expired
//
// There are no other pairs, since a slice is never in two batches. While it's out, it only moves
// down that table, and its batch's report then takes it back to the first row.
//
//   While it's out                    | A rebuild becomes | A refill becomes
//   ----------------------------------|-------------------|----------------------------------
//   EXPIRE names it                   | emptied           | outdated
//   RESTORE brings it back            | outdated          | (RESTORE is refused)
//   It loses an input, or gains a day | outdated          | outdated
//   It's spoiled                      | outdated          | outdated, and its status is stale
//
// A purge of its table also stops its data from coming back. The batch records that.

// How far the confirmed rebuild has got with a slice.
pub table Status | is_sound: Bool | is_rebuilding: Bool {
  untouched      | true           | false
  stale          | false          | false
  offered        | false          | true   // It's out in a batch.
  emptied        | false          | true   // It's out, and EXPIRE has named it since.
  outdated       | false          | false  // It's out, but its job can't make it sound.
  redone         | true           | false  // It has been rebuilt or, in a source, corrected.
}

// Whether a slice is out in a refill batch.
pub type Refill =
  | idle
  | offered
  | outdated  // It's out, but its job can't bring it back.

pub data Slice {
  status: Status = :untouched,
  is_marked: Bool = false,   // A source's slice was wrong, and the plan for it isn't confirmed yet.
  is_expired: Bool = false,  // Its data has been deleted, so nothing can be built from it.
  is_covered: Bool = false,  // The last confirmed plan had it to rebuild or to refill.
  refill: Refill = :idle,
}

pub type Outcome = done | failed

fn Slice.is_in_rebuild(self) -> Bool { @status is :offered | :emptied | :outdated }

pub fn Slice.is_in_refill(self) -> Bool { @refill is not :idle }

pub fn Slice.is_in_batch(self) -> Bool { @is_in_rebuild() or @is_in_refill() }

// Whether it's out, and its batch could still finish it, by making it sound or bringing it back.
pub fn Slice.is_finishable(self) -> Bool { @status.is_rebuilding or @refill is :offered }

// ## Changes

// `is_spoiled` says whether the marks that are being confirmed affect it.
pub fn after_confirm(slice: Slice, is_spoiled: Bool) -> Slice {
  var accepted = Slice { ..slice, is_marked: false }
  if slice.is_marked and slice.status is :untouched { accepted.status = :redone }
  if is_spoiled { spoil(accepted) } else { accepted }
}

pub fn after_rebuild_offer(slice: Slice) -> Slice { Slice { ..slice, status: :offered } }

pub fn after_refill_offer(slice: Slice) -> Slice { Slice { ..slice, refill: :offered } }

// Stops its batch from finishing it. Does nothing to a slice that isn't out.
pub fn outdate(slice: Slice) -> Slice {
  var outdated = slice
  if slice.status.is_rebuilding { outdated.status = :outdated }
  if slice.refill is :offered { outdated.refill = :outdated }
  outdated
}

// What happens to a slice when something that it's built from changes. One that's out stays out
// until it's reported, or the old job could overwrite the result of a new one.
pub fn spoil(slice: Slice) -> Slice {
  Slice { ..outdate(slice), status: if slice.is_in_rebuild() { :outdated } else { :stale } }
}

// If the slice is out, the copy may have overwritten its job's rows.
pub fn after_restore(slice: Slice) -> Slice {
  if slice.is_expired { Slice { ..outdate(slice), is_expired: false } } else { slice }
}

// If the slice is out, its job may already have run, so DONE mustn't bring it back. A rebuild can
// still make it sound, but a refill has nothing else to do.
pub fn after_expire(slice: Slice) -> Slice {
  var expired = Slice { ..slice, is_expired: true }
  if slice.status is :offered { expired.status = :emptied }
  if slice.refill is :offered { expired.refill = :outdated }
  expired
}

// If the table was purged while the batch was out, that may have been after the job had run. So
// what has expired then stays expired.
pub fn after_rebuild_report(slice: Slice, outcome: Outcome, was_purged: Bool) -> Slice {
  match (slice.status, outcome) {
    (:offered | :emptied, :done) => Slice {
      ..slice,
      status: :redone,
      is_expired: slice.is_expired and (was_purged or slice.status is :emptied),
      is_covered: true,  // It already is, unless its plan was confirmed under an earlier build.
    }
    (:offered | :emptied, :failed) | (:outdated, _) => Slice { ..slice, status: :stale }
    (:untouched | :stale | :redone, _) => panic("a batch's slices stay out until it's reported")
  }
}

pub fn after_refill_report(slice: Slice, outcome: Outcome, was_purged: Bool) -> Slice {
  match (slice.refill, outcome) {
    (:offered, :done) if not was_purged => Slice { ..slice, refill: :idle, is_expired: false }
    (:offered | :outdated, _) => Slice { ..slice, refill: :idle }
    (:idle, _) => panic("a batch's slices stay out until it's reported")
  }
}

// For a CLOSE that forgets the correction.
pub fn after_close(slice: Slice) -> Slice {
  if slice.status is :redone { Slice { ..slice, status: :untouched } } else { slice }
}

// ## Terms for claims
// These say again what the code above does. They don't call it, or one slip would change both.

pub spec fn Status.is_out(self) -> Bool { self is :offered | :emptied | :outdated }

// What a slice's status has to become when something that it's built from changes.
pub spec fn Status.once_spoiled(self) -> Status {
  if @is_out() { :outdated } else { :stale }
}

// Whether its batch could still make it sound or bring it back.
pub spec fn Slice.can_be_finished(self) -> Bool { @status.is_rebuilding or @refill is :offered }

// Whether its batch could still bring its data back. That leaves out an emptied slice, which can be
// finished but stays expired.
pub spec fn Slice.can_come_back(self) -> Bool { @status is :offered or @refill is :offered }

// What RESTORE has to do to each slice that it names. An old copy of a stale slice is still stale.
pub spec fn Slice.restored(self) -> Slice {
  Slice {
    ..self,
    status: if @is_expired and @status.is_out() { :outdated } else { @status },
    is_expired: false,
  }
}

// What a report has to do to each slice of a rebuild batch.
pub spec fn Slice.reported(self, outcome: Outcome, was_purged: Bool) -> Slice {
  is_rebuilt = outcome is :done and @status.is_rebuilding
  Slice {
    ..self,
    status: if is_rebuilt { :redone } else { :stale },
    is_expired: @is_expired and (was_purged or @status is :emptied or not is_rebuilt),
    is_covered: @is_covered or is_rebuilt,
  }
}

// What a report has to do to each slice of a refill batch.
pub spec fn Slice.refill_reported(self, outcome: Outcome, was_purged: Bool) -> Slice {
  is_back = outcome is :done and @refill is :offered and not was_purged
  Slice { ..self, refill: :idle, is_expired: @is_expired and not is_back }
}
