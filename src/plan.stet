// What's left to rebuild and refill, what that costs, and which expired inputs are in the way.
import ./calendar { cover_just, flagged_spans, Span }
import ./catalog { Catalog }
import ./lineage {
  affected_by, combine, fits, Flags, is_read_by_any, read_by_flagged, reads, reads_flagged, without,
}
import ./warehouse { Warehouse }

// One table's share of the plan.
pub data Step { table: Size, spans: List<Span>, slices: Size, cost: Int }

pub data Plan {
  steps: List<Step>,  // Each comes after those that it reads.
  refills: List<Step>,
  expired_inputs: Flags,
  to_restore: Flags,  // the expired inputs that the plan will neither rebuild nor refill
  blocked: Flags,     // the slices that can't be rebuilt until those are restored
}

pub fn Plan.new(warehouse: Warehouse) -> Plan {
  claim are_steps_for(warehouse.catalog, result.steps, warehouse.planned())
  claim are_steps_for(warehouse.catalog, result.refills, warehouse.refills())
  claim result.expired_inputs == find_expired_inputs(warehouse, warehouse.planned())

  planned = warehouse.planned()
  refills = warehouse.refills()
  expired_inputs = find_expired_inputs(warehouse, planned)
  to_restore = without(without(expired_inputs, planned), refills)
  Plan {
    steps: list_steps(warehouse.catalog, planned),
    refills: list_steps(warehouse.catalog, refills),
    expired_inputs,
    blocked: find_blocked(warehouse, planned, to_restore),
    to_restore,
  }
}

// **The steps.** Each table that has a flagged slice has one step, with just those slices.
spec fn are_steps_for(catalog: Catalog, steps: [Step], flags: Flags) -> Bool {
  are_complete = every t, row in flags {
    row.has(true) == any step in steps { step.table == t }
  }

  are_in_order = every at in 1..steps.size { steps[at - 1].table < steps[at].table }
  are_complete and are_in_order and every step in steps {
    row = flags[step.table]
    cover_just(step.spans, row)
      and step.slices == row.count(is_flagged => is_flagged)
      and step.cost == step.slices * catalog.tables[step.table].settings.cost
  }
}

fn list_steps(catalog: Catalog, flags: Flags) -> List<Step> {
  require fits(catalog, flags)
  claim are_steps_for(catalog, result, flags)

  var steps = List<Step>()
  for t, row in flags {
    invariant every step in steps { step.table < t }

    slices = row.count(is_flagged => is_flagged)
    if slices == 0 { continue }
    cost = slices * catalog.tables[t].settings.cost
    steps.push(Step { table: t, spans: flagged_spans(row), slices, cost })
  }

  steps
}

fn find_expired_inputs(warehouse: Warehouse, planned: Flags) -> Flags {
  require fits(warehouse.catalog, planned)
  claim fits(warehouse.catalog, result)

  // **Expired inputs.** They're exactly the expired slices that a planned slice reads.
  claim every u, row in warehouse.slices {
    every j, slice in row {
      result[u][j]
        == (slice.is_expired and any t in u..planned.size {
          any i in 0..planned[t].size { reads(warehouse.catalog, t, i, u, j) and planned[t][i] }
        })
    }
  }

  needed = List.filled_by(planned.size, u => read_by_flagged(warehouse.catalog, u, planned))
  combine(warehouse.slices, needed, (slice, is_needed) => slice.is_expired and is_needed)
}

fn find_blocked(warehouse: Warehouse, planned: Flags, to_restore: Flags) -> Flags {
  catalog = warehouse.catalog
  readers = List.filled_by(planned.size, t => reads_flagged(catalog, t, to_restore))
  stuck = combine(readers, planned, (is_reader, is_planned) => is_reader and is_planned)
  combine(stuck, affected_by(catalog, stuck), (is_stuck, is_behind) => is_stuck or is_behind)
}

pub fn total_slices(steps: [Step]) -> Int { steps.sum(step => step.slices) }

pub fn total_cost(steps: [Step]) -> Int { steps.sum(step => step.cost) }

pub fn Plan.blocked_slices(self) -> Int { @blocked.sum(row => row.count(is_blocked => is_blocked)) }

// The slices that the plan reads, and that their tables' next purges wouldn't keep.
pub fn find_at_risk(warehouse: Warehouse) -> Flags {
  claim fits(warehouse.catalog, result)

  // **What to hold.** They're exactly those that a rebuild or a refill reads, expired or not, and
  // that one more slice would leave past their table's `keep`.
  claim every u, table in warehouse.catalog.tables {
    every j, is_at_risk in result[u] {
      is_read = is_read_by_any(warehouse.catalog, u, j, warehouse.planned())
        or is_read_by_any(warehouse.catalog, u, j, warehouse.refills())
      is_at_risk
        == (is_read and table.settings.keep is some(keep) and j < table.timeline.size + 1 - keep)
    }
  }

  work = warehouse.planned_or_refills()
  List.filled_by(work.size, u => {
    size = work[u].size
    keep = warehouse.catalog.tables[u].settings.keep else return List.filled(size, false)
    is_read = read_by_flagged(warehouse.catalog, u, work)
    List.filled_by(size, j => is_read[j] and j <= size - keep)
  })
}
