// What's left to rebuild, what that costs, and which expired inputs are in the way.
import ./calendar { cover_just, flagged_spans, Span }
import ./lineage { affected_by, combine, fits, Flags, read_by_flagged, reads, reads_flagged }
import ./warehouse { Warehouse }

// One table's share of the plan.
pub data Step { table: Size, spans: List<Span>, slices: Size, cost: Int }

pub data Plan {
  steps: List<Step>,  // Each comes after those that it reads.
  expired_inputs: Flags,
  to_restore: Flags,  // the expired inputs that the plan won't rebuild
  blocked: Flags,     // the slices that can't be rebuilt until those are restored
}

pub fn Plan.new(warehouse: Warehouse) -> Plan {
  // **The steps.** Each table that has a planned slice has one step, with just those slices.
  claim every t, row in warehouse.planned() {
    row.has(true) == any step in result.steps { step.table == t }
  }

  claim every at in 1..result.steps.size { result.steps[at - 1].table < result.steps[at].table }
  claim every step in result.steps {
    row = warehouse.planned()[step.table]
    cover_just(step.spans, row)
      and step.slices == row.count(is_planned => is_planned)
      and step.cost == step.slices * warehouse.catalog.tables[step.table].settings.cost
  }

  claim result.expired_inputs == find_expired_inputs(warehouse, warehouse.planned())

  planned = warehouse.planned()
  var steps = List<Step>()
  for t, row in planned {
    invariant every step in steps { step.table < t }

    slices = row.count(is_planned => is_planned)
    if slices == 0 { continue }
    cost = slices * warehouse.catalog.tables[t].settings.cost
    steps.push(Step { table: t, spans: flagged_spans(row), slices, cost })
  }

  expired_inputs = find_expired_inputs(warehouse, planned)
  to_restore =
    combine(expired_inputs, planned, (is_expired, is_planned) => is_expired and not is_planned)
  Plan { steps, expired_inputs, blocked: find_blocked(warehouse, planned, to_restore), to_restore }
}

fn find_expired_inputs(warehouse: Warehouse, planned: Flags) -> Flags {
  require fits(warehouse.catalog, planned)
  claim fits(warehouse.catalog, result)

  // **Expired inputs.** They're exactly the expired slices that a planned slice reads.
  claim every u, row in warehouse.slices {
    every j, slice in row {
      result[u][j]
        == (slice.is_expired and any t in u..planned.size {
          any i in 0..planned[t].size { reads(warehouse.catalog, t, i, u, j) and planned[t][i] }
        })
    }
  }

  needed = List.filled_by(planned.size, u => read_by_flagged(warehouse.catalog, u, planned))
  combine(warehouse.slices, needed, (slice, is_needed) => slice.is_expired and is_needed)
}

fn find_blocked(warehouse: Warehouse, planned: Flags, to_restore: Flags) -> Flags {
  catalog = warehouse.catalog
  readers = List.filled_by(planned.size, t => reads_flagged(catalog, t, to_restore))
  stuck = combine(readers, planned, (is_reader, is_planned) => is_reader and is_planned)
  combine(stuck, affected_by(catalog, stuck), (is_stuck, is_behind) => is_stuck or is_behind)
}

pub fn Plan.slices(self) -> Int { @steps.sum(step => step.slices) }

pub fn Plan.cost(self) -> Int { @steps.sum(step => step.cost) }

pub fn Plan.blocked_slices(self) -> Int { @blocked.sum(row => row.count(is_blocked => is_blocked)) }
