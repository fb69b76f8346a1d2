// What's left to rebuild, and what that costs.
import ./calendar { flagged_spans, Span }
import ./warehouse { Warehouse }

// One table's share of the plan.
pub data Step { table: Size, spans: List<Span>, slices: Size, cost: Int }

pub data Plan {
  steps: List<Step>,  // Each comes after those that it reads.
}

pub fn Plan.new(warehouse: Warehouse) -> Plan {
  var steps = List<Step>()
  for t, row in warehouse.planned() {
    slices = row.count(is_planned => is_planned)
    if slices == 0 { continue }
    cost = slices * warehouse.catalog.tables[t].settings.cost
    steps.push(Step { table: t, spans: flagged_spans(row), slices, cost })
  }

  Plan { steps }
}

pub fn Plan.slices(self) -> Int { @steps.sum(step => step.slices) }

pub fn Plan.cost(self) -> Int { @steps.sum(step => step.cost) }
