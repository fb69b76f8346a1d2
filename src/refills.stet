// Finds the expired slices that a rebuild needs, and that can be computed again from their inputs.
import ./catalog { Catalog }
import ./lineage {
  fits, Flags, is_read_by_any, no_flags, reads, spread_to_inputs, spread_to_readers, without,
}

pub fn find_refillable(catalog: Catalog, expired: Flags, planned: Flags) -> Flags {
  require fits(catalog, expired) and fits(catalog, planned)
  claim fits(catalog, result)

  // An expired slice is refillable if it isn't a source's, isn't to be rebuilt, and each of its
  // inputs is unexpired or refillable.
  claim every t, row in result {
    every i, is_refillable in row {
      is_refillable
        == (expired[t][i]
          and not catalog.tables[t].inputs.is_empty()
          and not planned[t][i]
          and every u, inputs in expired {
            every j, is_expired in inputs {
              if is_expired and reads(catalog, t, i, u, j) { result[u][j] }
            }
          })
    }
  }

  // Every NEXT and STATUS asks, and there's often nothing to look for.
  has_candidate = any t, table in catalog.tables {
    not table.inputs.is_empty() and expired[t].has(true)
  }

  if not has_candidate { return no_flags(catalog) }
  candidates = List.filled_by(expired.size, t => {
    is_derived = not catalog.tables[t].inputs.is_empty()
    List.filled_by(expired[t].size, i => expired[t][i] and is_derived and not planned[t][i])
  })

  others = without(expired, candidates)
  prove fits(catalog, candidates) and fits(catalog, others)
  lost = spread_to_readers(catalog, others, candidates)
  without(expired, lost)
}

pub fn find_refills(catalog: Catalog, expired: Flags, planned: Flags) -> Flags {
  require fits(catalog, expired) and fits(catalog, planned)
  claim fits(catalog, result)

  // **Refills.** They're the refillable slices that a planned slice or another refill reads.
  claim every u, row in result {
    every j, is_refill in row {
      is_refill
        == (find_refillable(catalog, expired, planned)[u][j]
          and (is_read_by_any(catalog, u, j, planned) or is_read_by_any(catalog, u, j, result)))
    }
  }

  if not planned.any(row => row.has(true)) { return no_flags(catalog) }
  refillable = find_refillable(catalog, expired, planned)
  without(spread_to_inputs(catalog, planned, refillable), planned)
}
