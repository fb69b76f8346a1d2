// Finds the expired slices that a rebuild needs, and that can be computed again from their inputs.
import ./catalog { Catalog }
import ./lineage {
  fits, Flags, is_read_by_any, no_flags, reads, reads_any, spread_to_inputs, spread_to_readers,
  without,
}

part proofs/refills

// An expired slice is refillable if it isn't a source's, isn't to be rebuilt, doesn't end before
// one of its table's inputs begins, and each slice that it reads is unexpired or refillable.
pub spec fn are_refillable(
  catalog: Catalog,
  expired: Flags,
  planned: Flags,
  refillable: Flags,
) -> Bool {
  every t, row in refillable {
    every i, is_refillable in row {
      has_inputs = every u, inputs in expired {
        every j, is_expired in inputs {
          if is_expired and reads(catalog, t, i, u, j) { refillable[u][j] }
        }
      }

      is_source = catalog.tables[t].inputs.is_empty()
      is_refillable
        == (expired[t][i]
          and not is_source
          and not planned[t][i]
          and catalog.have_inputs_begun(t, i)
          and has_inputs)
    }
  }
}

pub fn find_refillable(catalog: Catalog, expired: Flags, planned: Flags) -> Flags {
  require fits(catalog, expired) and fits(catalog, planned)
  claim fits(catalog, result)
  claim are_refillable(catalog, expired, planned, result)

  // Every NEXT and STATUS asks, and there's often nothing to look for.
  has_candidate = any t, table in catalog.tables {
    not table.inputs.is_empty() and expired[t].has(true)
  }

  if not has_candidate { return no_flags(catalog) }
  candidates = List.filled_by(expired.size, t => {
    is_derived = not catalog.tables[t].inputs.is_empty()
    start = catalog.start_of_inputs(t)
    List.filled_by(expired[t].size, i => {
      expired[t][i] and is_derived and not planned[t][i] and i >= start
    })
  })

  others = without(expired, candidates)
  prove fits(catalog, candidates) and fits(catalog, others)
  lost = spread_to_readers(catalog, others, candidates)
  without(expired, lost)
}

// **Refills.** They're the refillable slices that a planned slice or another refill reads.
pub spec fn are_refills(
  catalog: Catalog,
  planned: Flags,
  refillable: Flags,
  refills: Flags,
) -> Bool {
  every u, row in refills {
    every j, is_refill in row {
      is_needed = is_read_by_any(catalog, u, j, planned) or is_read_by_any(catalog, u, j, refills)
      is_refill == (refillable[u][j] and is_needed)
    }
  }
}

pub fn find_refills(catalog: Catalog, expired: Flags, planned: Flags) -> Flags {
  require fits(catalog, expired) and fits(catalog, planned)
  claim fits(catalog, result)
  claim are_refills(catalog, planned, find_refillable(catalog, expired, planned), result)

  if not planned.any(row => row.has(true)) { return no_flags(catalog) }
  refillable = find_refillable(catalog, expired, planned)
  without(spread_to_inputs(catalog, planned, refillable), planned)
}
