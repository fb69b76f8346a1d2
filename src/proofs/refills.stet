// Why doing some of a plan never adds a refill that it didn't have to rebuild or to refill.
part of refills

// The refills at one moment, with all that they were worked out from.
pub data Outlook {
  catalog: Catalog,
  expired: Flags,
  planned: Flags,
  refillable: Flags,
  refills: Flags,
}

pub spec fn Outlook.is_valid(self) -> Bool {
  fits(@catalog, @expired)
    and fits(@catalog, @planned)
    and fits(@catalog, @refillable)
    and fits(@catalog, @refills)
    and are_refillable(@catalog, @expired, @planned, @refillable)
    and are_refills(@catalog, @planned, @refillable, @refills)
}

// Nothing is newly planned or expired, and what has come back was planned or refillable.
pub spec fn is_progress(before: Outlook, after: Outlook) -> Bool {
  before.is_valid()
    and after.is_valid()
    and after.catalog.differs_only_in_holds(before.catalog)
    and every t, row in before.planned {
      every i, was_planned in row {
        was_planned
          or (not after.planned[t][i]
            and not reads_any(before.catalog, t, i, before.planned)
            and (after.expired[t][i] == before.expired[t][i] or before.refillable[t][i]))
      }
    }
}

proof fn was_refillable(before: Outlook, after: Outlook, t: Size, i: Size) {
  require is_progress(before, after) and t < after.planned.size and i < after.planned[t].size
  claim if after.refillable[t][i] { before.planned[t][i] or before.refillable[t][i] }
  decreases (t, i)

  prove every u, row in after.refillable {
    every j, is_refillable in row {
      if reads(after.catalog, t, i, u, j) and is_refillable {
        before.planned[u][j] or before.refillable[u][j]
      }
    }
  } by {
    was_refillable(before, after, u, j)
  }
}

// This induction goes the other way, from a slice's readers to the slice.
pub proof fn was_in_the_plan(before: Outlook, after: Outlook, u: Size, j: Size) {
  require is_progress(before, after) and u < after.planned.size and j < after.planned[u].size
  claim if after.refills[u][j] { before.planned[u][j] or before.refills[u][j] }
  decreases (after.planned.size - u, after.planned[u].size - j)

  was_refillable(before, after, u, j)

  prove every t, row in after.refills {
    every i, is_refill in row {
      if reads(after.catalog, t, i, u, j) and is_refill {
        before.planned[t][i] or before.refills[t][i]
      }
    }
  } by {
    was_in_the_plan(before, after, t, i)
  }
}
