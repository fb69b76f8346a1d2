// Holds, and the data that an analyst says is gone or back.
part of backfill

pub fn Backfill.set_held(edit self, name: Name, is_held: Bool) {
  claim succeeds == any table in (old @warehouse).catalog.tables { table.name == name }
  claim @progress == old @progress
  claim if succeeds {
    any t, table in (old @warehouse).catalog.tables {
      table.name == name and is_hold(old @warehouse, @warehouse, t, is_held)
    }
  }

  @warehouse.set_held(@catalog().find(name), is_held)
}

pub fn Backfill.restore(edit self, part: Part) {
  require @warehouse.has(part)
  claim fails == (old @warehouse).is_refilling(part)
  claim if succeeds {
    is_update(old @warehouse, @warehouse, part, slice => slice.restored())
  }

  @warehouse.restore(part)
  @progress.revision += 1
}

pub fn Backfill.expire(edit self, part: Part) {
  require @warehouse.has(part)
  claim fails == (old @warehouse).is_holding(part)
  claim if succeeds { is_deletion(old @warehouse, @warehouse, part) }
  claim if succeeds {
    @progress == Progress { ..old @progress, revision: old @progress.revision + 1 }
  }

  // It isn't a correction, so it leaves just the same slices to rebuild.
  claim @warehouse.planned() == (old @warehouse).planned()

  // No job that may have run before the deletion can make those slices count as back.
  claim if succeeds {
    every i in part.span.start..part.span.end {
      not @warehouse.slices[part.table][i].can_come_back()
    }
  }

  @warehouse.expire(part)
  @progress.revision += 1
}
