// The terms that the ledger's claims use. None of this is compiled.

part of ledger

// The block whose contents at the checkpoint are now in `block`, if rollback needs them.
spec fn home_of(roles: RangeMap<Role>, block: Int) -> Int? {
  match roles.at(block) {
    some(:original) => block
    some(:backup(shift)) => block + shift
    else => none
  }
}

pub spec fn is_free(free: [Range], block: Int) -> Bool {
  any range in free { range.start <= block < range.end }
}

// How many of these blocks hold something that has to be moved before they're written.
pub spec fn occupied(roles: RangeMap<Role>, start: Int, end: Int) -> Int {
  end - start - roles.count(:spare, start, end) - roles.count(:changed, start, end)
}

pub spec fn spare_outside(roles: RangeMap<Role>, range: Range) -> Int {
  roles.total(:spare) - roles.count(:spare, range.start, range.end)
}

spec fn Transfer.writes(self, block: Int) -> Bool { @to <= block < @to + @from.size() }

spec fn Transfer.copies(self, source: Int, target: Int) -> Bool {
  @from.start <= source < @from.end and target - @to == source - @from.start
}

spec fn Plan.reads(self, block: Int) -> Bool {
  any transfer in @transfers { transfer.from.start <= block < transfer.from.end }
}

spec fn Plan.writes(self, block: Int) -> Bool {
  any transfer in @transfers { transfer.writes(block) }
}

spec fn Plan.copies(self, from: Int, to: Int) -> Bool {
  any transfer in @transfers { transfer.copies(from, to) }
}

// Whether a plan, which changed the roles from `before` to `after`, clears `range` with no harm:
// - Each copy goes to a spare block outside the range, and is recorded as belonging where its
//   source did.
// - Outside the range, only those blocks change their role.
spec fn is_safe(plan: Plan, before: RangeMap<Role>, after: RangeMap<Role>, range: Range) -> Bool {
  after.block_count == before.block_count
    and (every from: Int, to: Int {
      if plan.copies(from, to) {
        0 <= to < before.block_count
          and not (range.start <= to < range.end)
          and before.at(to) == :spare
          and home_of(after, to) is not none
          and home_of(after, to) == home_of(before, from)
      }
    })
    and every block in 0..before.block_count {
      if range.start <= block < range.end {
        after.at(block) == :changed
      } else {
        after.at(block) == before.at(block)
          or (plan.writes(block)
            and before.at(block) == :spare
            and after.at(block) is some(:backup(_)))
      }
    }
}

// Whether the plan has grown by copies of the blocks from `start` to `end`, which belong at `home`.
spec fn has_hidden(
  earlier: Plan,
  plan: Plan,
  before: RangeMap<Role>,
  after: RangeMap<Role>,
  start: Int,
  end: Int,
  home: Int,
) -> Bool {
  after.block_count == before.block_count
    and (every block: Int {
      plan.reads(block) == (earlier.reads(block) or start <= block < end)
    })
    and (every block: Int {
      if earlier.writes(block) { plan.writes(block) }
    })
    and (every from: Int, to: Int {
      if plan.copies(from, to) and not earlier.copies(from, to) {
        0 <= to < before.block_count
          and start <= from < end
          and before.at(to) == :spare
          and home_of(after, to) == home + from - start
      }
    })
    and every block in 0..before.block_count {
      after.at(block) == before.at(block)
        or (plan.writes(block)
          and before.at(block) == :spare
          and after.at(block) is some(:backup(_)))
    }
}

// One step of counting a range's occupied blocks, a run at a time.
proof fn occupied_grows(roles: RangeMap<Role>, range: Range, run: Run<Role>) {
  require roles.has_run(run), range.covers(run.range)

  claim occupied(roles, range.start, run.range.end) <= occupied(roles, range.start, range.end)
  claim occupied(roles, range.start, run.range.end)
    == occupied(roles, range.start, run.range.start)
      + if run.value is :spare | :changed { 0 } else { run.range.size() }

  roles.counts_run(:spare, range.start, run)
  roles.counts_run(:changed, range.start, run)
  occupied_never_falls(roles, range.start, run.range.end, range.end)
}

proof fn occupied_never_falls(roles: RangeMap<Role>, start: Int, middle: Int, end: Int) {
  require start <= middle <= end
  decreases end - middle

  claim occupied(roles, start, middle) <= occupied(roles, start, end)

  if middle < end { occupied_never_falls(roles, start, middle, end - 1) }
}
