// The terms that the ledger's claims use, and their lemmas. None of this is compiled.

part of ledger

// The block whose contents at the checkpoint are now in `block`, if rollback needs them.
pub spec fn home_of(roles: RangeMap<Role>, block: Int) -> Int? {
  match roles.at(block) {
    some(:original) => block
    some(:backup(shift)) => block + shift
    else => none
  }
}

// Whether these roles can undo everything since a checkpoint at which `free` was the free space.
pub spec fn protects(roles: RangeMap<Role>, free: [Range]) -> Bool {
  opaque

  // A used block never holds the checkpoint's own data, and only used blocks are saved.
  (every block in 0..roles.block_count {
    (includes(free, block) or roles.at(block) is some(:original | :changed))
      and if home_of(roles, block) is some(home) {
        0 <= home < roles.block_count and not includes(free, home)
      }
  })
    // What each used block had is in some block...
    and (every home in 0..roles.block_count { includes(free, home) or is_kept(roles, home) })
    // ...and in only one.
    and every one in 0..roles.block_count {
      every other in 0..roles.block_count {
        one == other or home_of(roles, one) is none or home_of(roles, one) != home_of(roles, other)
      }
    }
}

// Whether the ledger protects the used blocks, and knows which of the changed ones were free.
pub spec fn is_sound(ledger: Ledger, free: [Range]) -> Bool {
  protects(ledger.roles, free) and every block in 0..ledger.roles.block_count {
    ledger.returnable.at(block) == (ledger.roles.at(block) == :changed and includes(free, block))
  }
}

pub spec fn keeps_copies(before: Ledger, after: Ledger) -> Bool {
  every free: List<Range> {
    if is_sound(before, free) { is_sound(after, free) }
  }
}

// Whether a discard of these ranges gives the block back.
pub spec fn Ledger.gives_back(self, ranges: [Range], block: Int) -> Bool {
  block > 0 and includes(ranges, block) and @returnable.at(block) == true
}

// Whether these changes, and no others, have made returnable blocks spare. Each has at least one.
pub spec fn has_given_back(before: Ledger, after: Ledger, changes: [Run<Role>]) -> Bool {
  after.roles.block_count == before.roles.block_count
    and after.saved_count == before.saved_count
    and after.spare_count == before.spare_count + range_map.size_with(changes, :spare)
    and changes.size <= range_map.size_with(changes, :spare)
    and can_record(changes, before.roles.block_count)
    and every block in 0..before.roles.block_count {
      if last_given(changes, block) is some(role) {
        role == :spare
          and before.returnable.at(block) == true
          and after.returnable.at(block) == false
          and after.roles.at(block) == :spare
      } else {
        after.returnable.at(block) == before.returnable.at(block)
          and after.roles.at(block) == before.roles.at(block)
      }
    }
}

spec fn has_changed_run(runs: [Run<Role>], block: Int) -> Bool {
  any run in runs {
    run.value is :changed and run.range.start <= block < run.range.end
  }
}

spec fn is_home(runs: [Run<Role>], block: Int) -> Bool {
  any run in runs {
    run.value is :backup(shift) and run.range.start + shift <= block < run.range.end + shift
  }
}

spec fn is_kept(roles: RangeMap<Role>, home: Int) -> Bool {
  any block in 0..roles.block_count { home_of(roles, block) == home }
}

// The role from the latest of these changes that covers the block, if any does.
pub spec fn last_given(changes: [Run<Role>], block: Int) -> Role? {
  last = changes.last() else return none
  if last.range.start <= block < last.range.end { return last.value }
  last_given(changes[..changes.size - 1], block)
}

spec fn can_record(changes: [Run<Role>], block_count: Int) -> Bool {
  every change in changes {
    change.range.end <= block_count and change.value is not :metadata
  }
}

// Whether these changes lead to the roles from a disk that's all in use, with metadata as spare.
pub spec fn describes(changes: [Run<Role>], roles: RangeMap<Role>) -> Bool {
  can_record(changes, roles.block_count) and every block in 0..roles.block_count {
    role = last_given(changes, block) else Role.original
    if roles.at(block) == :metadata { role == :spare } else { roles.at(block) == role }
  }
}

// Whether the list has each metadata block once, and no other block.
pub spec fn lists_metadata(blocks: [Size], roles: RangeMap<Role>) -> Bool {
  every block: Size { blocks.count_of(block) == Int(is_metadata(roles, block)) }
}

pub spec fn is_metadata(roles: RangeMap<Role>, block: Int) -> Bool {
  block < roles.block_count and roles.at(block) == :metadata
}

// Whether the only change is that some spare blocks now hold metadata.
pub spec fn adds_metadata(before: RangeMap<Role>, after: RangeMap<Role>) -> Bool {
  every block in 0..before.block_count {
    after.at(block) == before.at(block)
      or (before.at(block) == :spare and after.at(block) == :metadata)
  }
}

// Whether a journal with these changes, in these blocks, is a record of the roles.
pub spec fn is_recorded(
  roles: RangeMap<Role>,
  block_count: Int,
  changes: [Run<Role>],
  metadata: [Size],
) -> Bool {
  roles.block_count == block_count and describes(changes, roles) and lists_metadata(metadata, roles)
}

pub spec fn is_rewrite(roles: RangeMap<Role>, range: Range) -> Bool {
  range.end <= roles.block_count
    and every block in range.start..range.end { roles.at(block) == :changed }
}

// How many of these blocks hold something that has to be moved before they're written.
pub spec fn occupied(roles: RangeMap<Role>, ranges: [Range]) -> Int {
  total_size(ranges) - roles.count_in(:spare, ranges) - roles.count_in(:changed, ranges)
}

spec fn occupied_runs(runs: [Run<Role>]) -> Int {
  runs.sum(run => if run.value is :spare | :changed { 0 } else { run.range.end - run.range.start })
}

pub spec fn spare_outside(roles: RangeMap<Role>, ranges: [Range]) -> Int {
  roles.total(:spare) - roles.count_in(:spare, ranges)
}

// Whether each block that the transfer copies is a backup, and goes to its home.
pub spec fn is_homeward(transfer: Transfer, roles: RangeMap<Role>) -> Bool {
  transfer.from.start < transfer.from.end <= roles.block_count
    and every block in transfer.from.start..transfer.from.end {
      roles.at(block) is some(:backup(shift)) and shift == transfer.to - transfer.from.start
    }
}

pub spec fn Transfer.writes(self, block: Int) -> Bool { @to <= block < @to + @from.size() }

pub spec fn Transfer.copies(self, source: Int, target: Int) -> Bool {
  @from.start <= source < @from.end and target - @to == source - @from.start
}

pub spec fn Plan.reads(self, block: Int) -> Bool {
  any transfer in @transfers { transfer.from.start <= block < transfer.from.end }
}

pub spec fn Plan.writes(self, block: Int) -> Bool {
  any transfer in @transfers { transfer.writes(block) }
}

pub spec fn Plan.copies(self, from: Int, to: Int) -> Bool {
  any transfer in @transfers { transfer.copies(from, to) }
}

spec fn Plan.copies_once(self) -> Bool {
  every from: Int, one: Int, other: Int {
    if @copies(from, one) and @copies(from, other) { one == other }
  }
}

// Whether making the plan's changes to `before` gives `after`.
spec fn Plan.leads(self, before: RangeMap<Role>, after: RangeMap<Role>) -> Bool {
  can_record(@changes, after.block_count) and every block in 0..after.block_count {
    after.at(block) == (last_given(@changes, block) else before.at(block))
  }
}

// Whether a plan, which changed the roles from `before` to `after`, clears `ranges` with no harm:
// - Each copy goes to a spare block outside the ranges, and is recorded as belonging where its
//   source did.
// - No block is copied twice.
// - Outside the ranges, only those blocks change their role.
spec fn is_safe(
  plan: Plan,
  before: RangeMap<Role>,
  after: RangeMap<Role>,
  ranges: [Range],
) -> Bool {
  after.block_count == before.block_count
    and (every from: Int, to: Int {
      if plan.copies(from, to) {
        0 <= to < before.block_count
          and not includes(ranges, to)
          and before.at(to) == :spare
          and home_of(after, to) is not none
          and home_of(after, to) == home_of(before, from)
      }
    })
    and plan.copies_once()
    and every block in 0..before.block_count {
      if includes(ranges, block) {
        after.at(block) == :changed
      } else {
        after.at(block) == before.at(block)
          or (plan.writes(block)
            and before.at(block) == :spare
            and after.at(block) is some(:backup(_)))
      }
    }
}

// Whether the plan has grown by copies of the blocks from `start` to `end`, which belong at `home`.
spec fn has_hidden(
  earlier: Plan,
  plan: Plan,
  before: RangeMap<Role>,
  after: RangeMap<Role>,
  start: Int,
  end: Int,
  home: Int,
) -> Bool {
  after.block_count == before.block_count
    and (every block: Int {
      plan.reads(block) == (earlier.reads(block) or start <= block < end)
    })
    and (if earlier.copies_once() and every block in start..end { not earlier.reads(block) } {
      plan.copies_once()
    })
    and (every block: Int {
      if earlier.writes(block) { plan.writes(block) }
    })
    and (every from: Int, to: Int {
      if plan.copies(from, to) and not earlier.copies(from, to) {
        0 <= to < before.block_count
          and start <= from < end
          and before.at(to) == :spare
          and home_of(after, to) == home + from - start
      }
    })
    and every block in 0..before.block_count {
      after.at(block) == before.at(block)
        or (plan.writes(block)
          and before.at(block) == :spare
          and after.at(block) is some(:backup(_)))
    }
}

// The occupied runs are all those that are neither spare nor changed.
proof fn occupied_is_the_rest(runs: [Run<Role>]) {
  claim occupied_runs(runs)
    == range_map.size_of(runs)
      - range_map.size_with(runs, :spare)
      - range_map.size_with(runs, :changed)

  if runs.size > 0 { occupied_is_the_rest(runs[..runs.size - 1]) }
}

proof fn safe_plan_protects(
  plan: Plan,
  before: RangeMap<Role>,
  after: RangeMap<Role>,
  ranges: [Range],
  free: [Range],
) {
  require ranges.all(range => range.end <= before.block_count),
    is_safe(plan, before, after, ranges),
    protects(before, free)
  require every block: Int {
    plan.reads(block) == (includes(ranges, block) and home_of(before, block) is not none)
  }

  claim protects(after, free)

  // Nothing is lost, since what's needed was either copied or left alone.
  prove every block in 0..before.block_count {
    if home_of(before, block) is some(home) { is_kept(after, home) }
  } by {
    if plan.transfers.first_where(each => each.from.has(block)) is some(transfer) {
      prove plan.copies(block, transfer.to + block - transfer.from.start)
    }
  }

  // Nothing is doubled, since each copy has one source and each source has one copy.
  prove every block in 0..before.block_count {
    if home_of(after, block) is not none {
      from = plan.source_of(block)
      0 <= from < before.block_count
        and home_of(before, from) == home_of(after, block)
        and if includes(ranges, from) { plan.copies(from, block) } else { from == block }
    }
  } by {
    prove if plan.writes(block) {
      plan.copies(plan.source_of(block), block)
    } else {
      plan.source_of(block) == block
    }
  }
}

// Where the contents of a block were before the plan.
spec fn Plan.source_of(self, block: Int) -> Int {
  transfer = @transfers.first_where(each => each.writes(block)) else return block
  transfer.from.start + block - transfer.to
}

proof fn later_changes_win(earlier: [Run<Role>], later: [Run<Role>], block: Int) {
  claim last_given(earlier + later, block)
    == (last_given(later, block) else last_given(earlier, block))

  if later.size > 0 { later_changes_win(earlier, later[..later.size - 1], block) }
}

// Free blocks that hold no copy can become spare or metadata, and no used block loses its copy.
proof fn idle_blocks_protect(before: RangeMap<Role>, after: RangeMap<Role>, free: [Range]) {
  require protects(before, free), after.block_count == before.block_count
  require every block in 0..before.block_count {
    after.at(block) == before.at(block)
      or (after.at(block) is some(:spare | :metadata)
        and (before.at(block) is some(:spare | :metadata)
          or (before.at(block) == :changed and includes(free, block))))
  }

  claim protects(after, free)

  prove every block in 0..before.block_count { home_of(after, block) == home_of(before, block) }
}

// The changed blocks that have no backup are the ones that were free.
proof fn homes_were_used(roles: RangeMap<Role>, runs: [Run<Role>], free: [Range], block: Int) {
  require protects(roles, free), 0 <= block < roles.block_count, roles.at(block) == :changed
  require every run in runs { roles.has_run(run) }
  require every each in 0..roles.block_count { runs.any(run => run.range.has(each)) }

  claim is_home(runs, block) == not includes(free, block)

  prove every run in runs {
    if run.value is :backup(shift) and run.range.start + shift <= block < run.range.end + shift {
      home_of(roles, block - shift) == block
    }
  }

  // A changed block doesn't hold its own old contents, so only a backup can keep them.
  prove is_home(runs, block) == is_kept(roles, block)
}

// Only a block that's still original was in use and needs a first write.
proof fn others_were_free(roles: RangeMap<Role>, free: [Range]) {
  require protects(roles, free)

  claim every block in 0..roles.block_count {
    roles.at(block) == :changed or includes(free, block) == (roles.at(block) != :original)
  }
}

pub proof fn plan_extends_history(
  plan: Plan,
  before: RangeMap<Role>,
  after: RangeMap<Role>,
  ranges: [Range],
  history: [Run<Role>],
) {
  require is_safe(plan, before, after, ranges),
    plan.leads(before, after),
    describes(history, before)

  claim describes(history + plan.changes, after)

  prove every block in 0..after.block_count {
    last_given(history + plan.changes, block)
      == (last_given(plan.changes, block) else last_given(history, block))
  } by {
    later_changes_win(history, plan.changes, block)
  }
}

pub proof fn discard_extends_history(
  changes: [Run<Role>],
  before: Ledger,
  after: Ledger,
  history: [Run<Role>],
) {
  require has_given_back(before, after, changes), describes(history, before.roles)

  claim describes(history + changes, after.roles)

  prove every block in 0..after.roles.block_count {
    last_given(history + changes, block)
      == (last_given(changes, block) else last_given(history, block))
  } by {
    later_changes_win(history, changes, block)
  }
}

spec fn has_changed_home(roles: RangeMap<Role>, backups: Range, shift: Int) -> Bool {
  0 <= backups.start + shift
    and backups.end + shift <= roles.block_count
    and every home in backups.start + shift..backups.end + shift { roles.at(home) == :changed }
}

proof fn homes_are_changed(roles: RangeMap<Role>, free: [Range], backups: Range, shift: Int) {
  require protects(roles, free), backups.start < backups.end <= roles.block_count
  require every block in backups.start..backups.end {
    roles.at(block) is some(:backup(each)) and each == shift
  }

  claim has_changed_home(roles, backups, shift)

  prove every home in backups.start + shift..backups.end + shift {
    0 <= home < roles.block_count and roles.at(home) == :changed
  } by {
    prove home_of(roles, home - shift) == home
  }
}
