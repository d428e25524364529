// The terms that claims about the journal's upkeep use. None of this is compiled.

part of upkeep

pub spec fn is_up_to_date(log: Journal, ledger: Ledger) -> Bool {
  is_recorded(ledger.roles, ledger.roles.block_count, log.records, log.blocks())
}

// This is 1 if only the ledger takes the block for metadata, and -1 if only the journal does.
pub spec fn unlisted(log: Journal, ledger: Ledger, block: Size) -> Int {
  Int(is_metadata(ledger.roles, block)) - log.blocks().count_of(block)
}

pub spec fn keeps_changed(before: Ledger, after: Ledger) -> Bool {
  every block in 0..before.roles.block_count {
    if before.roles.at(block) == :changed { after.roles.at(block) == :changed }
  }
}

// Whether the only blocks with new roles have gone from spare to metadata, or back.
pub spec fn only_metadata_differs(before: Ledger, after: Ledger) -> Bool {
  after.saved_count == before.saved_count and every block in 0..before.roles.block_count {
    after.roles.at(block) == before.roles.at(block)
      or (before.roles.at(block) is some(:spare | :metadata)
        and after.roles.at(block) is some(:spare | :metadata))
  }
}

// Whether the journal has only taken spare blocks, or made some of its own spare.
pub spec fn has_moved_metadata(
  log_before: Journal,
  log_after: Journal,
  before: Ledger,
  after: Ledger,
) -> Bool {
  only_metadata_differs(before, after)
    and after.spare_count + log_after.pages.size == before.spare_count + log_before.pages.size
}

// Whether a write is of one block, which is the header's, the checkpoint's own or a spare one.
pub spec fn is_journal_write(ledger: Ledger, to: Int, byte_count: Int, block_size: Int) -> Bool {
  byte_count == block_size
    and to < ledger.roles.block_count
    and (to == 0 or ledger.roles.at(to) is some(:spare | :metadata))
}

// Whether `fewer` has only changes that `all` has, and they give each block the same role.
pub spec fn stands_for(fewer: [Run<Role>], all: [Run<Role>]) -> Bool {
  (every change in fewer { all.has(change) })
    and every block: Int { last_given(fewer, block) == last_given(all, block) }
}

// Part of a history can be replaced by changes that stand for it.
proof fn shorter_history(earlier: [Run<Role>], fewer: [Run<Role>], all: [Run<Role>]) {
  require stands_for(fewer, all)

  claim stands_for(earlier + fewer, earlier + all)

  prove every block: Int {
    last_given(earlier + fewer, block) == last_given(earlier + all, block)
  }
}

proof fn one_more_before(first: Run<Role>, later: [Run<Role>]) {
  claim every block: Int {
    last_given([first] + later, block)
      == (last_given(later, block)
        else if first.range.start <= block < first.range.end { some(first.value) } else { none })
  }
}
