// The terms that the checkpoint's claims use. None of this is compiled.

part of checkpoint

spec fn is_up_to_date(log: Journal, ledger: Ledger) -> Bool {
  is_recorded(ledger.roles, ledger.roles.block_count, log.records, log.blocks())
}

// This is 1 if only the ledger takes the block for metadata, and -1 if only the journal does.
spec fn unlisted(log: Journal, ledger: Ledger, block: Size) -> Int {
  Int(is_metadata(ledger.roles, block)) - log.blocks().count_of(block)
}

// Whether these blocks have been handed to the file system, so that nothing in them is needed.
spec fn is_vacated(ledger: Ledger, start: Int, end: Int) -> Bool {
  every block in start..end { ledger.roles.at(block) == :changed }
}

spec fn has_vacated(ledger: Ledger, ranges: [Range]) -> Bool {
  every block: Int {
    if includes(ranges, block) { ledger.roles.at(block) == :changed }
  }
}

spec fn keeps_changed(before: Ledger, after: Ledger) -> Bool {
  every block in 0..before.roles.block_count {
    if before.roles.at(block) == :changed { after.roles.at(block) == :changed }
  }
}

// The pieces of a write that have a block which hasn't been written yet.
spec fn first_writes_of(ledger: Ledger, pieces: [Range]) -> [Range] {
  pieces.filter(piece => not is_rewrite(ledger.roles, piece))
}

// Whether what's in the way of these ranges would fit in the spare blocks outside them.
spec fn has_room(ledger: Ledger, ranges: [Range]) -> Bool {
  occupied(ledger.roles, ranges) <= spare_outside(ledger.roles, ranges)
}

// Whether it would fit along with a record for each block, and one for each range.
spec fn has_room_with_records(ledger: Ledger, log: Journal, ranges: [Range]) -> Bool {
  in_the_way = occupied(ledger.roles, ranges)
  in_the_way + log.pages_added(ranges.size + in_the_way) <= spare_outside(ledger.roles, ranges)
}

// Whether each original block outside these ranges is still original.
spec fn keeps_original(before: Ledger, after: Ledger, ranges: [Range]) -> Bool {
  every block in 0..before.roles.block_count {
    if before.roles.at(block) == :original and not includes(ranges, block) {
      after.roles.at(block) == :original
    }
  }
}

// Whether the only blocks with new roles have gone from spare to metadata, or back.
spec fn only_metadata_differs(before: Ledger, after: Ledger) -> Bool {
  after.saved_count == before.saved_count and every block in 0..before.roles.block_count {
    after.roles.at(block) == before.roles.at(block)
      or (before.roles.at(block) is some(:spare | :metadata)
        and after.roles.at(block) is some(:spare | :metadata))
  }
}

// Whether the journal has only taken spare blocks, or made some of its own spare.
spec fn has_moved_metadata(before: Checkpoint, after: Checkpoint) -> Bool {
  only_metadata_differs(before.ledger, after.ledger)
    and after.ledger.spare_count + after.journal.pages.size
      == before.ledger.spare_count + before.journal.pages.size
    and after.journal.header.given_back == before.journal.header.given_back
}

// Whether a write is of one block, which is the header's, the checkpoint's own or a spare one.
spec fn is_journal_write(ledger: Ledger, to: Int, byte_count: Int, block_size: Int) -> Bool {
  byte_count == block_size
    and to < ledger.roles.block_count
    and (to == 0 or ledger.roles.at(to) is some(:spare | :metadata))
}

// Whether a request is for whole blocks within the disk, by what the disk has said in this call.
spec fn is_on_disk(start: Int, byte_count: Int) -> Bool {
  any BlockDevice.geometry returned disk {
    byte_count % disk.block_size == 0 and start + byte_count / disk.block_size <= disk.block_count
  }
}

spec fn has_made_copies() -> Bool {
  every Ledger.vacate returned plan {
    every transfer in plan.transfers { Copier.run(_, transfer) returned _ }
  }
}

// Whether a forced rollback has come to this backup.
spec fn has_tried(backup: Int) -> Bool {
  (any Copier.salvage(_, transfer, _) returned _ {
    transfer.from.start <= backup < transfer.from.end
  }) or any block_io.salvage_block(block, _) returned _ { block == backup }
}
