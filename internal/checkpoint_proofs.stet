// The terms that the checkpoint's claims use. None of this is compiled.

part of checkpoint

// Whether these blocks have been handed to the file system, so that nothing in them is needed.
spec fn is_vacated(ledger: Ledger, start: Int, end: Int) -> Bool {
  every block in start..end { ledger.roles.at(block) == :changed }
}

spec fn has_vacated(ledger: Ledger, ranges: [Range]) -> Bool {
  every block: Int {
    if includes(ranges, block) { ledger.roles.at(block) == :changed }
  }
}

// The pieces of a write that have a block which hasn't been written yet.
spec fn first_writes_of(ledger: Ledger, pieces: [Range]) -> [Range] {
  pieces.filter(piece => not is_rewrite(ledger.roles, piece))
}

// Whether what's in the way of these ranges would fit in the spare blocks outside them.
spec fn has_room(ledger: Ledger, ranges: [Range]) -> Bool {
  occupied(ledger.roles, ranges) <= spare_outside(ledger.roles, ranges)
}

// Whether it would fit along with a record for each block, and one for each range.
spec fn has_room_with_records(ledger: Ledger, log: Journal, ranges: [Range]) -> Bool {
  in_the_way = occupied(ledger.roles, ranges)
  in_the_way + log.pages_added(ranges.size + in_the_way) <= spare_outside(ledger.roles, ranges)
}

// Whether each original block outside these ranges is still original.
spec fn keeps_original(before: Ledger, after: Ledger, ranges: [Range]) -> Bool {
  every block in 0..before.roles.block_count {
    if before.roles.at(block) == :original and not includes(ranges, block) {
      after.roles.at(block) == :original
    }
  }
}

// Whether a request is for whole blocks within the disk, by what the disk has said in this call.
spec fn is_on_disk(start: Int, byte_count: Int) -> Bool {
  any BlockDevice.geometry returned disk {
    byte_count % disk.block_size == 0 and start + byte_count / disk.block_size <= disk.block_count
  }
}

spec fn has_made_copies() -> Bool {
  every Ledger.vacate returned plan {
    every transfer in plan.transfers { Copier.run(_, transfer) returned _ }
  }
}
