// The steps of a write: checking for room, moving aside what rollback needs, and then writing.
// `begin` takes the first two as well, since its header overwrites block 0.

part of checkpoint

// Plans block 0's backup, and chooses its stand-in. It fails unless the first journal will fit too.
fn borrow_first_block(edit ledger: Ledger, block_size: BlockSize) -> (Plan, Size) {
  spec at_first = old ledger.roles

  proved require every block in 0..at_first.block_count {
    at_first.at(block) is some(:original | :spare)
  }

  claim keeps_copies(old ledger, ledger)
  claim if succeeds {
    every block: Size { is_metadata(ledger.roles, block) == (block == result.1) }
  }

  claim if fails {
    fails :no_room(_)
  } else {
    journal.pages_filled(ledger.roles.block_count - ledger.roles.total(:original), block_size)
      <= ledger.spare_count
  }

  // The stand-in takes a block. It, block 0 and block 0's backup may each add a record.
  demand = ledger.demand([Range.single(0)])
  check_room(demand, 1 + journal.pages_for(ledger.snapshot().size + 3, block_size))
  plan = ledger.vacate([Range.single(0)])
  stand_in = ledger.allocate_metadata()

  // Only block 0 and the free blocks take records, so the pages never outnumber the spare blocks.
  proof {
    ledger.roles.counts_cover(:original, at_first, :spare, 1, at_first.block_count)
    ledger.roles.counts_add(:original, 0, 1, at_first.block_count)
    at_first.counts_add(:spare, 0, 1, at_first.block_count)
    prove ledger.spare_count >= 1
    prove ledger.roles.block_count - ledger.roles.total(:original) <= ledger.spare_count + 3
  }

  (plan, stand_in)
}

// Fails unless there's room to move aside whatever rollback needs from these pieces of a write.
fn Checkpoint.check_room_for(self, pieces: [Range]) {
  proved require is_ascending(pieces)

  claim fails == not has_room_with_records(@ledger, @journal, pieces)
  claim if fails { fails :no_room(_) } else { has_room(@ledger, pieces) }

  // Each piece takes one record, and at worst each block that's moved takes another.
  demand = @ledger.demand(pieces)
  check_room(demand, @journal.growth(pieces.size + demand.blocks))
}

fn check_room(demand: Demand, new_metadata: Size) {
  needed = demand.blocks + new_metadata
  if needed > demand.room {
    fail Problem.no_room(Shortage { needed, available: demand.room })
  }
}

// Gets the disk ready for these pieces of a write.
fn Checkpoint.clear_way(edit self, pieces: [Range]) {
  proved require @is_in_step and is_ascending(pieces)
  proved require every piece in pieces { piece.end <= @geometry.block_count }
  proved require has_room_with_records(@ledger, @journal, pieces)

  claim if block_io.has_failed() { fails :device_failed } else { succeeds }
  claim before BlockDevice.write { not block_io.has_failed() }
  claim @is_in_step == succeeds
  claim if succeeds { Journal.publish returned _ }
  claim if succeeds {
    has_vacated(@ledger, pieces) and keeps_changed(old @ledger, @ledger)
  }

  claim if succeeds { keeps_original(old @ledger, @ledger, pieces) }
  claim BlockDevice.flush.calls.size <= 5

  @is_in_step = false
  @move_aside(pieces)
  upkeep.compact_if_bloated(edit @journal, edit @ledger)
  @is_in_step = true
}

// Once this returns, nothing in the ranges is needed, even after a power cut.
fn Checkpoint.move_aside(edit self, ranges: [Range]) {
  proved require not @is_in_step and is_up_to_date(@journal, @ledger)
  proved require is_ascending(ranges) and has_room_with_records(@ledger, @journal, ranges)

  claim if block_io.has_failed() { fails :device_failed } else { succeeds }
  claim before BlockDevice.write { not block_io.has_failed() }
  claim if succeeds {
    Journal.publish returned _ and is_up_to_date(@journal, @ledger)
  }

  claim not @is_in_step
  claim has_vacated(@ledger, ranges)
  claim if succeeds {
    keeps_changed(old @ledger, @ledger) and keeps_original(old @ledger, @ledger, ranges)
  }

  claim BlockDevice.flush.calls.size <= 3

  // The journal never mentions a copy that hasn't been made.
  claim before upkeep.record { has_made_copies() }

  plan = @ledger.vacate(ranges)
  proof plan_extends_history(plan, old @ledger.roles, @ledger.roles, ranges, @journal.records)
  @copier.run_all(plan.transfers)
  @journal.relocate(plan.displaced, @ledger.allocate_pages(plan.displaced.size))
  prove describes(@journal.records + plan.changes, @ledger.roles)
  prove every block: Size { unlisted(@journal, @ledger, block) == 0 }

  upkeep.record(plan.changes, edit @journal, edit @ledger)
}

// Writes these pieces of `range`, whose way has been cleared, from the contents for all of it.
fn Checkpoint.write_pieces(edit self, pieces: [Range], range: Range, contents: [u8]) {
  proved require @is_in_step
  proved require has_vacated(@ledger, pieces)

  claim if block_io.has_failed() { fails :device_failed } else { succeeds }
  claim before BlockDevice.write { not block_io.has_failed() }
  claim identical(self, Checkpoint { ..old self, is_in_step: succeeds })
  claim BlockDevice.flush never called
  claim if pieces.is_empty() { BlockDevice.write never called }
  claim if succeeds {
    every piece in pieces {
      any block_zero.write(written, bytes, _, _) returned _ {
        written == piece and bytes == compare.part(contents, range, piece, @geometry.block_size)
      }
    }
  }

  // The caller's bytes never land on the header, the journal or a block that rollback needs.
  claim before BlockDevice.write(to, bytes) {
    (to == (old self).stand_in() and bytes.size == old @geometry.block_size)
      or (to > 0 and is_vacated(old @ledger, to, to + bytes.size / old @geometry.block_size))
  }

  size = @geometry.block_size
  @is_in_step = false
  for piece in pieces {
    block_zero.write(piece, compare.part(contents, range, piece, size), @stand_in(), size)
  }

  @is_in_step = true
}
