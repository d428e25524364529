// Copies the saved blocks back to their homes, and ends the checkpoint.

import ../device { BlockDevice }
import ./block_io { Copier }
import ./block_zero
import ./blocks { Range }
import ./journal { Journal }
import ./ledger { Ledger, Transfer, is_homeward }
import ./range_map { RangeMap }

// Rolls back, and stops at the first disk error. It can then be repeated from the start.
pub fn restore_all(ledger: Ledger, edit log: Journal, edit copier: Copier) {
  log.start_rollback()
  transfers = ledger.rollback_transfers()
  for done, transfer in transfers {
    invariant every each in transfers[..done] { restore(each, _, _) returned _ }

    restore(transfer, log.header.stand_in, edit copier)
  }

  block_zero.close(log.header.stand_in, log.block_size)
}

// Block 0 goes to its stand-in, because the header has to last until everything else is back.
fn restore(transfer: Transfer, stand_in: Size, edit copier: Copier) {
  claim if block_io.has_failed() { fails :device_failed } else { succeeds }
  claim before BlockDevice.write { not block_io.has_failed() }
  claim if succeeds and transfer.to > 0 { Copier.run(_, transfer) returned _ }
  claim if succeeds and transfer.to == 0 {
    every from in transfer.from.start..transfer.from.end {
      home = from - transfer.from.start
      any Copier.run(_, made) returned _ {
        made.copies(from, if home == 0 { stand_in } else { home })
      }
    }
  }

  parts = block_zero.split(transfer)
  if parts.backup is some(backup) {
    copier.run(Transfer { from: Range.single(backup), to: stand_in })
  }

  copier.run(parts.rest)
}

// Rolls back past any bad blocks, and returns the ones that were lost. Block 0 waits in memory for
// the header to go, since its stand-in may be one of the bad ones.
pub fn salvage(ledger: Ledger, edit log: Journal, edit copier: Copier) -> List<Range> {
  claim if fails { fails :device_failed }
  claim before Copier.salvage { Journal.start_rollback returned _ }
  claim if succeeds { block_zero.force_close returned _ }

  // It only copies backups to their homes, and has tried them all before the header goes.
  claim before Copier.salvage(_, transfer, _) {
    transfer.to > 0 and (transfer.from.is_empty() or is_homeward(transfer, ledger.roles))
  }

  claim before block_zero.force_close {
    every block in 0..ledger.roles.block_count {
      ledger.roles.at(block) is not some(:backup(_)) or has_tried(block)
    }
  }

  log.start_rollback()

  var lost = RangeMap<Bool>.new(ledger.roles.block_count, false), first_block: List<u8>? = none
  transfers = ledger.rollback_transfers()
  for done, transfer in transfers {
    invariant every each in transfers[..done] {
      every block in each.from.start..each.from.end { has_tried(block) }
    }

    parts = block_zero.split(transfer)
    if parts.backup is some(backup) {
      first_block = block_io.salvage_block(backup, log.block_size)
      if first_block is none { lost.set(Range.single(0), true) }
    }

    copier.salvage(parts.rest, edit lost)
  }

  contents = first_block else block_io.salvage_block(log.header.stand_in, log.block_size)
  block_zero.force_close(log.header, contents else List.filled(log.block_size, u8(0)))
  lost.runs().filter(run => run.value).map(run => run.range)
}

// Whether a forced rollback has come to this backup.
spec fn has_tried(backup: Int) -> Bool {
  (any Copier.salvage(_, transfer, _) returned _ {
    transfer.from.start <= backup < transfer.from.end
  }) or any block_io.salvage_block(block, _) returned _ { block == backup }
}
