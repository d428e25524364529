// The terms that the checkpoint's claims use. None of this is compiled.

part of checkpoint

spec fn is_up_to_date(log: Journal, ledger: Ledger) -> Bool {
  is_recorded(ledger.roles, ledger.roles.block_count, log.records, log.blocks())
}

// This is 1 if only the ledger takes the block for metadata, and -1 if only the journal does.
spec fn unlisted(log: Journal, ledger: Ledger, block: Size) -> Int {
  Int(is_metadata(ledger.roles, block)) - log.blocks().count_of(block)
}

spec fn has_made_copies() -> Bool {
  every Ledger.vacate returned plan {
    every transfer in plan.transfers { Copier.run(_, transfer) returned _ }
  }
}
