// Shows that the ledger's plans add up to a correct rollback, by carrying them out on a disk whose
// blocks are numbers. Only proofs and tests use this.

import ./blocks { Range, includes, is_ascending }
import ./ledger { Ledger, Plan, Role, Transfer, home_of, is_sound, keeps_copies, protects }
import ./range_map { RangeMap }

// What a checkpoint does with its ledger. A write has the pieces that are left once any blocks
// have been skipped. A step that's off the disk, out of order or has no room does nothing.
pub type Step = write(List<Range>, Int) | discard(List<Range>) | add_page(Int) | release_page(Size)

pub fn update_and_roll_back(original: [Int], free: List<Range>, steps: [Step]) -> List<Int> {
  require free.all(range => range.end <= original.size)

  // Rolling back restores every block that was in use, whatever the update did.
  claim result.size == original.size
  claim every block in 0..original.size {
    includes(free, block) or result[block] == original[block]
  }

  var ledger = Ledger.with_free(original.size, free), disk = copy original
  for step in steps {
    // The ledger knows of a copy of each used block, and that copy is intact.
    invariant is_sound(ledger, free) and holds(disk, ledger.roles, original)

    take_step(step, edit ledger, edit disk, proof_only(original))
  }

  roll_back(ledger, edit disk, proof_only(original), proof_only(free))
  disk
}

// Whether each block that the roles count on has what its home had at the checkpoint.
spec fn holds(disk: [Int], roles: RangeMap<Role>, original: [Int]) -> Bool {
  disk.size == original.size == roles.block_count and every block in 0..disk.size {
    if home_of(roles, block) is some(home) { original.get(home) == disk[block] }
  }
}

fn take_step(step: Step, edit ledger: Ledger, edit disk: [Int], original: ProofOnly<List<Int>>) {
  proved require holds(disk, ledger.roles, original)

  claim holds(disk, ledger.roles, original) and keeps_copies(old ledger, ledger)

  match step {
    :write(pieces, contents) => {
      if pieces.any(piece => piece.end > disk.size) or not are_in_order(pieces) { return }
      demand = ledger.demand(pieces)
      if demand.blocks > demand.room { return }

      carry_out(ledger.vacate(pieces), edit disk)
      for piece in pieces {
        invariant holds(disk, ledger.roles, original)

        disk[piece.start..piece.end].fill(contents)
      }
    }
    :discard(ranges) => if ranges.all(range => range.end <= disk.size) {
      _ = ledger.give_back(ranges)
    }
    :add_page(contents) => if ledger.spare_count > 0 { disk[ledger.allocate_metadata()] = contents }
    :release_page(block) => if block < disk.size and ledger.roles.get(block) is :metadata {
      ledger.release_metadata(block)
    }
  }
}

fn are_in_order(ranges: [Range]) -> Bool {
  claim result == is_ascending(ranges)

  every later in 0..ranges.size {
    every earlier in 0..later { ranges[earlier].end <= ranges[later].start }
  }
}

fn roll_back(
  ledger: Ledger,
  edit disk: [Int],
  original: ProofOnly<List<Int>>,
  free: ProofOnly<List<Range>>,
) {
  proved require protects(ledger.roles, free) and holds(disk, ledger.roles, original)

  claim every block in 0..disk.size { includes(free, block) or disk[block] == original[block] }

  plan = Plan { transfers: ledger.rollback_transfers() }

  // It copies from free blocks to used ones, so no copy spoils the source of another.
  prove every from: Int, to: Int {
    if plan.copies(from, to) {
      includes(free, from) and not includes(free, to) and home_of(ledger.roles, from) == to
    }
  }

  prove every block in 0..disk.size {
    if ledger.roles.at(block) is some(:backup(shift)) { plan.writes(block + shift) }
  }

  carry_out(plan, edit disk)
}

// Copies a block at a time, so it relies on no copy landing on the source of another.
fn carry_out(plan: Plan, edit disk: [Int]) {
  proved require every from: Int, to: Int {
    if plan.copies(from, to) { not plan.reads(to) }
  }

  claim is_partly_done(plan, old disk, disk)
  claim every block in 0..disk.size {
    if plan.writes(block) { has_copy(plan, old disk, disk, block) }
  }

  for done, transfer in plan.transfers {
    for offset in 0..transfer.from.size() {
      invariant is_partly_done(plan, old disk, disk)
      invariant every block in 0..disk.size {
        if transfer.to <= block < transfer.to + offset
            or plan.transfers[..done].any(each => each.writes(block)) {
          has_copy(plan, old disk, disk, block)
        }
      }

      disk[transfer.to + offset] = disk[transfer.from.start + offset]
    }
  }
}

spec fn is_partly_done(plan: Plan, before: [Int], after: [Int]) -> Bool {
  every block in 0..after.size {
    before.get(block) == after[block] or has_copy(plan, before, after, block)
  }
}

spec fn has_copy(plan: Plan, before: [Int], after: [Int], block: Int) -> Bool {
  any from in 0..before.size {
    plan.copies(from, block) and after.get(block) == before[from]
  }
}
