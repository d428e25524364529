# Reviews

## 2027-01-08, at 176e3ce

I found two bugs. Neither loses data. Ranges here include both ends.

**Tried,** from a program that imports the package:
- 20,000 random updates against a model of my own, with blocks of 512 bytes to 256.5 KiB. They mixed
  skipped blocks, rewrites, discards, refusals, disk errors and power cuts, and ended in a commit, a
  rollback or a forced rollback past unwritable blocks. Every read, count and result was right.
- About 140 repeated cycles of writes and discards, of 1 to 131,072 ranges.
- Writing 1 GiB downward over the journal of a million free ranges, which took 2 to 7 s.
- README.md's example, the demo, the benchmark, and the limits that are listed below.

### Bug 1: a repeated cycle of writes and discards takes more space each round, until it's refused
**Input.** Begin on 400,010 blocks of 4 KiB, with 200,000 single blocks free: 10, 12, 14 and so on.
Write the first 162,500 of those, which leaves 35,274 spare. Then repeat this round: write the next
32,768, with a call for each, and then discard them in the same order, with a call for each.

**Right answer.** A later round costs what an early one did. TICKET.md and NOTES.md allow a cycle a
few more records for each range, but say that this cost "doesn't grow with the rounds". README.md
says that "the journal doesn't grow as the same blocks are written and discarded". The first round
has 2,305 blocks to spare, and a record for each of its ranges takes 201.

**What it did.** `metadata_blocks` went from 2,225 to 2,627, 3,030, 3,432, 3,834, 4,236 and 4,537,
and the spare blocks fell to match. In round 7 a write failed with `no_room`, 1 needed and 0
available. With one discard call for each round, 30 rounds succeed, and it ends at 2,426.

The growth doesn't need a full disk. With a million such free blocks and none written first, a cycle
of the first 20,000 takes 2% of the spare ones. It loses about 245 more in each round, and
`metadata_blocks` goes from 6,136 to 24,541 in 75 rounds, before it falls back. Cycles of up to 400
ranges didn't keep growing.

### Bug 2 (minor): a stale handle's read passes the end of a smaller disk, and panics
**Input.** Begin on 100 blocks of 512 bytes, with 60 to 99 free, write block 5, and recover a
handle. With a simulated disk of 50 blocks as the `BlockDevice`, read block 70 through that handle.

**Right answer.** A failure, such as `stale_handle`. NOTES.md says that a handle is stale on a disk
that it doesn't fit, and device.stet promises a disk that requests "never pass the disk's end".

**What it did.** It sent the request to the disk, which panicked: "the request passes the end of the
disk".

### For the owner to decide
These may be deliberate, but each could hurt a user. Each starts on 100 blocks of 512 bytes with 60
to 99 free, and from the third on, block 5 has been written.
1. **An image that covers free blocks is refused, even if nothing in it differs.** Writing 0 to 99
   with just what they held before `begin` fails with `no_room`. So a whole-disk image never fits.
   This is the open question in NOTES.md.
2. **One bad spare block can stop an update, though it holds nothing.** With block 96 made
   unwritable after `begin`, writes to 5, 6, 7, 8 and 9 each fail with `device_failed`, with a
   `recover` after each. A commit still works. No data is lost, but rule 5 says that a bad block
   "costs me only what it holds or should hold".
3. **An unreadable stand-in (block 98) rules out keeping the update.** `commit` and `force_commit`
   both fail with `device_failed`, though block 0 was never written and its backup is fine.
4. **Two small faults leave no way out, and block 0 isn't given back.** After one wrong bit in the
   header, `recover`, `force_roll_back` and `force_commit` all fail. So they do if a journal page
   (block 97) becomes unreadable once a rollback has begun.
5. **A forced rollback can lose a block and never say so.** With block 5 unwritable, fail the disk
   after 14 operations of `force_roll_back`, and cut the power with seed 0. The next call says
   `no_checkpoint`, and block 5 still has the update's bytes.
6. **A damaged backup is restored without warning.** Change block 96 on the disk, and `roll_back`
   succeeds with those bytes in block 5.
7. **An old handle can undo a later update.** Commit through a second handle, begin again with the
   same free blocks, and write block 5. The first handle's `roll_back` then undoes that write.

You've already accepted 4 to 7 as limits.
