# Reviews

## 2027-01-08, at 176e3ce

I found two bugs. Neither loses data. Ranges here include both ends.

**Tried,** from a program that imports the package:
- 20,000 random updates against a model of my own, with blocks of 512 bytes to 256.5 KiB. They mixed
  skipped blocks, rewrites, discards, refusals, disk errors and power cuts, and ended in a commit, a
  rollback or a forced rollback past unwritable blocks. Every read, count and result was right.
- About 140 repeated cycles of writes and discards, of 1 to 131,072 ranges.
- Writing 1 GiB downward over the journal of a million free ranges, which took 2 to 7 s.
- README.md's example, the demo, the benchmark, and the limits that are listed below.

### Bug 1: a repeated cycle of writes and discards takes more space each round, until it's refused
**Input.** Begin on 400,010 blocks of 4 KiB, with 200,000 single blocks free: 10, 12, 14 and so on.
Write the first 162,500 of those, which leaves 35,274 spare. Then repeat this round: write the next
32,768, with a call for each, and then discard them in the same order, with a call for each.

**Right answer.** A later round costs what an early one did. TICKET.md and NOTES.md allow a cycle a
few more records for each range, but say that this cost "doesn't grow with the rounds". README.md
says that "the journal doesn't grow as the same blocks are written and discarded". The first round
has 2,305 blocks to spare, and a record for each of its ranges takes 201.

**What it did.** `metadata_blocks` went from 2,225 to 2,627, 3,030, 3,432, 3,834, 4,236 and 4,537,
and the spare blocks fell to match. In round 7 a write failed with `no_room`, 1 needed and 0
available. With one discard call for each round, 30 rounds succeed, and it ends at 2,426.

The growth doesn't need a full disk. With a million such free blocks and none written first, a cycle
of the first 20,000 takes 2% of the spare ones. It loses about 245 more in each round, and
`metadata_blocks` goes from 6,136 to 24,541 in 75 rounds, before it falls back. Cycles of up to 400
ranges didn't keep growing.

### Bug 2 (minor): a stale handle's read passes the end of a smaller disk, and panics
**Input.** Begin on 100 blocks of 512 bytes, with 60 to 99 free, write block 5, and recover a
handle. With a simulated disk of 50 blocks as the `BlockDevice`, read block 70 through that handle.

**Right answer.** A failure, such as `stale_handle`. NOTES.md says that a handle is stale on a disk
that it doesn't fit, and device.stet promises a disk that requests "never pass the disk's end".

**What it did.** It sent the request to the disk, which panicked: "the request passes the end of the
disk".

### For the owner to decide
These may be deliberate, but each could hurt a user. Each starts on 100 blocks of 512 bytes with 60
to 99 free, and from the third on, block 5 has been written.
1. **An image that covers free blocks is refused, even if nothing in it differs.** Writing 0 to 99
   with just what they held before `begin` fails with `no_room`. So a whole-disk image never fits.
   This is the open question in NOTES.md.
2. **One bad spare block can stop an update, though it holds nothing.** With block 96 made
   unwritable after `begin`, writes to 5, 6, 7, 8 and 9 each fail with `device_failed`, with a
   `recover` after each. A commit still works. No data is lost, but rule 5 says that a bad block
   "costs me only what it holds or should hold".
3. **An unreadable stand-in (block 98) rules out keeping the update.** `commit` and `force_commit`
   both fail with `device_failed`, though block 0 was never written and its backup is fine.
4. **Two small faults leave no way out, and block 0 isn't given back.** After one wrong bit in the
   header, `recover`, `force_roll_back` and `force_commit` all fail. So they do if a journal page
   (block 97) becomes unreadable once a rollback has begun.
5. **A forced rollback can lose a block and never say so.** With block 5 unwritable, fail the disk
   after 14 operations of `force_roll_back`, and cut the power with seed 0. The next call says
   `no_checkpoint`, and block 5 still has the update's bytes.
6. **A damaged backup is restored without warning.** Change block 96 on the disk, and `roll_back`
   succeeds with those bytes in block 5.
7. **An old handle can undo a later update.** Commit through a second handle, begin again with the
   same free blocks, and write block 5. The first handle's `roll_back` then undoes that write.

You've already accepted 4 to 7 as limits.

## 2027-01-08, a second review, at 01ffd76

I looked where the review above didn't, and found one bug. It needs a disk that silently changes
data. The code is the same, so bugs 1 and 2 are still open. The numbers go on from that review's.

**Tried,** from tests and programs that I didn't commit. Only what's listed below went wrong.
- 1,500 random updates that one of three earlier versions began (38b4856, 104df83 and 12d5798). That
  version and today's took turns, with discards, disk errors and power cuts. Half were then moved to
  a larger disk, and in the rest the earlier version began the rollback.
- Every layout of free blocks on disks of 1 to 6 blocks, and both ends of a disk of 2^56 blocks.
- A wrong bit in each pair of the header's bytes. Each link of a journal pointed at every other
  block, on a disk with old pages left on it.
- A disk of my own that waits 1 ms in each call: with two tasks at once, with brief outages, and
  with a deadline that cuts short a write, a discard, a rollback or a forced rollback.
- Writing up to 4 GiB of 512-byte blocks over the journal of up to four million free ranges.

### Bug 3: two wrong bits in the header hide an open checkpoint, with no warning
**Input.** Begin on 100 blocks of 512 bytes, with 60 to 99 free, and write block 5. On the disk,
flip the lowest bit of bytes 15 and 16 of block 0. Then call `recover`.

**Right answer.** `damaged`, as it is for either bit alone. NOTES.md says that "damage to the header
or the journal is reported", and only excepts a header "that's wholly overwritten". Here 79 of its
81 bytes are right, and so are both checksums.

**What it did.** `recover` and `force_roll_back` said `no_checkpoint`, and `force_commit` succeeded
without giving block 0 back. So README.md's example would carry on with half an update in place, and
with the header as the volume's block 0. A new `begin` succeeded too, and its rollback "restored"
that header to block 0. `recover` missed the damage for 1,040 of the 3,240 pairs of bytes.

The first handle's `roll_back` failed with `stale_handle`. You've accepted that for a header that's
"damaged past recognition", but NOTES.md says that one is still the handle's own "if its checksums
are intact, or at most four bytes are wrong", and both hold here.

### For the owner to decide
I don't count these as bugs, but each could hurt a user. The first two start on 100 blocks of 512
bytes with 60 to 99 free, and block 5 written.

8. **Two handles that write at the same time lose a block, and no call fails.** On the disk that
   waits, two tasks each recover a handle. One writes block 10, and the other block 20. Both writes
   succeed, and so do a later `recover` and `roll_back`, but block 20 keeps the update's bytes.
   README.md does say to use one handle. But it also says that another's first write makes a handle
   stale, and not that this only protects calls that take turns.
9. **A brief outage during a forced rollback loses a healthy block for good.** Let seven operations
   of `force_roll_back` succeed, fail the next three, and let the rest succeed. It lists block 5 as
   lost and ends the checkpoint, though that block's copy and home both work 3 ms later. That
   follows your rule of three tries, but rule 5 says that a passing disk error doesn't cost the
   rollback.
10. **Writing downward over a large journal gets slower as the map grows.** With 512-byte blocks and
    free ranges of 24 blocks, write the highest 1 GiB of them downward, with a call for each range.
    That takes 5 s with 250,000 free ranges, 11 s with a million and 32 s with four million, for the
    same disk traffic. The lowest 1 GiB takes under 1 s each time. With four million, 4 GiB takes
    134 s against 3 s. Few users will have such a map.
11. **The simulated disk's memory grows with each rewrite until a flush.** Writing one 4 KiB block
    500,000 times through a checkpoint takes 2 GiB, on a disk of 100 blocks. simulated_disk.stet
    says that it "only takes memory for blocks that have been written".
