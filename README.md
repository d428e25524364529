# checkpoint

This package undoes a failed update on a disk that has no room for a snapshot. You tell it which
blocks are free, and it copies each used block into one of them before that block first changes. If
the file system then wants the hiding place, the copy moves again. A write that leaves no room for
this is refused. The checkpoint lives on the disk, so it survives restarts and power cuts.

To watch this happen block by block, run `stet run demo/main.stet`.

## Running an update

Add the package to your program with `stet add PATH/TO/THIS/FOLDER laptop/checkpoint`. This example
uses the simulated disk. For a disk of your own, provide the port in device.stet.

```stet
import laptop/checkpoint { Checkpoint, Range }
import laptop/checkpoint/device { BlockDevice, Geometry }
import laptop/checkpoint/simulated_disk { SimulatedDisk }

const block_size = 4096

fn blocks(count: Size, byte: u8) -> List<u8> { List.filled(count * block_size, byte) }

fn install(kernel: [u8]) {
  free = [Range(600, 1000)]  // Blocks 600 to 999 are free.
  var volume = Checkpoint.begin(free)

  volume.write(600, blocks(350, 1))  // A download takes most of them.
  _ = volume.discard(free)           // It's deleted, which gives its room back.

  volume.write(7, kernel) catch :no_room(shortage) {
    volume.roll_back()
    Console.print("Rolled back: {shortage.needed} blocks needed, {shortage.available} available.")
    return
  }

  saved = volume.usage().saved_blocks
  volume.commit()
  Console.print("Committed, after saving {saved} blocks.")
}

fn main() {
  with BlockDevice = SimulatedDisk(Geometry { block_size, block_count: 1000 }) {
    // At every start, deal with a checkpoint that was left open.
    if checkpoint.recover() is :open(unfinished) { unfinished.roll_back() }

    install(blocks(100, 2))
    install(blocks(500, 3))
  }
}
```

It prints this:

```text
Committed, after saving 101 blocks.
Rolled back: 503 blocks needed, 397 available.
```

1. **Recover at every start,** before you use the disk. `checkpoint.recover()` reopens a checkpoint
   that was left open, or finishes a rollback that was interrupted.
2. **Begin** with `Checkpoint.begin(free)`, which returns a handle. The checkpoint borrows block 0
   for its *header*, and keeps the volume's own block 0 in a free block, the *stand-in*. It records
   its changes in a *journal*, which is also in the free space.
3. **Update** with the handle's `read`, `write` and `flush`, in whole blocks. A write skips each
   used block that hasn't been saved and already holds its bytes, so an image only takes room for
   what differs. Large writes are quicker than many small ones. `usage()` counts the saved blocks,
   and the *spare* ones, which are free and hold nothing.
4. **Give room back** with `discard(ranges)` if a write fails with `no_room`. It frees the blocks
   in those ranges that were free at the checkpoint and have been written since, apart from block 0,
   and returns how many there were. It ignores all others, so you can pass the file system's whole
   free list.
5. **Finish** with `commit()` to keep the writes, or `roll_back()` to restore every block that was
   in use.

If the journal is too damaged to recover, `checkpoint.force_commit()` keeps the writes. If a bad
block stops a rollback, `checkpoint.force_roll_back()` restores all that it can, and returns the
ranges that it lost. You can rehearse bad blocks and power cuts with simulated_disk.stet, and
internal/problem.stet lists the ways in which a call can fail.

## Warnings and limits

**Handles**
- While a checkpoint is open, every read and write has to go through one handle. If something else
  changes the header, the handle is *stale*, and refuses to change the disk. That only protects
  calls that take turns. If two handles write at the same moment, both can succeed, and a rollback
  can then miss a block.
- Checkpoints with identical headers aren't told apart. Those include a copy of the disk, and a
  later checkpoint with the same free space and writes to the same blocks.
- After a `device_failed`, drop every handle and recover. A failed call can change the disk without
  making other handles stale.

**Room**
- Writing a block that was free always takes room, so leave the free blocks out of an image.
- Changing a used block takes its room until the checkpoint ends, even if you discard that block or
  write its old bytes back.
- A cycle of writes and discards that took nearly all of the spare blocks can be refused when it's
  repeated.
- A discarded block may hold anything until it's written again, even if the discard was interrupted.
  Copies of old data aren't wiped from the free space when the checkpoint ends.

**Bad blocks**
- A bad spare block can fail every write that would use it, and an unreadable stand-in stops a
  commit, a plain rollback and its recovery. Neither costs a forced rollback anything. So roll back,
  by force if need be, and begin again with that block left out of the free ones.
- A forced rollback needs block 0 and the journal. It loses a block after three failed tries, even
  one that works again later. A power cut at its very end can lose its list of lost blocks, and the
  next call then finds no checkpoint.

**Damage**
- Saved blocks have no checksums, so a damaged one is restored as it is.
- Recovery fails with `damaged` if damage to the header or the journal spoils a checksum. But the
  header has no second copy, so more than four wrong bytes there may look like no checkpoint.
- Damage that leaves the header's checksums matching isn't noticed. For example, if it sets bytes 72
  and 80 to 1 and 21, a later discard that gives a block back panics, though a rollback works.
- Block 0 counts as a header if at most four of its first 16 bytes differ from `undo-checkpoint1`,
  or if those 16 are all that's wrong with it. A write of such contents to block 0 fails with
  `reserved_signature`. If a volume's own block 0 is like that, `begin` fails with `already_open`,
  and `recover` with `damaged`.
- A commit isn't refused if an earlier version of this package put such contents in block 0, though
  that block then counts as a damaged header.

**The simulated disk** keeps every write in memory until a flush, even a rewrite of the same block.

## What's proved

The proofs cover the map of what each block holds, and the requests that are sent to the disk. What
the disk then holds is only tested.

- **Rollback.** Through every write and discard, the map has exactly one place for the contents of
  each block that was in use. A write copies just the blocks in its way that rollback needs, and
  publishes a header before its own bytes go to them. A rollback marks the header, and copies every
  saved block back before it ends the checkpoint. That this restores every used block is proved of
  the real planning code, but on a simplified disk with no header, stand-in or failures.
- **Skipping.** A write only saves a used block that it has read and found to differ, and only skips
  one that it found to be the same. If it skips them all, it writes and flushes nothing.
- **Room.** A write is refused if the blocks that it has to move won't fit, and is never refused for
  room if they'd fit with a journal record each, and one for each stretch that it writes. A write
  that only skips blocks, or rewrites ones that haven't been discarded, is never refused for room. A
  refused write changes nothing.
- **Discards.** In the map, a discard gives back exactly the blocks that step 4 names. It never
  writes over a saved copy, and is never refused for room.
- **Commits.** A commit takes at most three reads, two writes and two flushes. It only writes block
  0, which gets the stand-in's contents, with the header's sector last.
- **The journal.** After each call that succeeds, replaying the records in memory gives the same
  map. A header or a record decodes as it was encoded.
- **Disk errors.** Each call but `force_roll_back` fails with `device_failed` exactly when the disk
  reports an error, and writes nothing after it. A commit or a rollback only fails for that, or
  because its handle is stale or needs recovery.
- **Forced rollback.** Its restoring step tries every saved block. Apart from block 0, each is
  either written or marked as lost, and is only marked after three failed tries.
- **The header.** A write, a discard, a commit or a rollback writes nothing until it has found the
  handle's own header in block 0, or what looks like a damaged one. Up to four wrong bytes never
  hide a header, and a write accepts nothing for block 0 that would be taken for one.
- **Reads.** A read only asks for whole blocks that the disk has, whatever disk it's used on.

`stet prove --list-claims` prints every claim. Other indexes and sums are checked at run time.

## What's only tested

- Reads, commits and rollbacks give the right bytes, including block 0's. The tests compare them
  with a model that copies the whole disk.
- A power cut or a disk error at any step loses neither the rollback nor a flushed write, and an
  interrupted discard gives back all of its blocks or none.
- The journal's pages give back what was written, and damage that spoils a checksum is reported.
- A stale handle is refused, and sends nothing to a disk that it doesn't fit.
- A forced rollback finds the checkpoint, gives block 0 back, lists exactly the blocks that it lost
  and restores the rest.
- A discard leaves the stand-in alone. Cycles of writes and discards add at most six records for
  each of their ranges, and two pages.
- A checkpoint still works on a larger disk, and so does one from before there were discards.

## Working on the package

NOTES.md has the rules that a change has to keep, and .ci/run runs all of the checks.

| Where | What it does |
|-|-|
| checkpoint.stet | It has the public calls and their claims. |
| internal/writing.stet, compare.stet | They take a write's steps, and find the blocks to skip. |
| internal/ledger.stet, range_map.stet | They give each block a role, and plan the copies. |
| internal/journal.stet, format.stet | They keep the ledger's changes on the disk. |
| internal/upkeep.stet | It adds to the journal, and decides when that gets shorter. |
| internal/block_zero.stet | It sends block 0's requests to the stand-in, and gives it back. |
| internal/rollback.stet | It copies the saved blocks back. |
| tests/ | It has the tests of the public calls. A module's own tests are beside it. |
| test/ | It has the scripts that `stet test --scripts` runs, which is where Stet looks for them. They build and run the example above, the benchmark and tests/cycles.stet. |
| bench/ | It times updates of 1 GiB on a simulated 1 TiB disk, which take 1 to 3 seconds each. |
