# checkpoint

Undo a failed update on a disk that has no room for a snapshot. You tell this package which blocks
are free. Before a used block is first changed, it's copied into one of them, and if the file system
then wants that block, the copy moves again. A write that leaves no room for this is refused, until
a discard gives some back. Used blocks that already hold what's being written are skipped, so an
image only takes room for what differs. That holds only for used blocks: writing a free one always
takes room, so an image should leave out the free ones. The checkpoint lives on the disk, so it
survives restarts and power cuts.

This is what demo/main.stet prints, with a character for each block:

    #kernel-v1+settings+photos..................  before the update
    *kernel-v1+settings+photos...............*##  checkpoint taken
    *KERNEL_V2+settings+photos......kernel-v1*##  a new image: only the old kernel needs hiding
    *KERNEL_V2+settings+photoskern..LOGSel-v1*##  part of it makes way for a new file
    *KERNEL_V2+settings+photoskern..LOGSel-v1*##  refused: 6 blocks needed, 2 left
    *KERNEL_V2+settings+PHOTOSkernphoto*el-v1s##  it fits once the file's 4 blocks are discarded
    #kernel-v1+settings+photoskernphoto*el-v1s##  rolled back after a power cut

To run it: `stet build demo/main.stet -o tmp/demo && tmp/demo`

## Using it

Add it to your program with `stet add PATH/TO/THIS/FOLDER laptop/checkpoint`.

```stet
import laptop/checkpoint { Checkpoint, Range }
import laptop/checkpoint/device { BlockDevice, Geometry }
import laptop/checkpoint/simulated_disk { SimulatedDisk }

fn main() {
  with BlockDevice = SimulatedDisk(Geometry { block_size: 4096, block_count: 1000 }) {
    // At every start, deal with a checkpoint that was left open.
    if checkpoint.recover() is :open(unfinished) { unfinished.roll_back() }

    var volume = Checkpoint.begin([Range(600, 1000)])  // Blocks 600 to 999 are free.
    volume.write(600, List.filled(350 * 4096, u8(1)))  // A download takes most of them.

    kernel = List.filled(100 * 4096, u8(2))
    volume.write(7, kernel) catch :no_room(_) {
      // Delete what's no longer needed, pass on the file system's free list, and try again.
      _ = volume.discard([Range(600, 1000)])
      volume.write(7, kernel) catch :no_room(_) { return volume.roll_back() }
    }

    volume.commit()
  }
}
```

| Call | What it does |
|-|-|
| `Checkpoint.begin(free)` | Takes a checkpoint. |
| `read(start, edit into)`, `write(start, contents)`, `flush()` | Use the volume, in whole blocks. A write skips the used blocks that it wouldn't change. |
| `discard(ranges)` | Gives back space that the update no longer needs, and returns how many blocks that was. |
| `commit()` | Keeps the writes. |
| `roll_back()` | Restores every block that was in use. |
| `usage()` | Counts the saved and spare blocks. |
| `checkpoint.recover()` | Reopens a checkpoint after a restart or a `device_failed`, or finishes an interrupted rollback. |
| `checkpoint.force_commit()` | Keeps the writes when the journal is too damaged to recover. |
| `checkpoint.force_roll_back()` | Restores all that it can when a bad block stops a rollback. It returns `:rolled_back(lost)`, with the ranges that it couldn't restore, or `:no_checkpoint`. |

**While a checkpoint is open, all reads and writes have to go through its one handle.** It borrows
block 0 for a header, and keeps the volume's block 0 elsewhere. For a disk of your own, provide the
port in device.stet. internal/problem.stet lists the failures.

**You can write a file or an image over the old one, if you leave out the free blocks.** Each block
that was in use at the checkpoint, and hasn't been saved, is first compared with its new bytes. If
they're all the same, it isn't written or saved, and takes no room. A write that skips every block
writes and flushes nothing. Rewrites aren't compared, so a saved block stays saved even if its old
bytes are written back. Nor are blocks that were free, which take room whatever is written to them.

A discard gives back the blocks in its ranges that were free at the checkpoint and have been written
since, apart from block 0. They may then hold anything until they're written again, even if the
discard is interrupted. It ignores every other block, so you can pass the file system's whole free
list, and it's never refused for room. **Changing a used block takes its room until the checkpoint
ends,** and discarding that block doesn't bring the room back. A cycle of writes and discards that
took nearly all of the spare blocks can be refused when it's repeated.

If something else ends the checkpoint, begins to roll it back, makes a first write under it or gives
a block back, the handle is stale. Its writes, discards, commit, rollback and reads of block 0 then
fail with `stale_handle`. So they do if the header is damaged past recognition. Skipping a block
isn't a first write.
**It only goes by the header, so checkpoints with identical headers aren't told apart.** Those
include a copy of the disk, and a later checkpoint with the same free space and writes to the same
blocks. Nor can it see another handle's write or discard that failed before it changed the header.
**So after a `device_failed`, drop every handle, and recover.**

**Staleness only protects calls that take turns.** If two handles write at the same moment, both can
succeed, and a rollback can then miss a block.

Block 0 counts as a header if at most four of its first 16 bytes differ from `undo-checkpoint1`, or
if those 16 are all that's wrong with it. A write of such contents to block 0 is refused. This has
two limits. **Worse damage to the header may look like no checkpoint.** And a volume whose own block
0 is that similar can't take a checkpoint: `begin` fails with `already_open`, and `recover` with
`damaged`.

An open checkpoint can be copied to a disk with more blocks. The volume keeps its old size until the
checkpoint ends. On a disk with fewer blocks or another block size, the handle is stale, and reads
of any block fail with `stale_handle` too.

A bad spare block can fail every write that would use it, and if the free block that holds the
volume's block 0 is unreadable, that rules out a commit. Neither costs a forced rollback anything.
**So roll back, with `force_roll_back` if need be, and begin again with that block left out of the
free ones.** A forced rollback loses a block after three failed tries, even if it works again later.

To rehearse bad blocks, call the simulated disk's `make_unreadable(block)` or
`make_unwritable(block)`. They last through power cuts, until `repair_block(block)`. That disk keeps
every write in memory until a flush, even a rewrite of the same block.

## How it works

One range map gives every block a role: original, changed, spare, backup or metadata
(internal/ledger.stet). Its changes go in a journal, whose pages also live in free space and move
when that's wanted (internal/journal.stet). A first write to a range reads its original blocks, to
find the pieces that differ (internal/compare.stet). For all of those together, it makes the copies,
extends the journal, flushes, replaces the header and flushes again. Moving the journal takes one
more flush, and compacting it two. So write in large pieces where you can. Rewrites only read the
header, and then go straight to the disk.

A discard records its blocks as spare in the same way, with two flushes. If the journal needs a page
for that, it can take one of those blocks. The discard also drops recent records that are out of
date, and now and then one takes longer to look further back. So however often the same blocks are
written and discarded, the journal only keeps a few records for each of their ranges. For this a
handle keeps the journal's records in memory, beside the map. The header counts the blocks that have
been given back, so it never repeats.

bench/main.stet overwrites 1 GiB of a simulated 1 TiB disk. Most of the time is the simulation's.

| Writes | Update | Rollback | Ranges in the map | Metadata blocks |
|-|-:|-:|-:|-:|
| In order, 1 MiB each | 0.8 s | 0.5 s | 27 | 3 |
| In order, 4 KiB each | 1.2 s | 0.5 s | 44 | 2 |
| Scattered, 4 KiB each, with a million free ranges | 2.5 s | 0.7 s | 2,701,196 | 9,353 |

With a million free ranges, it discards 100,000 scattered blocks one by one in about 2 s, or all at
once in 0.3 s. Writing a 1,000 MiB image in which every tenth block differs takes 0.5 s, and 101 MiB
of free space.

## What's proved

An *original* block was in use at the checkpoint and hasn't been saved. A *backup* is a saved copy,
and its *home* is the block that it came from. A *spare* block is free and holds nothing. The
*stand-in* holds the volume's block 0 while the header is there.

These proofs cover the map and the requests that are sent to the disk. What the disk then holds is
only tested, as the next section says.

**Rollback**
- From `begin` and through every write and discard, the map has exactly one place for the contents
  of each block that was in use, and none for a block that was free.
- A write copies exactly the blocks in its way that rollback needs, each to a spare block outside
  the write. Those copies are all made before the journal mentions them, and a first write doesn't
  go ahead until a header has been written and flushed.
- A write's own bytes only go to block 0's stand-in, or to blocks that hold neither the checkpoint's
  records nor anything that rollback needs.
- A rollback plans one copy from each backup to its home, and no other. It marks the header as
  rolling back, and then makes all of those copies before it ends the checkpoint.
- After any writes and discards, a rollback restores every block that was in use, whichever blocks
  were skipped. This is proved of the real code that plans the copies, but on a simplified disk with
  no header, stand-in or failures (internal/proved.stet).

**Skipping**
- A write never plans to save a used block unless it has read it, and found that it differs from its
  new bytes.
- A write that succeeds has skipped just those original blocks that it read and found to be the
  same. They stay original, so they have no copy, and its own bytes don't go to them.
- One that skips all of its blocks writes and flushes nothing, and leaves the checkpoint as it was.

**Discard**
- In the map, it gives back exactly the written blocks in its ranges that were free, apart from
  block 0. No other block that the file system or a rollback needs changes its role. That holds for
  a map that was replayed from its journal, too.
- Spare and metadata blocks together rise by the number that it returns. The spare blocks never
  fall, and the saved ones don't change.
- It's never refused for room. Disk errors and handles that are stale or need recovery apart, it's
  refused exactly when a range passes the volume's end. One that's refused changes nothing.
- It only writes to block 0, metadata blocks, spare ones and those that it gives back, so never to a
  backup. (The stand-in counts as metadata. That a discard leaves it alone is only tested.)
- It flushes at most twice. If it returns 0, it has written and flushed nothing. Otherwise it has
  written and flushed a header.

**Forced rollback**
- It writes nothing if it reports no checkpoint, `damaged` or `wrong_geometry`.
- Its restoring step marks the header as rolling back, and then tries every backup before it ends
  the checkpoint.
- In that step, each home but block 0 is either written or marked as lost. It's only marked after
  three failures to read its backup alone, or three to write that home alone.
- The rest is only tested: that `force_roll_back` finds the checkpoint and runs that step, writes
  the right bytes, leaves other blocks alone, gives block 0 back and returns the right list.

**Stale handles**
- A write, a discard, a commit or a rollback writes nothing until it has read block 0, and found the
  handle's own header or what looks like a damaged one. A read of block 0 doesn't succeed without
  that.
- A handle isn't stale while its own header is on a disk with its block size and enough blocks.
- A read only asks the disk for whole blocks that it has, whatever disk the handle is used on. For
  the other calls, that's only tested.
- The rest is only tested: telling a damaged header from ordinary data or another handle's header,
  and that other handles' changes show in the header. So it isn't proved that a stale handle is
  refused, even once its checkpoint has ended.

**Finding the header**
- A header with up to four wrong bytes is never taken for the volume's own block 0. That each call
  then reports it as damaged is only tested.
- A write to block 0 never succeeds with contents that would be taken for a header. That a commit
  then leaves just those contents there is only tested.

**Room**
- `spare_blocks` is the number of spare blocks in the map.
- A write is refused if the blocks that it has to move won't fit in the spare blocks outside it.
  Those are the backups and metadata that it covers, and the original blocks that it changes.
- It's never refused for room if they'd fit along with its journal records. That counts a record for
  each block that's moved, and one for each stretch between skipped blocks that isn't all rewrites.
- A write that only has rewrites and skipped blocks is never refused for room.
- A commit or a rollback only fails for a disk error, or a handle that's stale or needs recovery.
- A write can also be refused for room, a partial block, passing the volume's end, or putting what
  looks like a header in block 0, and for nothing else.
- A `begin` or a write never runs out of spare blocks partway.
- A refused write writes nothing, and leaves the checkpoint as it was.

**The map and its journal**
- Setting a range in the map changes those blocks and no others, and merges equal neighbors.
- After each call that succeeds, the journal in memory describes the map exactly, and replaying it
  gives the same map again.
- Extending the journal or moving its blocks only writes to its own pages and its new blocks.
- A header or a record reads back as it was written, and no bytes make their decoders panic.

**The disk**
- Each call but `force_roll_back` fails with `device_failed` exactly when the disk reports an error,
  and writes nothing after that error. A handle whose write or discard met one refuses further
  writes, discards, commits and rollbacks.
- An undamaged header is refused as `wrong_geometry` exactly when the disk has another block size or
  fewer blocks.
- A write flushes at most five times, however large it is and whatever it skips. A `flush` that
  succeeds has flushed.
- A copy writes all of its destination and nothing else, with what it read from the same offset in
  its source.
- A commit makes at most three reads, two writes and two flushes, and only writes block 0. That
  block gets the stand-in's contents, and the rest of it is flushed before the header's sector is
  replaced.

## What's only tested

No proof says what a disk holds after a call, or after a power cut. These are tested:
- That a write's bytes reach their blocks, and that a read, a commit and a rollback give the right
  bytes, including block 0's by way of its stand-in. They're compared with a model that copies the
  whole disk, and so are `saved_blocks` and `metadata_blocks` (tests/model.tests).
- That comparing reads each original block once and no other, and that rewrites among skipped blocks
  flush nothing (tests/skipping.tests, tests/model.tests).
- That the journal's pages give back the records that it was given (internal/journal.tests), and
  that damage to them, or one or two wrong bits in the header, is noticed (tests/damage.tests).
- That block 0 is refused with up to four of the signature's bytes changed, and can be committed
  with five (tests/damage.tests).
- Recovery, and that an interrupted discard gives back all of its blocks or none. The disk fails at
  each step of a begin, a write, a discard, a commit and a rollback, either once or for good, and
  then the power is cut so that blocks tear (tests/crashes.tests). Whole updates also run on a disk
  whose failed writes may land in part (tests/unreliable.tests).
- That writing and discarding the same blocks doesn't use up the room (tests/room.tests). Cycles of
  up to tens of thousands of ranges add at most six records for each, and two pages
  (tests/cycles.stet, which test/cycles.sh runs).
- That a checkpoint from before there were discards can give blocks back and skip others
  (tests/discard.tests).
- That a forced rollback lists exactly the blocks whose copy or home is bad, and restores the rest
  (tests/bad_blocks.tests). It can be repeated after a failure at any step (tests/crashes.tests).
- That an update can be made again without a bad spare block or stand-in (tests/bad_blocks.tests).
- That a handle is refused exactly when it's stale, and sends nothing to a disk that it doesn't fit
  (tests/stale.tests).
- That a larger disk's added blocks change nothing, and are left alone (tests/larger_disk.tests).
- That `begin` succeeds with as few as three free blocks (tests/room.tests). It takes more if the
  free space is in many ranges.

Other indexes and sums are checked at run time. The header and the journal have checksums, but saved
blocks don't. Even a forced rollback needs block 0 and the journal, and a power cut at its very end
can lose its list of lost blocks. NOTES.md has these limits.
