# Notes

## Rules that must always hold
Rules 1, 2 and 7 rely on calls taking turns, and rule 5 on every handle being dropped after a
`device_failed`. Surviving a disk that silently changes data isn't promised. README.md has these
limits.

1. Whatever I write or discard, and whichever blocks are skipped, rolling back gives me every block
   that was in use at the checkpoint, exactly as it was. After a forced rollback, each is either
   exactly as it was or listed as lost, and a block is only listed after three failed tries.
2. I read back what I wrote, while the checkpoint is open and after I commit it, unless a discard
   has given that block back since, or was interrupted in doing so.
3. A write that would make rollback impossible is refused, and a refused write changes nothing.
4. My free space isn't wasted: a block that was free is never saved, and a used one only once.
   Apart from block 0, a block is never saved unless I write different bytes to it.
5. A power cut or a passing disk error, at any moment, costs me neither the rollback nor a flushed
   write, nor a discard that has returned. The exception is a forced rollback, where three failed
   tries lose a block even if it works again later. A block that fails for good may stop the update
   or its commit. But it costs `force_roll_back` only the saved contents that it holds or should
   hold, so long as block 0 works and the journal can be read.
6. Committing takes the same few disk operations however much I wrote, and rolling back touches
   only what changed.
7. A stale handle never changes the disk.
8. A discard never fails for lack of room, never lowers the spare blocks, and never changes or
   copies the saved ones. Spare and metadata blocks together rise by the number that it returns.
9. Up to four wrong bytes in the header never hide an open checkpoint, though they aren't noticed if
   its checksums still match. Nothing that this version lets me write to block 0 is later taken for
   a header.
10. Writing and discarding the same blocks over and over doesn't use up the room, however many they
    are. What a cycle adds to the metadata stays in proportion to that cycle, whatever its rounds,
    the map's size or the spare room.
11. No handle sends a disk a request that passes its end, or covers part of a block.

## Other rules
- **Disks.** A block is any multiple of 512 bytes. A checkpoint can move to a disk with more blocks,
  but until it ends, the added ones are `out_of_range` and never touched. A disk with fewer blocks,
  or another block size, is `wrong_geometry`.
- **Ranges.** A begin or a discard is `out_of_range`, and changes nothing, if any range passes the
  volume's end, even an empty one.
- **Free blocks** may hold anything until they're written, and again after a rollback. One that's
  given back is like one that was never written, even after a commit.
- **Comparing** costs one more read of each used block that hasn't been saved, even if the write is
  then refused for room. If that read fails, the write is `device_failed`. Rewrites aren't compared,
  and every write to block 0 is one.
- **Waiting.** A write or a discard flushes at most five times, and a discard that gives nothing
  back writes and flushes nothing. Small discards are quick on average, however large the map is,
  but now and then one takes longer.
- **The checkpoint's own room.** Beginning takes a free block for the stand-in, one for block 0's
  backup if it's in use, and at least one for the journal. Out-of-date records count until they're
  dropped, and no room is held back for compacting them. So a write can be refused that would fit if
  the journal were compacted.
- **A write's room** includes a record for each block that it moves, even if they'd merge into
  fewer, and one for each stretch between skipped blocks that isn't all rewrites. So it can be
  refused a little early: by one block, plus 0.6% of its size with 4 KiB blocks. Even a write to
  free blocks is refused if its record won't fit.
- **Interruptions.** A write may land in part, sector by sector, as on a bare disk. A commit is
  either complete or still open. A rollback that has begun to restore blocks can only be finished.
- **A handle is stale,** for good, once something else has ended its checkpoint, begun rolling it
  back, made a first write under it or given a block back. Skipping a block isn't a first write.
  It's also stale on a disk that it doesn't fit, or whose block 0 isn't its own header. A damaged
  block 0 that still counts as a header is its own if the checksums are intact, or if at most four
  bytes are wrong and more would be wrong in the header that begins its rollback.
- **A stale handle's** writes, discards, commit, rollback and reads of block 0 are `stale_handle`,
  at the cost of one block read each. For a write or a discard, even an empty one, only
  `needs_recovery` comes first. On a disk that it doesn't fit, any other read is `stale_handle` too,
  and reads nothing. But there `needs_recovery`, `partial_block` and `out_of_range` come first, and
  an empty read succeeds.
- **Bad blocks** stop `roll_back` and `recover`. `force_roll_back` goes on, whether or not a
  rollback has begun, and returns the lost blocks as sorted, merged ranges. Only failures of a block
  alone count toward its three tries, and if its copy is unreadable, its home is left alone. Block 0
  is always given back: without a readable copy, it gets the stand-in's contents, or else zeros, and
  is listed as lost unless it was free.
- **A forced rollback stops** with `device_failed` at one failure to read the header or the journal,
  to write block 0 or to flush, and can be called again. It reports `damaged` and `wrong_geometry`
  as `recover` does. With no checkpoint it says so, and writes nothing.
