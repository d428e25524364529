# Notes

## Open questions
There are none.

## Rules that must always hold
1. Whatever I write or discard, and whichever blocks are skipped, rolling back gives me every block
   that was in use at the checkpoint, exactly as it was. After a forced rollback, each is either
   exactly as it was or listed as lost, and a block is only listed after three failed tries.
2. I read back what I wrote, while the checkpoint is open and after I commit it, unless a discard
   has given that block back since, or was interrupted in doing so.
3. A write that would make rollback impossible is refused, and a refused write changes nothing.
4. My free space isn't wasted: a block that was free is never saved, and a used one only once.
   Apart from block 0, a block is never saved unless I write different bytes to it.
5. A power cut or a passing disk error, at any moment, costs me neither the rollback nor a flushed
   write, nor a discard that has returned. The exception is a forced rollback, where three failed
   tries lose a block even if it works again later. A block that fails for good may stop the update
   or its commit. But it costs `force_roll_back` only the saved contents that it holds or should
   hold, so long as block 0 works and the journal can be read.
6. Committing takes the same few disk operations however much I wrote, and rolling back touches
   only what changed.
7. A stale handle never changes the disk. This only protects calls that take turns.
8. A discard never fails for lack of room.
9. Up to four wrong bytes in the header never hide an open checkpoint, and nothing that this version
   lets me write to block 0 is later taken for one.
10. Writing and discarding the same blocks over and over doesn't use up the room, however many they
    are. What a cycle adds to the metadata stays in proportion to that cycle, whatever its rounds,
    the map's size or the spare room.
11. No handle sends a disk a request that passes its end, or covers part of a block.

## Other rules
- A checkpoint outlives a restart. It borrows block 0 for its header, so the volume can only be used
  through this package until it ends.
- A write skips each block that was in use at the checkpoint, hasn't been saved, and already holds
  all of the bytes that are being written to it. That block isn't written or saved, and takes no
  room. A later write that changes it is its first write. This holds for an earlier version's
  checkpoint too.
- A block that was free is never skipped, so writing it takes room even if it's zeros over zeros.
- A write whose blocks are all skipped writes and flushes nothing, is never refused for room, and
  makes no handle stale. It can still fail for any other reason.
- Comparing costs one more read of each used block that hasn't been saved, even if the write is then
  refused for room. If that read fails, the write is `device_failed`. A write flushes at most five
  times, however its skipped blocks are scattered.
- Rewrites aren't compared, and every write to block 0 is one. A saved block stays saved, even if
  its old bytes are written back.
- A discard gives back each block in its ranges that was free at the checkpoint, and has been
  written since then and since it was last given back, except block 0. It ignores every other block,
  and returns how many it gave back. This holds after a restart, and for an earlier version's
  checkpoint.
- A block that's given back is spare. It may hold anything until it's written again, even after a
  commit, and that write is a first write.
- Changing a used block takes its room until the checkpoint ends, even if it's discarded.
- A discard raises spare and metadata blocks together by the number that it returns. It never lowers
  the spare blocks, and never changes or copies the saved ones.
- A cycle of writes and discards that took nearly all of the spare blocks can be refused when it's
  repeated, as the journal keeps a few more records for each of its ranges. That cost doesn't grow
  with the rounds.
- A discard flushes at most five times. One that gives nothing back writes and flushes nothing.
- Small discards are quick on average, however large the map is. Now and then one takes longer, as
  it looks further back for room to reclaim.
- An interrupted discard has given back all of its blocks or none. Either way they may hold
  anything.
- A discard is `out_of_range`, and changes nothing, if any range passes the volume's end, even an
  empty one.
- No room is held back for compacting the journal. A write that takes the last spare blocks can
  leave a long one, and later writes are then refused though they'd fit if it were compacted.
- Surviving a disk that silently changes data isn't promised. Saved blocks have no checksums, so a
  damaged one is restored as it is. Damage to the journal or the header is reported if it spoils a
  checksum, and block 0 still counts as a header. The header has no second copy, so worse damage
  looks like no checkpoint.
- Damage that leaves the header's checksums matching isn't noticed. If it sets bytes 72 and 80 to 1
  and 21, a later discard that gives a block back panics, but a rollback works.
- A commit isn't refused if an earlier version put near-header contents in block 0, though that
  block then counts as a damaged header.
- The checkpoint's own blocks count against the free space. Beginning takes one for block 0's
  stand-in, one for its backup if it's in use, and at least one for the journal. The journal's
  out-of-date records count too, until it's compacted, which takes room for a second copy.
- A write needs room for a journal record for each block that it moves, even if they'd merge into
  fewer. So it can be refused a little early: by one block, plus 0.6% of its size with 4 KiB blocks.
  It also needs a record for each stretch between skipped blocks that isn't all rewrites. Even a
  write to free blocks is refused if its record won't fit.
- Rewriting blocks that were written since the checkpoint, and not given back, never runs out of
  room, even with skipped blocks among them.
- A free block may hold anything until it's written, and again after a rollback. Copies of old data
  aren't wiped from free space when the checkpoint ends.
- Block 0 counts as a header if at most four of its first 16 bytes differ from `undo-checkpoint1`,
  or if it holds a header with any other bytes in place of those 16. Writing such contents to block
  0 is `reserved_signature`. If a volume's own block 0 is like that, `begin` is `already_open`, and
  recovery says `damaged`.
- A block is any multiple of 512 bytes. A write that's interrupted may land in part, sector by
  sector, as on a bare disk.
- An interrupted commit is either complete or still open. A rollback that has begun to restore
  blocks can only be finished.
- A checkpoint can move to a disk with the same block size and more blocks. Until it ends, the
  volume keeps its old size, and the added blocks are `out_of_range` and never touched. A disk with
  fewer blocks, or another block size, is `wrong_geometry`.
- A handle is stale once something else has ended its checkpoint, begun rolling it back, made a
  first write under it or given a block back, and on a disk with another checkpoint or none, or one
  that it doesn't fit. It stays stale even if the map comes back to what it was. Its writes,
  discards, commit, rollback and reads of block 0 fail with `stale_handle`, at the cost of one block
  read each. Checkpoints with identical headers aren't told apart.
- On a disk that the handle doesn't fit, a read of any blocks is `stale_handle`, and reads nothing.
  `needs_recovery`, `partial_block` and `out_of_range` come first, and an empty read succeeds.
- A handle is stale if block 0 no longer counts as a header. A damaged one that does is still the
  handle's own if its checksums are intact, or if at most four bytes are wrong and more would be
  wrong in the header that begins its rollback.
- Two handles that write at the same moment can both succeed, and a rollback can then miss a block.
  Rules 1 and 2 rely on calls taking turns.
- Every handle has to be dropped after a `device_failed`, and rule 5 relies on that. Another
  handle's failed write or discard can change the disk and leave the header as it was.
- A write or a discard reports `stale_handle` ahead of any problem but `needs_recovery`, even if
  it's empty.
- `roll_back` and `recover` stop at a bad block. `force_roll_back` goes on, whether or not a
  rollback has begun, and returns the lost blocks as sorted, merged ranges. With no checkpoint it
  says so, and writes nothing.
- A block is lost only when reading its copy, or writing its home, fails three times for that block
  alone. It stays lost even if it works again later. If its copy is unreadable, its home is left
  alone.
- A bad spare block can fail every write that would use it, and an unreadable stand-in rules out a
  commit. Neither costs a forced rollback anything. The way on is to roll back, and begin again with
  that block left out of the free ones.
- A forced rollback always gives block 0 back. If its copy is unreadable, it's lost, and gets the
  stand-in's contents, or zeros if those are unreadable too. One that was free gets the same, but
  isn't listed. A bad stand-in alone loses nothing.
- One failure to read the header or the journal, to write block 0 or to flush stops a forced
  rollback with `device_failed`, and it can be called again. It reports `damaged` and
  `wrong_geometry` as `recover` does.
- A power cut at a forced rollback's very end can lose its list of lost blocks. The rollback is then
  complete, and the next call finds no checkpoint.
