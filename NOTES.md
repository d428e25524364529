# Notes

## Open questions
- **Must a checkpoint outlive a restart?** SPEC.md doesn't say. A failed update often ends in one,
  so it does, and its range map is kept in the free space too.
- **How is it found again, with no spare partition?** It borrows block 0 for a header, and keeps
  that block's contents in a free block. So the volume can only be used through this package until
  the checkpoint ends.
- **Can the update give space back?** SPEC.md has no such call, so it can't. A free block that was
  written once stays the file system's until the checkpoint ends.

## Rules that must always hold
1. Rolling back gives me every block that was in use at the checkpoint, exactly as it was.
2. I read back what I wrote, while the checkpoint is open and after I commit it.
3. A write that would make rollback impossible is refused, and a refused write changes nothing.
4. My free space isn't wasted: a block that was free is never saved, and a used one only once.
5. A power cut or a disk error, at any moment, costs me neither the rollback nor a flushed write.
6. Committing takes the same few disk operations however much I wrote, and rolling back touches
   only what changed.
