// The ways in which the package's calls fail.

pub data Shortage { needed: Size, available: Size }

pub type Problem =
  // There's too little free space left to keep rollback possible.
  | no_room(Shortage)
  | out_of_range
  | partial_block
  // Block 0 can't look like a header, or it would later be taken for a checkpoint.
  | reserved_signature
  | already_open
  | device_failed
  // The device failed during an earlier call, so this handle may not match the disk.
  | needs_recovery
  // Something else has changed or ended this handle's checkpoint, or this isn't its disk.
  | stale_handle
  // The checkpoint's header or journal doesn't hold what was written there.
  | damaged
  // The checkpoint was taken on a disk with another block size, or with more blocks.
  | wrong_geometry

Problem is Shown {
  fn text(self) -> Text {
    match self {
      :no_room(shortage) =>
        "too few free blocks to roll back: {shortage.needed} needed, {shortage.available} available"
      :out_of_range => "the blocks pass the end of the disk"
      :partial_block => "the buffer isn't a whole number of blocks"
      :reserved_signature => "block 0 can't look like a checkpoint's header"
      :already_open => "the disk already has an open checkpoint"
      :device_failed => "the disk failed"
      :needs_recovery => "the disk failed earlier, so the checkpoint has to be recovered"
      :stale_handle => "the handle no longer matches the disk's checkpoint"
      :damaged => "the checkpoint's records are damaged"
      :wrong_geometry => "the checkpoint is for a disk with another block size or more blocks"
    }
  }
}
