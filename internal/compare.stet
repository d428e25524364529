// Finds the blocks that a write can skip, because they already hold its bytes.

import ../device { BlockSize }
import ./block_io
import ./blocks { Range }
import ./ledger { Role }
import ./range_map { RangeMap }

// Returns the pieces of `range` that are left when those blocks are taken out, in order.
//
// Only original blocks are compared. One that was free has to be written whatever it holds, or it
// would stay the checkpoint's to overwrite.
pub fn pieces_to_write(
  roles: RangeMap<Role>,
  range: Range,
  contents: [u8],
  block_size: BlockSize,
) -> List<Range> {
  var pieces = List<Range>()
  for run in roles.runs_in(range) {
    if run.value is :original {
      add_differing(
        edit pieces,
        run.range,
        part(contents, range, run.range, block_size),
        block_size,
      )
    } else {
      add(edit pieces, run.range)
    }
  }

  pieces
}

// Returns the bytes for `piece`, out of the contents of `whole`.
pub fn part(contents: [u8], whole: Range, piece: Range, block_size: BlockSize) -> [u8] {
  contents[(piece.start - whole.start) * block_size..(piece.end - whole.start) * block_size]
}

// Reads each block of the range once, and adds the ones that don't hold their part of `contents`.
fn add_differing(edit pieces: List<Range>, range: Range, contents: [u8], block_size: BlockSize) {
  capacity = min(block_io.buffer_size.ceil_div(block_size), range.size())
  var buffer = List.filled(capacity * block_size, u8(0)), start = range.start
  while start < range.end {
    batch = Range(start, range.end).first_blocks(capacity)
    edit held = buffer[..batch.size() * block_size]
    block_io.read(start, edit held)
    for block in batch.start..batch.end {
      one = Range.single(block)
      if part(held, batch, one, block_size) != part(contents, range, one, block_size) {
        add(edit pieces, one)
      }
    }

    start = batch.end
  }
}

// Neighbors are joined, so that they take one journal record and one request to the disk.
fn add(edit pieces: List<Range>, next: Range) {
  if edit pieces.last() is some(last) and last.end == next.start {
    last = Range(last.start, next.end)
  } else {
    pieces.push(next)
  }
}
