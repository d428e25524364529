// Finds the blocks that a write can skip, because they already hold its bytes.

import ../device { BlockDevice, BlockSize }
import ./block_io
import ./blocks { Range, includes }
import ./ledger { Role }
import ./range_map { RangeMap }

// Whether this call has read the block, and found it the same as the `index`th block of `contents`,
// or else different.
pub spec fn has_compared(block: Int, contents: [u8], index: Int, size: Int, is_same: Bool) -> Bool {
  any block_io.read(from, held) returned _ {
    nth_block(held, block - from, size) is some(found)
      and nth_block(contents, index, size) is some(wanted)
      and (found == wanted) == is_same
  }
}

spec fn nth_block(bytes: [u8], index: Int, size: Int) -> [u8]? {
  (start, end) = (index * size, (index + 1) * size)
  if 0 <= start < end <= bytes.size { bytes[start..end] } else { none }
}

// Whether the pieces are in order, with a gap after each, and all lie between `start` and `end`.
pub spec fn are_apart(pieces: [Range], start: Int, end: Int) -> Bool {
  (every piece in pieces { start <= piece.start < piece.end <= end })
    and every later in 0..pieces.size {
      every earlier in 0..later { pieces[earlier].end < pieces[later].start }
    }
}

// Returns the pieces of `range` that are left when those blocks are taken out, in order.
//
// Only original blocks are compared. One that was free has to be written whatever it holds, or it
// would stay the checkpoint's to overwrite.
pub fn pieces_to_write(
  roles: RangeMap<Role>,
  range: Range,
  contents: [u8],
  block_size: BlockSize,
) -> List<Range> {
  proved require contents.size == range.size() * block_size

  claim if block_io.has_failed() { fails :device_failed } else { succeeds }
  claim BlockDevice.write never called and BlockDevice.flush never called
  claim if succeeds { are_apart(result, range.start, range.end) }

  // Only an original block is left out. It's left out if it was found to be the same, and kept if
  // it was found to differ.
  claim if succeeds {
    every block in range.start..range.end {
      includes(result, block) or roles.at(block) == :original
    }
  }

  claim if succeeds {
    every block in range.start..range.end {
      if roles.at(block) == :original {
        has_compared(block, contents, block - range.start, block_size, not includes(result, block))
      }
    }
  }

  runs = roles.runs_in(range)
  var pieces = List<Range>()
  for done, run in runs {
    spec reached = range_map.position(runs, done, range)

    invariant are_apart(pieces, range.start, reached)
    invariant every block in range.start..reached {
      includes(pieces, block) or roles.at(block) == :original
    }

    invariant every block in range.start..reached {
      if roles.at(block) == :original {
        has_compared(block, contents, block - range.start, block_size, not includes(pieces, block))
      }
    }

    if run.value is :original {
      add_differing(edit pieces, run.range, range, contents, block_size)
    } else {
      add(edit pieces, run.range)
    }
  }

  pieces
}

// Returns the bytes for `piece`, out of the contents of `whole`.
pub fn part(contents: [u8], whole: Range, piece: Range, block_size: BlockSize) -> [u8] {
  contents[(piece.start - whole.start) * block_size..(piece.end - whole.start) * block_size]
}

// Reads each block of `run` once, and adds the ones that don't hold their part of `contents`, which
// is for all of `range`.
fn add_differing(
  edit pieces: List<Range>,
  run: Range,
  range: Range,
  contents: [u8],
  block_size: BlockSize,
) {
  proved require range.covers(run) and are_apart(pieces, range.start, run.start)

  claim if block_io.has_failed() { fails :device_failed } else { succeeds }
  claim if succeeds {
    are_apart(pieces, range.start, run.end) and every block in range.start..run.start {
      includes(pieces, block) == includes(old pieces, block)
    }
  }

  claim if succeeds {
    every block in run.start..run.end {
      has_compared(block, contents, block - range.start, block_size, not includes(pieces, block))
    }
  }

  capacity = min(block_io.buffer_size.ceil_div(block_size), run.size())
  var buffer = List.filled(capacity * block_size, u8(0)), start = run.start
  while start < run.end {
    invariant run.start <= start <= run.end and are_apart(pieces, range.start, start)
    invariant every block in run.start..start {
      has_compared(block, contents, block - range.start, block_size, not includes(pieces, block))
    }

    batch = Range(start, run.end).first_blocks(capacity)
    edit held = buffer[..batch.size() * block_size]
    block_io.read(start, edit held)
    for next in batch.start..batch.end {
      invariant are_apart(pieces, range.start, next)
      invariant every block in run.start..next {
        has_compared(block, contents, block - range.start, block_size, not includes(pieces, block))
      }

      one = Range.single(next)
      if part(held, batch, one, block_size) != part(contents, range, one, block_size) {
        add(edit pieces, one)
      }
    }

    start = batch.end
  }
}

// Neighbors are joined, so that they take one journal record and one request to the disk.
fn add(edit pieces: List<Range>, next: Range) {
  claim every block: Int {
    includes(pieces, block) == (includes(old pieces, block) or next.has(block))
  }

  claim every start: Int {
    if are_apart(old pieces, start, next.start) and start <= next.start < next.end {
      are_apart(pieces, start, next.end)
    }
  }

  if edit pieces.last() is some(last) and last.end == next.start {
    last = Range(last.start, next.end)
  } else {
    pieces.push(next)
  }
}
