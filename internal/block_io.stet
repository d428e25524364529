// The device's operations, as calls that fail when it does.

import ../device { BlockDevice, BlockSize }
import ./blocks { Range }
import ./ledger { Transfer }
import ./problem { Problem }
import ./range_map { RangeMap }

// Long runs are copied and compared in pieces that stay in the processor's cache.
pub const buffer_size = 256 * 1024

// A forced rollback gives up on a block after this many failures of that block alone.
const max_tries = 3

// Whether the device has refused any operation so far in this call.
pub spec fn has_failed() -> Bool {
  (any BlockDevice.read returned answer { answer is not :done })
    or (any BlockDevice.write returned answer { answer is not :done })
    or (any BlockDevice.flush returned answer { answer is not :done })
}

// Whether each write so far in this call has been followed by a flush.
pub spec fn is_flushed() -> Bool {
  after BlockDevice.write returned _ { BlockDevice.flush returned :done }
}

pub fn read(start: Size, edit into: [u8]) {
  claim if has_failed() { fails :device_failed } else { succeeds }
  claim if succeeds {
    any BlockDevice.read(from, filled) returned :done { from == start and filled == into }
  }

  if BlockDevice.read(start, edit into) is not :done { fail Problem.device_failed }
}

pub fn read_block(block: Size, block_size: BlockSize) -> List<u8> {
  claim if succeeds { result.size == block_size }

  var contents = List.filled(block_size, u8(0))
  read(block, edit contents)
  contents
}

pub fn write(start: Size, contents: [u8]) {
  claim if has_failed() { fails :device_failed } else { succeeds }
  claim before BlockDevice.write { not has_failed() }

  // Other claims name this call, and rely on it to be the device's.
  claim before BlockDevice.write(to, bytes) { to == start and bytes == contents }
  claim if succeeds { BlockDevice.write returned :done }

  if BlockDevice.write(start, contents) is not :done { fail Problem.device_failed }
}

pub fn flush() {
  if BlockDevice.flush() is not :done { fail Problem.device_failed }
}

// Copies blocks within the device, through a buffer that it reuses.
pub type Copier { block_size: BlockSize, buffer: List<u8> }

pub fn Copier.new(block_size: BlockSize) -> Copier {
  Copier { block_size, buffer: List.filled(buffer_size.round_up(block_size), u8(0)) }
}

// The transfer's source and destination mustn't overlap.
pub fn Copier.run(edit self, transfer: Transfer) {
  claim if has_failed() { fails :device_failed } else { succeeds }
  claim before BlockDevice.write { not has_failed() }

  // It writes only within the destination, and only what it read at that offset in the source.
  claim before write(to, contents) {
    transfer.to <= to and to + contents.size / old @block_size <= transfer.to + transfer.from.size()
  }

  claim before write(to, contents) {
    any read(from, piece) returned _ {
      piece == contents and from - transfer.from.start == to - transfer.to
    }
  }

  // It leaves out no block.
  claim if succeeds {
    every block in transfer.to..transfer.to + transfer.from.size() {
      any write(to, contents) returned _ { to <= block < to + contents.size / @block_size }
    }
  }

  capacity = @buffer.size / @block_size
  for done in 0..transfer.from.size() by capacity {
    edit piece = @buffer[..min(capacity, transfer.from.size() - done) * @block_size]
    read(transfer.from.start + done, edit piece)
    write(transfer.to + done, piece)
  }
}

pub fn Copier.run_all(edit self, transfers: [Transfer]) {
  claim BlockDevice.flush never called
  claim if succeeds {
    every transfer in transfers { Copier.run(_, transfer) returned _ }
  }

  for transfer in transfers { @run(transfer) }
}

// Whether a write that included this block has succeeded in this call.
spec fn has_written(block: Int, block_size: BlockSize) -> Bool {
  any try_write(to, contents, _) returned true { to <= block < to + contents.size / block_size }
}

// Whether three tries to read just `from` have failed in this call, or three to write just `to`.
spec fn has_given_up(from: Int, to: Int, block_size: BlockSize) -> Bool {
  (any try_read(start, into, tries) returned false {
    start == from and into.size == block_size and tries == 3
  })
    or any try_write(start, contents, tries) returned false {
      start == to and contents.size == block_size and tries == 3
    }
}

// Whether each block up to `end` was written or marked as lost, and only marked after three tries.
spec fn has_salvaged(
  transfer: Transfer,
  end: Int,
  before: RangeMap<Bool>,
  after: RangeMap<Bool>,
  block_size: BlockSize,
) -> Bool {
  (every block in transfer.to..end { has_written(block, block_size) or after.at(block) != false })
    and every block in 0..before.block_count {
      after.at(block) == before.at(block)
        or (transfer.to <= block < end
          and after.at(block) == true
          and has_given_up(transfer.from.start + block - transfer.to, block, block_size))
    }
}

// Copies what it can of the transfer, and marks the rest of its destination as lost.
pub fn Copier.salvage(edit self, transfer: Transfer, edit lost: RangeMap<Bool>) {
  claim has_salvaged(transfer, transfer.to + transfer.from.size(), old lost, lost, @block_size)

  capacity = @buffer.size / @block_size
  var done = 0
  while done < transfer.from.size() {
    invariant has_salvaged(transfer, transfer.to + done, old lost, lost, @block_size)

    from = Range(transfer.from.start + done, transfer.from.end).first_blocks(capacity)
    @salvage_piece(Transfer { from, to: transfer.to + done }, edit lost)
    done += from.size()
  }
}

// Tries the whole piece, and then a block at a time. What was read is never read again, since a
// write that failed may already have spoiled its destination.
fn Copier.salvage_piece(edit self, piece: Transfer, edit lost: RangeMap<Bool>) {
  claim has_salvaged(piece, piece.to + piece.from.size(), old lost, lost, @block_size)

  size = @block_size
  count = piece.from.size()
  edit whole = @buffer[..count * size]
  is_read = count > 1 and try_read(piece.from.start, edit whole, tries: 1)
  if is_read and try_write(piece.to, whole, tries: 1) { return }

  for index in 0..count {
    invariant has_salvaged(piece, piece.to + index, old lost, lost, size)

    edit block = whole[index * size..(index + 1) * size]
    has_contents = is_read or try_read(piece.from.start + index, edit block, max_tries)
    is_copied = has_contents and try_write(piece.to + index, block, max_tries)
    if not is_copied { lost.set(Range.single(piece.to + index), true) }
  }
}

// Returns none if the block can't be read.
pub fn salvage_block(block: Size, block_size: BlockSize) -> List<u8>? {
  var contents = List.filled(block_size, u8(0))
  if try_read(block, edit contents, max_tries) { contents } else { none }
}

fn try_read(start: Size, edit into: [u8], tries: Size) -> Bool {
  claim before BlockDevice.read(from, _) { from == start }
  claim result == (BlockDevice.read returned :done)
  claim result or BlockDevice.read.calls.size == tries

  for _ in 0..tries {
    if BlockDevice.read(start, edit into) is :done { return true }
  }

  false
}

fn try_write(start: Size, contents: [u8], tries: Size) -> Bool {
  claim before BlockDevice.write(to, bytes) { to == start and bytes == contents }
  claim result == (BlockDevice.write returned :done)
  claim result or BlockDevice.write.calls.size == tries

  for _ in 0..tries {
    if BlockDevice.write(start, contents) is :done { return true }
  }

  false
}
