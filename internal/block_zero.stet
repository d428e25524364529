// A checkpoint borrows block 0 for its header, and keeps the volume's own block 0 in a free block,
// the stand-in. This sends the volume's requests there, and gives block 0 back at the end.

import ../device { BlockDevice, BlockSize, sector_size }
import ./block_io
import ./blocks { Range }
import ./compare
import ./format { Header }
import ./ledger { Transfer }

// Reads these blocks as the volume has them, so the stand-in's contents replace the header.
pub fn read(range: Range, edit into: [u8], stand_in: Size, block_size: BlockSize) {
  block_io.read(range.start, edit into)
  if range.has(0) { block_io.read(stand_in, edit into[..block_size]) }
}

// Writes these blocks of the volume, and leaves the header alone.
pub fn write(range: Range, contents: [u8], stand_in: Size, block_size: BlockSize) {
  claim if block_io.has_failed() { fails :device_failed } else { succeeds }
  claim before BlockDevice.write { not block_io.has_failed() }
  claim before BlockDevice.write(to, bytes) {
    (to == stand_in and bytes.size == block_size)
      or (to > 0 and range.start <= to and to + bytes.size / block_size <= range.end)
  }

  if range.has(0) { block_io.write(stand_in, contents[..block_size]) }
  rest = range.without_block_zero()
  if not rest.is_empty() {
    block_io.write(rest.start, compare.part(contents, range, rest, block_size))
  }
}

// A copy back to the volume, in two parts: block 0's backup, if it has that, and the other blocks.
pub data Split { backup: Size?, rest: Transfer }

pub fn split(transfer: Transfer) -> Split {
  homes = Range(transfer.to, transfer.to + transfer.from.size())
  rest = homes.without_block_zero()
  Split {
    backup: if homes.has(0) { transfer.from.start } else { none },
    rest: Transfer { from: transfer.from.last_blocks(rest.size()), to: rest.start },
  }
}

// Ends the checkpoint by giving block 0 back to the volume, with what the stand-in holds.
pub fn close(stand_in: Size, block_size: BlockSize) {
  claim if block_io.has_failed() { fails :device_failed } else { succeeds }
  claim before BlockDevice.write { not block_io.has_failed() }

  // Both writes have the volume's later sectors. The first keeps the header, and is flushed before
  // the second replaces it.
  claim before BlockDevice.write(_, bytes) {
    any block_io.read_block(block, _) returned own {
      block == stand_in
        and bytes.size == block_size
        and bytes[sector_size..] == own[sector_size..]
        and if BlockDevice.write called {
          bytes == own and block_io.is_flushed()
        } else {
          any block_io.read_block(first, _) returned held {
            first == 0 and bytes[..sector_size] == held[..sector_size]
          }
        }
    }
  }

  claim if succeeds { BlockDevice.write.calls.size == 2 and block_io.is_flushed() }

  held = block_io.read_block(0, block_size)
  replace_header(held[..sector_size], block_io.read_block(stand_in, block_size), :stop)
}

// Ends the checkpoint as `close` does, but with these contents for block 0. If that fails, it tries
// to put the header back, so that the next forced rollback can still say which blocks were lost.
pub fn force_close(header: Header, contents: [u8]) {
  claim if block_io.has_failed() { fails :device_failed } else { succeeds }
  claim if succeeds {
    last block_io.write(0, contents) returned _ and block_io.is_flushed()
  }

  replace_header(format.encode_header(header), contents, :put_header_back)
}

// What to do if the disk fails once the header may have gone.
type OnFailure = stop | put_header_back

// Gives block 0 these contents. The sector with the header goes last, since a write that tore after
// replacing it would leave nothing to finish the job from.
fn replace_header(header_sector: [u8], contents: [u8], on_failure: OnFailure) {
  with_header = concat([header_sector, contents[sector_size..]])
  write_and_flush(with_header)
  write_and_flush(contents) catch problem {
    if on_failure is :put_header_back { write_and_flush(with_header) }
    fail problem
  }
}

fn write_and_flush(contents: [u8]) {
  block_io.write(0, contents)
  block_io.flush()
}
