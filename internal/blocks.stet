// Runs of consecutive blocks.

// The blocks from `start` up to, but not including, `end`.
pub data Range { start: Size, end: Size } where start <= end

pub fn Range.new(start: Size, end: Size) -> Range {
  require start <= end

  Range { start, end }
}

pub fn Range.single(block: Size) -> Range { Range(block, block + 1) }

pub fn Range.size(self) -> Size { @end - @start }

pub fn Range.is_empty(self) -> Bool { @start == @end }

pub fn Range.has(self, block: Int) -> Bool { @start <= block < @end }

pub fn Range.covers(self, other: Range) -> Bool { @start <= other.start and other.end <= @end }

// Returns the first `count` blocks, or all of them if there are fewer.
pub fn Range.first_blocks(self, count: Size) -> Range { Range(@start, min(@start + count, @end)) }

// Returns the last `count` blocks, or all of them if there are fewer.
pub fn Range.last_blocks(self, count: Size) -> Range { Range(max(@end - count, @start), @end) }

// Leaves out block 0, which a checkpoint borrows for its header.
pub fn Range.without_block_zero(self) -> Range { Range(max(@start, 1), max(@end, 1)) }

pub spec fn includes(ranges: [Range], block: Int) -> Bool {
  any range in ranges { range.start <= block < range.end }
}

pub spec fn total_size(ranges: [Range]) -> Int { ranges.sum(range => range.end - range.start) }

// Whether the ranges are in order, and don't overlap.
pub spec fn is_ascending(ranges: [Range]) -> Bool {
  every later in 0..ranges.size {
    every earlier in 0..later { ranges[earlier].end <= ranges[later].start }
  }
}
