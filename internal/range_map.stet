// A value for every block of a disk, stored as one entry for each run of equal values.

import sorted { SortedMap }
import ./blocks { Range }

pub data Run<T: Plain + Equal> { range: Range, value: T }

// Each key is the first block of a run, which lasts until the next key. Block 0 is always a key,
// and neighboring runs never have the same value.
pub type RangeMap<T: Plain + Equal> { starts: SortedMap<Int, T>, pub readonly block_count: Size }

// Returns a map in which every block has `value`.
pub fn RangeMap.new(block_count: Size, value: T) -> RangeMap<T> {
  var starts = SortedMap<Int, T>.new()
  _ = starts.put(0, value)
  RangeMap { starts, block_count }
}

pub fn RangeMap.run_count(self) -> Size { @starts.size }

pub fn RangeMap.get(self, block: Size) -> T {
  require block < @block_count

  var earlier = @starts.iter().at_most(block).descending()
  earlier.next()?.value else panic("block 0 always starts a run")
}

// Gives every block of `range` the value, and merges it with equal neighbors.
pub fn RangeMap.set(edit self, range: Range, value: T) {
  require range.end <= @block_count

  if range.is_empty() { return }
  joins_previous = range.start > 0 and @get(range.start - 1) == value
  following = if range.end < @block_count { @get(range.end) } else { value }

  while @next_start(range.start) is some(start) and start < range.end { _ = @starts.remove(start) }
  _ = if joins_previous { @starts.remove(range.start) } else { @starts.put(range.start, value) }
  _ = if following == value { @starts.remove(range.end) } else { @starts.put(range.end, following) }
}

// Returns the rest of the run that `block` is in, from that block on.
pub fn RangeMap.run_from(self, block: Size) -> Run<T> {
  require block < @block_count

  Run { range: Range(block, @next_start(block) else @block_count), value: @get(block) }
}

// Returns the runs that make up `range`, in order, with the first and last cut to fit it.
pub fn RangeMap.runs_in(self, range: Range) -> List<Run<T>> {
  require range.end <= @block_count

  var runs = List<Run<T>>(), end = range.end
  for entry in @starts.iter().less_than(range.end).descending() {
    if end == range.start { break }
    start = max(entry.key, range.start)
    runs.push(Run { range: Range(start, end), value: entry.value })
    end = start
  }

  runs.reverse()
  runs
}

pub fn RangeMap.runs(self) -> List<Run<T>> { @runs_in(Range(0, @block_count)) }

// Returns the last run of `value` among the blocks below `limit`. It visits each run in between.
pub fn RangeMap.find_last(self, value: T, limit: Size) -> Range? {
  require limit <= @block_count

  var end = limit
  for entry in @starts.iter().less_than(limit).descending() {
    if entry.value == value { return Range(entry.key, end) }
    end = entry.key
  }

  none
}

fn RangeMap.next_start(self, block: Size) -> Int? {
  var later = @starts.iter().greater_than(block)
  later.next()?.key
}
