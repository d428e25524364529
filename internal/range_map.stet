// A value for every block of a disk, stored as one entry for each run of equal values.

part range_map_proofs

import sorted { Entry, SortedMap }
import ./blocks { Range, includes, is_ascending, total_size }

pub data Run<T: Plain + Equal> { range: Range, value: T }

// Each key is the first block of a run, which lasts until the next key. Block 0 is always a key,
// and neighboring runs never have the same value.
pub type RangeMap<T: Plain + Equal> { starts: SortedMap<Int, T>, pub readonly block_count: Size }
  claim @starts.is_valid() and @starts.has(0)
  claim every key: Int {
    if @starts.has(key) {
      key == 0 or (0 < key < @block_count and is_edge(@starts, key))
    }
  }

// Returns a map in which every block has `value`.
pub fn RangeMap.new(block_count: Size, value: T) -> RangeMap<T> {
  claim result.block_count == block_count
  claim every block in 0..block_count { result.at(block) == value }

  var starts = SortedMap<Int, T>.new()
  _ = starts.put(0, value)
  RangeMap { starts, block_count }
}

pub fn RangeMap.run_count(self) -> Size { @starts.size }

pub fn RangeMap.get(self, block: Size) -> T {
  require block < @block_count

  claim @at(block) == result

  var earlier = @starts.iter().at_most(block).descending()
  entry = earlier.next() else panic("block 0 always starts a run")
  proof is_one_run(@starts, entry.key, block + 1)
  entry.value
}

// Gives every block of `range` the value, and merges it with equal neighbors.
pub fn RangeMap.set(edit self, range: Range, value: T) {
  require range.end <= @block_count

  claim every block in 0..@block_count {
    if range.has(block) { @at(block) == value } else { @at(block) == (old self).at(block) }
  }

  claim every counted: T {
    @total(counted)
      == (old self).total(counted)
        - (old self).count(counted, range.start, range.end)
        + if counted == value { range.size() } else { 0 }
  } by {
    @counts_set(old self, range, value, counted)
  }

  if range.is_empty() { return }
  joins_previous = range.start > 0 and @get(range.start - 1) == value
  following = if range.end < @block_count { @get(range.end) } else { value }

  while next_start(@starts, range.start) is some(start) and start < range.end {
    invariant every key: Int {
      range.start < key < range.end or @starts.value_of(key) == (old @starts).value_of(key)
    }

    _ = @starts.remove(start)
  }

  _ = if joins_previous { @starts.remove(range.start) } else { @starts.put(range.start, value) }
  _ = if following == value { @starts.remove(range.end) } else { @starts.put(range.end, following) }

  prove every block in 0..@block_count { is_set_at(old @starts, @starts, range, value, block) } by {
    keys_set_range(old @starts, @starts, range, value, block)
  }

  prove every key in 1..@block_count {
    if @starts.has(key) { is_edge(@starts, key) }
  } by {
    // A key that's left is at one end of the range, or was an edge already.
    prove is_set_at(old @starts, @starts, range, value, key - 1)
    prove is_set_at(old @starts, @starts, range, value, key)
    prove not (range.start < key < range.end)
    prove if key == range.start { is_edge(@starts, key) }
    prove if key == range.end { is_edge(@starts, key) }
    prove if key < range.start or key > range.end {
      (old @starts).has(key) and is_edge(old @starts, key)
    }
  }
}

// Returns the rest of the run that `block` is in, from that block on.
pub fn RangeMap.run_from(self, block: Size) -> Run<T> {
  require block < @block_count

  claim result.range.start == block and @has_run(result)
  claim result.range.end == @block_count or @at(result.range.end) != result.value

  range = Range(block, next_start(@starts, block) else @block_count)
  Run { range, value: @get(block) }
}

// Returns the runs that make up `range`, in order, with the first and last cut to fit it.
pub fn RangeMap.runs_in(self, range: Range) -> List<Run<T>> {
  require range.end <= @block_count

  claim every run in result { @has_run(run) and range.covers(run.range) }
  claim result.size <= @run_count()
  claim position(result, 0, range) == range.start
  claim every index, run in result { run.range.end == position(result, index + 1, range) }
  claim every block in range.start..range.end { result.any(run => run.range.has(block)) } by {
    runs_cover(result, result.size, range, block)
  }

  claim every value: T {
    size_with(result, value) == @count(value, range.start, range.end)
  } by {
    @counts_runs(value, result, result.size, range)
  }

  proof @starts.size_counts_entries()
  var runs = List<Run<T>>(), end = range.end
  for entry in @starts.iter().less_than(range.end).descending() {
    invariant range.start <= end <= range.end
    invariant end == range.start or identical(_rest.entries(), @below(end))
    invariant runs.size + _rest.entries().size <= @run_count()

    // The runs are found last first, and each ends where the one before it starts.
    invariant every run in runs { @has_run(run) and range.covers(run.range) }
    invariant end == position(runs, runs.size - 1, range)
    invariant every index, run in runs { run.range.end == position(runs, index - 1, range) }

    if end == range.start { break }
    proof @last_entry_is_run(entry, end)
    start = max(entry.key, range.start)
    runs.push(Run { range: Range(start, end), value: entry.value })
    end = start
  }

  proof @walk_ends_at_zero(end)  // So the runs reach back to the range's start.
  spec backward = runs
  runs.reverse()
  prove every index in 0..=runs.size {
    position(runs, index, range) == position(backward, runs.size - 1 - index, range)
  }

  runs
}

// Returns the runs of each range in turn.
pub fn RangeMap.runs_in_each(self, ranges: [Range]) -> List<Run<T>> {
  require ranges.all(range => range.end <= @block_count)

  claim every run in result { @has_run(run) }
  claim every block: Int { has_block(result, block) == includes(ranges, block) }
  claim if is_ascending(ranges) { runs_ascend(result) }
  claim every value: T { size_with(result, value) == @count_in(value, ranges) }
  claim size_of(result) == total_size(ranges)

  var runs = List<Run<T>>()
  for done, range in ranges {
    invariant every block: Int { has_block(runs, block) == includes(ranges[..done], block) }
    invariant if is_ascending(ranges) {
      runs_ascend(runs) and every run in runs {
        every later in ranges[done..] { run.range.end <= later.start }
      }
    }

    more = @runs_in(range)
    proof runs_fill(more, more.size, range)
    runs.append(more)
  }

  runs
}

pub fn RangeMap.runs(self) -> List<Run<T>> { @runs_in(Range(0, @block_count)) }

// Returns the last run of `value` in `range`, cut to fit it. It visits each run after that one.
pub fn RangeMap.find_last(self, value: T, range: Range) -> Range? {
  require range.end <= @block_count

  claim if result is some(found) {
    @has_run(Run { range: found, value }) and range.covers(found)
  }

  claim every block in (result?.end else range.start)..range.end { @at(block) != value }

  var end = range.end
  for entry in @starts.iter().less_than(range.end).descending() {
    invariant end <= range.end and identical(_rest.entries(), @below(end))
    invariant every block in end..range.end { @at(block) != value }

    if end <= range.start { return none }
    proof @last_entry_is_run(entry, end)
    if entry.value == value { return Range(max(entry.key, range.start), end) }
    end = entry.key
  }

  prove end == 0 by { @walk_ends_at_zero(end) }  // So every block of the range was seen.
  none
}

// Returns how many blocks of these runs have the value.
pub fn blocks_with<T: Plain + Equal>(runs: [Run<T>], value: T) -> Size {
  claim result == size_with(runs, value)

  runs.sum(run => if run.value == value { run.range.size() } else { 0 })
}

fn next_start<T: Plain + Equal>(starts: SortedMap<Int, T>, block: Size) -> Int? {
  proved require starts.is_valid()

  claim if result is some(next) { next > block and starts.has(next) }
  claim every key: Int {
    if key > block and starts.has(key) { result is some(next) and next <= key }
  }

  var later = starts.iter().greater_than(block)
  later.next()?.key
}
