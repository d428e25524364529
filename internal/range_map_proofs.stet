// The terms that the range map's claims use, and their lemmas. None of this is compiled.

part of range_map

// What the map means: a block has the value of the nearest key at or below it.
pub spec fn RangeMap.at(self, block: Int) -> T? { value_at(@starts, block) }

// Whether the run has at least one block, and each of its blocks has its value.
pub spec fn RangeMap.has_run(self, run: Run<T>) -> Bool {
  run.range.start < run.range.end <= @block_count
    and every block in run.range.start..run.range.end { @at(block) == run.value }
}

pub spec fn RangeMap.agrees_with(self, other: RangeMap<T>) -> Bool {
  @block_count == other.block_count
    and every block in 0..@block_count { @at(block) == other.at(block) }
}

// How many of the blocks from `start` to `end` have the value.
pub spec fn RangeMap.count(self, value: T, start: Int, end: Int) -> Int {
  decreases end - start
  claim 0 <= result <= max(end - start, 0)

  if end <= start { 0 } else { @count(value, start, end - 1) + Int(@at(end - 1) == value) }
}

pub spec fn RangeMap.total(self, value: T) -> Int { @count(value, 0, @block_count) }

pub spec fn RangeMap.count_in(self, value: T, ranges: [Range]) -> Int {
  ranges.sum(range => @count(value, range.start, range.end))
}

pub spec fn has_block<T: Plain + Equal>(runs: [Run<T>], block: Int) -> Bool {
  any run in runs { run.range.start <= block < run.range.end }
}

pub spec fn runs_ascend<T: Plain + Equal>(runs: [Run<T>]) -> Bool {
  every later in 0..runs.size {
    every earlier in 0..later { runs[earlier].range.end <= runs[later].range.start }
  }
}

// Where a walk over the runs of `range` has got to, once `done` of them are behind it.
pub spec fn position<T: Plain + Equal>(runs: [Run<T>], done: Int, range: Range) -> Int {
  if 0 <= done < runs.size { runs[done].range.start } else { range.end }
}

proof fn runs_cover<T: Plain + Equal>(runs: [Run<T>], done: Int, range: Range, block: Int) {
  require 0 <= done <= runs.size, position(runs, 0, range) <= block < position(runs, done, range)
  require every index, run in runs { run.range.end == position(runs, index + 1, range) }

  claim runs.any(run => run.range.has(block))

  if block < position(runs, done - 1, range) { runs_cover(runs, done - 1, range, block) }
}

// Runs that follow one another are in order, and their sizes add up to the distance that they go.
proof fn runs_fill<T: Plain + Equal>(runs: [Run<T>], done: Int, range: Range) {
  require 0 <= done <= runs.size, position(runs, 0, range) == range.start
  require every index, run in runs { run.range.end == position(runs, index + 1, range) }

  claim size_of(runs[..done]) == position(runs, done, range) - range.start
  claim runs_ascend(runs[..done])
  claim every run in runs[..done] { run.range.end <= position(runs, done, range) }

  if done > 0 { runs_fill(runs, done - 1, range) }
}

pub proof fn RangeMap.counts_add(self, value: T, start: Int, middle: Int, end: Int) {
  require start <= middle <= end
  decreases end - middle

  claim @count(value, start, end) == @count(value, start, middle) + @count(value, middle, end)

  if middle < end { @counts_add(value, start, middle, end - 1) }
}

// A count grows by a run's size if the run has that value, and otherwise not at all.
pub proof fn RangeMap.counts_run(self, value: T, start: Int, run: Run<T>) {
  require @has_run(run), start <= run.range.start

  claim @count(value, start, run.range.end)
    == @count(value, start, run.range.start) + if run.value == value { run.range.size() } else { 0 }
}

pub spec fn size_of<T: Plain + Equal>(runs: [Run<T>]) -> Int {
  runs.sum(run => run.range.end - run.range.start)
}

pub spec fn size_with<T: Plain + Equal>(runs: [Run<T>], value: T) -> Int {
  runs.sum(run => if run.value == value { run.range.end - run.range.start } else { 0 })
}

proof fn RangeMap.counts_runs(self, value: T, runs: [Run<T>], done: Int, range: Range) {
  require 0 <= done <= runs.size, position(runs, 0, range) == range.start
  require every run in runs { @has_run(run) and range.covers(run.range) }
  require every index, run in runs { run.range.end == position(runs, index + 1, range) }

  claim size_with(runs[..done], value) == @count(value, range.start, position(runs, done, range))

  if done > 0 {
    @counts_runs(value, runs, done - 1, range)
    @counts_run(value, range.start, runs[done - 1])
  }
}

pub proof fn RangeMap.counts_all_or_none(self, value: T, start: Int, end: Int) {
  require start <= end
  decreases end - start

  claim if every block in start..end { @at(block) == value } {
    @count(value, start, end) == end - start
  }

  claim if every block in start..end { @at(block) != value } { @count(value, start, end) == 0 }

  if start < end { @counts_all_or_none(value, start, end - 1) }
}

// If each block has one value here or another in a second map, the two counts cover them all.
pub proof fn RangeMap.counts_cover(
  self,
  value: T,
  other: RangeMap<T>,
  other_value: T,
  start: Int,
  end: Int,
) {
  require every block in start..end { @at(block) == value or other.at(block) == other_value }
  decreases end - start

  claim @count(value, start, end) + other.count(other_value, start, end) >= end - start

  if start < end { @counts_cover(value, other, other_value, start, end - 1) }
}

pub proof fn RangeMap.counts_agree(self, other: RangeMap<T>, value: T, start: Int, end: Int) {
  require every block in start..end { @at(block) == other.at(block) }
  decreases end - start

  claim @count(value, start, end) == other.count(value, start, end)

  if start < end { @counts_agree(other, value, start, end - 1) }
}

// How a total changed when `range` was set to `value` in an earlier map.
proof fn RangeMap.counts_set(self, earlier: RangeMap<T>, range: Range, value: T, counted: T) {
  require range.end <= @block_count, @block_count == earlier.block_count
  require every block in 0..@block_count {
    if range.has(block) { @at(block) == value } else { @at(block) == earlier.at(block) }
  }

  claim @total(counted)
    == earlier.total(counted)
      - earlier.count(counted, range.start, range.end)
      + if counted == value { range.size() } else { 0 }

  // Split both totals at the range's ends. Only the middle parts differ.
  @counts_add(counted, 0, range.start, range.end)
  @counts_add(counted, 0, range.end, @block_count)
  earlier.counts_add(counted, 0, range.start, range.end)
  earlier.counts_add(counted, 0, range.end, @block_count)
  @counts_agree(earlier, counted, 0, range.start)
  @counts_all_or_none(counted, range.start, range.end)
  @counts_agree(earlier, counted, range.end, @block_count)
}

spec fn RangeMap.below(self, end: Int) -> List<Entry<Int, T>> {
  sorted.entries_below(@starts.entries(), end)
}

// One step of a walk down the map.
proof fn RangeMap.last_entry_is_run(self, entry: Entry<Int, T>, end: Size) {
  require @below(end).size > 0, identical(@below(end)[@below(end).size - 1], entry)

  claim 0 <= entry.key < end
  claim identical(@below(entry.key), @below(end)[..@below(end).size - 1])
  claim every block in entry.key..end { @at(block) == entry.value }

  @starts.is_ascending_when_valid()
  counted_keys_are_below(@starts.entries(), end)
  sorted.ranges_resume_at_entry(@starts.entries(), @below(end).size - 1)
  prove @starts.value_of(entry.key) == entry.value and @starts.has(entry.key)
  prove every key in entry.key + 1..end { not @starts.has(key) } by {
    if @starts.has(key) {
      index = sorted.index_of(@starts.entries(), key)
      sorted.neighbors_are_nearest(@starts.entries(), sorted.WrappedKey<Int> { key: end }, index)
    }
  }

  is_one_run(@starts, entry.key, end)
}

proof fn RangeMap.walk_ends_at_zero(self, end: Size) {
  claim end == 0 or @below(end).size > 0

  // Block 0 is a key, and is below any other end.
  @starts.is_ascending_when_valid()
  first = sorted.index_of(@starts.entries(), 0)
  sorted.neighbors_are_nearest(@starts.entries(), sorted.WrappedKey<Int> { key: end }, first)
}

spec fn value_at<T: Plain + Equal>(starts: SortedMap<Int, T>, block: Int) -> T? {
  if block < 0 or block > 1 << 56 { return none }
  if starts.has(block) { starts.value_of(block) } else { value_at(starts, block - 1) }
}

spec fn is_edge<T: Plain + Equal>(starts: SortedMap<Int, T>, block: Int) -> Bool {
  value_at(starts, block) != value_at(starts, block - 1)
}

proof fn counted_keys_are_below<T: Plain + Equal>(entries: [Entry<Int, T>], end: Size) {
  claim every i in 0..sorted.count_below(entries, end) { entries[i].key < end }

  if entries.size > 0 { counted_keys_are_below(entries[1..], end) }
}

proof fn is_one_run<T: Plain + Equal>(starts: SortedMap<Int, T>, start: Int, end: Int) {
  require 0 <= start and end <= 1 << 56
  require every key in start + 1..end { not starts.has(key) }

  claim every block in start..end { value_at(starts, block) == value_at(starts, start) }

  if end > start + 1 { is_one_run(starts, start, end - 1) }
}

spec fn is_set_at<T: Plain + Equal>(
  before: SortedMap<Int, T>,
  after: SortedMap<Int, T>,
  range: Range,
  value: T,
  block: Int,
) -> Bool {
  value_at(after, block) == if range.has(block) { some(value) } else { value_at(before, block) }
}

// The edits that `set` makes to the keys change the blocks of its range, and no others.
proof fn keys_set_range<T: Plain + Equal>(
  before: SortedMap<Int, T>,
  after: SortedMap<Int, T>,
  range: Range,
  value: T,
  block: Int,
) {
  require -1 <= block <= 1 << 56, range.start < range.end, before.is_valid(), after.is_valid()
  require every key in 0..block + 1 {
    if key < range.start or key > range.end {
      after.value_of(key) == before.value_of(key)
    } else if key == range.start {
      (after.value_of(key) else value_at(before, key - 1)) == value
    } else if key == range.end {
      value_at(before, key) == (after.value_of(key) else value)
    } else {
      not after.has(key)
    }
  }

  claim is_set_at(before, after, range, value, block)

  if block >= 0 { keys_set_range(before, after, range, value, block - 1) }
}
