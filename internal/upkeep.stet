// Records the ledger's changes in the journal, and decides when the journal gets shorter.
//
// That happens in two ways:
// - After a first write, the whole journal is compacted if most of it is out of date.
// - A discard drops the out-of-date records among the latest ones. Compaction alone would let
//   cycles of writes and discards fill the free space with their history. It waits until the
//   journal is twice as long as the whole map, however small the cycle is, and then needs room for
//   a second journal, which may be gone by then.

part upkeep_proofs

import ../device { BlockDevice }
import ./block_io
import ./journal { Journal, records_per_page }
import ./ledger {
  Ledger, Role, adds_metadata, describes, is_metadata, is_recorded, keeps_copies, last_given,
}
import ./range_map { RangeMap, Run }

// A block that's given back has taken up to this many records: for its write, for moving what it
// held, and for its discard.
const records_per_block = 3

// This many records can be searched in a few milliseconds.
const quick_depth = 16_384

// Adds changes to the journal and publishes them. Any new pages come from the free space.
pub fn record(changes: [Run<Role>], edit log: Journal, edit ledger: Ledger) {
  proved require log.pages_added(changes.size) <= ledger.spare_count

  claim if block_io.has_failed() { fails :device_failed } else { succeeds }
  claim before BlockDevice.write { not block_io.has_failed() }
  claim if succeeds {
    Journal.publish returned _ and log.records == old log.records + changes
  }

  claim if succeeds {
    every block: Size {
      unlisted(log, ledger, block) == unlisted(old log, old ledger, block)
    }
  }

  claim if succeeds {
    ledger.spare_count + log.pages.size == old ledger.spare_count + old log.pages.size
      and log.pages.size == old log.pages.size + (old log).pages_added(changes.size)
  }

  claim before block_io.write(to, contents) {
    contents.size == old log.block_size
      and (to == 0
        or (old log.pages).has(to)
        or (to < old ledger.roles.block_count and (old ledger.roles).at(to) == :spare))
  }

  claim adds_metadata(old ledger.roles, ledger.roles)
  claim keeps_copies(old ledger, ledger)
  claim BlockDevice.flush.calls.size <= 2

  log.append(changes, ledger.allocate_pages(log.growth(changes.size)))
  log.publish()
}

// Replaces a long history with the range map that it led to. The old journal is needed until the
// new one is complete, so this is put off if there's no room for both.
pub fn compact_if_bloated(edit log: Journal, edit ledger: Ledger) {
  proved require is_up_to_date(log, ledger)

  claim if block_io.has_failed() { fails :device_failed } else { succeeds }
  claim before BlockDevice.write { not block_io.has_failed() }
  claim if succeeds { is_up_to_date(log, ledger) }
  claim keeps_copies(old ledger, ledger) and keeps_changed(old ledger, ledger)
  claim if succeeds { only_metadata_differs(old ledger, ledger) }
  claim BlockDevice.flush.calls.size <= 2

  run_count = ledger.roles.run_count()
  if not is_bloated(log, run_count) { return }
  if journal.pages_for(run_count, log.block_size) > ledger.spare_count { return }

  replace_pages(0, ledger.snapshot(), edit log, edit ledger)
}

// Returns true if most of the journal is out of date, for a range map with this many runs. Waiting
// that long keeps the cost of rewriting it to a constant for each record that was appended.
fn is_bloated(log: Journal, run_count: Size) -> Bool {
  log.header.record_count > 2 * run_count + records_per_page(log.block_size)
}

// Records the changes of a discard that gave back `count` blocks, and drops recent records that are
// out of date.
pub fn record_discard(changes: [Run<Role>], count: Size, edit log: Journal, edit ledger: Ledger) {
  proved require 0 < changes.size <= ledger.spare_count
  proved require is_recorded(
    ledger.roles,
    ledger.roles.block_count,
    log.records + changes,
    log.blocks(),
  )

  claim if block_io.has_failed() { fails :device_failed } else { succeeds }
  claim before BlockDevice.write { not block_io.has_failed() }
  claim if succeeds { Journal.publish returned _ and is_up_to_date(log, ledger) }

  claim keeps_copies(old ledger, ledger)
  claim if succeeds { has_moved_metadata(old log, log, old ledger, ledger) }
  claim if succeeds { log.header.given_back == old log.header.given_back + count }
  claim if succeeds { log.pages.size <= old log.pages.size + changes.size }

  claim before block_io.write(to, contents) {
    is_journal_write(old ledger, to, contents.size, old log.block_size)
  }

  claim BlockDevice.flush.calls.size <= 2

  spare = ledger.spare_count
  depth = search_depth(log, count, spare)
  log.count_given_back(count)
  if shorter_ending(log, changes, depth, max_pages: spare) is some(ending)
      and journal.pages_for(ending.records.size, log.block_size) <= spare {
    replace_pages(ending.kept, ending.records, edit log, edit ledger)
  } else {
    // Each change has given back at least a block, so there's room for any pages that they take.
    record(changes, edit log, edit ledger)
  }
}

// How many of the journal's latest records a discard of `count` blocks looks through.
fn search_depth(log: Journal, count: Size, spare_count: Size) -> Size {
  scheduled = scheduled_depth(log.header.given_back, count)

  // A nearly full disk gets the whole search, however slow. It can't count on having the room to
  // compact, so a record that's missed here may keep its space until writes are refused.
  is_nearly_full = spare_count < 2 * log.pages.size
  if is_nearly_full { return scheduled }

  short_depth = records_per_block * count + quick_depth
  if scheduled <= short_depth { return scheduled }

  // With room to spare, a long search only goes as far as the records repeat, which is much quicker
  // to find out. What that leaves is under two records for each range.
  max(short_depth, repetitive_depth(log.records, scheduled))
}

// How far back it's time to look, when `count` more blocks are added to the `total` given back.
//
// Whenever the total passes a multiple of 2^n, this covers at least 2^n blocks' worth of records.
// Long searches are then as rare as they're long, so a cycle of any length is found, at a
// logarithmic cost for each block on average.
fn scheduled_depth(total: Size, count: Size) -> Size {
  // Passing a multiple of 2^n changes bit n of the total or a higher one, so this is 2^n or more.
  changed_bits = total ^ (total + count)
  records_per_block * changed_bits
}

// Returns how many of the latest records, up to `max_depth`, can be taken so that at least half of
// them start at the same block as a later one.
fn repetitive_depth(records: [Run<Role>], max_depth: Size) -> Size {
  var starts = Set<Size>(), deepest = 0
  for depth in 1..=min(max_depth, records.size) {
    starts.add(records[records.size - depth].range.start)
    if depth >= 2 * starts.size { deepest = depth }
  }

  deepest
}

// Records to put after a journal's first `kept` pages, in place of the rest.
data Ending { kept: Size, records: List<Run<Role>> }

// Returns an ending that has the effect of appending these changes, but fewer records, if it finds
// one. It looks through the latest `depth` records, in no more than `max_pages` pages.
fn shorter_ending(log: Journal, changes: [Run<Role>], depth: Size, max_pages: Size) -> Ending? {
  require max_pages > 0

  claim if result is some(ending) {
    ending.kept <= log.pages.size
      and stands_for(log.first_records(ending.kept) + ending.records, log.records + changes)
      and log.first_records(ending.kept).size == ending.kept * records_per_page(log.block_size)
      and ending.kept + journal.pages_filled(ending.records.size, log.block_size)
        <= log.pages.size + log.pages_added(changes.size)
  }

  per_page = records_per_page(log.block_size)
  start = max(log.records.size - depth, max(log.pages.size - max_pages, 0) * per_page)
  latest = log.records[start..]
  needed = drop_overridden(latest + changes, log.header.block_count)
  if needed.size == latest.size + changes.size { return none }

  // The pages before the first record that's dropped can stay as they are.
  var same = 0
  while same < min(needed.size, latest.size) and needed[same] == latest[same] {
    invariant 0 <= same <= min(needed.size, latest.size) and needed[..same] == latest[..same]

    same += 1
  }

  kept = (start + same) / per_page
  records = log.records[kept * per_page..start + same] + needed[same..]
  proof shorter_history(log.records[..start], needed, latest + changes)
  prove log.first_records(kept) + records == log.records[..start] + needed
  Ending { kept, records }
}

// Leaves out each change that later ones wholly override.
fn drop_overridden(changes: [Run<Role>], block_count: Size) -> List<Run<Role>> {
  claim stands_for(result, changes) and result.size <= changes.size

  var is_decided = RangeMap<Bool>.new(block_count, false), needed = List<Run<Role>>()
  for at, change in reverse changes {
    invariant stands_for(needed.reversed(), changes[at..]) and needed.size <= changes.size - at
    invariant every block in 0..block_count {
      is_decided.at(block) == (last_given(changes[at..], block) is not none)
    }

    proof one_more_before(change, changes[at + 1..])
    proof one_more_before(change, needed.reversed())
    prove changes[at..] == [change] + changes[at + 1..]
    if is_decided.find_last(false, change.range) is none { continue }
    is_decided.set(change.range, true)
    needed.push(change)
  }

  needed.reverse()
  needed
}

// Replaces all but the journal's first `kept` pages with these records, in new pages.
fn replace_pages(kept: Size, records: [Run<Role>], edit log: Journal, edit ledger: Ledger) {
  proved require kept <= log.pages.size
  proved require journal.pages_filled(records.size, log.block_size) <= ledger.spare_count
  proved require is_recorded(
    ledger.roles,
    ledger.roles.block_count,
    log.first_records(kept) + records,
    log.blocks(),
  )

  claim if block_io.has_failed() { fails :device_failed } else { succeeds }
  claim before BlockDevice.write { not block_io.has_failed() }
  claim if succeeds { Journal.publish returned _ and is_up_to_date(log, ledger) }

  claim before block_io.write(to, contents) {
    is_journal_write(old ledger, to, contents.size, old log.block_size)
  }

  claim keeps_copies(old ledger, ledger) and keeps_changed(old ledger, ledger)
  claim if succeeds { has_moved_metadata(old log, log, old ledger, ledger) }
  claim if succeeds { log.header.given_back == old log.header.given_back }
  claim if succeeds {
    log.pages.size <= kept + journal.pages_filled(records.size, log.block_size)
  }

  claim BlockDevice.flush.calls.size <= 2

  old_pages = log.cut_back(kept)
  prove log.pages_added(records.size) <= journal.pages_filled(records.size, log.block_size)
  record(records, edit log, edit ledger)
  for done, block in old_pages {
    invariant describes(log.records, ledger.roles) and keeps_changed(old ledger, ledger)
    invariant keeps_copies(old ledger, ledger) and only_metadata_differs(old ledger, ledger)
    invariant ledger.spare_count + log.pages.size + old_pages.size - done
      == old ledger.spare_count + old log.pages.size

    invariant every each: Size {
      unlisted(log, ledger, each) == old_pages[done..].count_of(each)
    }

    ledger.release_metadata(block)
  }
}
