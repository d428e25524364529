// Decides what has to be saved before a write, and where to hide it. It never touches the disk.

part ledger_proofs

import ./blocks { Range, includes, is_ascending, total_size }
import ./range_map { RangeMap, Run, has_block }

pub type Role =
  // In use at the checkpoint, and not written since.
  | original
  // Written since the checkpoint and not given back, so later writes need no care.
  | changed
  // Free at the checkpoint, and holding nothing now.
  | spare
  // A hiding place. Adding the number to it gives the block that it was saved from, so consecutive
  // copies of consecutive blocks are one run.
  | backup(Int)
  // Holds the checkpoint's own records.
  | metadata

// Blocks to copy, and where the first of them goes.
pub data Transfer { from: Range, to: Size }

// What a write would take: `blocks` to move aside, into the `room` spare blocks that it leaves.
pub data Demand { blocks: Size, room: Size }

// What has to happen on the disk before a write goes ahead.
pub data Plan {
  transfers: List<Transfer> = [],
  // The new roles, in the order that they were given.
  changes: List<Run<Role>> = [],
  // Metadata blocks that are in the way, each of which needs a new home.
  displaced: List<Size> = [],
}

// Neighboring copies of scattered blocks are separate runs, but can move in one request.
fn Plan.add_transfer(edit self, next: Transfer) {
  claim every block: Int {
    @reads(block) == ((old self).reads(block) or next.from.has(block))
  }

  claim every block: Int {
    @writes(block) == ((old self).writes(block) or next.writes(block))
  }

  claim every from: Int, to: Int {
    if @copies(from, to) { (old self).copies(from, to) or next.copies(from, to) }
  }

  if edit @transfers.last() is some(last)
      and last.from.end == next.from.start
      and last.to + last.from.size() == next.to {
    last.from = Range(last.from.start, next.from.end)
  } else {
    @transfers.push(next)
  }
}

fn Plan.displace(edit self, range: Range) {
  claim @displaced.size == old @displaced.size + range.size()
  claim every block: Size {
    @displaced.count_of(block) == (old @displaced).count_of(block) + Int(range.has(block))
  }

  for next in range.start..range.end { @displaced.push(next) }
}

fn Plan.assign(edit self, edit roles: RangeMap<Role>, range: Range, role: Role) {
  proved require role is not :metadata

  claim every first: RangeMap<Role> {
    if (old self).leads(first, old roles) { @leads(first, roles) }
  }

  roles.set(range, role)
  @changes.push(Run { range, value: role })
}

// Gives the ranges to the file system, and returns a plan that records just that.
fn mark_changed(edit roles: RangeMap<Role>, ranges: [Range]) -> Plan {
  proved require is_ascending(ranges)

  claim result.transfers.is_empty() and result.displaced.is_empty()
  claim result.changes.size == ranges.size and result.leads(old roles, roles)
  claim roles.total(:spare) == spare_outside(old roles, ranges)
  claim every block in 0..roles.block_count {
    roles.at(block)
      == if includes(ranges, block) { some(Role.changed) } else { (old roles).at(block) }
  }

  var plan = Plan {}
  for done, range in ranges {
    invariant plan.changes.size == done and plan.leads(old roles, roles)
    invariant roles.total(:spare) == spare_outside(old roles, ranges[..done])
    invariant every block in 0..roles.block_count {
      roles.at(block)
        == if includes(ranges[..done], block) { some(Role.changed) } else { (old roles).at(block) }
    }

    prove if range.end <= roles.block_count {
      roles.count(:spare, range.start, range.end)
        == (old roles).count(:spare, range.start, range.end)
    } by {
      roles.counts_agree(old roles, :spare, range.start, range.end)
    }

    plan.assign(edit roles, range, :changed)
  }

  plan
}

pub type Ledger {
  pub readonly roles: RangeMap<Role>,
  pub readonly spare_count: Size,
  pub readonly saved_count: Size,
  // The changed blocks that were free at the checkpoint. The roles only tell that by a search of
  // all the backups, as these are the changed blocks that have none.
  returnable: RangeMap<Bool>,
  // False where a search has found no spare block, so that the next one needn't look there again.
  may_be_spare: RangeMap<Bool>,
  // The block after the latest hiding place.
  next_place: Size,
}
  claim @spare_count == @roles.total(:spare)
  claim @returnable.block_count == @may_be_spare.block_count == @roles.block_count
  claim every block in 0..@roles.block_count {
    if @returnable.at(block) == true { @roles.at(block) == :changed }
  }
  claim every block in 0..@roles.block_count {
    if @roles.at(block) == :spare { @may_be_spare.at(block) == true }
  }
  // Every block that was in use keeps exactly one copy, whatever is done to the ledger.
  claim every pub method { keeps_copies(old self, self) }

pub fn Ledger.new(take roles: RangeMap<Role>) -> Ledger {
  claim identical(result.roles, roles)
  claim every free: List<Range> {
    if protects(roles, free) { is_sound(result, free) }
  }

  end = roles.block_count
  runs = roles.runs()
  spare_count = range_map.blocks_with(runs, :spare)
  saved_count = runs.sum(run => if run.value is :backup(_) { run.range.size() } else { 0 })
  returnable = find_returnable(runs, end)
  prove every free: List<Range>, block: Int {
    if protects(roles, free) and 0 <= block < end and roles.at(block) == :changed {
      is_home(runs, block) == not includes(free, block)
    }
  } by {
    homes_were_used(roles, runs, free, block)
  }

  may_be_spare = RangeMap<Bool>.new(end, true)
  Ledger { roles, spare_count, saved_count, returnable, may_be_spare, next_place: end }
}

// Returns where the backups belong. They're sorted, since a large map is quicker to visit in order.
fn homes(runs: [Run<Role>]) -> List<Range> {
  claim every block: Int { includes(result, block) == is_home(runs, block) }

  var found = List<Range>()
  for run in runs {
    :backup(shift) = run.value else continue
    found.push(Range(run.range.start + shift, run.range.end + shift))
  }

  found.sort_by_int(home => home.start)
  found
}

fn find_returnable(runs: [Run<Role>], block_count: Size) -> RangeMap<Bool> {
  claim result.block_count == block_count
  claim every block in 0..block_count {
    result.at(block) == (has_changed_run(runs, block) and not is_home(runs, block))
  }

  var returnable = RangeMap<Bool>.new(block_count, false)
  for done, run in runs {
    invariant every block in 0..block_count {
      returnable.at(block) == has_changed_run(runs[..done], block)
    }

    if run.value is :changed { returnable.set(run.range, true) }
  }

  saved = homes(runs)
  for done, home in saved {
    invariant every block in 0..block_count {
      returnable.at(block) == (has_changed_run(runs, block) and not includes(saved[..done], block))
    }

    returnable.set(home, false)
  }

  returnable
}

// Returns the ledger at the moment of a checkpoint. The ranges may overlap, and be in any order.
pub fn Ledger.with_free(block_count: Size, free: [Range]) -> Ledger {
  claim result.roles.block_count == block_count and is_sound(result, free)
  claim every block in 0..block_count {
    result.roles.at(block) == if includes(free, block) { Role.spare } else { Role.original }
  }

  var roles = RangeMap<Role>.new(block_count, :original)
  for done, range in free {
    invariant every block in 0..block_count {
      roles.at(block) == if includes(free[..done], block) { Role.spare } else { Role.original }
    }

    roles.set(range, :spare)
  }

  Ledger(roles)
}

// Rebuilds a ledger from its changes and the blocks that hold them. It returns none if they don't
// make sense, since a rollback by them could write anywhere.
pub fn Ledger.replay(block_count: Size, changes: [Run<Role>], metadata: [Size]) -> Ledger? {
  claim if result is some(ledger) { is_recorded(ledger.roles, block_count, changes, metadata) }

  // The record of a sound ledger is never refused, and gives the same roles again.
  claim every was: RangeMap<Role>, free: List<Range> {
    if is_recorded(was, block_count, changes, metadata) and protects(was, free) {
      result is some(ledger) and ledger.roles.agrees_with(was) and is_sound(ledger, free)
    }
  }

  roles = try replay_roles(block_count, changes, metadata)
  if has_stray_backup(roles) { none } else { Ledger(roles) }
}

fn replay_roles(block_count: Size, changes: [Run<Role>], metadata: [Size]) -> RangeMap<Role>? {
  claim if result is some(roles) { is_recorded(roles, block_count, changes, metadata) }
  claim every was: RangeMap<Role> {
    if is_recorded(was, block_count, changes, metadata) {
      result is some(roles) and roles.agrees_with(was)
    }
  }

  var roles = RangeMap<Role>.new(block_count, :original)
  for change in changes {
    if change.range.end > block_count or change.value is :metadata { return none }
    roles.set(change.range, change.value)
  }

  for done, place in metadata {
    invariant is_recorded(roles, block_count, changes, metadata[..done])

    if place >= block_count or roles.get(place) is not :spare { return none }
    roles.set(Range.single(place), :metadata)
  }

  roles
}

// Returns true if some backup's home is off the disk, or was never written.
fn has_stray_backup(roles: RangeMap<Role>) -> Bool {
  claim every free: List<Range> {
    if protects(roles, free) { not result }
  }

  for run in roles.runs() {
    :backup(shift) = run.value else continue
    prove every free: List<Range> {
      if protects(roles, free) { has_changed_home(roles, run.range, shift) }
    } by {
      homes_are_changed(roles, free, run.range, shift)
    }

    if shift < -run.range.start or shift > roles.block_count - run.range.end { return true }
    home = roles.run_from(run.range.start + shift)
    if home.value is not :changed or home.range.size() < run.range.size() { return true }
  }

  false
}

// Returns true if every block of the range has been written already.
pub fn Ledger.is_changed(self, range: Range) -> Bool {
  claim if not range.is_empty() { result == is_rewrite(@roles, range) }

  run = @roles.run_from(range.start)
  run.value is :changed and run.range.end >= range.end
}

// Leaves out the pieces that have nothing but blocks which have been written already.
pub fn Ledger.without_rewrites(self, pieces: [Range]) -> List<Range> {
  proved require is_ascending(pieces) and every piece in pieces { piece.start < piece.end }

  claim result == pieces.filter(piece => not is_rewrite(@roles, piece))
  claim is_ascending(result)
  claim every block: Int {
    if includes(result, block) {
      includes(pieces, block)
    } else {
      not includes(pieces, block) or @roles.at(block) == :changed
    }
  }

  var kept = List<Range>()
  for piece in pieces {
    if not @is_changed(piece) { kept.push(piece) }
  }

  kept
}

pub fn Ledger.demand(self, ranges: [Range]) -> Demand {
  proved require is_ascending(ranges)

  claim result.blocks == occupied(@roles, ranges)
  claim result.room == spare_outside(@roles, ranges)

  runs = @roles.runs_in_each(ranges)
  spare = range_map.blocks_with(runs, :spare)
  changed = range_map.blocks_with(runs, :changed)
  size = ranges.sum(range => range.size())
  Demand { blocks: size - spare - changed, room: @spare_count - spare }
}

// Hands ranges to the file system, and finds other places for what rollback needs from them.
pub fn Ledger.vacate(edit self, ranges: [Range]) -> Plan {
  proved require is_ascending(ranges) and occupied(@roles, ranges) <= spare_outside(@roles, ranges)

  // It copies each of their blocks that rollback needs, and so none that was free or is saved.
  claim every block: Int {
    result.reads(block) == (includes(ranges, block) and home_of(old @roles, block) is not none)
  }

  claim is_safe(result, old @roles, @roles, ranges)

  claim every block: Size {
    result.displaced.count_of(block)
      == Int(includes(ranges, block) and is_metadata(old @roles, block))
  }

  // Replaying its changes gives the same map.
  claim result.leads(old @roles, @roles)

  // It takes one spare block for each block in the way, once the metadata has been moved too.
  claim @spare_count - result.displaced.size
    == spare_outside(old @roles, ranges) - occupied(old @roles, ranges)

  // Each range takes one record, and at worst each block that's copied takes another.
  claim result.changes.size <= ranges.size + occupied(old @roles, ranges)

  runs = @roles.runs_in_each(ranges)
  proof occupied_is_the_rest(runs)

  // This comes first, so that nothing is hidden in a range that's about to be written.
  var plan = mark_changed(edit @roles, ranges)
  @spare_count -= range_map.blocks_with(runs, :spare)
  for done, run in runs {
    spec moved = occupied_runs(runs[..done])

    invariant @spare_count - plan.displaced.size == spare_outside(old @roles, ranges) - moved
    invariant plan.changes.size <= ranges.size + moved and plan.leads(old @roles, @roles)

    invariant every block: Size {
      plan.displaced.count_of(block)
        == Int(has_block(runs[..done], block) and is_metadata(old @roles, block))
    }

    invariant every block in 0..@roles.block_count {
      @returnable.at(block)
        == ((old @returnable).at(block) == true
          or (has_block(runs[..done], block)
            and (old @roles).at(block) is some(:spare | :backup(_) | :metadata)))
    }

    // The plan is safe at every step, and covers the runs that are done.
    invariant is_safe(plan, old @roles, @roles, ranges)
    invariant every block: Int {
      plan.reads(block)
        == (has_block(runs[..done], block) and home_of(old @roles, block) is not none)
    }

    prove moved + occupied_runs([run]) <= occupied_runs(runs)
    prove every block in run.range.start..run.range.end {
      includes(ranges, block) and not has_block(runs[..done], block)
    }

    prove every block: Int {
      has_block(runs[..done + 1], block) == (has_block(runs[..done], block) or run.range.has(block))
    }

    match run.value {
      :original => {
        @hide(run.range, run.range.start, edit plan)
        @saved_count += run.range.size()
      }
      :backup(shift) => @hide(run.range, run.range.start + shift, edit plan)
      :metadata => plan.displace(run.range)
      :spare | :changed => {}
    }

    if run.value is :spare | :backup(_) | :metadata { @returnable.set(run.range, true) }
  }

  prove every free: List<Range> {
    if is_sound(old self, free) { is_sound(self, free) }
  } by {
    others_were_free(old @roles, free)
    safe_plan_protects(plan, old @roles, @roles, ranges, free)
  }

  plan
}

// Makes spare each block of the ranges that was free at the checkpoint and has been written, and
// returns those changes. Block 0 is left out, since the header is there.
pub fn Ledger.give_back(edit self, ranges: [Range]) -> List<Run<Role>> {
  claim has_given_back(old self, self, result)
  claim every block in 0..@roles.block_count {
    (last_given(result, block) is not none) == (old self).gives_back(ranges, block)
  }

  var changes = List<Run<Role>>()
  for done, range in ranges {
    invariant has_given_back(old self, self, changes)
    invariant every block in 0..@roles.block_count {
      (last_given(changes, block) is not none) == (old self).gives_back(ranges[..done], block)
    }

    searched = range.without_block_zero()
    runs = @returnable.runs_in(searched)
    spec at_first = @returnable
    for passed, run in runs {
      spec reached = range_map.position(runs, passed, searched)

      invariant has_given_back(old self, self, changes)
      invariant every block in 0..@roles.block_count {
        @returnable.at(block)
          == (at_first.at(block) == true and not searched.start <= block < reached)
      }

      if not run.value { continue }

      proof @roles.counts_all_or_none(:spare, run.range.start, run.range.end)
      @returnable.set(run.range, false)
      @roles.set(run.range, :spare)
      @spare_count += run.range.size()
      @may_be_spare.set(run.range, true)
      changes.push(Run { range: run.range, value: :spare })
    }
  }

  prove every free: List<Range> {
    if is_sound(old self, free) { is_sound(self, free) }
  } by {
    idle_blocks_protect(old @roles, @roles, free)
  }

  changes
}

// Sets aside the highest spare block, which leaves the run that copies are filling in one piece.
pub fn Ledger.allocate_metadata(edit self) -> Size {
  proved require @spare_count > 0

  claim result < @roles.block_count and (old @roles).at(result) == :spare
  claim @spare_count == old @spare_count - 1
  claim every block in 0..@roles.block_count {
    @roles.at(block) == if block == result { some(Role.metadata) } else { (old @roles).at(block) }
  }

  block = @highest_spare().end - 1
  @roles.set(Range.single(block), :metadata)
  @spare_count -= 1
  prove every free: List<Range> {
    if is_sound(old self, free) { is_sound(self, free) }
  } by {
    idle_blocks_protect(old @roles, @roles, free)
  }

  block
}

pub fn Ledger.allocate_pages(edit self, count: Size) -> List<Size> {
  proved require count <= @spare_count

  claim result.size == count and adds_metadata(old @roles, @roles)
  claim @spare_count == old @spare_count - count
  claim every block: Size {
    result.count_of(block) == Int(is_metadata(@roles, block) and not is_metadata(old @roles, block))
  }

  var blocks = List<Size>()
  for _ in 0..count { blocks.push(@allocate_metadata()) }
  blocks
}

pub fn Ledger.release_metadata(edit self, block: Size) {
  proved require is_metadata(@roles, block)

  claim every each in 0..@roles.block_count {
    @roles.at(each) == if each == block { some(Role.spare) } else { (old @roles).at(each) }
  }

  if @roles.get(block) is not :metadata { panic("only metadata is released") }
  @roles.set(Range.single(block), :spare)
  @spare_count += 1
  @may_be_spare.set(Range.single(block), true)
  prove every free: List<Range> {
    if is_sound(old self, free) { is_sound(self, free) }
  } by {
    idle_blocks_protect(old @roles, @roles, free)
  }
}

// Returns the copies that put every saved block back, in the order of their destinations. They
// only read blocks that were free and write blocks that weren't, so they can safely be repeated.
pub fn Ledger.rollback_transfers(self) -> List<Transfer> {
  // They copy each backup to its home, and nothing else.
  claim every transfer in result { is_homeward(transfer, @roles) }
  claim every block in 0..@roles.block_count {
    result.count(transfer => transfer.from.has(block)) == Int(@roles.at(block) is some(:backup(_)))
  }

  runs = @roles.runs()
  var transfers = List<Transfer>()
  for done, run in runs {
    spec reached = range_map.position(runs, done, Range(0, @roles.block_count))

    invariant every block in 0..@roles.block_count {
      transfers.count(transfer => transfer.from.has(block))
        == Int(block < reached and @roles.at(block) is some(:backup(_)))
    }

    if run.value is :backup(shift) {
      transfers.push(Transfer { from: run.range, to: run.range.start + shift })
    }
  }

  transfers.sort_by_int(transfer => transfer.to)
  transfers
}

// Returns the changes that lead to this ledger from a disk that's all in use. Metadata counts as
// spare here, since the journal finds its own blocks by their links.
pub fn Ledger.snapshot(self) -> List<Run<Role>> {
  claim describes(result, @roles)
  claim result.size <= @roles.run_count()
  claim result.size <= @roles.block_count - @roles.total(:original)

  runs = @roles.runs()
  var changes = List<Run<Role>>()
  for done, run in runs {
    spec reached = range_map.position(runs, done, Range(0, @roles.block_count))

    invariant changes.size <= done and changes.size <= reached - @roles.count(:original, 0, reached)
    invariant every block in 0..@roles.block_count {
      last_given(changes, block) == match @roles.at(block) {
        some(:metadata) if block < reached => some(Role.spare)
        some(role) if block < reached and role != :original => some(role)
        else => none
      }
    }

    proof @roles.counts_run(:original, 0, run)
    match run.value {
      :original => {}
      :metadata => changes.push(Run { ..run, value: :spare })
      :changed | :spare | :backup(_) => changes.push(run)
    }
  }

  changes
}

// Finds hiding places for the contents of `source`, which belong at block `home` and after it.
fn Ledger.hide(edit self, source: Range, home: Size, edit plan: Plan) {
  proved require source.size() <= @spare_count

  claim has_hidden(old plan, plan, old @roles, @roles, source.start, source.end, home)
  claim every first: RangeMap<Role> {
    if (old plan).leads(first, old @roles) { plan.leads(first, @roles) }
  }

  claim @spare_count == old @spare_count - source.size()
  claim plan.changes.size <= old plan.changes.size + source.size()

  var done = 0
  while done < source.size() {
    invariant 0 <= done <= source.size()
    invariant has_hidden(
      old plan,
      plan,
      old @roles,
      @roles,
      source.start,
      source.start + done,
      home,
    )

    place = @choose_place(source.size() - done)
    from = source.start + done
    plan.add_transfer(Transfer { from: Range(from, from + place.size()), to: place.start })
    proof @roles.counts_run(:spare, place.start, Run { range: place, value: :spare })
    plan.assign(edit @roles, place, :backup(home + done - place.start))
    @spare_count -= place.size()
    @next_place = place.end
    done += place.size()
  }
}

// Returns at least one spare block, and at most `wanted`.
//
// File systems tend to fill a disk from its start, so copies go near its end. They're laid upward,
// so that a file that's overwritten piece by piece is saved as one run. Each new stretch leaves
// room for as much as has been saved so far, so n blocks in open space take about log n stretches.
fn Ledger.choose_place(edit self, wanted: Size) -> Range {
  require wanted > 0
  proved require @spare_count > 0

  claim result.size() <= wanted and @roles.has_run(Run { range: result, value: :spare })

  if @next_place < @roles.block_count {
    run = @roles.run_from(@next_place)
    if run.value is :spare { return run.range.first_blocks(wanted) }
  }

  @highest_spare().last_blocks(max(wanted, @saved_count)).first_blocks(wanted)
}

fn Ledger.highest_spare(edit self) -> Range {
  proved require @spare_count > 0

  claim @roles.has_run(Run { range: result, value: :spare })

  range = @find_highest_spare()
  @may_be_spare.set(Range(range.end, @roles.block_count), false)
  range
}

fn Ledger.find_highest_spare(self) -> Range {
  proved require @spare_count > 0

  claim never panics
  claim @roles.has_run(Run { range: result, value: :spare })
  claim every block in result.end..@roles.block_count { @roles.at(block) != :spare }

  var end = @roles.block_count
  loop {
    invariant every block in end..@roles.block_count { @roles.at(block) != :spare }

    stretch = @may_be_spare.find_last(true, Range(0, end)) else panic("room is checked first")
    if @roles.find_last(:spare, stretch) is some(range) { return range }
    end = stretch.start
  }
}
