// Compacting a store, among edits, crashes and mixed states.
import io
import random { Rng }
import ../assets { Asset, Edit }
import ../audit { Summary }
import ../faults { leave_next_commit_in_log }
import ../pager { Pager }
import ../pages { Damage, page_size }
import ../samples { Spread }
import ../store { all, change, check, compact, create, recover }
import ../version_1
import ./parks {
  expect_same_answers, grid_tree, most_pages_read, next_edit, passes_check, plant_row, recovers,
}
import ./snapshots {
  Snapshot, downgraded, edited, expect_mixes_are_harmless, new_park, take_snapshot,
  with_stale_pages,
}

with parks

// Compacts the store, and checks all that's promised but the answers.
fn expect_compacts() {
  before = check("park")
  compact("park")
  used = before.pages - before.free_pages
  expect check("park") == Summary { ..before, pages: used, free_pages: 0 }
  expect Fs.files.keys() == ["park/pages"] and Fs.files["park/pages"].size == used * 4096
}

// Removes about half of the assets, or now and then all of them.
fn thin_out(edit rng: Rng, edit plain: Map<Int, Asset>) {
  odds = [1, 2, 2, 2][rng.below(4)]
  removed = plain.keys().filter(_ => rng.below(odds) == 0)
  plain.retain((id, _) => not removed.has(id))
  expect change("park", removed.map(id => Edit.remove(id))) == :applied
}

test "a store agrees with a plain map, as it's compacted between edits" (
  seed: u32,
  spread: Spread,
) {
  set_time_limit(120s)
  var rng = random.new(seed), plain = Map<Int, Asset>()
  fanout = [4, 4, 5, 9, 160][rng.below(5)]
  create("park", fanout)
  for _ in 0..3 {
    edits = List.filled_by(rng.below(60), _ => next_edit(edit rng, spread, edit plain))
    expect change("park", edits) == :applied
    thin_out(edit rng, edit plain)
    expect_compacts()
    expect_same_answers(edit rng, spread, plain)
  }

  expect Pager.open("park", :reading).header.fanout == fanout
}

test "a store with no free pages is left as it is" {
  plant_row()
  if each(false, true) {
    Fs.files["park/pages"] = version_1.downgrade(Fs.files["park/pages"])
  }

  before = copy Fs.files
  compact("park")
  expect Fs.files == before
}

// Returns a park that has free pages.
fn thinned_park(edit rng: Rng, spread: Spread) -> Snapshot {
  var plain = new_park(edit rng, spread).plain
  passing = List.filled_by(9, n => Edit.add(grid_tree(100 + n)))
    + List.filled_by(9, n => Edit.remove(100 + n))
  thin_out(edit rng, edit plain)
  expect change("park", passing) == :applied and check("park").free_pages > 0
  take_snapshot(plain)
}

test "a mix of the states around a compaction is reported, or acts as its header's state" (
  seed: u32,
  spread: Spread,
) {
  set_time_limit(120s)
  var rng = random.new(seed)
  var states = List.filled(1, thinned_park(edit rng, spread))
  if each(false, true) { states[0] = downgraded(states[0]) }
  Fs.files["park/pages"] = states[0].file
  expect_compacts()
  states.push(take_snapshot(states[0].plain))
  states.push(edited(edit rng, spread, states[1], 30))
  expect_mixes_are_harmless(edit rng, spread, states)
}

test "compact doesn't hide a mix that check finds" (seed: u32, spread: Spread) {
  var rng = random.new(seed), mixed = with_stale_pages(edit rng, spread)
  if each(false, true) { mixed = version_1.downgrade(mixed) }
  Fs.files["park/pages"] = mixed
  if not passes_check() {
    expect compact("park") fails Damage { .. }
    expect Fs.files.keys() == ["park/pages"] and Fs.files["park/pages"] == mixed
  }
}

test "a compaction that can't be applied fails, and is finished wherever the power then fails" (
  seed: u32,
  spread: Spread,
) {
  var rng = random.new(seed)
  plain = thinned_park(edit rng, spread).plain
  leave_next_commit_in_log()
  expect compact("park") fails io.Error { reason: :full, .. }

  Fs.garbles_torn_writes = true
  for _ in 0..3 {
    Disk.power_loss_after = rng.below(20)
    compact("park") catch io.Error(_) {}
    Disk.restart(rng.below(9))
    expect_same_answers(edit rng, spread, plain)
  }

  expect_compacts()
  expect_same_answers(edit rng, spread, plain)
}

test "a compaction's log isn't replayed over an earlier or a later state" (seed: u32) {
  var rng = random.new(seed)
  before = thinned_park(edit rng, :ordinary)
  leave_next_commit_in_log()
  expect compact("park") fails io.Error { .. }
  log = copy Fs.files["park/log"]
  recover("park")
  after = take_snapshot(before.plain)
  for other in [before, after].map(origin => edited(edit rng, :ordinary, origin, 9)) {
    for is_header_damaged in [false, true] {
      Fs.files["park/pages"] = other.file
      Fs.files["park/log"] = log
      if is_header_damaged { Fs.files["park/pages"][9] ^= 1 }
      expect not recovers()
    }
  }
}

// Past page 1,000, a page's checksum is on a page of the trees, and those are moved.
test "a long file of either version can be compacted, and grows again" {
  set_time_limit(120s)
  trees = List.filled_by(2000, grid_tree)
  create("park", 4)
  expect change("park", trees.map(tree => Edit.add(tree))) == :applied
  expect change("park", List.filled_by(500, id => Edit.remove(id))) == :applied
  if each(false, true) {
    Fs.files["park/pages"] = version_1.downgrade(Fs.files["park/pages"])
  }

  expect_compacts()
  expect check("park").pages > 1100 and all("park") == trees[500..]
  expect not Fs.files["park/pages"].chunks(page_size).any(image => pages.is_version_1(image))
  expect most_pages_read(_ => recover("park")) == 1

  expect change("park", trees[..500].map(tree => Edit.add(tree))) == :applied
  expect check("park").assets == 2000 and all("park") == trees
}
