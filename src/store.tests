import io
import random { Rng }
import ./faults { leave_next_commit_in_log }
import ./model
import ./pages { Damage, page_size }
import ./samples { Filters, Spread }
import ./store_tests/parks {
  expect_same_answers, grid_side, grid_tree, most_pages_read, next_edit, one_detail, passes_check,
  plant_grid, plant_row, recovers,
}
import ./store_tests/snapshots {
  Snapshot, downgraded, edited, expect_mixes_are_harmless, new_park, take_snapshot,
  with_stale_pages,
}
import ./syntax
import ./version_1

with parks

test "a store agrees with a plain map, as it fills and empties" (seed: u32, spread: Spread) {
  set_time_limit(120s)
  var rng = random.new(seed), plain = Map<Int, Asset>()
  create("park", 4 + rng.below(5))
  for _ in 0..6 {
    edits = List.filled_by(rng.below(50), _ => next_edit(edit rng, spread, edit plain))
    expect change("park", edits) == :applied
    expect_same_answers(edit rng, spread, plain)
  }

  expect change("park", plain.keys().map(id => Edit.remove(id))) == :applied
  expect_same_answers(edit rng, spread, Map())
  summary = check("park")
  expect summary.pages - summary.free_pages == 3
}

test "pages of any fanout stay neither too full nor too empty, whatever size the details are" (
  seed: u32,
) {
  set_time_limit(120s)
  var rng = random.new(seed), plain = Map<Int, Asset>()
  create("park", if rng.below(3) == 0 { 160 } else { 4 + rng.below(157) })
  for _ in 0..4 {
    edits = List.filled_by(40, _ => next_edit(edit rng, :surveyed, edit plain))
    expect change("park", edits) == :applied and check("park").assets == plain.size
  }

  expect all("park") == plain.values().sorted_by(asset => asset.id)
}

test "filtered searches agree with checking every asset" (seed: u32) {
  set_time_limit(120s)
  var rng = random.new(seed), plain = Map<Int, Asset>()
  create("park", 4 + rng.below(9))
  edits = List.filled_by(rng.below(150), _ => next_edit(edit rng, :surveyed, edit plain))
  expect change("park", edits) == :applied
  for count in [1, 1, 2, 3, 5, 99] {
    Filters { kinds, where, without } = samples.filters(edit rng)
    filter = syntax.parse_filter(kinds, where.map(((key, value)) => "{key}={value}"), without)
    kept = model.passing(plain.values().sorted_by(asset => asset.id), where, without)
    area = samples.area(edit rng, :surveyed)
    expect all("park", filter) == model.of_kinds(kept, kinds)
    expect in_area("park", area, filter) == model.in_area(kept, area, kinds).map(id => plain[id])
    expect nearest("park", area.low, count, filter)
        .map(near => (near.asset, near.distance.centimeters()))
      == model.nearest(kept, area.low, count, kinds).map(((id, gap)) => (plain[id], gap))
  }
}

test "a trail that goes over the same ground again is removed completely" {
  var rng = random.new(1)
  ends = [samples.point(edit rng, :ordinary), samples.point(edit rng, :ordinary)]
  laps = Asset { id: 1, kind: :trail, points: List.filled_by(50, at => ends[at % 2]) }
  create("park", 4)
  expect change("park", [:add(laps), :remove(1)]) == :applied
  expect in_area("park", Rect.spanning(ends[0], ends[1])).is_empty()
}

test "filling and emptying a store again doesn't grow its file" {
  var rng = random.new(1)
  spread: Spread = each(:ordinary, :surveyed)
  additions = List.filled_by(40, id => Edit.add(samples.asset(edit rng, spread, id)))
  create("park", 4)
  sizes = List.filled_by(3, _ => {
    expect change("park", additions) == :applied
    expect change("park", List.filled_by(40, id => Edit.remove(id))) == :applied
    Fs.files["park/pages"].size
  })

  expect sizes[2] == sizes[0]
}

test "the space that details give up is used again" {
  largest = samples.largest_details()
  create("park", each(4, 160))
  expect change("park", List.filled_by(4, id => Edit.add(grid_tree(id)))) == :applied
  sizes = List.filled_by(4, id => {
    expect change("park", [:set(id, largest), :set(id, largest)]) == :applied
    expect find("park", id)?.details == largest
    expect change("park", [:unset(id, largest.keys())]) == :applied
    check("park").pages
  })

  // Where a page splits depends on the asset's neighbors.
  expect sizes[3] <= sizes[0] + 3
}

// Makes one edit, as it would be made to a store that's too large for an edit to upgrade.
fn edited_without_upgrade(edit rng: Rng, spread: Spread, state: Snapshot) -> Snapshot {
  Fs.files["park/pages"] = state.file
  var plain = copy state.plain, writer = Pager.open("park", :writing)
  make_edit(edit writer, next_edit(edit rng, spread, edit plain))
  expect writer.commit() == :applied
  take_snapshot(plain)
}

test "a mix of a store's last state in version 1 and its later ones is reported, or acts as one" (
  seed: u32,
  spread: Spread,
) {
  set_time_limit(120s)
  var rng = random.new(seed)
  var states = List.filled(1, downgraded(new_park(edit rng, spread)))
  for origin in [0, 1, 0] {
    states.push(edited_without_upgrade(edit rng, spread, states[origin]))
  }

  states.push(edited(edit rng, spread, states[2], 4))
  expect_mixes_are_harmless(edit rng, spread, states)
}

test "setting a detail doesn't hide a root of the R-tree from another state in version 1" {
  plant_grid(1)
  earlier = version_1.downgrade(Fs.files["park/pages"])
  expect change("park", [:move(0, grid_tree(1).points)]) == :applied
  later = version_1.downgrade(Fs.files["park/pages"])
  Fs.files["park/pages"] =
    later[..page_size] + earlier[page_size..2 * page_size] + later[2 * page_size..]
  expect change("park", [:set(5, one_detail())]) fails Damage {
    problem: "page 1 is from another saved state",
  }
}

test "a large store in version 1 takes details, before and after its upgrade" {
  plant_grid(1)
  Fs.files["park/pages"] = version_1.downgrade(Fs.files["park/pages"])
  for id in [5, 900] {
    expect change("park", [:set(id, one_detail())]) == :applied
    expect check("park").assets == grid_side * grid_side
    recover("park")
  }

  expect all("park").filter(tree => not tree.details.is_empty())
    == [5, 900].map(id => Asset { ..grid_tree(id), details: one_detail() })
}

test "an upgrade protects a store from all of its states in version 1" (seed: u32, spread: Spread) {
  set_time_limit(120s)
  var rng = random.new(seed)
  first = new_park(edit rng, spread)
  earlier = [first, edited(edit rng, spread, first, 4)].map(state => downgraded(state))
  Fs.files["park/pages"] = earlier[1].file
  upgraded = if each(false, true) {
    edited(edit rng, spread, earlier[1], 1)
  } else {
    recover("park")
    take_snapshot(earlier[1].plain)
  }

  expect_same_answers(edit rng, spread, upgraded.plain)
  for old_state in earlier {
    for start in page_size..old_state.file.size by page_size {
      end = start + page_size
      Fs.files["park/pages"] =
        upgraded.file[..start] + old_state.file[start..end] + upgraded.file[end..]
      expect not passes_check()
    }
  }
}

test "an upgrade doesn't hide a mix in version 1 that check finds" (seed: u32, spread: Spread) {
  var rng = random.new(seed)
  mixed = version_1.downgrade(with_stale_pages(edit rng, spread))
  Fs.files["park/pages"] = mixed
  if not passes_check() {
    expect not recovers()
    expect change("park", [:add(samples.asset(edit rng, spread, 99))]) fails Damage { .. }
    expect Fs.files["park/pages"] == mixed
  }
}

test "a recovery fails if its upgrade can't be applied, and the next one finishes it" {
  var rng = random.new(1)
  park = downgraded(new_park(edit rng, :ordinary))
  Fs.files["park/pages"] = park.file
  leave_next_commit_in_log()
  expect recover("park") fails io.Error { reason: :full, .. }
  expect_same_answers(edit rng, :ordinary, park.plain)
  expect recovers() and Fs.files.keys() == ["park/pages"]
}

// Compacts the store, and checks all that's promised but the answers.
fn expect_compacts() {
  before = check("park")
  compact("park")
  used = before.pages - before.free_pages
  expect check("park") == Summary { ..before, pages: used, free_pages: 0 }
  expect Fs.files.keys() == ["park/pages"] and Fs.files["park/pages"].size == used * 4096
}

// Removes about half of the assets, or now and then all of them.
fn thin_out(edit rng: Rng, edit plain: Map<Int, Asset>) {
  odds = [1, 2, 2, 2][rng.below(4)]
  removed = plain.keys().filter(_ => rng.below(odds) == 0)
  plain.retain((id, _) => not removed.has(id))
  expect change("park", removed.map(id => Edit.remove(id))) == :applied
}

test "a store agrees with a plain map, as it's compacted between edits" (
  seed: u32,
  spread: Spread,
) {
  set_time_limit(120s)
  var rng = random.new(seed), plain = Map<Int, Asset>()
  fanout = [4, 4, 5, 9, 160][rng.below(5)]
  create("park", fanout)
  for _ in 0..3 {
    edits = List.filled_by(rng.below(60), _ => next_edit(edit rng, spread, edit plain))
    expect change("park", edits) == :applied
    thin_out(edit rng, edit plain)
    expect_compacts()
    expect_same_answers(edit rng, spread, plain)
  }

  expect Pager.open("park", :reading).header.fanout == fanout
}

test "a store with no free pages is left as it is" {
  plant_row()
  if each(false, true) {
    Fs.files["park/pages"] = version_1.downgrade(Fs.files["park/pages"])
  }

  before = copy Fs.files
  compact("park")
  expect Fs.files == before
}

test "compact removes what a killed command left, and nobody else's files" {
  plant_row()
  if each(false, true) { expect change("park", [:remove(0), :remove(1)]) == :applied }
  for name in [".log.125073191daf5431.saving~", ".pages.ab01daa76a48769f.saving~"] {
    Fs.files["park/{name}"] = [1]
  }

  for name in [".notes", "pages.bak"] { Fs.files["park/{name}"] = [1] }
  compact("park")
  expect Fs.files.keys().sorted() == ["park/.notes", "park/pages", "park/pages.bak"]
}

// Returns a park that has free pages.
fn thinned_park(edit rng: Rng, spread: Spread) -> Snapshot {
  var plain = new_park(edit rng, spread).plain
  passing = List.filled_by(9, n => Edit.add(grid_tree(100 + n)))
    + List.filled_by(9, n => Edit.remove(100 + n))
  thin_out(edit rng, edit plain)
  expect change("park", passing) == :applied and check("park").free_pages > 0
  take_snapshot(plain)
}

test "a mix of the states around a compaction is reported, or acts as its header's state" (
  seed: u32,
  spread: Spread,
) {
  set_time_limit(120s)
  var rng = random.new(seed)
  var states = List.filled(1, thinned_park(edit rng, spread))
  if each(false, true) { states[0] = downgraded(states[0]) }
  Fs.files["park/pages"] = states[0].file
  expect_compacts()
  states.push(take_snapshot(states[0].plain))
  states.push(edited(edit rng, spread, states[1], 30))
  expect_mixes_are_harmless(edit rng, spread, states)
}

test "compact doesn't hide a mix that check finds" (seed: u32, spread: Spread) {
  var rng = random.new(seed), mixed = with_stale_pages(edit rng, spread)
  if each(false, true) { mixed = version_1.downgrade(mixed) }
  Fs.files["park/pages"] = mixed
  if not passes_check() {
    expect compact("park") fails Damage { .. }
    expect Fs.files.keys() == ["park/pages"] and Fs.files["park/pages"] == mixed
  }
}

test "a compaction that can't be applied fails, and is finished wherever the power then fails" (
  seed: u32,
  spread: Spread,
) {
  var rng = random.new(seed)
  plain = thinned_park(edit rng, spread).plain
  leave_next_commit_in_log()
  expect compact("park") fails io.Error { reason: :full, .. }

  Fs.garbles_torn_writes = true
  for _ in 0..3 {
    Disk.power_loss_after = rng.below(20)
    compact("park") catch io.Error(_) {}
    Disk.restart(rng.below(9))
    expect_same_answers(edit rng, spread, plain)
  }

  expect_compacts()
  expect_same_answers(edit rng, spread, plain)
}

test "a compaction's log isn't replayed over an earlier or a later state" (seed: u32) {
  var rng = random.new(seed)
  before = thinned_park(edit rng, :ordinary)
  leave_next_commit_in_log()
  expect compact("park") fails io.Error { .. }
  log = copy Fs.files["park/log"]
  recover("park")
  after = take_snapshot(before.plain)
  for other in [before, after].map(origin => edited(edit rng, :ordinary, origin, 9)) {
    for is_header_damaged in [false, true] {
      Fs.files["park/pages"] = other.file
      Fs.files["park/log"] = log
      if is_header_damaged { Fs.files["park/pages"][9] ^= 1 }
      expect not recovers()
    }
  }
}

// Past page 1,000, a page's checksum is on a page of the trees, and those are moved.
test "a long file of either version can be compacted, and grows again" {
  set_time_limit(120s)
  trees = List.filled_by(2000, grid_tree)
  create("park", 4)
  expect change("park", trees.map(tree => Edit.add(tree))) == :applied
  expect change("park", List.filled_by(500, id => Edit.remove(id))) == :applied
  if each(false, true) {
    Fs.files["park/pages"] = version_1.downgrade(Fs.files["park/pages"])
  }

  expect_compacts()
  expect check("park").pages > 1100 and all("park") == trees[500..]
  expect not Fs.files["park/pages"].chunks(page_size).any(image => pages.is_version_1(image))
  expect most_pages_read(_ => recover("park")) == 1

  expect change("park", trees[..500].map(tree => Edit.add(tree))) == :applied
  expect check("park").assets == 2000 and all("park") == trees
}

// Stops the work at each of its steps in turn, and returns the name of each file that was there.
fn names_written<E>(work: fn(Int) fails E) -> Set<Text> {
  var names = Set<Text>()
  for step in 0..20 {
    Disk.power_loss_after = step
    work(step) catch _ {}
    names.extend(Fs.files.keys().map(path => copy path.cut_last('/').1 else path))
    Disk.restart(0)
    Disk.power_loss_after = -1
  }

  names
}

// The library names the drafts, so this watches what it does. Where a draft's name is taken, a save
// goes on to another.
fn draft_names() -> List<Text> {
  var seen = names_written(step => create("new{step}", 4))
  create("edited", 4)
  expect change("edited", [:add(grid_tree(0))]) == :applied
  for _ in 0..3 {
    written = names_written(step => _ = change("edited", [:move(0, grid_tree(step).points)]))
    for name in written {
      if not seen.has(name) and name != "log" { io.make_folders("edited/{name}") }
      seen.add(name)
    }
  }

  drafts = seen.keys().filter(name => name != "pages" and name != "log")
  expect drafts.size == 4
  drafts
}

// Each name that's one slip away from this one, or that starts like it and ends like another.
fn lookalikes(name: Str, others: [Text]) -> List<Text> {
  var found: List<Text> = ["{name}~", "{name}.bak"]
  for at in 0..name.size {
    (start, rest) = (name[..at], name[at + 1..])
    found.extend(["{start}{rest}", "{start}0{rest}", "{start}1{rest}", "{start}f{name[at..]}"])
    found.extend(others.map(other => "{start}{other.last_bytes(at)}"))
  }

  found
    + ["-0", "-+", "--"].map(sign => name.replace("-", sign))
    + [name.replace(".saving", "-2.saving"), name.replace("log", "pages"), name.upper_ascii()]
}

test "every draft that parkmap can leave is removed by compact, and no other file by anything" {
  set_time_limit(120s)
  drafts = draft_names()
  others = drafts
    .flat_map(name => lookalikes(name, drafts))
    .filter(name => name.size > 2 and not drafts.has(name))
  for name in others { Fs.files["park/{name}"] = [1] }

  plant_row()
  expect change("park", [:remove(0), :remove(1)]) == :applied
  recover("park")
  for name in drafts { Fs.files["park/{name}"] = [1] }
  compact("park")
  expect drafts.filter(name => Fs.files.has("park/{name}")) == []
  expect others.filter(name => Fs.files.get("park/{name}") != [1]) == []
}
