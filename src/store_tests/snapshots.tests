// Helpers that keep saved states of the store "park", and mix their pages.
import random { Rng }
import ../assets { Asset }
import ../model
import ../pages { Damage, page_size }
import ../samples { Spread }
import ../store { all, change, create, find, in_area, nearest }
import ../version_1
import ./parks { expect_same_answers, next_edit, passes_check, recovers }

with parks

// One saved state of the store: a copy of its file of pages, and the assets that it holds.
pub data Snapshot { file: List<u8>, plain: Map<Int, Asset> }

pub fn take_snapshot(plain: Map<Int, Asset>) -> Snapshot {
  Snapshot { file: Fs.files["park/pages"], plain }
}

// Puts the store back in that state, and commits up to `most` edits to it.
pub fn edited(edit rng: Rng, spread: Spread, state: Snapshot, most: Int) -> Snapshot {
  Fs.files["park/pages"] = state.file
  var plain = copy state.plain
  edits = List.filled_by(1 + rng.below(most), _ => next_edit(edit rng, spread, edit plain))
  expect change("park", edits) == :applied
  take_snapshot(plain)
}

pub fn new_park(edit rng: Rng, spread: Spread) -> Snapshot {
  create("park", 4)
  edited(edit rng, spread, take_snapshot(Map()), 40)
}

pub fn downgraded(state: Snapshot) -> Snapshot {
  Snapshot { ..state, file: version_1.downgrade(state.file) }
}

// Returns a store's file after some of its pages were put back as they'd been a few edits before.
pub fn with_stale_pages(edit rng: Rng, spread: Spread) -> List<u8> {
  var plain = Map<Int, Asset>()
  create("park", 4)
  versions = [40, 1 + rng.below(20)].map(count => {
    edits = List.filled_by(count, _ => next_edit(edit rng, spread, edit plain))
    expect change("park", edits) == :applied
    copy Fs.files["park/pages"]
  })

  var mixed = List<u8>()
  for start in 0..versions[1].size by page_size {
    is_stale = start < versions[0].size and rng.below(12) == 0
    mixed.extend(versions[if is_stale { 0 } else { 1 }][start..start + page_size])
  }

  mixed
}

// Each page of the first state, or now and then that page of one of the others.
fn mix(edit rng: Rng, first: Snapshot, others: [Snapshot]) -> List<u8> {
  odds = [2, 8, 30][rng.below(3)]
  var mixed = copy first.file[..page_size]
  for start in page_size..first.file.size by page_size {
    other = others[rng.below(others.size)]
    source = if start < other.file.size and rng.below(odds) == 0 { other } else { first }
    mixed.extend(source.file[start..start + page_size])
  }

  mixed
}

fn expect_same_answers_or_damage(edit rng: Rng, spread: Spread, plain: Map<Int, Asset>) {
  kept = plain.values().sorted_by(asset => asset.id)
  expect (all("park") catch Damage(_) { kept }) == kept
  for _ in 0..4 {
    (id, area) = (rng.below(60), samples.area(edit rng, spread))
    expect (find("park", id) catch Damage(_) { plain.get(id) }) == plain.get(id)

    inside = model.in_area(kept, area, []).map(found => plain[found])
    expect (in_area("park", area) catch Damage(_) { inside }) == inside

    found = nearest("park", area.low, 2) catch Damage(_) { continue }
    expect found.map(near => (near.asset, near.distance.centimeters()))
      == model.nearest(kept, area.low, 2, []).map(((near, gap)) => (plain[near], gap))
  }
}

// Every command has to report damage, or act on `state`. That goes on through edits and recoveries,
// and `check` never passes.
pub fn expect_mix_is_harmless(edit rng: Rng, spread: Spread, state: Map<Int, Asset>) {
  var plain = copy state
  for _ in 0..4 {
    expect_same_answers_or_damage(edit rng, spread, plain)
    expect not passes_check()
    _ = recovers()

    before = copy Fs.files
    var after = copy plain
    _ = change("park", [next_edit(edit rng, spread, edit after)]) catch Damage(_) {
      expect Fs.files == before
      continue
    }

    plain = after
  }

  expect not passes_check()
}

pub fn expect_mixes_are_harmless(edit rng: Rng, spread: Spread, states: [Snapshot]) {
  for first in states {
    mixed = mix(edit rng, first, states)
    Fs.files["park/pages"] = mixed
    if mixed == first.file {
      expect_same_answers(edit rng, spread, first.plain)
    } else {
      expect_mix_is_harmless(edit rng, spread, first.plain)
    }
  }
}
