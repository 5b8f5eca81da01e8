// Stores in version 1 of the layout, and their upgrades.
import io
import random { Rng }
import ../assets { Asset }
import ../faults { leave_next_commit_in_log }
import ../pages { Damage, page_size }
import ../samples { Spread }
import ../store { all, change, change_without_upgrade, check, recover }
import ../version_1
import ./parks {
  expect_same_answers, grid_side, grid_tree, next_edit, one_detail, passes_check, plant_grid,
  recovers,
}
import ./snapshots {
  Snapshot, downgraded, edited, expect_mixes_are_harmless, new_park, take_snapshot,
  with_stale_pages,
}

with parks

fn edited_without_upgrade(edit rng: Rng, spread: Spread, state: Snapshot) -> Snapshot {
  Fs.files["park/pages"] = state.file
  var plain = copy state.plain
  change_without_upgrade(next_edit(edit rng, spread, edit plain))
  take_snapshot(plain)
}

test "a mix of a store's last state in version 1 and its later ones is reported, or acts as one" (
  seed: u32,
  spread: Spread,
) {
  set_time_limit(120s)
  var rng = random.new(seed)
  var states = List.filled(1, downgraded(new_park(edit rng, spread)))
  for origin in [0, 1, 0] {
    states.push(edited_without_upgrade(edit rng, spread, states[origin]))
  }

  states.push(edited(edit rng, spread, states[2], 4))
  expect_mixes_are_harmless(edit rng, spread, states)
}

test "setting a detail doesn't hide a root of the R-tree from another state in version 1" {
  plant_grid(1)
  earlier = version_1.downgrade(Fs.files["park/pages"])
  expect change("park", [:move(0, grid_tree(1).points)]) == :applied
  later = version_1.downgrade(Fs.files["park/pages"])
  Fs.files["park/pages"] =
    later[..page_size] + earlier[page_size..2 * page_size] + later[2 * page_size..]
  expect change("park", [:set(5, one_detail())]) fails Damage {
    problem: "page 1 is from another saved state",
  }
}

test "a large store in version 1 takes details, before and after its upgrade" {
  plant_grid(1)
  Fs.files["park/pages"] = version_1.downgrade(Fs.files["park/pages"])
  for id in [5, 900] {
    expect change("park", [:set(id, one_detail())]) == :applied
    expect check("park").assets == grid_side * grid_side
    recover("park")
  }

  expect all("park").filter(tree => not tree.details.is_empty())
    == [5, 900].map(id => Asset { ..grid_tree(id), details: one_detail() })
}

test "an upgrade protects a store from all of its states in version 1" (seed: u32, spread: Spread) {
  set_time_limit(120s)
  var rng = random.new(seed)
  first = new_park(edit rng, spread)
  earlier = [first, edited(edit rng, spread, first, 4)].map(state => downgraded(state))
  Fs.files["park/pages"] = earlier[1].file
  upgraded = if each(false, true) {
    edited(edit rng, spread, earlier[1], 1)
  } else {
    recover("park")
    take_snapshot(earlier[1].plain)
  }

  expect_same_answers(edit rng, spread, upgraded.plain)
  for old_state in earlier {
    for start in page_size..old_state.file.size by page_size {
      end = start + page_size
      Fs.files["park/pages"] =
        upgraded.file[..start] + old_state.file[start..end] + upgraded.file[end..]
      expect not passes_check()
    }
  }
}

test "an upgrade doesn't hide a mix in version 1 that check finds" (seed: u32, spread: Spread) {
  var rng = random.new(seed)
  mixed = version_1.downgrade(with_stale_pages(edit rng, spread))
  Fs.files["park/pages"] = mixed
  if not passes_check() {
    expect not recovers()
    expect change("park", [:add(samples.asset(edit rng, spread, 99))]) fails Damage { .. }
    expect Fs.files["park/pages"] == mixed
  }
}

test "a recovery fails if its upgrade can't be applied, and the next one finishes it" {
  var rng = random.new(1)
  park = downgraded(new_park(edit rng, :ordinary))
  Fs.files["park/pages"] = park.file
  leave_next_commit_in_log()
  expect recover("park") fails io.Error { reason: :full, .. }
  expect_same_answers(edit rng, :ordinary, park.plain)
  expect recovers() and Fs.files.keys() == ["park/pages"]
}
