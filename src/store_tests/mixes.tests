// Files that have pages from several saved states.
import io
import random
import ../faults { leave_next_commit_in_log }
import ../pages { page_size }
import ../samples { Spread }
import ../store { change, recover }
import ./parks { expect_same_answers, next_edit }
import ./snapshots {
  edited, expect_mix_is_harmless, expect_mixes_are_harmless, new_park, take_snapshot,
}

with parks

test "a mix of saved states is reported, or else acts as its header's state" (
  seed: u32,
  spread: Spread,
) {
  set_time_limit(120s)
  var rng = random.new(seed)

  // Three states in a row, and a copy that went its own way.
  var states = List.filled(1, new_park(edit rng, spread))
  for origin in [0, 1, 0] { states.push(edited(edit rng, spread, states[origin], 4)) }
  expect_mixes_are_harmless(edit rng, spread, states)
}

test "deleting the log after a crash leaves a whole state, or one that's reported" (seed: u32) {
  set_time_limit(120s)
  var rng = random.new(seed)
  before = new_park(edit rng, :ordinary)
  var plain = copy before.plain
  edits = List.filled_by(3, _ => next_edit(edit rng, :ordinary, edit plain))
  leave_next_commit_in_log()
  expect change("park", edits) is :only_logged(_)

  Disk.power_loss_after = rng.below(30)
  recover("park") catch io.Error(_) {}
  Disk.restart(rng.below(9))
  crashed = copy Fs.files["park/pages"]
  recover("park")
  after = take_snapshot(plain)

  Fs.files["park/pages"] = crashed
  state = if crashed[..page_size] == before.file[..page_size] { before } else { after }
  if crashed == state.file {
    expect_same_answers(edit rng, :ordinary, state.plain)
  } else {
    expect_mix_is_harmless(edit rng, :ordinary, state.plain)
  }
}
