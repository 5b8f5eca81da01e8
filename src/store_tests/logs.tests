// Which pages a log is replayed over.
import io
import random
import ../faults { leave_next_commit_in_log }
import ../samples { Spread }
import ../store { change, recover }
import ./parks { expect_same_answers, next_edit, recovers }
import ./snapshots { Snapshot, edited, new_park, take_snapshot }

with parks

fn expect_log_suits_only_its_own_pages(seed: u32, spread: Spread) {
  var rng = random.new(seed)
  start = new_park(edit rng, spread)
  before = edited(edit rng, spread, start, 5)

  var plain = copy before.plain
  edits = List.filled_by(1 + rng.below(5), _ => next_edit(edit rng, spread, edit plain))
  leave_next_commit_in_log()
  expect change("park", edits) is :only_logged(_)
  log = copy Fs.files["park/log"]
  recover("park")
  after = take_snapshot(plain)

  // The pages just before and after the log, and from the past, the future and two other copies.
  var states: List<Snapshot> = [before, after, start]
  for origin in [after, before, start] { states.push(edited(edit rng, spread, origin, 9)) }
  for state in states {
    for is_header_damaged in [false, true] {
      Fs.files["park/pages"] = state.file
      Fs.files["park/log"] = log
      if is_header_damaged { Fs.files["park/pages"][9] ^= 1 }
      if state == before or state == after {
        expect recovers() and Fs.files["park/pages"] == after.file
      } else {
        expect not recovers()
      }
    }
  }
}

test "a log is replayed over its own pages, and no others" (seed: u32, spread: Spread) {
  set_time_limit(120s)
  expect_log_suits_only_its_own_pages(seed, spread)
}

// With this seed, the log puts a page of the catalog back just as it was two commits before.
test "an older page isn't taken for the log's own because it holds the same rows" {
  expect_log_suits_only_its_own_pages(1820882887, :crowded)
}

test "a log is replayed wherever the power failed, even if that garbled the pages" (seed: u32) {
  var rng = random.new(seed)
  spread: Spread = each(:ordinary, :surveyed)
  var plain = new_park(edit rng, spread).plain
  edits = List.filled_by(9, _ => next_edit(edit rng, spread, edit plain))
  leave_next_commit_in_log()
  expect change("park", edits) is :only_logged(_)

  Fs.garbles_torn_writes = true
  for _ in 0..3 {
    Disk.power_loss_after = rng.below(40)
    recover("park") catch io.Error(_) {}
    Disk.restart(rng.below(9))
  }

  recover("park")
  expect_same_answers(edit rng, spread, plain)
}
