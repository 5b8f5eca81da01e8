// Helpers that run commands on the store "park" of a simulated machine, and set that store up.
import server/scenarios {
  CommandResult, main_host, power_loss, read_file_bytes, run_command, write_file,
}
import ../main { with_machine }
import ../version_1

// Runs a command that has to succeed, and returns what it printed.
pub fn park(arguments: Str, input: Str = "") -> Text {
  outcome = run_command("park {arguments}", input: input)
  expect outcome.exit_code == 0 and outcome.stderr == ""
  outcome.stdout
}

pub fn expect_error(arguments: Str, exit_code: Int, message: Str, input: Str = "") {
  expect run_command("park {arguments}", input: input)
    == CommandResult { exit_code, stderr: "parkmap: {message}\n" }
}

pub fn saved_file(name: Str) -> List<u8> {
  read_file_bytes("park/{name}") else panic("the store has this file")
}

// Between them, these read both trees and the free list.
pub const reads: List<Text> = ["park list", "park area -99,-99 99,99", "park check"]

pub const oak = "1 tree 10,20.5\n"

pub const bench = "2 bench -3,4\n"

pub const bend = "3 trail 0,0 100,0 100,100\n"

pub fn with_small_park(scene: fn()) {
  with_machine(() => {
    expect park("init") == ""
    for asset in [bend, oak, bench] { expect park("add {asset.trim()}") == "" }
    scene()
  })
}

const survey = """
  add 1 tree 1,0 species=ash condition=poor
  add 2 tree 3,4 species=oak condition=good
  add 3 tree 6,8 species="oak" condition=poor inspected=2026-11-02 tag=17
  add 4 tree 0,2 species=oak condition=poor
  add 5 trail -20,12 20,12 name="Lake Loop" condition=closed
  add 6 tree 0,3 species=érable condition=Poor
  set 2 condition=poor height=21.5
  unset 3 tag
  move 3 0,-5
  remove 4
  add 4 bench 0,2
  """

// What each of those assets prints, in order of id.
const surveyed: List<Text> = [
  `1 tree 1,0 condition=poor species=ash`,
  `2 tree 3,4 condition=poor height=21.5 name="The \"Old\" Oak" ref="a=b\\c" species=oak`,
  `3 tree 0,-5 condition=poor inspected=2026-11-02 species=oak`,
  `4 bench 0,2`,
  `5 trail -20,12 20,12 condition=closed name="Lake Loop"`,
  `6 tree 0,3 condition=Poor species="érable"`,
]

pub fn lines_of(ids: [Int]) -> Text { ids.map(id => "{surveyed[id - 1]}\n").join("") }

pub fn with_survey(scene: fn()) {
  with_machine(() => {
    expect park("init") + park("apply", input: "{survey}\n") == ""
    expect park(`set 2 'name=The "Old" Oak' 'ref=a=b\c'`) == ""
    scene()
  })
}

// Adds this many trees to a store whose pages hold only four entries.
pub fn with_row_of_trees(count: Size, scene: fn()) {
  with_machine(() => {
    expect park("init --fanout 4") == ""
    expect park("apply", input: List.filled_by(count, n => "add {n} tree {n},{n}\n").join("")) == ""
    scene()
  })
}

// Adds a trail while the file of pages can't grow, which leaves the change half applied.
pub fn leave_change_half_applied() {
  size = saved_file("pages").size
  main_host().edit_disk(disk => disk.max_file_size = size)
  outcome = run_command("park add 99 trail 0,5 5,5 5,0 0,5")
  expect outcome.exit_code == 0 and outcome.stderr.contains("the change is saved in the log")
  expect run_command("park remove 1").exit_code == 3
  expect park("area 0,5 0,5") == "99 trail 0,5 5,5 5,0 0,5\n"
  main_host().edit_disk(disk => disk.max_file_size = 1 << 30)
}

pub fn with_half_applied_change(scene: fn()) {
  with_row_of_trees(30, () => {
    leave_change_half_applied()
    scene()
  })
}

// The log, if there is one, is as a crash left it.
pub fn with_version_1_store(has_log: Bool, scene: fn()) {
  with_machine(() => {
    expect park("init") == ""
    write_file("park/pages", version_1.saved_pages)
    if has_log { write_file("park/log", version_1.saved_log) }
    power_loss()
    scene()
  })
}
