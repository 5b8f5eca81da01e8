// Files that are damaged, or don't belong together.
import server/scenarios { read_file_bytes, run_command, write_file }
import ../main { with_machine }
import ../pages
import ../version_1
import ./machine {
  expect_error, leave_change_half_applied, park, saved_file, with_half_applied_change,
  with_row_of_trees, with_small_park,
}

test "a damaged page is reported, with no answer" with scenarios {
  with_small_park(() => {
    expect park("check") == "ok: 3 assets, 3 pages (0 free), R-tree height 1\n"
    var saved = read_file_bytes("park/pages") else panic("the store exists")
    saved[pages.page_size + 20] ^= 1
    write_file("park/pages", saved)
    for command in ["check", "area 0,0 1,1", "nearest 0,0", "remove 1", "compact"] {
      expect_error(command, 4, "the store is damaged: page 1 fails its checksum")
    }
  })
}

test "a file of pages that no store could have is reported" with scenarios {
  with_machine(() => {
    write_file("park/pages", "not a store\n")
    expect_error("list", 4, "the store is damaged: page 0 is missing")
  })
}

// Each of these opens the store.
const commands: List<Text> = [
  "list", "show 1", "area 0,0 9,9", "nearest 0,0", "check", "recover", "apply", "add 50 tree 0,0",
  "move 1 0,0", "remove 1", "set 1 a=b", "unset 1 a", "compact",
]

fn expect_log_stops_every_command() {
  before = (saved_file("pages"), saved_file("log"))
  for command in commands {
    expect_error(command, 4, "the store is damaged: the log doesn't belong to the pages")
  }

  expect (saved_file("pages"), saved_file("log")) == before
}

test "an old log that's put back stops every command" with scenarios {
  with_half_applied_change(() => {
    old_log = saved_file("log")
    expect park("move 1 1,2") == ""
    write_file("park/log", old_log)
    expect_log_stops_every_command()
  })
}

test "pages that missed a commit before the log's stop every command" with scenarios {
  with_row_of_trees(30, () => {
    old_pages = saved_file("pages")
    expect park("move 29 29,30") == "" and saved_file("pages").size == old_pages.size
    leave_change_half_applied()
    write_file("park/pages", old_pages)
    expect_log_stops_every_command()
  })
}

test "a log stops every command if the pages were swapped for another store's" with scenarios {
  with_half_applied_change(() => {
    // Like the pages that the log was made for, these have had one commit.
    benches = List.filled_by(99, n => "add {n} bench {n},0\n").join("")
    expect run_command("other init --fanout 4").exit_code == 0
    expect run_command("other apply", input: benches).exit_code == 0
    write_file("park/pages", read_file_bytes("other/pages") else panic("the store exists"))
    expect_log_stops_every_command()
  })
}

test "an old log stops every command, even beside a damaged header" with scenarios {
  with_half_applied_change(() => {
    old_log = saved_file("log")
    expect park("add 100 bench 1,2") == ""
    var damaged = saved_file("pages")
    damaged[9] ^= 1
    write_file("park/pages", damaged)
    write_file("park/log", old_log)
    expect_log_stops_every_command()
  })
}

test "an edit doesn't cut off pages that an old header leaves out" with scenarios {
  with_row_of_trees(30, () => {
    old_header = copy saved_file("pages")[..pages.page_size]
    expect park("apply", input: List.filled_by(9, n => "add {n + 30} tree 99,{n}\n").join("")) == ""
    mixed = old_header + saved_file("pages")[pages.page_size..]
    write_file("park/pages", mixed)
    expect run_command("park move 1 1,1.5").exit_code == 4 and saved_file("pages") == mixed
  })
}

test "a file that mixes two saved states gives no answer that shows the mix" with scenarios {
  with_machine(() => {
    expect park("init") + park("add 1 tree 1,0") + park("add 2 tree 2,0") == ""
    start = copy saved_file("pages")[..8192]
    expect park("apply", input: "move 1 1,0.5\nmove 2 2,0.5\n") == ""
    var mixed = start + saved_file("pages")[8192..]
    is_version_1 = each(false, true)
    if is_version_1 { mixed = version_1.downgrade(mixed) }
    write_file("park/pages", mixed)

    // These needn't read page 2, unless there's an upgrade to do.
    expect park("area 0,0.5 10,1") == ""
    expect run_command("park recover").exit_code == if is_version_1 { 4 } else { 0 }
    for command in [
      "list", "show 1", "area 0,0 9,9", "move 1 3,3", "add 3 tree 0,0", "check", "compact",
    ] {
      expect_error(command, 4, "the store is damaged: page 2 is from another saved state")
    }

    expect saved_file("pages") == mixed
  })
}

test "an edit isn't saved to a file that was cut short" with scenarios {
  with_row_of_trees(31, () => {
    var cut = saved_file("pages")
    cut.truncate(cut.size - pages.page_size)
    write_file("park/pages", cut)
    expect run_command("park add 100 tree 0,0").exit_code == 4 and saved_file("pages") == cut
  })
}
