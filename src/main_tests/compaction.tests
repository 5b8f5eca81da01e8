// The command `compact`.
import server/scenarios {
  check_all_or_nothing, check_concurrent, main_host, power_loss, read_file_bytes, run_command,
  write_file,
}
import ../main { with_machine }
import ../pages
import ../version_1
import ./machine {
  expect_error, park, reads, saved_file, with_half_applied_change, with_row_of_trees,
  with_small_park, with_version_1_store,
}

fn park_files() -> List<Text> {
  var names = List<Text>()
  main_host().edit_disk(disk => names = disk.files.keys().filter(name => name.contains("park/")))
  names.map(name => copy name.cut_last('/').1 else name)
}

test "compact shrinks a store, which gives the same answers and grows again" with scenarios {
  with_machine(() => {
    additions = List.filled_by(20, n => "add {n + 1} tree {n + 1},{n + 1} species=oak\n")
    removals = List.filled_by(20, n => if n + 1 == 7 { "" } else { "remove {n + 1}\n" })
    expect park("init --fanout 4") + park("apply", input: (additions + removals).join("")) == ""
    expect park("compact") == ""
    expect park("check") == "ok: 1 asset, 3 pages (0 free), R-tree height 1\n"
    expect saved_file("pages").size == 3 * 4096 and park_files() == ["pages"]
    expect park("nearest 10,11 -n 3 --where species=oak") == "5.00 7 tree 7,7 species=oak\n"

    outcome = run_command("park apply", input: "remove 7\ncompact\n")
    expect outcome.exit_code == 2 and outcome.stderr.starts_with("parkmap: line 2: ")
    benches = List.filled_by(5, n => "add {n + 1} bench {n + 1},0\n").join("")
    expect park("apply", input: benches) == ""
    expect park("check") == "ok: 6 assets, 8 pages (0 free), R-tree height 2\n"
  })
}

test "compact leaves other people's files, even if they look unfinished" with scenarios {
  with_small_park(() => {
    (site, notes) = ("north lawn\n", "call the arborist\n")
    write_file("park/.partial-tree-of-site", site)
    write_file("park/.notes.txt.0123456789abcdef.saving~", notes)
    expect park("compact") == ""
    expect read_file_bytes("park/.partial-tree-of-site") == site.bytes
    expect read_file_bytes("park/.notes.txt.0123456789abcdef.saving~") == notes.bytes
  })
}

test "compact is in the help, takes no arguments and needs a store" with scenarios {
  with_machine(() => {
    expect run_command("--help").stdout.contains("compact")
    expect_error("compact", 1, "there is no store at park: create one with init")
    main_host().edit_disk(disk => expect not disk.is_folder("park"))
    expect park("init") == ""
    for misuse in ["compact now", "compact ''", "compact --fanout 4"] {
      expect run_command("park {misuse}").exit_code == 2
    }
  })
}

// Compacting this store moves pages of both trees.
fn with_free_pages(scene: fn()) {
  with_row_of_trees(9, () => {
    expect park("apply", input: "remove 0\nremove 1\nremove 2\nset 8 a=b\n") == ""
    expect park("check") == "ok: 6 assets, 11 pages (4 free), R-tree height 2\n"
    scene()
  })
}

test "whatever fails, compacting is all or nothing" with scenarios {
  set_time_limit(300s)
  with_free_pages(() => check_all_or_nothing("park compact", reads: reads))
}

test "whatever fails, compacting a store of version 1 is all or nothing" with scenarios {
  set_time_limit(300s)
  var file = List<u8>()
  with_free_pages(() => file = version_1.downgrade(saved_file("pages")))
  with_machine(() => {
    expect park("init") == ""
    write_file("park/pages", file)
    power_loss()
    check_all_or_nothing("park compact", reads: reads)
  })
}

fn expect_log_is_finished() {
  before = park("list")
  expect park("compact") == "" and park("list") == before and park("area -9,-9 99,99") == before
  expect park("check").contains("(0 free)") and park_files() == ["pages"]
}

test "compact first finishes a change that's in the log, even in version 1" with scenarios {
  is_version_1 = each(false, true)
  if is_version_1 {
    with_version_1_store(true, expect_log_is_finished)
  } else {
    with_half_applied_change(expect_log_is_finished)
  }
}

test "the room that compact gave back stays given back after a power cut" with scenarios {
  with_free_pages(() => {
    expect park("compact") == ""
    power_loss()
    expect park_files() == ["pages"] and saved_file("pages").size == 7 * 4096
  })
}

test "compact changes nothing if there's no room for its log" with scenarios {
  with_free_pages(() => {
    before = saved_file("pages")
    main_host().edit_disk(disk => disk.free_bytes = 2 * pages.page_size)
    expect run_command("park compact").exit_code == 3
    expect saved_file("pages") == before and park_files() == ["pages"]
  })
}

test "a command that runs during a compaction acts as if they took turns" with scenarios {
  set_time_limit(300s)
  other = each("park add 9 trail 1,2 3,4 5,6", "park remove 5", "park list", "park compact")
  (first, second) = each(("park compact", other), (other, "park compact"))
  with_free_pages(() => check_concurrent(first, second, reads: reads))
}
