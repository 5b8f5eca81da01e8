// These tests run the real main on a simulated machine.
import server/scenarios {
  check_all_or_nothing, check_concurrent, main_host, power_loss, read_file_bytes, run_command,
  write_file,
}
import ./main_tests/machine {
  bench, bend, expect_error, leave_change_half_applied, oak, park, reads, saved_file,
  with_half_applied_change, with_row_of_trees, with_small_park, with_version_1_store,
}
import ./version_1

pub fn with_machine(scene: fn()) { scenarios.run(main, autostart: false, scene) }

test "assets that were added can be shown and listed" with scenarios {
  with_small_park(() => {
    expect park("show 3") == bend
    expect park("list") == oak + bench + bend
  })
}

test "an area search takes any two opposite corners, and a kind" with scenarios {
  with_small_park(() => {
    expect park("area 1,1 99,99") == oak
    expect park("area 10,-1 -3,30") == oak + bench + bend
    expect park("area 10,-1 -3,30 --kind trail") == bend
    expect park("area 200,200 300,300") == ""
  })
}

test "a nearest search prints distances, and takes a count and a kind" with scenarios {
  with_small_park(() => {
    expect park("nearest 10,21") == "0.50 {oak}"
    expect park("nearest 10,21 -n 9") == "0.50 {oak}21.00 {bend}21.40 {bench}"
    expect park("nearest 10,21 --kind bench") == "21.40 {bench}"
    expect run_command("park nearest 0,0 -n 0").exit_code == 2
  })
}

test "the help gives the least count that a nearest search takes" with scenarios {
  with_machine(() => {
    expect park("nearest --help").contains("how many to print (at least 1) (1 by default)\n")
  })
}

test "searches go by the centimeter, and the largest id and coordinates are kept" with scenarios {
  with_machine(() => {
    corner = "9223372036854775807 tree -10000000,10000000\n"
    batch = "\u{feff}add 3 trail 0,0 5,5 name=\"Lake Loop\"\nmove 3 0,0 100,0 100,100\n"
      + "add 1 tree 60.01,50\nadd 2 bench 60,50\nadd {corner}"
    expect park("init") + park("apply", input: batch) == ""

    refused = "remove 1\nadd 9 trail 0,0\nremove x\n"
    expect_error("apply", 1, "line 2: a trail needs at least two points", input: refused)
    bad_id = "'x' isn't an id: write a whole number from 0 to 9223372036854775807"
    expect_error("apply", 2, "line 3: {bad_id}", input: "{refused}remove 2")

    expect park("area 99.99,99 60.01,0.01") == "1 tree 60.01,50\n"
    expect park("nearest 60,40 -n 3")
      == "10.00 2 bench 60,50\n10.00 1 tree 60.01,50\n"
        + "40.00 3 trail 0,0 100,0 100,100 name=\"Lake Loop\"\n"
    expect park("show 9223372036854775807") == corner
  })
}

test "an asset that's moved or removed is no longer found where it was" with scenarios {
  with_small_park(() => {
    expect park("move 1 500,500") + park("move 3 400,0 600,0") + park("remove 2") == ""
    expect park("area -10,-10 100,100") == ""
    expect park("area 500,0 500,500") == "1 tree 500,500\n3 trail 400,0 600,0\n"
  })
}

test "a request that can't be met changes nothing" with scenarios {
  with_machine(() => expect_error("list", 1, "there is no store at park: create one with init"))
  with_small_park(() => {
    expect_error("init", 1, "there is already a store at park")
    expect_error("add 1 bench 0,0", 1, "there is already an asset 1")
    expect_error("add 4 trail 0,0", 1, "a trail needs at least two points")
    expect_error("show 4", 1, "there is no asset 4")
    expect_error("remove 4", 1, "there is no asset 4")
    expect_error("move 4 0,0", 1, "there is no asset 4")
    expect_error("move 1 0,0 1,1", 1, "a tree needs exactly one point")
    for misuse in ["show x", "add 4 pond 0,0", "area 0,0 1", "init --fanout 3", ""] {
      expect run_command("park {misuse}").exit_code == 2
    }

    expect park("list") == oak + bench + bend
  })
}

test "a damaged page is reported, with no answer" with scenarios {
  with_small_park(() => {
    expect park("check") == "ok: 3 assets, 3 pages (0 free), R-tree height 1\n"
    var saved = read_file_bytes("park/pages") else panic("the store exists")
    saved[pages.page_size + 20] ^= 1
    write_file("park/pages", saved)
    for command in ["check", "area 0,0 1,1", "nearest 0,0", "remove 1", "compact"] {
      expect_error(command, 4, "the store is damaged: page 1 fails its checksum")
    }
  })
}

test "a file of pages that no store could have is reported" with scenarios {
  with_machine(() => {
    write_file("park/pages", "not a store\n")
    expect_error("list", 4, "the store is damaged: page 0 is missing")
  })
}

test "by default, a page splits only once it has more than 160 entries" with scenarios {
  with_machine(() => {
    expect park("init") == ""
    expect park("apply", input: List.filled_by(160, n => "add {n} tree {n},0\n").join("")) == ""
    expect park("check") == "ok: 160 assets, 3 pages (0 free), R-tree height 1\n"
    expect park("add 160 tree 160,0") == ""
    expect park("check") == "ok: 161 assets, 7 pages (0 free), R-tree height 2\n"
  })
}

test "whatever fails, creating a store is all or nothing" with scenarios {
  with_machine(() => check_all_or_nothing("park init", reads: reads))
}

test "whatever fails, an edit that splits both roots is all or nothing" with scenarios {
  set_time_limit(300s)
  with_row_of_trees(4, () => {
    expect park("check") == "ok: 4 assets, 3 pages (0 free), R-tree height 1\n"
    check_all_or_nothing("park add 9 trail 0,5 5,5 5,0", reads: reads)
  })
}

test "whatever fails, an edit that dissolves a page is all or nothing" with scenarios {
  set_time_limit(300s)
  with_row_of_trees(5, () => {
    expect park("check") == "ok: 5 assets, 7 pages (0 free), R-tree height 2\n"
    check_all_or_nothing("park remove 0", reads: reads)
  })
}

test "whatever fails, a batch that frees and reuses pages is all or nothing" with scenarios {
  set_time_limit(300s)
  batch = "remove 0\nremove 1\nmove 7 -5,5\nadd 20 trail 9,0 9,9 0,9 0,0\n"
  with_row_of_trees(9, () => check_all_or_nothing("park apply", input: batch, reads: reads))
}

test "whatever fails, a change of details that splits a page is all or nothing" with scenarios {
  set_time_limit(300s)
  with_row_of_trees(3, () => {
    expect park("set 1 a=old b=kept") + park("check")
      == "ok: 3 assets, 3 pages (0 free), R-tree height 1\n"
    check_all_or_nothing("park set 1 a={"x".repeat(1000)}", reads: reads)
  })
}

test "a saved change outlasts a full disk and a power cut, and is then applied" with scenarios {
  with_half_applied_change(() => {
    power_loss()
    before = park("list") + park("check")
    expect before.contains("99 trail") and park("recover") == ""
    expect park("list") + park("check") == before and read_file_bytes("park/log") is none
  })
}

test "whatever fails in a recovery, nothing is lost" with scenarios {
  set_time_limit(300s)
  with_half_applied_change(() => check_all_or_nothing("park recover", reads: reads))
}

test "whatever fails, an edit that has to recover first is all or nothing" with scenarios {
  set_time_limit(300s)
  with_half_applied_change(() => check_all_or_nothing("park remove 3", reads: reads))
}

// Each of these opens the store.
const commands: List<Text> = [
  "list", "show 1", "area 0,0 9,9", "nearest 0,0", "check", "recover", "apply", "add 50 tree 0,0",
  "move 1 0,0", "remove 1", "set 1 a=b", "unset 1 a", "compact",
]

fn expect_log_stops_every_command() {
  before = (saved_file("pages"), saved_file("log"))
  for command in commands {
    expect_error(command, 4, "the store is damaged: the log doesn't belong to the pages")
  }

  expect (saved_file("pages"), saved_file("log")) == before
}

test "an old log that's put back stops every command" with scenarios {
  with_half_applied_change(() => {
    old_log = saved_file("log")
    expect park("move 1 1,2") == ""
    write_file("park/log", old_log)
    expect_log_stops_every_command()
  })
}

test "pages that missed a commit before the log's stop every command" with scenarios {
  with_row_of_trees(30, () => {
    old_pages = saved_file("pages")
    expect park("move 29 29,30") == "" and saved_file("pages").size == old_pages.size
    leave_change_half_applied()
    write_file("park/pages", old_pages)
    expect_log_stops_every_command()
  })
}

test "a log stops every command if the pages were swapped for another store's" with scenarios {
  with_half_applied_change(() => {
    // Like the pages that the log was made for, these have had one commit.
    benches = List.filled_by(99, n => "add {n} bench {n},0\n").join("")
    expect run_command("other init --fanout 4").exit_code == 0
    expect run_command("other apply", input: benches).exit_code == 0
    write_file("park/pages", read_file_bytes("other/pages") else panic("the store exists"))
    expect_log_stops_every_command()
  })
}

test "an old log stops every command, even beside a damaged header" with scenarios {
  with_half_applied_change(() => {
    old_log = saved_file("log")
    expect park("add 100 bench 1,2") == ""
    var damaged = saved_file("pages")
    damaged[9] ^= 1
    write_file("park/pages", damaged)
    write_file("park/log", old_log)
    expect_log_stops_every_command()
  })
}

test "an edit doesn't cut off pages that an old header leaves out" with scenarios {
  with_row_of_trees(30, () => {
    old_header = copy saved_file("pages")[..pages.page_size]
    expect park("apply", input: List.filled_by(9, n => "add {n + 30} tree 99,{n}\n").join("")) == ""
    mixed = old_header + saved_file("pages")[pages.page_size..]
    write_file("park/pages", mixed)
    expect run_command("park move 1 1,1.5").exit_code == 4 and saved_file("pages") == mixed
  })
}

test "a file that mixes two saved states gives no answer that shows the mix" with scenarios {
  with_machine(() => {
    expect park("init") + park("add 1 tree 1,0") + park("add 2 tree 2,0") == ""
    start = copy saved_file("pages")[..8192]
    expect park("apply", input: "move 1 1,0.5\nmove 2 2,0.5\n") == ""
    var mixed = start + saved_file("pages")[8192..]
    is_version_1 = each(false, true)
    if is_version_1 { mixed = version_1.downgrade(mixed) }
    write_file("park/pages", mixed)

    // These needn't read page 2, unless there's an upgrade to do.
    expect park("area 0,0.5 10,1") == ""
    expect run_command("park recover").exit_code == if is_version_1 { 4 } else { 0 }
    for command in [
      "list", "show 1", "area 0,0 9,9", "move 1 3,3", "add 3 tree 0,0", "check", "compact",
    ] {
      expect_error(command, 4, "the store is damaged: page 2 is from another saved state")
    }

    expect saved_file("pages") == mixed
  })
}

test "an edit isn't saved to a file that was cut short" with scenarios {
  with_row_of_trees(31, () => {
    var cut = saved_file("pages")
    cut.truncate(cut.size - pages.page_size)
    write_file("park/pages", cut)
    expect run_command("park add 100 tree 0,0").exit_code == 4 and saved_file("pages") == cut
  })
}

test "a store of version 1 gives the same answers, with or without a log" with scenarios {
  has_log = each(false, true)
  with_version_1_store(has_log, () => {
    first = if has_log { "0 tree 0,0.5\n" } else { "0 tree 0,0\n" }
    listing = first + List.filled_by(5, n => "{n + 1} tree {n + 1},{n + 1}\n").join("")
    for command in ["apply", "recover", "move 5 5,5", "recover"] {
      expect park("list") == listing and park("area 0,0 9,9") == listing
      expect park("check") == "ok: 6 assets, 7 pages (0 free), R-tree height 2\n"
      expect park(command) == ""
    }
  })
}

test "a store of version 1 takes details, with or without a log" with scenarios {
  with_version_1_store(each(false, true), () => {
    expected = park("list").replace("3,3\n", "3,3 a=b\n")
    expect park("set 3 a=b") == "" and park("list") == expected
    expect park("check").starts_with("ok: 6 assets")
  })
}

test "whatever fails, the first edit of a store of version 1 is all or nothing" with scenarios {
  set_time_limit(300s)
  with_version_1_store(each(false, true), () => check_all_or_nothing("park remove 3", reads: reads))
}

test "whatever fails in an upgrade, nothing is lost" with scenarios {
  set_time_limit(300s)
  with_version_1_store(each(false, true), () => check_all_or_nothing("park recover", reads: reads))
}

test "a batch that's refused or empty doesn't upgrade a store" with scenarios {
  with_version_1_store(false, () => {
    expect_error("apply", 1, "line 2: there is no asset 1", input: "remove 1\nremove 1\n")
    expect park("apply", input: "# nothing\n") == ""
      and saved_file("pages") == version_1.saved_pages
  })
}

fn park_files() -> List<Text> {
  var names = List<Text>()
  main_host().edit_disk(disk => names = disk.files.keys().filter(name => name.contains("park/")))
  names.map(name => copy name.cut_last('/').1 else name)
}

test "compact shrinks a store, which gives the same answers and grows again" with scenarios {
  with_machine(() => {
    additions = List.filled_by(20, n => "add {n + 1} tree {n + 1},{n + 1} species=oak\n")
    removals = List.filled_by(20, n => if n + 1 == 7 { "" } else { "remove {n + 1}\n" })
    expect park("init --fanout 4") + park("apply", input: (additions + removals).join("")) == ""
    expect park("compact") == ""
    expect park("check") == "ok: 1 asset, 3 pages (0 free), R-tree height 1\n"
    expect saved_file("pages").size == 3 * 4096 and park_files() == ["pages"]
    expect park("nearest 10,11 -n 3 --where species=oak") == "5.00 7 tree 7,7 species=oak\n"

    outcome = run_command("park apply", input: "remove 7\ncompact\n")
    expect outcome.exit_code == 2 and outcome.stderr.starts_with("parkmap: line 2: ")
    benches = List.filled_by(5, n => "add {n + 1} bench {n + 1},0\n").join("")
    expect park("apply", input: benches) == ""
    expect park("check") == "ok: 6 assets, 8 pages (0 free), R-tree height 2\n"
  })
}

test "compact leaves other people's files, even if they look unfinished" with scenarios {
  with_small_park(() => {
    (site, notes) = ("north lawn\n", "call the arborist\n")
    write_file("park/.partial-tree-of-site", site)
    write_file("park/.notes.txt.0123456789abcdef.saving~", notes)
    expect park("compact") == ""
    expect read_file_bytes("park/.partial-tree-of-site") == site.bytes
    expect read_file_bytes("park/.notes.txt.0123456789abcdef.saving~") == notes.bytes
  })
}

test "compact is in the help, takes no arguments and needs a store" with scenarios {
  with_machine(() => {
    expect run_command("--help").stdout.contains("compact")
    expect_error("compact", 1, "there is no store at park: create one with init")
    main_host().edit_disk(disk => expect not disk.is_folder("park"))
    expect park("init") == ""
    for misuse in ["compact now", "compact ''", "compact --fanout 4"] {
      expect run_command("park {misuse}").exit_code == 2
    }
  })
}

// Compacting this store moves pages of both trees.
fn with_free_pages(scene: fn()) {
  with_row_of_trees(9, () => {
    expect park("apply", input: "remove 0\nremove 1\nremove 2\nset 8 a=b\n") == ""
    expect park("check") == "ok: 6 assets, 11 pages (4 free), R-tree height 2\n"
    scene()
  })
}

test "whatever fails, compacting is all or nothing" with scenarios {
  set_time_limit(300s)
  with_free_pages(() => check_all_or_nothing("park compact", reads: reads))
}

test "whatever fails, compacting a store of version 1 is all or nothing" with scenarios {
  set_time_limit(300s)
  var file = List<u8>()
  with_free_pages(() => file = version_1.downgrade(saved_file("pages")))
  with_machine(() => {
    expect park("init") == ""
    write_file("park/pages", file)
    power_loss()
    check_all_or_nothing("park compact", reads: reads)
  })
}

test "compact first finishes a change that's in the log, even in version 1" with scenarios {
  is_version_1 = each(false, true)
  if is_version_1 {
    with_version_1_store(true, expect_log_is_finished)
  } else {
    with_half_applied_change(expect_log_is_finished)
  }
}

fn expect_log_is_finished() {
  before = park("list")
  expect park("compact") == "" and park("list") == before and park("area -9,-9 99,99") == before
  expect park("check").contains("(0 free)") and park_files() == ["pages"]
}

test "the room that compact gave back stays given back after a power cut" with scenarios {
  with_free_pages(() => {
    expect park("compact") == ""
    power_loss()
    expect park_files() == ["pages"] and saved_file("pages").size == 7 * 4096
  })
}

test "compact changes nothing if there's no room for its log" with scenarios {
  with_free_pages(() => {
    before = saved_file("pages")
    main_host().edit_disk(disk => disk.free_bytes = 2 * pages.page_size)
    expect run_command("park compact").exit_code == 3
    expect saved_file("pages") == before and park_files() == ["pages"]
  })
}

test "a command that runs during a compaction acts as if they took turns" with scenarios {
  set_time_limit(300s)
  other = each("park add 9 trail 1,2 3,4 5,6", "park remove 5", "park list", "park compact")
  (first, second) = each(("park compact", other), (other, "park compact"))
  with_free_pages(() => check_concurrent(first, second, reads: reads))
}

table Concurrent | arguments: Str {
  add            | "park add 9 bench 1,2"
  move           | "park move 0 8,8"
  remove         | "park remove 0"
  search         | "park nearest 0,0 -n 9"
}

test "two commands at once act as if one ran after the other" with scenarios {
  set_time_limit(300s)
  (first, second) = (each(Concurrent.all), each(Concurrent.all))
  with_row_of_trees(5, () => check_concurrent(first.arguments, second.arguments, reads: reads))
}

test "two changes to one asset's details at once lose neither" with scenarios {
  with_row_of_trees(1, () => {
    expect park("set 0 a=1") == ""
    other = each("park set 0 c=3", "park unset 0 a", "park move 0 8,8")
    check_concurrent("park set 0 b=2", other, reads: reads)
  })
}

test "of two commands that create a store at once, only one does" with scenarios {
  with_machine(() => check_concurrent("park init", "park init --fanout 4", reads: reads))
}
