// These tests run the real main on a simulated machine.
import random
import server/scenarios {
  check_all_or_nothing, check_concurrent, main_host, power_loss, read_file_bytes, run_command,
  write_file,
}
import ./geometry { Point }
import ./main_tests/machine {
  bench, bend, expect_error, leave_change_half_applied, lines_of, oak, park, reads, saved_file,
  with_half_applied_change, with_row_of_trees, with_small_park, with_survey, with_version_1_store,
}
import ./model
import ./samples { Filters }
import ./version_1

pub fn with_machine(scene: fn()) { scenarios.run(main, autostart: false, scene) }

test "assets that were added can be shown and listed" with scenarios {
  with_small_park(() => {
    expect park("show 3") == bend
    expect park("list") == oak + bench + bend
  })
}

test "an area search takes any two opposite corners, and a kind" with scenarios {
  with_small_park(() => {
    expect park("area 1,1 99,99") == oak
    expect park("area 10,-1 -3,30") == oak + bench + bend
    expect park("area 10,-1 -3,30 --kind trail") == bend
    expect park("area 200,200 300,300") == ""
  })
}

test "a nearest search prints distances, and takes a count and a kind" with scenarios {
  with_small_park(() => {
    expect park("nearest 10,21") == "0.50 {oak}"
    expect park("nearest 10,21 -n 9") == "0.50 {oak}21.00 {bend}21.40 {bench}"
    expect park("nearest 10,21 --kind bench") == "21.40 {bench}"
    expect run_command("park nearest 0,0 -n 0").exit_code == 2
  })
}

test "the help gives the least count that a nearest search takes" with scenarios {
  with_machine(() => {
    expect park("nearest --help").contains("how many to print (at least 1) (1 by default)\n")
  })
}

test "the help says that a kind can be repeated" with scenarios {
  with_machine(() => {
    for search in ["list", "area", "nearest"] {
      help = park("{search} --help")
      expect help.lines().any(line => line.contains("--kind") and line.contains("can be repeated"))
    }
  })
}

test "each search's help lists the filters, after any option of its own" with scenarios {
  filters = """
      --kind NAME        find only this kind, or another that's given (one of tree, bench, trail) (can be repeated)
      --where KEY=VALUE  find only assets with this value, or another that's given for the key (can be repeated)
      --without KEY      find only assets that lack this key (can be repeated)
      -h, --help
    """
  with_machine(() => {
    for search in ["list", "area"] { expect park("{search} --help").ends_with("\n{filters}\n") }
    expect park("nearest --help").ends_with("(1 by default)\n{filters}\n")
  })
}

test "searches go by the centimeter, and the largest id and coordinates are kept" with scenarios {
  with_machine(() => {
    corner = "9223372036854775807 tree -10000000,10000000\n"
    batch = "\u{feff}add 3 trail 0,0 5,5 name=\"Lake Loop\"\nmove 3 0,0 100,0 100,100\n"
      + "add 1 tree 60.01,50\nadd 2 bench 60,50\nadd {corner}"
    expect park("init") + park("apply", input: batch) == ""

    refused = "remove 1\nadd 9 trail 0,0\nremove x\n"
    expect_error("apply", 1, "line 2: a trail needs at least two points", input: refused)
    bad_id = "'x' isn't an id: write a whole number from 0 to 9223372036854775807"
    expect_error("apply", 2, "line 3: {bad_id}", input: "{refused}remove 2")

    expect park("area 99.99,99 60.01,0.01") == "1 tree 60.01,50\n"
    expect park("nearest 60,40 -n 3")
      == "10.00 2 bench 60,50\n10.00 1 tree 60.01,50\n"
        + "40.00 3 trail 0,0 100,0 100,100 name=\"Lake Loop\"\n"
    expect park("show 9223372036854775807") == corner
  })
}

test "an asset that's moved or removed is no longer found where it was" with scenarios {
  with_small_park(() => {
    expect park("move 1 500,500") + park("move 3 400,0 600,0") + park("remove 2") == ""
    expect park("area -10,-10 100,100") == ""
    expect park("area 500,0 500,500") == "1 tree 500,500\n3 trail 400,0 600,0\n"
  })
}

test "a request that can't be met changes nothing" with scenarios {
  with_machine(() => expect_error("list", 1, "there is no store at park: create one with init"))
  with_small_park(() => {
    expect_error("init", 1, "there is already a store at park")
    expect_error("add 1 bench 0,0", 1, "there is already an asset 1")
    expect_error("add 4 trail 0,0", 1, "a trail needs at least two points")
    expect_error("show 4", 1, "there is no asset 4")
    expect_error("remove 4", 1, "there is no asset 4")
    expect_error("move 4 0,0", 1, "there is no asset 4")
    expect_error("move 1 0,0 1,1", 1, "a tree needs exactly one point")
    for misuse in ["show x", "add 4 pond 0,0", "area 0,0 1", "init --fanout 3", ""] {
      expect run_command("park {misuse}").exit_code == 2
    }

    expect park("list") == oak + bench + bend
  })
}

test "a damaged page is reported, with no answer" with scenarios {
  with_small_park(() => {
    expect park("check") == "ok: 3 assets, 3 pages (0 free), R-tree height 1\n"
    var saved = read_file_bytes("park/pages") else panic("the store exists")
    saved[pages.page_size + 20] ^= 1
    write_file("park/pages", saved)
    for command in ["check", "area 0,0 1,1", "nearest 0,0", "remove 1", "compact"] {
      expect_error(command, 4, "the store is damaged: page 1 fails its checksum")
    }
  })
}

test "a file of pages that no store could have is reported" with scenarios {
  with_machine(() => {
    write_file("park/pages", "not a store\n")
    expect_error("list", 4, "the store is damaged: page 0 is missing")
  })
}

test "each edit of a batch sees the ones before it" with scenarios {
  with_small_park(() => {
    batch = "# Spring\r\nremove 1\r\n\r\nadd 1 bench 0,0\n  move\t1 7,7\nremove 3\n"
    expect park("apply", input: batch) == ""
    expect park("list") == "1 bench 7,7\n{bench}"
  })
}

test "a batch with a bad line changes nothing, and names the line" with scenarios {
  with_small_park(() => {
    expect_error("apply", 1, "line 3: there is no asset 1", input: "remove 1\n\nremove 1\n")
    expect_error("apply", 1, "line 1: a tree needs exactly one point", input: "add 9 tree\n")
    expect_error(
      "apply",
      2,
      "line 2: 'pond' isn't a kind: write tree, bench or trail",
      input: "remove 1\nadd 9 pond 0,0\n",
    )
    expect park("list") == oak + bench + bend
  })
}

test "details are printed in byte order of key, and stay with an asset until it's removed"
    with scenarios {
  with_small_park(() => {
    details = `a="x/y" a1=-1.5_B a_=" " name="The \"Old\" Oak" ref="a=b\\c"`
    expect park(`add 7 tree 10,20 'name=The "Old" Oak' 'ref=a=b\c' 'a_= ' a1=-1.5_B a=x/y`) == ""
    expect park("show 7") == "7 tree 10,20 {details}\n" and park("move 7 50,50") == ""

    moved = "7 tree 50,50 {details}\n"
    expect park("list") == oak + bench + bend + moved
    expect park("area 50,50 50,50") == moved and park("nearest 50,51") == "1.00 {moved}"
    expect park("remove 7") + park("add 7 bench 1,1") + park("show 7") == "7 bench 1,1\n"
  })
}

test "quotes on the command line are part of the value" with scenarios {
  with_small_park(() => {
    expect park(`add 7 tree 0,0 'a="b"'`) + park("show 7") == `7 tree 0,0 a="\"b\""` + "\n"
  })
}

fn numbered_details(count: Size) -> Text { List.filled_by(count, n => "k{n}=v").join(" ") }

test "an asset can be added with 50 details, and no more" with scenarios {
  with_small_park(() => {
    too_many = "asset 7 would have more than 50 details"
    expect_error("add 7 tree 0,0 {numbered_details(51)}", 1, too_many)
    expect_error("apply", 1, "line 1: {too_many}", input: "add 7 tree 0,0 {numbered_details(51)}\n")
    expect_error("add 7 tree 0,0 {numbered_details(51)} k0=v", 2, "'k0' is given twice")
    expect park("add 7 tree 0,0 {numbered_details(50)}") == "" and park("show 7").count("=") == 50
  })
}

test "set and unset change just the details that they name" with scenarios {
  with_small_park(() => {
    expect park("set 3 a=1 b=2 c=3") + park("set 3 b=4 d=5") + park("unset 3 a d") == ""
    expect park("list") == oak + bench + "{bend.trim()} b=4 c=3\n"
    expect park("unset 3 c b") == "" and park("list") == oak + bench + bend
  })
}

test "a set or an unset that's refused saves nothing, as a command or in a batch" with scenarios {
  with_small_park(() => {
    expect park("set 1 {numbered_details(50)}") + park("set 1 k0=w") == ""
    before = saved_file("pages")
    for (refused, message) in [
      ("set 9 a=b", "there is no asset 9"),
      ("unset 9 a", "there is no asset 9"),
      ("unset 1 k0 a", "asset 1 has no detail 'a'"),
      ("set 1 k0=x a=b", "asset 1 would have more than 50 details"),
    ] {
      expect_error(refused, 1, message)
      expect_error("apply", 1, "line 2: {message}", input: "set 2 a=b\n{refused}\n")
    }

    for misuse in [
      "set 1", "set 1 a", "set 1 a=", "set 9 A=b", "set 2 a=b a=b", "unset 1", "unset 1 k0=w",
      "unset 1 k0 k0", "move 1 0,0 a=b",
    ] {
      expect run_command("park {misuse}").exit_code == 2
      outcome = run_command("park apply", input: "set 2 a=b\n{misuse}\n")
      expect outcome.exit_code == 2 and outcome.stderr.starts_with("parkmap: line 2: ")
    }

    expect saved_file("pages") == before
  })
}

test "a survey's listing is kept through bad batches, and loads into a new store" with scenarios {
  with_survey(() => {
    lacking = "set 1 condition=good\nunset 4 species\n"
    expect_error("apply", 1, "line 2: asset 4 has no detail 'species'", input: lacking)
    unclosed = "set 1 condition=good\nset 5 name=\"Lake Loop East\n"
    expect_error("apply", 2, "line 2: the value of 'name' has no closing quote", input: unclosed)
    listing = park("list")
    expect listing == lines_of([1, 2, 3, 4, 5, 6])

    additions = listing.lines().map(line => "add {line}\n").join("")
    expect run_command("other init").exit_code == 0
    expect run_command("other apply", input: additions).exit_code == 0
    expect run_command("other list").stdout == listing
  })
}

test "a search finds the assets that pass every filter" with scenarios {
  with_survey(() => {
    expect park("nearest 0,0 -n 2 --where species=oak --where condition=poor")
      == "5.00 {lines_of([2])}5.00 {lines_of([3])}"
    either = "--where condition=poor --where condition=closed"
    expect park("area -2,-10 2,12 {either} --without inspected") == lines_of([1, 5])
    expect park("list {either} --kind trail") + park("list --kind bench") == lines_of([5, 4])
    expect park("list --where condition=Poor") + park(`list --where 'ref=a=b\c'`)
      == lines_of([6, 2])
    expect park("list --without name --without species") == lines_of([4])
    expect park("nearest 0,0 -n 9 --where species=érable") == "3.00 {lines_of([6])}"
    expect park("nearest 0,0 --where species=oak --without species") == ""
  })
}

test "several kinds mean any of them" with scenarios {
  with_machine(() => {
    assets = [
      "1 tree 3,4 condition=poor\n",
      "2 bench 0,5 condition=poor\n",
      "3 trail -10,1 10,1 condition=poor\n",
      "4 tree 0,2 condition=good\n",
      "5 bench 20,0\n",
    ]
    expect park("init") + park("apply", input: assets.map(line => "add {line}").join("")) == ""
    expect park("list --kind tree --kind bench") == [0, 1, 3, 4].map(at => assets[at]).join("")
    expect park("area -1,-1 1,5 --kind trail --kind bench --kind trail") == "{assets[1]}{assets[2]}"
    expect park("nearest 0,0 -n 2 --kind bench --kind tree --where condition=poor")
      == "5.00 {assets[0]}5.00 {assets[1]}"
    expect park("nearest 0,0 -n 9 --kind tree --kind trail")
      == "1.00 {assets[2]}2.00 {assets[3]}5.00 {assets[0]}"
  })
}

test "an unknown kind is bad syntax, wherever it stands" with scenarios {
  with_small_park(() => {
    for search in ["list", "area 0,0 1,1", "nearest 0,0"] {
      for kinds in ["shrub --kind bench", "bench --kind shrub", "tree --kind '' --kind bench"] {
        outcome = run_command("park {search} --kind {kinds}")
        expect outcome.exit_code == 2 and outcome.stdout == "" and outcome.stderr.contains("kind")
      }
    }
  })
}

fn point_text(point: Point) -> Text { "{meters(point.x)},{meters(point.y)}" }

test "every filter on a command line counts, in any order" (seed: u32) with scenarios {
  set_time_limit(120s)
  var rng = random.new(seed)
  all = List.filled_by(rng.below(30), id => samples.asset(edit rng, :surveyed, id))
  lines = all.map(asset => "{asset_text(asset)}\n")
  with_machine(() => {
    additions = lines.map(line => "add {line}").join("")
    expect park("init --fanout 4") + park("apply", input: additions) == ""
    for count in [1, 1, 2, 3, 5, 99] {
      Filters { kinds, where, without } = samples.filters(edit rng)
      var options = kinds.map(kind => "--kind {kind.name}")
        + where.map(((key, value)) => "--where '{key}={value}'")
        + without.map(key => "--without {key}")
      rng.shuffle(edit options)
      filters = options.join(" ")

      kept = model.passing(model.of_kinds(all, kinds), where, without)
      area = samples.area(edit rng, :surveyed)
      expect park("list {filters}") == kept.map(asset => lines[asset.id]).join("")
      expect park("area {point_text(area.low)} {point_text(area.high)} {filters}")
        == model.in_area(kept, area, []).map(id => lines[id]).join("")
      expect park("nearest {point_text(area.low)} -n {count} {filters}")
        == model.nearest(kept, area.low, count, [])
          .map(((id, gap)) => "{meters(gap)} {lines[id]}")
          .join("")
    }
  })
}

test "a bad key or value in a filter is bad syntax" with scenarios {
  with_survey(() => {
    for search in ["list", "area 0,0 1,1", "nearest 0,0"] {
      for bad in ["--where a", "--where a=", "--where A=b", "--without a=b", "--without ''"] {
        expect run_command("park {search} {bad}").exit_code == 2
      }
    }
  })
}

test "bytes that aren't UTF-8 are refused in a value, but not in a comment" with scenarios {
  with_small_park(() => {
    latin_1 = concat(["caf", [0xe9], "\n"])
    outcome =
      run_command("park apply", input: concat(["# ", latin_1, "add 7 tree 0,0 a=", latin_1]))
    expect outcome.exit_code == 2 and outcome.stderr.contains("line 2: the value of 'a' has to be")
  })
}

const no_newline = "it has no newline, and may be cut short"

test "a batch that's cut short changes nothing, and names its last line" with scenarios {
  with_small_park(() => {
    expect_error("apply", 2, "line 2: {no_newline}", input: "add 8 tree 5,5\nadd 9 tree 100,2")
    expect_error("apply", 2, "line 3: {no_newline}", input: "add 8 tree 5,5\n\n# the north la")
    expect_error("apply", 2, "line 2: {no_newline}", input: "add 8 tree 5,5\n ")
    expect park("apply", input: "") == ""
    expect park("list") == oak + bench + bend
  })
}

test "a cut batch names its first badly written line, and not a refused one" with scenarios {
  with_small_park(() => {
    bad_id = "'x' isn't an id: write a whole number from 0 to {Int.max_value()}"
    expect_error("apply", 2, "line 1: {bad_id}", input: "remove x\nremove 1")
    expect_error("apply", 2, "line 2: {no_newline}", input: "remove 9\nremove 1")
    expect_error("apply", 2, "line 2: {no_newline}", input: "add 9 tree\nremove 1")
    expect_error("apply", 2, "line 2: {bad_id}", input: "add 9 tree\nremove x\nremove y\nremove 1")

    // A batch that's whole stops at its first line that can't be an edit.
    whole = "add 9 tree\nadd 9 trail\nremove x\n"
    expect_error("apply", 1, "line 1: a tree needs exactly one point", input: whole)
  })
}

test "a byte-order mark is skipped only at the start of a batch" with scenarios {
  with_small_park(() => {
    expect run_command("park apply", input: "\n\u{feff}remove 1\n").exit_code == 2
    expect_error("apply", 2, "line 1: {no_newline}", input: "\u{feff}")
    expect park("apply", input: "\u{feff}remove 1\n") == "" and park("list") == bench + bend
  })
}

test "wherever a batch is cut, only whole lines are saved" (seed: u32) with scenarios {
  set_time_limit(120s)
  var rng = random.new(seed), batch = "", listing = ""

  // What the store should list if the batch stops after this many bytes.
  var listings = Map<Int, Text>()
  listings[0] = ""
  for id in 0..3 {
    line = if rng.below(3) == 0 {
      ["", " ", "# north"][rng.below(3)]
    } else {
      added = asset_text(samples.asset(edit rng, :crowded, id))
      listing.add("{added}\n")
      "add {added}"
    }

    batch.add(line + ["\n", "\r\n"][rng.below(2)])
    listings[batch.size] = listing
  }

  for size in listings.keys() + List.filled_by(6, _ => rng.below(batch.size)) {
    input = batch[..size]
    with_machine(() => {
      expect park("init") == ""
      if listings.has(size) {
        expect park("apply", input: input) == "" and park("list") == listings[size]
      } else {
        expect_error("apply", 2, "line {input.count("\n") + 1}: {no_newline}", input: input)
        expect park("list") == ""
      }
    })
  }
}

const carriage_return = "it has text after a carriage return"

test "a batch with text after a carriage return changes nothing" with scenarios {
  with_small_park(() => {
    hidden = "add 8 tree 5,5\n# survey\radd 9 tree 6,6\n"
    expect_error("apply", 2, "line 2: {carriage_return}", input: hidden)
    expect_error("apply", 2, "line 1: {carriage_return}", input: "remove\r1\nremove x\n")
    expect_error("apply", 2, "line 2: {carriage_return}", input: "add 9 tree\n\rremove 1\n")

    // With no newline at all, this is one line that has both mistakes.
    bare = "# survey\radd 8 tree 5,5\radd 9 tree 6,6\r"
    expect_error("apply", 2, "line 1: {carriage_return}, and {no_newline}", input: bare)
    expect park("list") == oak + bench + bend

    windows = "# survey\r\n\r\nadd 8 tree 5,5\r\nadd 9 tree 100,250\r\n"
    expect park("apply", input: windows) == ""
    expect park("list") == oak + bench + bend + "8 tree 5,5\n9 tree 100,250\n"
  })
}

test "by default, a page splits only once it has more than 160 entries" with scenarios {
  with_machine(() => {
    expect park("init") == ""
    expect park("apply", input: List.filled_by(160, n => "add {n} tree {n},0\n").join("")) == ""
    expect park("check") == "ok: 160 assets, 3 pages (0 free), R-tree height 1\n"
    expect park("add 160 tree 160,0") == ""
    expect park("check") == "ok: 161 assets, 7 pages (0 free), R-tree height 2\n"
  })
}

test "whatever fails, creating a store is all or nothing" with scenarios {
  with_machine(() => check_all_or_nothing("park init", reads: reads))
}

test "whatever fails, an edit that splits both roots is all or nothing" with scenarios {
  set_time_limit(300s)
  with_row_of_trees(4, () => {
    expect park("check") == "ok: 4 assets, 3 pages (0 free), R-tree height 1\n"
    check_all_or_nothing("park add 9 trail 0,5 5,5 5,0", reads: reads)
  })
}

test "whatever fails, an edit that dissolves a page is all or nothing" with scenarios {
  set_time_limit(300s)
  with_row_of_trees(5, () => {
    expect park("check") == "ok: 5 assets, 7 pages (0 free), R-tree height 2\n"
    check_all_or_nothing("park remove 0", reads: reads)
  })
}

test "whatever fails, a batch that frees and reuses pages is all or nothing" with scenarios {
  set_time_limit(300s)
  batch = "remove 0\nremove 1\nmove 7 -5,5\nadd 20 trail 9,0 9,9 0,9 0,0\n"
  with_row_of_trees(9, () => check_all_or_nothing("park apply", input: batch, reads: reads))
}

test "whatever fails, a change of details that splits a page is all or nothing" with scenarios {
  set_time_limit(300s)
  with_row_of_trees(3, () => {
    expect park("set 1 a=old b=kept") + park("check")
      == "ok: 3 assets, 3 pages (0 free), R-tree height 1\n"
    check_all_or_nothing("park set 1 a={"x".repeat(1000)}", reads: reads)
  })
}

test "a saved change outlasts a full disk and a power cut, and is then applied" with scenarios {
  with_half_applied_change(() => {
    power_loss()
    before = park("list") + park("check")
    expect before.contains("99 trail") and park("recover") == ""
    expect park("list") + park("check") == before and read_file_bytes("park/log") is none
  })
}

test "whatever fails in a recovery, nothing is lost" with scenarios {
  set_time_limit(300s)
  with_half_applied_change(() => check_all_or_nothing("park recover", reads: reads))
}

test "whatever fails, an edit that has to recover first is all or nothing" with scenarios {
  set_time_limit(300s)
  with_half_applied_change(() => check_all_or_nothing("park remove 3", reads: reads))
}

// Each of these opens the store.
const commands: List<Text> = [
  "list", "show 1", "area 0,0 9,9", "nearest 0,0", "check", "recover", "apply", "add 50 tree 0,0",
  "move 1 0,0", "remove 1", "set 1 a=b", "unset 1 a", "compact",
]

fn expect_log_stops_every_command() {
  before = (saved_file("pages"), saved_file("log"))
  for command in commands {
    expect_error(command, 4, "the store is damaged: the log doesn't belong to the pages")
  }

  expect (saved_file("pages"), saved_file("log")) == before
}

test "an old log that's put back stops every command" with scenarios {
  with_half_applied_change(() => {
    old_log = saved_file("log")
    expect park("move 1 1,2") == ""
    write_file("park/log", old_log)
    expect_log_stops_every_command()
  })
}

test "pages that missed a commit before the log's stop every command" with scenarios {
  with_row_of_trees(30, () => {
    old_pages = saved_file("pages")
    expect park("move 29 29,30") == "" and saved_file("pages").size == old_pages.size
    leave_change_half_applied()
    write_file("park/pages", old_pages)
    expect_log_stops_every_command()
  })
}

test "a log stops every command if the pages were swapped for another store's" with scenarios {
  with_half_applied_change(() => {
    // Like the pages that the log was made for, these have had one commit.
    benches = List.filled_by(99, n => "add {n} bench {n},0\n").join("")
    expect run_command("other init --fanout 4").exit_code == 0
    expect run_command("other apply", input: benches).exit_code == 0
    write_file("park/pages", read_file_bytes("other/pages") else panic("the store exists"))
    expect_log_stops_every_command()
  })
}

test "an old log stops every command, even beside a damaged header" with scenarios {
  with_half_applied_change(() => {
    old_log = saved_file("log")
    expect park("add 100 bench 1,2") == ""
    var damaged = saved_file("pages")
    damaged[9] ^= 1
    write_file("park/pages", damaged)
    write_file("park/log", old_log)
    expect_log_stops_every_command()
  })
}

test "an edit doesn't cut off pages that an old header leaves out" with scenarios {
  with_row_of_trees(30, () => {
    old_header = copy saved_file("pages")[..pages.page_size]
    expect park("apply", input: List.filled_by(9, n => "add {n + 30} tree 99,{n}\n").join("")) == ""
    mixed = old_header + saved_file("pages")[pages.page_size..]
    write_file("park/pages", mixed)
    expect run_command("park move 1 1,1.5").exit_code == 4 and saved_file("pages") == mixed
  })
}

test "a file that mixes two saved states gives no answer that shows the mix" with scenarios {
  with_machine(() => {
    expect park("init") + park("add 1 tree 1,0") + park("add 2 tree 2,0") == ""
    start = copy saved_file("pages")[..8192]
    expect park("apply", input: "move 1 1,0.5\nmove 2 2,0.5\n") == ""
    var mixed = start + saved_file("pages")[8192..]
    is_version_1 = each(false, true)
    if is_version_1 { mixed = version_1.downgrade(mixed) }
    write_file("park/pages", mixed)

    // These needn't read page 2, unless there's an upgrade to do.
    expect park("area 0,0.5 10,1") == ""
    expect run_command("park recover").exit_code == if is_version_1 { 4 } else { 0 }
    for command in [
      "list", "show 1", "area 0,0 9,9", "move 1 3,3", "add 3 tree 0,0", "check", "compact",
    ] {
      expect_error(command, 4, "the store is damaged: page 2 is from another saved state")
    }

    expect saved_file("pages") == mixed
  })
}

test "an edit isn't saved to a file that was cut short" with scenarios {
  with_row_of_trees(31, () => {
    var cut = saved_file("pages")
    cut.truncate(cut.size - pages.page_size)
    write_file("park/pages", cut)
    expect run_command("park add 100 tree 0,0").exit_code == 4 and saved_file("pages") == cut
  })
}

test "a store of version 1 gives the same answers, with or without a log" with scenarios {
  has_log = each(false, true)
  with_version_1_store(has_log, () => {
    first = if has_log { "0 tree 0,0.5\n" } else { "0 tree 0,0\n" }
    listing = first + List.filled_by(5, n => "{n + 1} tree {n + 1},{n + 1}\n").join("")
    for command in ["apply", "recover", "move 5 5,5", "recover"] {
      expect park("list") == listing and park("area 0,0 9,9") == listing
      expect park("check") == "ok: 6 assets, 7 pages (0 free), R-tree height 2\n"
      expect park(command) == ""
    }
  })
}

test "a store of version 1 takes details, with or without a log" with scenarios {
  with_version_1_store(each(false, true), () => {
    expected = park("list").replace("3,3\n", "3,3 a=b\n")
    expect park("set 3 a=b") == "" and park("list") == expected
    expect park("check").starts_with("ok: 6 assets")
  })
}

test "whatever fails, the first edit of a store of version 1 is all or nothing" with scenarios {
  set_time_limit(300s)
  with_version_1_store(each(false, true), () => check_all_or_nothing("park remove 3", reads: reads))
}

test "whatever fails in an upgrade, nothing is lost" with scenarios {
  set_time_limit(300s)
  with_version_1_store(each(false, true), () => check_all_or_nothing("park recover", reads: reads))
}

test "a batch that's refused or empty doesn't upgrade a store" with scenarios {
  with_version_1_store(false, () => {
    expect_error("apply", 1, "line 2: there is no asset 1", input: "remove 1\nremove 1\n")
    expect park("apply", input: "# nothing\n") == ""
      and saved_file("pages") == version_1.saved_pages
  })
}

fn park_files() -> List<Text> {
  var names = List<Text>()
  main_host().edit_disk(disk => names = disk.files.keys().filter(name => name.contains("park/")))
  names.map(name => copy name.cut_last('/').1 else name)
}

test "compact shrinks a store, which gives the same answers and grows again" with scenarios {
  with_machine(() => {
    additions = List.filled_by(20, n => "add {n + 1} tree {n + 1},{n + 1} species=oak\n")
    removals = List.filled_by(20, n => if n + 1 == 7 { "" } else { "remove {n + 1}\n" })
    expect park("init --fanout 4") + park("apply", input: (additions + removals).join("")) == ""
    expect park("compact") == ""
    expect park("check") == "ok: 1 asset, 3 pages (0 free), R-tree height 1\n"
    expect saved_file("pages").size == 3 * 4096 and park_files() == ["pages"]
    expect park("nearest 10,11 -n 3 --where species=oak") == "5.00 7 tree 7,7 species=oak\n"

    outcome = run_command("park apply", input: "remove 7\ncompact\n")
    expect outcome.exit_code == 2 and outcome.stderr.starts_with("parkmap: line 2: ")
    benches = List.filled_by(5, n => "add {n + 1} bench {n + 1},0\n").join("")
    expect park("apply", input: benches) == ""
    expect park("check") == "ok: 6 assets, 8 pages (0 free), R-tree height 2\n"
  })
}

test "compact leaves other people's files, even if they look unfinished" with scenarios {
  with_small_park(() => {
    (site, notes) = ("north lawn\n", "call the arborist\n")
    write_file("park/.partial-tree-of-site", site)
    write_file("park/.notes.txt.0123456789abcdef.saving~", notes)
    expect park("compact") == ""
    expect read_file_bytes("park/.partial-tree-of-site") == site.bytes
    expect read_file_bytes("park/.notes.txt.0123456789abcdef.saving~") == notes.bytes
  })
}

test "compact is in the help, takes no arguments and needs a store" with scenarios {
  with_machine(() => {
    expect run_command("--help").stdout.contains("compact")
    expect_error("compact", 1, "there is no store at park: create one with init")
    main_host().edit_disk(disk => expect not disk.is_folder("park"))
    expect park("init") == ""
    for misuse in ["compact now", "compact ''", "compact --fanout 4"] {
      expect run_command("park {misuse}").exit_code == 2
    }
  })
}

// Compacting this store moves pages of both trees.
fn with_free_pages(scene: fn()) {
  with_row_of_trees(9, () => {
    expect park("apply", input: "remove 0\nremove 1\nremove 2\nset 8 a=b\n") == ""
    expect park("check") == "ok: 6 assets, 11 pages (4 free), R-tree height 2\n"
    scene()
  })
}

test "whatever fails, compacting is all or nothing" with scenarios {
  set_time_limit(300s)
  with_free_pages(() => check_all_or_nothing("park compact", reads: reads))
}

test "whatever fails, compacting a store of version 1 is all or nothing" with scenarios {
  set_time_limit(300s)
  var file = List<u8>()
  with_free_pages(() => file = version_1.downgrade(saved_file("pages")))
  with_machine(() => {
    expect park("init") == ""
    write_file("park/pages", file)
    power_loss()
    check_all_or_nothing("park compact", reads: reads)
  })
}

test "compact first finishes a change that's in the log, even in version 1" with scenarios {
  is_version_1 = each(false, true)
  if is_version_1 {
    with_version_1_store(true, expect_log_is_finished)
  } else {
    with_half_applied_change(expect_log_is_finished)
  }
}

fn expect_log_is_finished() {
  before = park("list")
  expect park("compact") == "" and park("list") == before and park("area -9,-9 99,99") == before
  expect park("check").contains("(0 free)") and park_files() == ["pages"]
}

test "the room that compact gave back stays given back after a power cut" with scenarios {
  with_free_pages(() => {
    expect park("compact") == ""
    power_loss()
    expect park_files() == ["pages"] and saved_file("pages").size == 7 * 4096
  })
}

test "compact changes nothing if there's no room for its log" with scenarios {
  with_free_pages(() => {
    before = saved_file("pages")
    main_host().edit_disk(disk => disk.free_bytes = 2 * pages.page_size)
    expect run_command("park compact").exit_code == 3
    expect saved_file("pages") == before and park_files() == ["pages"]
  })
}

test "a command that runs during a compaction acts as if they took turns" with scenarios {
  set_time_limit(300s)
  other = each("park add 9 trail 1,2 3,4 5,6", "park remove 5", "park list", "park compact")
  (first, second) = each(("park compact", other), (other, "park compact"))
  with_free_pages(() => check_concurrent(first, second, reads: reads))
}

table Concurrent | arguments: Str {
  add            | "park add 9 bench 1,2"
  move           | "park move 0 8,8"
  remove         | "park remove 0"
  search         | "park nearest 0,0 -n 9"
}

test "two commands at once act as if one ran after the other" with scenarios {
  set_time_limit(300s)
  (first, second) = (each(Concurrent.all), each(Concurrent.all))
  with_row_of_trees(5, () => check_concurrent(first.arguments, second.arguments, reads: reads))
}

test "two changes to one asset's details at once lose neither" with scenarios {
  with_row_of_trees(1, () => {
    expect park("set 0 a=1") == ""
    other = each("park set 0 c=3", "park unset 0 a", "park move 0 8,8")
    check_concurrent("park set 0 b=2", other, reads: reads)
  })
}

test "of two commands that create a store at once, only one does" with scenarios {
  with_machine(() => check_concurrent("park init", "park init --fanout 4", reads: reads))
}
