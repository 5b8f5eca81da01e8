// These tests run the real main on a simulated machine. They try the everyday commands, and other
// topics are in src/main_tests/.
import server/scenarios { run_command }
import ./main_tests/machine { bench, bend, expect_error, oak, park, with_small_park }

pub fn with_machine(scene: fn()) { scenarios.run(main, autostart: false, scene) }

test "assets that were added can be shown and listed" with scenarios {
  with_small_park(() => {
    expect park("show 3") == bend
    expect park("list") == oak + bench + bend
  })
}

test "an area search takes any two opposite corners, and a kind" with scenarios {
  with_small_park(() => {
    expect park("area 1,1 99,99") == oak
    expect park("area 10,-1 -3,30") == oak + bench + bend
    expect park("area 10,-1 -3,30 --kind trail") == bend
    expect park("area 200,200 300,300") == ""
  })
}

test "a nearest search prints distances, and takes a count and a kind" with scenarios {
  with_small_park(() => {
    expect park("nearest 10,21") == "0.50 {oak}"
    expect park("nearest 10,21 -n 9") == "0.50 {oak}21.00 {bend}21.40 {bench}"
    expect park("nearest 10,21 --kind bench") == "21.40 {bench}"
    expect run_command("park nearest 0,0 -n 0").exit_code == 2
  })
}

test "the help gives the least count that a nearest search takes" with scenarios {
  with_machine(() => {
    expect park("nearest --help").contains("how many to print (at least 1) (1 by default)\n")
  })
}

test "searches go by the centimeter, and the largest id and coordinates are kept" with scenarios {
  with_machine(() => {
    corner = "9223372036854775807 tree -10000000,10000000\n"
    batch = "\u{feff}add 3 trail 0,0 5,5 name=\"Lake Loop\"\nmove 3 0,0 100,0 100,100\n"
      + "add 1 tree 60.01,50\nadd 2 bench 60,50\nadd {corner}"
    expect park("init") + park("apply", input: batch) == ""

    refused = "remove 1\nadd 9 trail 0,0\nremove x\n"
    expect_error("apply", 1, "line 2: a trail needs at least two points", input: refused)
    bad_id = "'x' isn't an id: write a whole number from 0 to 9223372036854775807"
    expect_error("apply", 2, "line 3: {bad_id}", input: "{refused}remove 2")

    expect park("area 99.99,99 60.01,0.01") == "1 tree 60.01,50\n"
    expect park("nearest 60,40 -n 3")
      == "10.00 2 bench 60,50\n10.00 1 tree 60.01,50\n"
        + "40.00 3 trail 0,0 100,0 100,100 name=\"Lake Loop\"\n"
    expect park("show 9223372036854775807") == corner
  })
}

test "an asset that's moved or removed is no longer found where it was" with scenarios {
  with_small_park(() => {
    expect park("move 1 500,500") + park("move 3 400,0 600,0") + park("remove 2") == ""
    expect park("area -10,-10 100,100") == ""
    expect park("area 500,0 500,500") == "1 tree 500,500\n3 trail 400,0 600,0\n"
  })
}

test "a request that can't be met changes nothing" with scenarios {
  with_machine(() => expect_error("list", 1, "there is no store at park: create one with init"))
  with_small_park(() => {
    expect_error("init", 1, "there is already a store at park")
    expect_error("add 1 bench 0,0", 1, "there is already an asset 1")
    expect_error("add 4 trail 0,0", 1, "a trail needs at least two points")
    expect_error("show 4", 1, "there is no asset 4")
    expect_error("remove 4", 1, "there is no asset 4")
    expect_error("move 4 0,0", 1, "there is no asset 4")
    expect_error("move 1 0,0 1,1", 1, "a tree needs exactly one point")
    for misuse in ["show x", "add 4 pond 0,0", "area 0,0 1", "init --fanout 3", ""] {
      expect run_command("park {misuse}").exit_code == 2
    }

    expect park("list") == oak + bench + bend
  })
}

test "by default, a page splits only once it has more than 160 entries" with scenarios {
  with_machine(() => {
    expect park("init") == ""
    expect park("apply", input: List.filled_by(160, n => "add {n} tree {n},0\n").join("")) == ""
    expect park("check") == "ok: 160 assets, 3 pages (0 free), R-tree height 1\n"
    expect park("add 160 tree 160,0") == ""
    expect park("check") == "ok: 161 assets, 7 pages (0 free), R-tree height 2\n"
  })
}
