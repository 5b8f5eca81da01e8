// Adding, changing and printing details.
import server/scenarios { run_command }
import ./machine {
  bench, bend, expect_error, lines_of, oak, park, saved_file, with_small_park, with_survey,
}

test "details are printed in byte order of key, and stay with an asset until it's removed"
    with scenarios {
  with_small_park(() => {
    details = `a="x/y" a1=-1.5_B a_=" " name="The \"Old\" Oak" ref="a=b\\c"`
    expect park(`add 7 tree 10,20 'name=The "Old" Oak' 'ref=a=b\c' 'a_= ' a1=-1.5_B a=x/y`) == ""
    expect park("show 7") == "7 tree 10,20 {details}\n" and park("move 7 50,50") == ""

    moved = "7 tree 50,50 {details}\n"
    expect park("list") == oak + bench + bend + moved
    expect park("area 50,50 50,50") == moved and park("nearest 50,51") == "1.00 {moved}"
    expect park("remove 7") + park("add 7 bench 1,1") + park("show 7") == "7 bench 1,1\n"
  })
}

test "quotes on the command line are part of the value" with scenarios {
  with_small_park(() => {
    expect park(`add 7 tree 0,0 'a="b"'`) + park("show 7") == `7 tree 0,0 a="\"b\""` + "\n"
  })
}

fn numbered_details(count: Size) -> Text { List.filled_by(count, n => "k{n}=v").join(" ") }

test "an asset can be added with 50 details, and no more" with scenarios {
  with_small_park(() => {
    too_many = "asset 7 would have more than 50 details"
    expect_error("add 7 tree 0,0 {numbered_details(51)}", 1, too_many)
    expect_error("apply", 1, "line 1: {too_many}", input: "add 7 tree 0,0 {numbered_details(51)}\n")
    expect_error("add 7 tree 0,0 {numbered_details(51)} k0=v", 2, "'k0' is given twice")
    expect park("add 7 tree 0,0 {numbered_details(50)}") == "" and park("show 7").count("=") == 50
  })
}

test "set and unset change just the details that they name" with scenarios {
  with_small_park(() => {
    expect park("set 3 a=1 b=2 c=3") + park("set 3 b=4 d=5") + park("unset 3 a d") == ""
    expect park("list") == oak + bench + "{bend.trim()} b=4 c=3\n"
    expect park("unset 3 c b") == "" and park("list") == oak + bench + bend
  })
}

test "a set or an unset that's refused saves nothing, as a command or in a batch" with scenarios {
  with_small_park(() => {
    expect park("set 1 {numbered_details(50)}") + park("set 1 k0=w") == ""
    before = saved_file("pages")
    for (refused, message) in [
      ("set 9 a=b", "there is no asset 9"),
      ("unset 9 a", "there is no asset 9"),
      ("unset 1 k0 a", "asset 1 has no detail 'a'"),
      ("set 1 k0=x a=b", "asset 1 would have more than 50 details"),
    ] {
      expect_error(refused, 1, message)
      expect_error("apply", 1, "line 2: {message}", input: "set 2 a=b\n{refused}\n")
    }

    for misuse in [
      "set 1", "set 1 a", "set 1 a=", "set 9 A=b", "set 2 a=b a=b", "unset 1", "unset 1 k0=w",
      "unset 1 k0 k0", "move 1 0,0 a=b",
    ] {
      expect run_command("park {misuse}").exit_code == 2
      outcome = run_command("park apply", input: "set 2 a=b\n{misuse}\n")
      expect outcome.exit_code == 2 and outcome.stderr.starts_with("parkmap: line 2: ")
    }

    expect saved_file("pages") == before
  })
}

test "a survey's listing is kept through bad batches, and loads into a new store" with scenarios {
  with_survey(() => {
    lacking = "set 1 condition=good\nunset 4 species\n"
    expect_error("apply", 1, "line 2: asset 4 has no detail 'species'", input: lacking)
    unclosed = "set 1 condition=good\nset 5 name=\"Lake Loop East\n"
    expect_error("apply", 2, "line 2: the value of 'name' has no closing quote", input: unclosed)
    listing = park("list")
    expect listing == lines_of([1, 2, 3, 4, 5, 6])

    additions = listing.lines().map(line => "add {line}\n").join("")
    expect run_command("other init").exit_code == 0
    expect run_command("other apply", input: additions).exit_code == 0
    expect run_command("other list").stdout == listing
  })
}

test "bytes that aren't UTF-8 are refused in a value, but not in a comment" with scenarios {
  with_small_park(() => {
    latin_1 = concat(["caf", [0xe9], "\n"])
    outcome =
      run_command("park apply", input: concat(["# ", latin_1, "add 7 tree 0,0 a=", latin_1]))
    expect outcome.exit_code == 2 and outcome.stderr.contains("line 2: the value of 'a' has to be")
  })
}
