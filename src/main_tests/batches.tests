// What `apply` saves and refuses.
import random
import server/scenarios { run_command }
import ../main { with_machine }
import ../printing { asset_text }
import ../samples
import ./machine { bench, bend, expect_error, oak, park, with_small_park }

test "each edit of a batch sees the ones before it" with scenarios {
  with_small_park(() => {
    batch = "# Spring\r\nremove 1\r\n\r\nadd 1 bench 0,0\n  move\t1 7,7\nremove 3\n"
    expect park("apply", input: batch) == ""
    expect park("list") == "1 bench 7,7\n{bench}"
  })
}

test "a batch with a bad line changes nothing, and names the line" with scenarios {
  with_small_park(() => {
    expect_error("apply", 1, "line 3: there is no asset 1", input: "remove 1\n\nremove 1\n")
    expect_error("apply", 1, "line 1: a tree needs exactly one point", input: "add 9 tree\n")
    expect_error(
      "apply",
      2,
      "line 2: 'pond' isn't a kind: write tree, bench or trail",
      input: "remove 1\nadd 9 pond 0,0\n",
    )
    expect park("list") == oak + bench + bend
  })
}

const no_newline = "it has no newline, and may be cut short"

test "a batch that's cut short changes nothing, and names its last line" with scenarios {
  with_small_park(() => {
    expect_error("apply", 2, "line 2: {no_newline}", input: "add 8 tree 5,5\nadd 9 tree 100,2")
    expect_error("apply", 2, "line 3: {no_newline}", input: "add 8 tree 5,5\n\n# the north la")
    expect_error("apply", 2, "line 2: {no_newline}", input: "add 8 tree 5,5\n ")
    expect park("apply", input: "") == ""
    expect park("list") == oak + bench + bend
  })
}

test "a cut batch names its first badly written line, and not a refused one" with scenarios {
  with_small_park(() => {
    bad_id = "'x' isn't an id: write a whole number from 0 to {Int.max_value()}"
    expect_error("apply", 2, "line 1: {bad_id}", input: "remove x\nremove 1")
    expect_error("apply", 2, "line 2: {no_newline}", input: "remove 9\nremove 1")
    expect_error("apply", 2, "line 2: {no_newline}", input: "add 9 tree\nremove 1")
    expect_error("apply", 2, "line 2: {bad_id}", input: "add 9 tree\nremove x\nremove y\nremove 1")

    // A batch that's whole stops at its first line that can't be an edit.
    whole = "add 9 tree\nadd 9 trail\nremove x\n"
    expect_error("apply", 1, "line 1: a tree needs exactly one point", input: whole)
  })
}

test "a byte-order mark is skipped only at the start of a batch" with scenarios {
  with_small_park(() => {
    expect run_command("park apply", input: "\n\u{feff}remove 1\n").exit_code == 2
    expect_error("apply", 2, "line 1: {no_newline}", input: "\u{feff}")
    expect park("apply", input: "\u{feff}remove 1\n") == "" and park("list") == bench + bend
  })
}

test "wherever a batch is cut, only whole lines are saved" (seed: u32) with scenarios {
  set_time_limit(120s)
  var rng = random.new(seed), batch = "", listing = ""

  // What the store should list if the batch stops after this many bytes.
  var listings = Map<Int, Text>()
  listings[0] = ""
  for id in 0..3 {
    line = if rng.below(3) == 0 {
      ["", " ", "# north"][rng.below(3)]
    } else {
      added = asset_text(samples.asset(edit rng, :crowded, id))
      listing.add("{added}\n")
      "add {added}"
    }

    batch.add(line + ["\n", "\r\n"][rng.below(2)])
    listings[batch.size] = listing
  }

  for size in listings.keys() + List.filled_by(6, _ => rng.below(batch.size)) {
    input = batch[..size]
    with_machine(() => {
      expect park("init") == ""
      if listings.has(size) {
        expect park("apply", input: input) == "" and park("list") == listings[size]
      } else {
        expect_error("apply", 2, "line {input.count("\n") + 1}: {no_newline}", input: input)
        expect park("list") == ""
      }
    })
  }
}

const carriage_return = "it has text after a carriage return"

test "a batch with text after a carriage return changes nothing" with scenarios {
  with_small_park(() => {
    hidden = "add 8 tree 5,5\n# survey\radd 9 tree 6,6\n"
    expect_error("apply", 2, "line 2: {carriage_return}", input: hidden)
    expect_error("apply", 2, "line 1: {carriage_return}", input: "remove\r1\nremove x\n")
    expect_error("apply", 2, "line 2: {carriage_return}", input: "add 9 tree\n\rremove 1\n")

    // With no newline at all, this is one line that has both mistakes.
    bare = "# survey\radd 8 tree 5,5\radd 9 tree 6,6\r"
    expect_error("apply", 2, "line 1: {carriage_return}, and {no_newline}", input: bare)
    expect park("list") == oak + bench + bend

    windows = "# survey\r\n\r\nadd 8 tree 5,5\r\nadd 9 tree 100,250\r\n"
    expect park("apply", input: windows) == ""
    expect park("list") == oak + bench + bend + "8 tree 5,5\n9 tree 100,250\n"
  })
}
