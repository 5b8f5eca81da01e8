// Stores that a program of version 1 wrote.
import server/scenarios { check_all_or_nothing }
import ../version_1
import ./machine { expect_error, park, reads, saved_file, with_version_1_store }

test "a store of version 1 gives the same answers, with or without a log" with scenarios {
  has_log = each(false, true)
  with_version_1_store(has_log, () => {
    first = if has_log { "0 tree 0,0.5\n" } else { "0 tree 0,0\n" }
    listing = first + List.filled_by(5, n => "{n + 1} tree {n + 1},{n + 1}\n").join("")
    for command in ["apply", "recover", "move 5 5,5", "recover"] {
      expect park("list") == listing and park("area 0,0 9,9") == listing
      expect park("check") == "ok: 6 assets, 7 pages (0 free), R-tree height 2\n"
      expect park(command) == ""
    }
  })
}

test "a store of version 1 takes details, with or without a log" with scenarios {
  with_version_1_store(each(false, true), () => {
    expected = park("list").replace("3,3\n", "3,3 a=b\n")
    expect park("set 3 a=b") == "" and park("list") == expected
    expect park("check").starts_with("ok: 6 assets")
  })
}

test "whatever fails, the first edit of a store of version 1 is all or nothing" with scenarios {
  set_time_limit(300s)
  with_version_1_store(each(false, true), () => check_all_or_nothing("park remove 3", reads: reads))
}

test "whatever fails in an upgrade, nothing is lost" with scenarios {
  set_time_limit(300s)
  with_version_1_store(each(false, true), () => check_all_or_nothing("park recover", reads: reads))
}

test "a batch that's refused or empty doesn't upgrade a store" with scenarios {
  with_version_1_store(false, () => {
    expect_error("apply", 1, "line 2: there is no asset 1", input: "remove 1\nremove 1\n")
    expect park("apply", input: "# nothing\n") == ""
      and saved_file("pages") == version_1.saved_pages
  })
}
