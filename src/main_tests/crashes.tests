// Kills, power cuts and failing disks during an edit or a recovery.
import server/scenarios { check_all_or_nothing, power_loss, read_file_bytes }
import ../main { with_machine }
import ./machine { park, reads, with_half_applied_change, with_row_of_trees }

test "whatever fails, creating a store is all or nothing" with scenarios {
  with_machine(() => check_all_or_nothing("park init", reads: reads))
}

test "whatever fails, an edit that splits both roots is all or nothing" with scenarios {
  set_time_limit(300s)
  with_row_of_trees(4, () => {
    expect park("check") == "ok: 4 assets, 3 pages (0 free), R-tree height 1\n"
    check_all_or_nothing("park add 9 trail 0,5 5,5 5,0", reads: reads)
  })
}

test "whatever fails, an edit that dissolves a page is all or nothing" with scenarios {
  set_time_limit(300s)
  with_row_of_trees(5, () => {
    expect park("check") == "ok: 5 assets, 7 pages (0 free), R-tree height 2\n"
    check_all_or_nothing("park remove 0", reads: reads)
  })
}

test "whatever fails, a batch that frees and reuses pages is all or nothing" with scenarios {
  set_time_limit(300s)
  batch = "remove 0\nremove 1\nmove 7 -5,5\nadd 20 trail 9,0 9,9 0,9 0,0\n"
  with_row_of_trees(9, () => check_all_or_nothing("park apply", input: batch, reads: reads))
}

test "whatever fails, a change of details that splits a page is all or nothing" with scenarios {
  set_time_limit(300s)
  with_row_of_trees(3, () => {
    expect park("set 1 a=old b=kept") + park("check")
      == "ok: 3 assets, 3 pages (0 free), R-tree height 1\n"
    check_all_or_nothing("park set 1 a={"x".repeat(1000)}", reads: reads)
  })
}

test "a saved change outlasts a full disk and a power cut, and is then applied" with scenarios {
  with_half_applied_change(() => {
    power_loss()
    before = park("list") + park("check")
    expect before.contains("99 trail") and park("recover") == ""
    expect park("list") + park("check") == before and read_file_bytes("park/log") is none
  })
}

test "whatever fails in a recovery, nothing is lost" with scenarios {
  set_time_limit(300s)
  with_half_applied_change(() => check_all_or_nothing("park recover", reads: reads))
}

test "whatever fails, an edit that has to recover first is all or nothing" with scenarios {
  set_time_limit(300s)
  with_half_applied_change(() => check_all_or_nothing("park remove 3", reads: reads))
}
