// Commands that run at the same time.
import server/scenarios { check_concurrent }
import ../main { with_machine }
import ./machine { park, reads, with_row_of_trees }

table Concurrent | arguments: Str {
  add            | "park add 9 bench 1,2"
  move           | "park move 0 8,8"
  remove         | "park remove 0"
  search         | "park nearest 0,0 -n 9"
}

test "two commands at once act as if one ran after the other" with scenarios {
  set_time_limit(300s)
  (first, second) = (each(Concurrent.all), each(Concurrent.all))
  with_row_of_trees(5, () => check_concurrent(first.arguments, second.arguments, reads: reads))
}

test "two changes to one asset's details at once lose neither" with scenarios {
  with_row_of_trees(1, () => {
    expect park("set 0 a=1") == ""
    other = each("park set 0 c=3", "park unset 0 a", "park move 0 8,8")
    check_concurrent("park set 0 b=2", other, reads: reads)
  })
}

test "of two commands that create a store at once, only one does" with scenarios {
  with_machine(() => check_concurrent("park init", "park init --fanout 4", reads: reads))
}
