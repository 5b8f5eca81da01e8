// The options `--kind`, `--where` and `--without`.
import random
import server/scenarios { run_command }
import ../geometry { Point }
import ../main { with_machine }
import ../model
import ../printing { asset_text, meters }
import ../samples { Filters }
import ./machine { lines_of, park, with_small_park, with_survey }

test "the help says that a kind can be repeated" with scenarios {
  with_machine(() => {
    for search in ["list", "area", "nearest"] {
      help = park("{search} --help")
      expect help.lines().any(line => line.contains("--kind") and line.contains("can be repeated"))
    }
  })
}

test "each search's help lists the filters, after any option of its own" with scenarios {
  filters = """
      --kind NAME        find only this kind, or another that's given (one of tree, bench, trail) (can be repeated)
      --where KEY=VALUE  find only assets with this value, or another that's given for the key (can be repeated)
      --without KEY      find only assets that lack this key (can be repeated)
      -h, --help
    """
  with_machine(() => {
    for search in ["list", "area"] { expect park("{search} --help").ends_with("\n{filters}\n") }
    expect park("nearest --help").ends_with("(1 by default)\n{filters}\n")
  })
}

test "a search finds the assets that pass every filter" with scenarios {
  with_survey(() => {
    expect park("nearest 0,0 -n 2 --where species=oak --where condition=poor")
      == "5.00 {lines_of([2])}5.00 {lines_of([3])}"
    either = "--where condition=poor --where condition=closed"
    expect park("area -2,-10 2,12 {either} --without inspected") == lines_of([1, 5])
    expect park("list {either} --kind trail") + park("list --kind bench") == lines_of([5, 4])
    expect park("list --where condition=Poor") + park(`list --where 'ref=a=b\c'`)
      == lines_of([6, 2])
    expect park("list --without name --without species") == lines_of([4])
    expect park("nearest 0,0 -n 9 --where species=érable") == "3.00 {lines_of([6])}"
    expect park("nearest 0,0 --where species=oak --without species") == ""
  })
}

test "several kinds mean any of them" with scenarios {
  with_machine(() => {
    assets = [
      "1 tree 3,4 condition=poor\n",
      "2 bench 0,5 condition=poor\n",
      "3 trail -10,1 10,1 condition=poor\n",
      "4 tree 0,2 condition=good\n",
      "5 bench 20,0\n",
    ]
    expect park("init") + park("apply", input: assets.map(line => "add {line}").join("")) == ""
    expect park("list --kind tree --kind bench") == [0, 1, 3, 4].map(at => assets[at]).join("")
    expect park("area -1,-1 1,5 --kind trail --kind bench --kind trail") == "{assets[1]}{assets[2]}"
    expect park("nearest 0,0 -n 2 --kind bench --kind tree --where condition=poor")
      == "5.00 {assets[0]}5.00 {assets[1]}"
    expect park("nearest 0,0 -n 9 --kind tree --kind trail")
      == "1.00 {assets[2]}2.00 {assets[3]}5.00 {assets[0]}"
  })
}

test "an unknown kind is bad syntax, wherever it stands" with scenarios {
  with_small_park(() => {
    for search in ["list", "area 0,0 1,1", "nearest 0,0"] {
      for kinds in ["shrub --kind bench", "bench --kind shrub", "tree --kind '' --kind bench"] {
        outcome = run_command("park {search} --kind {kinds}")
        expect outcome.exit_code == 2 and outcome.stdout == "" and outcome.stderr.contains("kind")
      }
    }
  })
}

fn point_text(point: Point) -> Text { "{meters(point.x)},{meters(point.y)}" }

test "every filter on a command line counts, in any order" (seed: u32) with scenarios {
  set_time_limit(120s)
  var rng = random.new(seed)
  all = List.filled_by(rng.below(30), id => samples.asset(edit rng, :surveyed, id))
  lines = all.map(asset => "{asset_text(asset)}\n")
  with_machine(() => {
    additions = lines.map(line => "add {line}").join("")
    expect park("init --fanout 4") + park("apply", input: additions) == ""
    for count in [1, 1, 2, 3, 5, 99] {
      Filters { kinds, where, without } = samples.filters(edit rng)
      var options = kinds.map(kind => "--kind {kind.name}")
        + where.map(((key, value)) => "--where '{key}={value}'")
        + without.map(key => "--without {key}")
      rng.shuffle(edit options)
      filters = options.join(" ")

      kept = model.passing(model.of_kinds(all, kinds), where, without)
      area = samples.area(edit rng, :surveyed)
      expect park("list {filters}") == kept.map(asset => lines[asset.id]).join("")
      expect park("area {point_text(area.low)} {point_text(area.high)} {filters}")
        == model.in_area(kept, area, []).map(id => lines[id]).join("")
      expect park("nearest {point_text(area.low)} -n {count} {filters}")
        == model.nearest(kept, area.low, count, [])
          .map(((id, gap)) => "{meters(gap)} {lines[id]}")
          .join("")
    }
  })
}

test "a bad key or value in a filter is bad syntax" with scenarios {
  with_survey(() => {
    for search in ["list", "area 0,0 1,1", "nearest 0,0"] {
      for bad in ["--where a", "--where a=", "--where A=b", "--without a=b", "--without ''"] {
        expect run_command("park {search} {bad}").exit_code == 2
      }
    }
  })
}
