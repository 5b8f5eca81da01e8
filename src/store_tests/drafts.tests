// The unfinished files that killed commands leave, and who may remove them.
import io
import ../store { change, compact, create, recover }
import ./parks { grid_tree, plant_row }

with parks

test "compact removes what a killed command left, and nobody else's files" {
  plant_row()
  if each(false, true) { expect change("park", [:remove(0), :remove(1)]) == :applied }
  for name in [".log.125073191daf5431.saving~", ".pages.ab01daa76a48769f.saving~"] {
    Fs.files["park/{name}"] = [1]
  }

  for name in [".notes", "pages.bak"] { Fs.files["park/{name}"] = [1] }
  compact("park")
  expect Fs.files.keys().sorted() == ["park/.notes", "park/pages", "park/pages.bak"]
}

// Stops the work at each of its steps in turn, and returns the name of each file that was there.
fn names_written<E>(work: fn(Int) fails E) -> Set<Text> {
  var names = Set<Text>()
  for step in 0..20 {
    Disk.power_loss_after = step
    work(step) catch _ {}
    names.extend(Fs.files.keys().map(path => copy path.cut_last('/').1 else path))
    Disk.restart(0)
    Disk.power_loss_after = -1
  }

  names
}

// The library names the drafts, so this watches what it does. Where a draft's name is taken, a save
// goes on to another.
fn draft_names() -> List<Text> {
  var seen = names_written(step => create("new{step}", 4))
  create("edited", 4)
  expect change("edited", [:add(grid_tree(0))]) == :applied
  for _ in 0..3 {
    written = names_written(step => _ = change("edited", [:move(0, grid_tree(step).points)]))
    for name in written {
      if not seen.has(name) and name != "log" { io.make_folders("edited/{name}") }
      seen.add(name)
    }
  }

  drafts = seen.keys().filter(name => name != "pages" and name != "log")
  expect drafts.size == 4
  drafts
}

// Each name that's one slip away from this one, or that starts like it and ends like another.
fn lookalikes(name: Str, others: [Text]) -> List<Text> {
  var found: List<Text> = ["{name}~", "{name}.bak"]
  for at in 0..name.size {
    (start, rest) = (name[..at], name[at + 1..])
    found.extend(["{start}{rest}", "{start}0{rest}", "{start}1{rest}", "{start}f{name[at..]}"])
    found.extend(others.map(other => "{start}{other.last_bytes(at)}"))
  }

  found
    + ["-0", "-+", "--"].map(sign => name.replace("-", sign))
    + [name.replace(".saving", "-2.saving"), name.replace("log", "pages"), name.upper_ascii()]
}

test "every draft that parkmap can leave is removed by compact, and no other file by anything" {
  set_time_limit(120s)
  drafts = draft_names()
  others = drafts
    .flat_map(name => lookalikes(name, drafts))
    .filter(name => name.size > 2 and not drafts.has(name))
  for name in others { Fs.files["park/{name}"] = [1] }

  plant_row()
  expect change("park", [:remove(0), :remove(1)]) == :applied
  recover("park")
  for name in drafts { Fs.files["park/{name}"] = [1] }
  compact("park")
  expect drafts.filter(name => Fs.files.has("park/{name}")) == []
  expect others.filter(name => Fs.files.get("park/{name}") != [1]) == []
}
