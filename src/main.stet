// The command line. Results are printed only after the store is unlocked, so a slow reader of the
// output holds up nobody, and a failure prints no partial answer.
import cli
import io
import system
import ./assets { Asset, Edit, Kind, Refusal }
import ./audit { Summary }
import ./batches { BadLine, read_batch }
import ./filter { Filter }
import ./geometry { Rect }
import ./page_file { StoreError }
import ./pager { Saved }
import ./pages { Damage, Fanout }
import ./printing { asset_text, meters }
import ./store { Neighbor, Refused }
import ./syntax {
  Mistake, parse_asset, parse_details, parse_filter, parse_id, parse_keys, parse_point,
  parse_points,
}

// No command removes any file but a log or one of its own drafts, and none has another way to.
claim before io.Folder.remove(_, name, _) { name == "log" or page_file.is_draft(name) }

claim never uses files except [
  files.read,
  io.make_folders,
  io.lock,
  io.save_new,
  io.Folder.open_to_edit,
  io.Folder.open_to_write,
  io.Folder.save,
  io.Folder.sync,
  io.Folder.remove,
  io.File.lock,
  io.File.resize,
  io.File.write_at,
  io.File.sync,
]

// Keeps a park's trees, benches and trails in the folder STORE. A point is X,Y in meters.
data Options { store: cli.File, command: Command }

type Command =
  | init(Init)  // create an empty store
  // add a tree, a bench or a trail, and any KEY=VALUE...
  | add(id: Text, kind: Kind, points: Words)
  | move(id: Text, points: Words)  // give an asset a new place, or a trail a new path
  | remove(id: Text)               // remove an asset
  | set(id: Text, details: Words)  // add or replace an asset's details, each written KEY=VALUE
  | unset(id: Text, keys: Words)   // remove some of an asset's details
  | apply                          // make all of the edits on standard input, or none
  | show(id: Text)                 // print one asset
  | list(FilterOptions)            // print every asset, or those that pass the filters
  // print the assets with any part in a rectangle
  | area(corner: Text, opposite: Text, FilterOptions)
  // print the nearest assets, each after its distance
  | nearest(point: Text, Nearest, FilterOptions)
  | check    // read the whole store, and report any damage
  | recover  // finish an interrupted change now, and upgrade an older store
  | compact  // shrink the store, by giving back the room that its free pages take

type Count = Int where 1 <= it <= 1 << 56  // As a Size, the help would also say "at least 0".
type Words = List<Text> where it.size > 0

data Init {
  fanout: Fanout = pages.max_fanout,  // the most entries in a page
}

data Nearest {
  count: Count = 1,  // how many to print
}

data FilterOptions {
  kinds: List<Kind>,    // find only this kind, or another that's given
  where: List<Text>,    // find only assets with this value, or another that's given for the key
  without: List<Text>,  // find only assets that lack this key
}

Options is cli.Cli { store as "STORE", command as "COMMAND" }
Nearest is cli.Cli { count as "-n --count" }

FilterOptions is cli.Cli {
  kinds as "--kind", where as "--where KEY=VALUE", without as "--without KEY"
}

fn FilterOptions.parse(self) -> Filter { parse_filter(@kinds, @where, @without) }

fn run(folder: Path, command: Command) {
  match command {
    :init(init) => store.create(folder, init.fanout)
    :add(id, kind, words) =>
      edit_one(folder, :add(parse_asset(parse_id(id), kind, borrowed(words))))
    :move(id, points) => edit_one(folder, :move(parse_id(id), parse_points(borrowed(points))))
    :remove(id) => edit_one(folder, :remove(parse_id(id)))
    :set(id, words) => edit_one(folder, :set(parse_id(id), parse_details(borrowed(words))))
    :unset(id, words) => edit_one(folder, :unset(parse_id(id), parse_keys(borrowed(words))))
    :apply => edit_batch(folder)
    :show(word) => {
      id = parse_id(word)
      print_assets([store.find(folder, id) else fail Refusal.unknown_id(id)])
    }
    :list(options) => print_assets(store.all(folder, options.parse()))
    :area(corner, opposite, options) => {
      area = Rect.spanning(parse_point(corner), parse_point(opposite))
      print_assets(store.in_area(folder, area, options.parse()))
    }
    :nearest(point, nearest, options) => {
      filter = options.parse()
      print_neighbors(store.nearest(folder, parse_point(point), nearest.count, filter))
    }
    :recover => store.recover(folder)
    :compact => store.compact(folder)
    :check => print_summary(store.check(folder))
  }
}

fn borrowed(words: [Text]) -> List<Str> { words.map(word => word[..]) }

fn edit_one(folder: Path, asked: Edit) {
  confirm(store.change(folder, [asked]) catch Refused(refused) { fail refused.refusal })
}

// Reads all of the input before it locks the store, since that may come from a search of it.
fn edit_batch(folder: Path) {
  batch = read_batch(() => io.read_stdin_chunk())
  saved = store.change(folder, batch.edits) catch Refused(refused) {
    fail BadLine.refusal(batch.line_numbers[refused.position], refused.refusal)
  }

  confirm(saved)
}

fn confirm(saved: Saved) {
  if saved is :only_logged(e) {
    io.print_error("parkmap: the change is saved in the log, and the next edit will apply it: {e}")
  }
}

fn print_assets(found: [Asset]) {
  io.with_stdout(print => for asset in found { print("{asset_text(asset)}\n") })
}

fn print_neighbors(found: [Neighbor]) {
  io.with_stdout(
    print => for neighbor in found {
      print("{meters(neighbor.distance.centimeters())} {asset_text(neighbor.asset)}\n")
    }
  )
}

fn print_summary(summary: Summary) {
  io.write_stdout(
    "ok: {summary.assets.with_noun("asset", "assets")}, {summary.pages.with_noun("page", "pages")} "
      + "({summary.free_pages.with_commas()} free), R-tree height {summary.height}\n"
  )
}

table Exit | code: u8 {
  refused  | 1
  misused  | 2
  failed   | 3
  damaged  | 4
}

fn report(exit: Exit, message: Str) -> u8 {
  io.report(exit.code, "parkmap: {system.unquoted_line(message)}")
}

fn main() -> u8 {
  options = cli.read<Options>("parkmap") catch e { return cli.report(e) }
  name = options.store.text()
  run(options.store.path(), options.command) catch e {
    return match e {
      Refusal(refusal) => report(:refused, refusal.message())
      StoreError(:no_store) => report(:refused, "there is no store at {name}: create one with init")
      StoreError(:store_exists) => report(:refused, "there is already a store at {name}")
      Mistake(mistake) => report(:misused, mistake.message())
      BadLine(:refusal(line, refusal)) => report(:refused, "line {line}: {refusal.message()}")
      BadLine(:mistake(line, mistake)) => report(:misused, "line {line}: {mistake.message()}")
      io.Error(failure) => report(:failed, failure.unquoted())
      Damage(damage) => report(:damaged, "the store is damaged: {damage.problem}")
    }
  }

  0
}
