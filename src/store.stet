// The storage engine. Each function is one transaction on the store in `folder`, which it locks
// only until it returns.
import ./assets { Asset, Edit, Id, Refusal }
import ./audit { Summary }
import ./catalog
import ./compaction
import ./distance { Distance }
import ./filter { Filter, details_pass, kind_passes }
import ./geometry { Point, Rect }
import ./lookup { is_filtered_answer, is_passed, lookups_match }
import ./pager { Pager, Saved }
import ./pages { Fanout, Page }
import ./rtree { reindexes }
import ./search
import ./soundness { is_sound }

// The pages that were read came from `stored`, which has a sound R-tree.
spec fn is_sound_store(stored: [Page]) -> Bool {
  pager.reads_match(stored) and pager.is_whole(stored) and is_sound(stored)
}

pub fn create(folder: Path, fanout: Fanout) { pager.create(folder, fanout) }

// An upgrade reads every page, so an edit only does one on a store of up to 1 MiB.
const max_pages_to_upgrade = 256

// The edit at this position can't be made, so none was.
pub data Refused { position: Size, refusal: Refusal }

// Makes all of the edits, in order, or none of them.
pub fn change(folder: Path, edits: [Edit]) -> Saved {
  claim before make_edit(_, asked) { edits.get(make_edit.calls.size) == asked }
  claim before Pager.commit(_) {
    make_edit.calls.size == edits.size and not make_edit failed _
  }

  claim if succeeds { Pager.commit returned _ }

  // If the R-tree was sound, so is the one that's saved, whatever the edits were.
  claim before Pager.commit(edited) {
    every stored: List<Page> {
      if is_sound_store(stored) { is_sound(edited.view(stored)) }
    }
  }

  var writer = Pager.open(folder, :writing)
  if not edits.is_empty() and writer.header.page_count <= max_pages_to_upgrade {
    upgrade(edit writer)
  }

  for position, asked in edits {
    invariant every stored: List<Page> {
      if is_sound_store(stored) { writer.is_over(stored) and is_sound(writer.view(stored)) }
    }

    make_edit(edit writer, asked) catch Refusal(refusal) { fail Refused { position, refusal } }
  }

  writer.commit()
}

fn make_edit(edit writer: Pager, asked: Edit) {
  claim if succeeds { reindexes_soundly(old writer, writer) }

  match asked {
    :add(asset) => {
      if catalog.find(edit writer, asset.id) is not none { fail Refusal.id_in_use(asset.id) }
      insert(edit writer, asset)
    }
    :move(id, points) => {
      removed = remove(edit writer, id)
      insert(edit writer, Asset.checked(id, removed.kind, points, removed.details))
    }
    :remove(id) => _ = remove(edit writer, id)
    :set(id, given) => {
      asset = existing(edit writer, id)
      catalog.replace_details(edit writer, asset, asset.details_with(given))
    }
    :unset(id, keys) => {
      asset = existing(edit writer, id)
      catalog.replace_details(edit writer, asset, asset.details_without(keys))
    }
  }
}

fn existing(edit writer: Pager, id: Id) -> Asset {
  catalog.find(edit writer, id) else fail Refusal.unknown_id(id)
}

spec fn reindexes_soundly(before: Pager, after: Pager) -> Bool {
  every stored: List<Page> {
    if before.is_over(stored) and is_sound(before.view(stored)) {
      after.is_over(stored) and is_sound(after.view(stored))
    }
  }
}

fn remove(edit writer: Pager, id: Id) -> Asset {
  claim if succeeds {
    result.id == id and reindexes(old writer, writer, [], result.pieces())
  }

  asset = existing(edit writer, id)
  catalog.remove(edit writer, asset)
  pieces = asset.pieces()
  for at, piece in pieces {
    invariant reindexes(old writer, writer, [], pieces[..at])

    rtree.remove(edit writer, piece)
  }

  asset
}

fn insert(edit writer: Pager, asset: Asset) {
  claim if succeeds { reindexes(old writer, writer, asset.pieces(), []) }

  catalog.add(edit writer, asset)
  pieces = asset.pieces()
  for at, piece in pieces {
    invariant reindexes(old writer, writer, pieces[..at], [])

    rtree.insert(edit writer, piece)
  }
}

// Rewrites a store that has pages in version 1, which don't say what state they're from.
fn upgrade(edit writer: Pager) {
  claim if succeeds { reindexes(old writer, writer, [], []) }

  // Once they're rewritten, a mix of states would pass for one.
  claim before Pager.rewrite_all(_) { audit.run returned _ }

  if writer.header.is_upgraded { return }

  _ = audit.run(edit writer)
  writer.rewrite_all()
}

// Finishes a change that was interrupted, as any edit does first, and upgrades a store of any size.
pub fn recover(folder: Path) {
  var writer = Pager.open(folder, :writing)
  upgrade(edit writer)
  if writer.commit() is :only_logged(e) { fail e }
}

// Gives back the room that the free pages take.
pub fn compact(folder: Path) {
  // Once they're rewritten, a mix of states in version 1 would pass for one.
  claim before Pager.replace_all(_, _) { audit.run returned _ }
  claim if succeeds { Pager.commit returned :applied }

  // What's saved is the pages that were in use, and no others. The R-tree holds what it did.
  claim before Pager.commit(compacted) {
    every stored: List<Page> {
      saved = compacted.view(stored)
      if is_sound_store(stored) {
        saved.size <= stored.size
          and (every page in saved { page is not :free(_) })
          and (saved == stored or compaction.is_compacted(stored, saved))
          and compaction.has_same_pieces(stored, saved)
      }
    }
  }

  var writer = Pager.open(folder, :writing)
  _ = audit.run(edit writer)
  writer.remove_drafts()
  all = writer.read_all()
  if all.any(page => page is :free(_)) { writer.replace_all(compaction.close_gaps(all)) }
  if writer.commit() is :only_logged(e) { fail e }
}

pub fn find(folder: Path, id: Id) -> Asset? {
  var reader = Pager.open(folder, :reading)
  catalog.find(edit reader, id)
}

// In order of id.
pub fn all(folder: Path, filter: Filter = Filter {}) -> List<Asset> {
  claim if succeeds {
    any catalog.all(_) returned listed {
      result == listed.filter(
        asset => kind_passes(asset.kind, filter) and details_pass(asset.details, filter)
      )
    }
  }

  var reader = Pager.open(folder, :reading)
  var found = catalog.all(edit reader)
  found.retain(asset => filter.accepts_kind(asset.kind) and filter.accepts_details(asset.details))
  found
}

// In order of id.
pub fn in_area(folder: Path, area: Rect, filter: Filter = Filter {}) -> List<Asset> {
  // Unlike the next claim, this supposes nothing about what the catalog gives for each id.
  claim every stored: List<Page> {
    if succeeds and is_sound_store(stored) and filter.ignores_details() {
      search.is_area_answer(result.map(asset => asset.id), stored, area, filter)
    }
  }

  // A filter on details keeps just those of that answer's assets which pass it.
  claim every stored: List<Page> {
    every known: Map<Id, Asset> {
      if succeeds and is_sound_store(stored) and lookups_match(known) {
        any search.in_area(_, _, _) returned ids {
          search.is_area_answer(ids, stored, area, filter)
            and result.map(asset => asset.id) == ids.filter(id => is_passed(id, known, filter))
        }
      }
    }
  }

  var reader = Pager.open(folder, :reading)
  ids = search.in_area(edit reader, area, filter)
  lookup.passing_assets(edit reader, ids, filter)
}

pub data Neighbor { asset: Asset, distance: Distance }

spec fn ranks(found: [Neighbor]) -> [MapEntry<Id, Distance>] {
  found.map(near => MapEntry { key: near.asset.id, value: near.distance })
}

// Returns up to `count` assets, nearest first, and in order of id where they tie.
pub fn nearest(
  folder: Path,
  point: Point,
  count: Size,
  filter: Filter = Filter {},
) -> List<Neighbor> {
  claim every stored: List<Page> {
    if succeeds and is_sound_store(stored) and filter.ignores_details() {
      search.is_nearest_answer(ranks(result), stored, point, count, filter)
    }
  }

  claim every stored: List<Page> {
    every known: Map<Id, Asset> {
      if succeeds
          and is_sound_store(stored)
          and lookups_match(known)
          and not filter.ignores_details() {
        is_filtered_answer(ranks(result), stored, known, point, count, filter)
      }
    }
  }

  var reader = Pager.open(folder, :reading)
  found = if filter.ignores_details() {
    search.nearest(edit reader, point, count, filter).entry_list()
  } else {
    lookup.nearest_passing(edit reader, point, count, filter)
  }

  neighbors = found.map(near => Neighbor {
    asset: lookup.indexed_asset(edit reader, near.key),
    distance: near.value,
  })

  prove ranks(neighbors) == found
  neighbors
}

// Fails with `Damage` if anything in the store is amiss.
pub fn check(folder: Path) -> Summary {
  var reader = Pager.open(folder, :reading)
  audit.run(edit reader)
}
