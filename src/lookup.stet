// Looks up in the catalog the ids that a search of the R-tree finds, and keeps the assets whose
// details pass the filter. The search has already gone by their kinds.
import ./assets { Asset, Id }
import ./catalog
import ./distance { Distance }
import ./filter { Filter, details_pass }
import ./geometry { Point }
import ./pager { Pager, only_reads }
import ./pages { Damage, Page }
import ./search
import ./soundness { is_sound }

// Nothing is proved about what the catalog holds, so that's a condition of the claims about
// details. This says that each asset that was looked up in it was as in `known`.
pub spec fn lookups_match(known: Map<Id, Asset>) -> Bool {
  every indexed_asset(_, id) returned asset { known.get(id) == asset }
}

pub spec fn is_passed(id: Id, known: Map<Id, Asset>, filter: Filter) -> Bool {
  known.get(id) is some(asset) and details_pass(asset.details, filter)
}

pub fn indexed_asset(edit reader: Pager, id: Id) -> Asset {
  claim if succeeds { result.id == id and only_reads(old reader, reader) }

  catalog.find(edit reader, id)
    else fail Damage { problem: "asset {id} is in the R-tree, but not in the catalog" }
}

pub fn passing_assets(edit reader: Pager, ids: [Id], filter: Filter) -> List<Asset> {
  // This holds without `lookups_match`, which the next claim needs.
  claim if succeeds and filter.ignores_details() { result.map(asset => asset.id) == ids }
  claim every known: Map<Id, Asset> {
    if succeeds and lookups_match(known) {
      result.map(asset => asset.id) == ids.filter(id => is_passed(id, known, filter))
    }
  }

  var found = List<Asset>()
  for at, id in ids {
    invariant if filter.ignores_details() { found.map(asset => asset.id) == ids[..at] }
    invariant every known: Map<Id, Asset> {
      if lookups_match(known) {
        found.map(asset => asset.id) == ids[..at].filter(other => is_passed(other, known, filter))
      }
    }

    asset = indexed_asset(edit reader, id)
    if filter.accepts_details(asset.details) { found.push(asset) }
  }

  found
}

// These are the first `count` that pass, of a true ranking. They're only fewer if it has every
// asset.
pub spec fn is_filtered_answer(
  found: [MapEntry<Id, Distance>],
  stored: [Page],
  known: Map<Id, Asset>,
  point: Point,
  count: Size,
  filter: Filter,
) -> Bool {
  any search.nearest(_, _, reach, _) returned ranked {
    search.is_nearest_answer(ranked.entry_list(), stored, point, reach, filter)
      and found
        == ranked.entry_list().filter(near => is_passed(near.key, known, filter)).first_items(count)
      and (found.size == count or ranked.size < reach)
  }
}

// Each ranking starts afresh, so it's this many times as long as the one before. All the earlier
// ones then add at most a third to the last, which is under four times as long as it had to be.
const reach_growth = 4

// The R-tree knows nothing of details, so this ranks more and more assets until enough of them
// pass.
pub fn nearest_passing(
  edit reader: Pager,
  point: Point,
  count: Size,
  filter: Filter,
) -> List<MapEntry<Id, Distance>> {
  claim every stored: List<Page> {
    every known: Map<Id, Asset> {
      if succeeds
          and (old reader).sees(stored, stored)
          and is_sound(stored)
          and lookups_match(known) {
        is_filtered_answer(result, stored, known, point, count, filter)
      }
    }
  }

  var reach = count, verdicts = Map<Id, Bool>()
  loop {
    invariant every known: Map<Id, Asset> {
      if lookups_match(known) { verdicts_match(verdicts, known, filter) }
    }

    invariant every stored: List<Page> {
      if (old reader).sees(stored, stored) and is_sound(stored) { reader.sees(stored, stored) }
    }

    ranked = search.nearest(edit reader, point, reach, filter).entry_list()
    add_verdicts(edit reader, ranked.map(near => near.key), filter, edit verdicts)
    passing = ranked.filter(near => verdicts[near.key])
    if passing.size >= count or ranked.size < reach { return copy passing.first_items(count) }
    reach *= reach_growth
  }
}

spec fn verdicts_match(verdicts: Map<Id, Bool>, known: Map<Id, Asset>, filter: Filter) -> Bool {
  every id, verdict in verdicts { verdict == is_passed(id, known, filter) }
}

// Records whether each of these assets passes, unless an earlier ranking had it. Goes in order of
// id, so that it reads no page of the catalog twice.
fn add_verdicts(edit reader: Pager, ids: [Id], filter: Filter, edit verdicts: Map<Id, Bool>) {
  claim if succeeds { only_reads(old reader, reader) }
  claim every known: Map<Id, Asset> {
    if succeeds and lookups_match(known) and verdicts_match(old verdicts, known, filter) {
      verdicts_match(verdicts, known, filter)
    }
  }

  claim if succeeds {
    every id in ids { verdicts.has(id) }
  }

  for id in ids.sorted() {
    if not verdicts.has(id) {
      verdicts[id] = filter.accepts_details(indexed_asset(edit reader, id).details)
    }
  }
}
