// The storage engine. Each function is one transaction on the store in `folder`, which it locks
// only until it returns.
import ./assets { Asset, Id, Kind, Refusal }
import ./catalog
import ./geometry { Rect }
import ./pager { Pager, Saved }
import ./pages { Damage, Fanout }
import ./rtree
import ./search

pub fn create(folder: Path, fanout: Fanout) { pager.create(folder, fanout) }

pub fn add(folder: Path, asset: Asset) -> Saved {
  var writer = Pager.open(folder, :writing)
  if catalog.find(edit writer, asset.id) is not none { fail Refusal.id_in_use(asset.id) }
  insert(edit writer, asset)
  writer.commit()
}

fn insert(edit writer: Pager, asset: Asset) {
  catalog.add(edit writer, asset)
  for piece in asset.pieces() { rtree.insert(edit writer, piece) }
}

pub fn find(folder: Path, id: Id) -> Asset? {
  var reader = Pager.open(folder, :reading)
  catalog.find(edit reader, id)
}

// In order of id.
pub fn all(folder: Path) -> List<Asset> {
  var reader = Pager.open(folder, :reading)
  catalog.all(edit reader)
}

// In order of id.
pub fn in_area(folder: Path, area: Rect, kind: Kind?) -> List<Asset> {
  var reader = Pager.open(folder, :reading)
  ids = search.in_area(edit reader, area, kind)
  ids.map(id => indexed_asset(edit reader, id))
}

fn indexed_asset(edit reader: Pager, id: Id) -> Asset {
  catalog.find(edit reader, id)
    else fail Damage { problem: "asset {id} is in the R-tree, but not in the catalog" }
}
