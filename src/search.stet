// Searches of the R-tree. Given a kind, they find only assets of that kind.
import ./assets { Id, Kind, Piece }
import ./geometry { Rect }
import ./pager { Pager }
import ./pages { Entry, Node }
import ./rtree

fn is_wanted(piece: Piece, kind: Kind?) -> Bool { kind is none or kind == piece.kind }

// Returns the assets that have any part in the area, in order of id.
pub fn in_area(edit pager: Pager, area: Rect, kind: Kind?) -> List<Id> {
  var found = Set<Id>()
  root = rtree.load_root(edit pager)
  collect(edit pager, root, area, kind, edit found)
  found.keys().sorted()
}

fn collect(edit pager: Pager, node: Node<Entry>, area: Rect, kind: Kind?, edit found: Set<Id>) {
  for entry in node.items {
    match entry {
      :piece(piece) => if is_wanted(piece, kind) and piece.segment.touches(area) {
        found.add(piece.id)
      }
      :child(bounds, number) => if bounds.overlaps(area) {
        child = rtree.load_child(edit pager, number, node.level)
        collect(edit pager, child, area, kind, edit found)
      }
    }
  }
}
