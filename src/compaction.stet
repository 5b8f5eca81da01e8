// Drops the free pages, and moves the others down to close the gaps. They keep their order and all
// that they hold, so both trees keep their shapes, and only their links change.
import ./pages { Entry, Node, Page, PageNumber, Row }

// Takes all the pages of a store that has passed its audit.
pub fn close_gaps(take all: List<Page>) -> List<Page> {
  places = new_places(all)
  all.retain(page => page is not :free(_))
  for edit page in all { page = relinked(page, places) }
  all
}

// The new number of each page that's in use.
fn new_places(all: [Page]) -> List<PageNumber> {
  var places = List<PageNumber>(), used: PageNumber = 0
  for page in all {
    places.push(used)
    if page is not :free(_) { used += 1 }
  }

  places
}

fn relinked(page: Page, places: [PageNumber]) -> Page {
  match page {
    :header(_) | :free(_) => page
    :spatial(node) =>
      :spatial(Node { ..node, items: node.items.map(entry => relinked_entry(entry, places)) })
    :catalog(node) => :catalog(Frozen.of(Node {
      level: node.level,
      items: node.items.map(row => relinked_row(row, places)),
    }))
  }
}

fn relinked_entry(entry: Entry, places: [PageNumber]) -> Entry {
  if entry is :child(bounds, number) { :child(bounds, places[number]) } else { entry }
}

fn relinked_row(row: Row, places: [PageNumber]) -> Row {
  if row.value is :child(number) { Row { ..row, value: :child(places[number]) } } else { row }
}
