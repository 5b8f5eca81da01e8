// The layout of a page. Numbers are little-endian, and unused bytes are zero.
//
//     every page   checksum:4 tag:1, and then one of these
//     header       signature:8 fanout:2 page_count:4 first_free:4 commit_count:8
//     free         next:4
//     spatial      level:1 count:2, then for each entry id:8 kind:1 segment:16 at level 0,
//                  or else bounds:16 page:4
//     catalog      level:1 count:2, then for each row id:8 position:4, followed by kind:1 point:8
//                  at level 0, or else page:4
import crc
import cursor { Cursor }
import ./assets { Id, Kind, Piece }
import ./geometry { Coordinate, Point, Rect, Segment }

pub const page_size = 4096
pub type PageNumber = u32

// These three pages never move. No link leads to the header, so a link of 0 means none.
pub const header_page: PageNumber = 0
pub const spatial_root: PageNumber = 1
pub const catalog_root: PageNumber = 2

// The most entries that a page may hold. The largest kind of entry fits 163 times.
pub const max_fanout = 160
pub type Fanout = Int where 4 <= it <= max_fanout

pub data Header { fanout: Fanout, page_count: u32, first_free: PageNumber?, commit_count: Size }

// A page of either tree. Leaves are at level 0, and only they have no children.
pub data Node<T> { level: u8, items: List<T> }

// An item of the R-tree.
pub type Entry = piece(Piece) | child(bounds: Rect, page: PageNumber)

// An item of the catalog, which has a row for each point of each asset. A child's key is the first
// key below it.
pub data Row { key: Key, value: RowValue }
pub type Key = (Id, u32)
pub type RowValue = point(Kind, Point) | child(PageNumber)

pub type Page = header(Header) | free(next: PageNumber?) | spatial(Node<Entry>) | catalog(Node<Row>)

// The files hold something that this program never writes.
pub data Damage { problem: Text }

pub fn damage(number: PageNumber, problem: Str) -> Damage {
  Damage { problem: "page {number} {problem}" }
}

// The last character is the version of the layout.
const signature = "PARKMAP1"

// Starting from the page's number catches a good page that's in the wrong place.
fn checksum(number: PageNumber, image: [u8]) -> u32 { crc.crc32(number, image[4..]) }

pub fn encode(number: PageNumber, page: Page) -> List<u8> {
  var image = List.filled(4, u8(0))
  match page {
    :header(header) => {
      image.push('H')
      image.extend(signature)
      image.put_le16(u16(header.fanout))
      image.put_le32(header.page_count)
      image.put_le32(header.first_free else 0)
      image.put_le64(u64(header.commit_count))
    }
    :free(next) => {
      image.push('F')
      image.put_le32(next else 0)
    }
    :spatial(node) => put_node(edit image, 'S', node, put_entry)
    :catalog(node) => put_node(edit image, 'C', node, put_row)
  }

  image.grow_by(page_size - image.size, 0)
  image.store_le32(0, checksum(number, image))
  image
}

fn put_node<T>(edit image: List<u8>, tag: u8, node: Node<T>, put_item: fn(edit List<u8>, T)) {
  image.extend([tag, node.level])
  image.put_le16(u16(node.items.size))
  for item in node.items { put_item(edit image, item) }
}

fn put_entry(edit image: List<u8>, entry: Entry) {
  match entry {
    :piece(piece) => {
      image.put_le64(u64(piece.id))
      image.push(u8(Int(piece.kind)))
      put_point(edit image, piece.segment.start)
      put_point(edit image, piece.segment.end)
    }
    :child(bounds, page) => {
      put_point(edit image, bounds.low)
      put_point(edit image, bounds.high)
      image.put_le32(page)
    }
  }
}

fn put_row(edit image: List<u8>, row: Row) {
  image.put_le64(u64(row.key.0))
  image.put_le32(row.key.1)
  match row.value {
    :point(kind, point) => {
      image.push(u8(Int(kind)))
      put_point(edit image, point)
    }
    :child(page) => image.put_le32(page)
  }
}

// Coordinates are in two's complement.
fn put_point(edit image: List<u8>, point: Point) {
  image.put_le32(u32.wrap(point.x))
  image.put_le32(u32.wrap(point.y))
}

type Malformed {}

pub fn decode(number: PageNumber, image: [u8]) -> Page {
  claim never panics

  if image.size != page_size or image.le32(0) != checksum(number, image) {
    fail damage(number, "fails its checksum")
  }

  var input = cursor.new(image[4..])
  read_page(edit input) catch _ { fail damage(number, "isn't in this version's layout") }
}

fn read_page(edit input: Cursor) -> Page {
  match input.u8() {
    'H' => :header(read_header(edit input))
    'F' => :free(read_link(edit input))
    'S' => :spatial(read_node(edit input, read_entry))
    'C' => :catalog(read_node(edit input, read_row))
    else => fail Malformed {}
  }
}

fn read_header(edit input: Cursor) -> Header {
  if input.bytes(signature.size) != signature.bytes { fail Malformed {} }
  fanout = Fanout.of(input.le16()) else fail Malformed {}
  page_count = input.le32()
  first_free = read_link(edit input)
  commit_count = Size.of(input.le64()) else fail Malformed {}
  Header { fanout, page_count, first_free, commit_count }
}

fn read_link(edit input: Cursor) -> PageNumber? {
  number = input.le32()
  if number == 0 { none } else { number }
}

fn read_node<T, E>(edit input: Cursor, read_item: fn(edit Cursor, Bool) -> T fails E) -> Node<T> {
  level = input.u8()
  count = input.le16()
  if count > max_fanout or (level > 0 and count == 0) { fail Malformed {} }
  var items = List<T>()
  for _ in 0..count { items.push(read_item(edit input, level == 0)) }
  Node { level, items }
}

fn read_entry(edit input: Cursor, is_leaf: Bool) -> Entry {
  if is_leaf {
    (id, kind) = (read_id(edit input), read_kind(edit input))
    segment = Segment { start: read_point(edit input), end: read_point(edit input) }
    return :piece(Piece { id, kind, segment })
  }

  (low, high) = (read_point(edit input), read_point(edit input))
  if low.x > high.x or low.y > high.y { fail Malformed {} }
  :child(Rect { low, high }, input.le32())
}

fn read_row(edit input: Cursor, is_leaf: Bool) -> Row {
  key = (read_id(edit input), input.le32())
  if not is_leaf { return Row { key, value: :child(input.le32()) } }
  Row { key, value: :point(read_kind(edit input), read_point(edit input)) }
}

fn read_id(edit input: Cursor) -> Id { Id.of(input.le64()) else fail Malformed {} }

fn read_kind(edit input: Cursor) -> Kind { Kind.all.get(input.u8()) else fail Malformed {} }

fn read_point(edit input: Cursor) -> Point {
  x = Coordinate.of(i32.wrap(input.le32())) else fail Malformed {}
  y = Coordinate.of(i32.wrap(input.le32())) else fail Malformed {}
  Point { x, y }
}
