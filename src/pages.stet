// The layout of a page. Numbers are little-endian, and unused bytes are zero.
//
//     every page   checksum:4 tag:1, and then one of these
//     header       signature:8 fanout:2 page_count:4 first_free:4 commit_count:8 is_upgraded:1
//     free         next:4
//     spatial      level:1 count:2, then for each entry id:8 kind:1 segment:16 at level 0,
//                  or else bounds:16 page:4
//     catalog      level:1 count:2, then for each row id:8 position:4, followed by kind:1 point:8
//                  or 'D':1 size:2 chunk:size at level 0, or else page:4
//
// Every page ends with the checksums that it keeps for other pages (see ledger), and then version:1
// stamp:8. Each commit draws a stamp at random, so that two commits never write the same image,
// even of a page that holds the same things. Version 1 has zeros for the checksums and the version.
import crc
import cursor { Cursor }
import ./assets { Id, Kind, Piece }
import ./geometry { Coordinate, Point, Rect, Segment }

part proofs/pages

pub const page_size = 4096
pub type PageNumber = u32

// These three pages never move. No link leads to the header, so a link of 0 means none.
pub const header_page: PageNumber = 0
pub const spatial_root: PageNumber = 1
pub const catalog_root: PageNumber = 2

// The most entries that a page may hold. The largest kind of entry fits 163 times.
pub const max_fanout = 160
pub type Fanout = Int where 4 <= it <= max_fanout

pub data Header {
  fanout: Fanout,
  page_count: u32,
  first_free: PageNumber?,
  commit_count: Size,
  is_upgraded: Bool = true,  // false while any page may still be in version 1
}

// A page of either tree. Leaves are at level 0, and only they have no children.
pub data Node<T> { level: u8, items: List<T> }

// An item of the R-tree. A leaf's entries are pieces, and any other page's are links to its
// children.
pub type Entry = piece(Piece) | child(bounds: Rect, page: PageNumber)

// An item of the catalog, which has a row for each point of each asset, and then one for each chunk
// of its details. A child's key is the first key below it.
pub data Row { key: RowKey, value: RowValue }
pub type RowKey = (Id, u32)  // the asset, and the row's position among that asset's rows
pub type RowValue = point(Kind, Point) | chunk(Chunk) | child(PageNumber)

// The bytes that a page has for rows. A chunk's row takes under a fifth of them, so a page that's
// too full can always be split into two that are neither too full nor too empty.
pub const room_for_rows = 4000
pub const max_chunk_size = 768
pub type Chunk = Frozen<ChunkBytes>  // which keeps a row small
type ChunkBytes = List<u8> where 1 <= it.size <= max_chunk_size

pub fn chunk_of(bytes: [u8]) -> Chunk {
  require 1 <= bytes.size <= max_chunk_size

  Frozen.of(ChunkBytes(copy bytes))
}

pub fn Row.size(self) -> Size {
  match @value {
    :point(_, _) => 21
    :chunk(chunk) => 15 + chunk.size
    :child(_) => 16
  }
}

// A page of the catalog is shared with its readers, since rows that may hold chunks are slow to
// copy.
pub type Page =
  | header(Header)
  | free(next: PageNumber?)
  | spatial(Node<Entry>)
  | catalog(Frozen<Node<Row>>)

// The files hold something that this program never writes.
pub data Damage { problem: Text }

pub fn damage(number: PageNumber, problem: Str) -> Damage {
  Damage { problem: "page {number} {problem}" }
}

// The last character is the version of the layout. Version 1 is still read, but never written.
const signature = "PARKMAP2"
const version_1_signature = "PARKMAP1"

// This stands where a point's row has its kind.
const chunk_tag: u8 = 'D'

const version = 2
const version_offset = page_size - 9

// How many checksums there's room for.
pub const kept_by_header = 1000
pub const kept_by_page = 16

fn room_on(page: Page) -> Size {
  if page is :header(_) { kept_by_header } else { kept_by_page }
}

// Starting from the page's number catches a good page that's in the wrong place.
fn checksum(number: PageNumber, image: [u8]) -> u32 { crc.crc32(number, image[4..]) }

pub fn is_intact(number: PageNumber, image: [u8]) -> Bool {
  image.size == page_size and image.le32(0) == checksum(number, image)
}

pub fn saved_checksum(image: [u8]) -> u32 { image.le32(0) else panic("the image is a whole page") }

pub fn is_version_1(image: [u8]) -> Bool { image[version_offset] == 0 }

pub fn saved_stamp(image: [u8]) -> u64 {
  image.le64(page_size - 8) else panic("the image is a whole page")
}

pub fn kept_checksums(image: [u8], count: Size) -> List<u32> {
  start = version_offset - 4 * count
  List.filled_by(count, at => image.le32(start + 4 * at) else panic("the image is a whole page"))
}

// Any other page would read back as something else, or not at all.
pub fn fits_layout(page: Page) -> Bool {
  match page {
    :header(header) => header.first_free != header_page
    :free(next) => next != header_page
    :spatial(node) => is_shape(node.level, node.items.size) and suit_level(node.items, node.level)
    :catalog(node) => fits_catalog(node)
  }
}

fn fits_catalog(node: Node<Row>) -> Bool {
  is_shape(node.level, node.items.size)
    and node.items.all(row => (row.value is :child(_)) == (node.level > 0))
    and have_room(node.items)
}

fn is_shape(level: u8, count: Int) -> Bool {
  0 <= count <= max_fanout and (level == 0 or count > 0)
}

fn have_room(rows: [Row]) -> Bool { rows.sum(row => row.size()) <= room_for_rows }

fn suit_level(entries: [Entry], level: u8) -> Bool {
  entries.all(entry => (entry is :piece(_)) == (level == 0))
}

// A page reads back as it was written.
pub proof fn page_reads_back(number: PageNumber, page: Page, stamp: u64, kept: [u32]) {
  require fits_layout(page), kept.size <= room_on(page)
  claim decode(number, encode(number, page, stamp, kept)) == page
}

// A commit encodes all of its pages before it saves any, so a bad one can't reach the disk.
pub fn encode(number: PageNumber, page: Page, stamp: u64 = 0, kept: [u32] = []) -> List<u8> {
  require fits_layout(page), kept.size <= room_on(page)
  claim never panics
  claim is_image_of(result, number, page)

  var image = List.filled(4, u8(0))
  put_page(edit image, page)
  image.grow_by(version_offset - 4 * kept.size - image.size, 0)
  put_checksums(edit image, kept)
  image.push(version)
  image.put_le64(stamp)
  image.store_le32(0, checksum(number, image))
  image
}

pub spec fn is_image_of(image: [u8], number: PageNumber, page: Page) -> Bool {
  image.size == page_size
    and image.le32(0) == crc.crc32_of(number, image[4..])
    and fits_layout(page)
    and image[4..].starts_with(page_bytes(page))
}

fn put_page(edit image: List<u8>, page: Page) {
  proved require fits_layout(page)
  claim image == old image + page_bytes(page)
  claim 4 + page_bytes(page).size + 4 * room_on(page) <= version_offset

  match page {
    :header(header) => {
      image.push('H')
      image.extend(signature)
      image.put_le16(u16(header.fanout))
      image.put_le32(header.page_count)
      image.put_le32(header.first_free else 0)
      image.put_le64(u64(header.commit_count))
      image.push(u8(Int(header.is_upgraded)))
    }
    :free(next) => {
      image.push('F')
      image.put_le32(next else 0)
    }
    :spatial(node) => {
      image.extend(['S', node.level])
      image.put_le16(u16(node.items.size))
      put_entries(edit image, node.items)
    }
    :catalog(node) => {
      image.extend(['C', node.level])
      image.put_le16(u16(node.items.size))
      put_rows(edit image, node.items)
    }
  }
}

fn put_checksums(edit image: List<u8>, checksums: [u32]) {
  claim image == old image + checksums.flat_map(bytes32)
  claim image.size == old image.size + 4 * checksums.size

  for other in checksums { image.put_le32(other) }
}

fn put_entries(edit image: List<u8>, entries: [Entry]) {
  claim image == old image + entries.flat_map(entry_bytes)
  claim image.size <= old image.size + 25 * entries.size

  for at, entry in entries {
    invariant image.size <= old image.size + 25 * at

    put_entry(edit image, entry)
  }
}

fn put_rows(edit image: List<u8>, rows: [Row]) {
  claim image == old image + rows.flat_map(row_bytes)
  claim image.size == old image.size + rows.sum(row => row.size())

  for row in rows { put_row(edit image, row) }
}

fn put_entry(edit image: List<u8>, entry: Entry) {
  claim image == old image + entry_bytes(entry)

  match entry {
    :piece(piece) => {
      image.put_le64(u64(piece.id))
      image.push(u8(Int(piece.kind)))
      put_point(edit image, piece.segment.start)
      put_point(edit image, piece.segment.end)
    }
    :child(bounds, page) => {
      put_point(edit image, bounds.low)
      put_point(edit image, bounds.high)
      image.put_le32(page)
    }
  }
}

fn put_row(edit image: List<u8>, row: Row) {
  claim image == old image + row_bytes(row)

  image.put_le64(u64(row.key.0))
  image.put_le32(row.key.1)
  match row.value {
    :point(kind, point) => {
      image.push(u8(Int(kind)))
      put_point(edit image, point)
    }
    :chunk(chunk) => {
      image.push(chunk_tag)
      image.put_le16(u16(chunk.size))
      image.extend(chunk)
    }
    :child(page) => image.put_le32(page)
  }
}

// Coordinates are in two's complement.
fn put_point(edit image: List<u8>, point: Point) {
  claim image == old image + point_bytes(point)

  image.put_le32(u32.wrap(point.x))
  image.put_le32(u32.wrap(point.y))
}

type Malformed {}

pub fn decode(number: PageNumber, image: [u8]) -> Page {
  claim never panics
  claim every page: Page {
    if is_image_of(image, number, page) { succeeds and result == page }
  }

  if not is_intact(number, image) { fail damage(number, "fails its checksum") }

  var input = cursor.new(image[4..])
  read_page(edit input) catch _ { fail damage(number, "isn't in this version's layout") }
}

fn read_page(edit input: Cursor) -> Page {
  claim every page: Page {
    if fits_layout(page) and (old input.rest).starts_with(page_bytes(page)) {
      succeeds and result == page
    }
  }

  match input.u8() {
    'H' => :header(read_header(edit input))
    'F' => :free(read_link(edit input))
    'S' => :spatial(read_spatial(edit input))
    'C' => :catalog(Frozen.of(read_catalog(edit input)))
    else => fail Malformed {}
  }
}

fn read_header(edit input: Cursor) -> Header {
  claim every header: Header {
    if header.first_free != header_page and (old input.rest).starts_with(header_bytes(header)) {
      succeeds and result == header
    }
  }

  found = input.bytes(signature.size)
  if found != signature.bytes and found != version_1_signature.bytes { fail Malformed {} }
  fanout = Fanout.of(input.le16()) else fail Malformed {}
  page_count = input.le32()
  first_free = read_link(edit input)
  commit_count = Size.of(input.le64()) else fail Malformed {}
  Header { fanout, page_count, first_free, commit_count, is_upgraded: input.u8() != 0 }
}

fn read_link(edit input: Cursor) -> PageNumber? {
  number = input.le32()
  if number == 0 { none } else { number }
}

// Returns a node's level, and its number of items.
fn read_shape(edit input: Cursor) -> (u8, u16) {
  claim every level: u8 {
    every count: u16 {
      if is_shape(level, count) and (old input.rest).starts_with(shape_bytes(level, count)) {
        succeeds
          and result == (level, count)
          and old input.rest == shape_bytes(level, count) + input.rest
      }
    }
  }

  (level, count) = (input.u8(), input.le16())
  if not is_shape(level, count) { fail Malformed {} }
  (level, count)
}

fn read_spatial(edit input: Cursor) -> Node<Entry> {
  claim every node: Node<Entry> {
    if fits_layout(:spatial(node)) and (old input.rest).starts_with(spatial_bytes(node)) {
      succeeds and result == node
    }
  }

  (level, count) = read_shape(edit input)
  var items = List<Entry>()
  for at in 0..Int(count) {
    invariant every node: Node<Entry> {
      if fits_layout(:spatial(node)) and (old input.rest).starts_with(spatial_bytes(node)) {
        level == node.level
          and count == node.items.size
          and items == node.items[..at]
          and input.rest.starts_with(node.items[at..].flat_map(entry_bytes))
      }
    }

    items.push(read_entry(edit input, level == 0))
  }

  Node { level, items }
}

fn read_catalog(edit input: Cursor) -> Node<Row> {
  claim every node: Node<Row> {
    if fits_catalog(node) and (old input.rest).starts_with(catalog_bytes(node)) {
      succeeds and result == node
    }
  }

  (level, count) = read_shape(edit input)
  var items = List<Row>()
  for at in 0..Int(count) {
    invariant every node: Node<Row> {
      if fits_catalog(node) and (old input.rest).starts_with(catalog_bytes(node)) {
        level == node.level
          and count == node.items.size
          and items == node.items[..at]
          and input.rest.starts_with(node.items[at..].flat_map(row_bytes))
      }
    }

    items.push(read_row(edit input, level == 0))
  }

  if not have_room(items) { fail Malformed {} }
  Node { level, items }
}

fn read_entry(edit input: Cursor, is_leaf: Bool) -> Entry {
  claim every entry: Entry {
    if (entry is :piece(_)) == is_leaf and (old input.rest).starts_with(entry_bytes(entry)) {
      succeeds and result == entry and old input.rest == entry_bytes(entry) + input.rest
    }
  }

  if is_leaf {
    (id, kind) = (read_id(edit input), read_kind(edit input))
    segment = Segment { start: read_point(edit input), end: read_point(edit input) }
    return :piece(Piece { id, kind, segment })
  }

  (low, high) = (read_point(edit input), read_point(edit input))
  if low.x > high.x or low.y > high.y { fail Malformed {} }
  :child(Rect { low, high }, input.le32())
}

fn read_row(edit input: Cursor, is_leaf: Bool) -> Row {
  claim every row: Row {
    if (row.value is not :child(_)) == is_leaf and (old input.rest).starts_with(row_bytes(row)) {
      succeeds and result == row and old input.rest == row_bytes(row) + input.rest
    }
  }

  key = (read_id(edit input), input.le32())
  if not is_leaf { return Row { key, value: :child(input.le32()) } }
  if input.rest.first() == chunk_tag { return Row { key, value: :chunk(read_chunk(edit input)) } }
  Row { key, value: :point(read_kind(edit input), read_point(edit input)) }
}

fn read_chunk(edit input: Cursor) -> Chunk {
  claim every chunk: Chunk {
    if (old input.rest).starts_with(chunk_bytes(chunk)) {
      succeeds and result == chunk and old input.rest == chunk_bytes(chunk) + input.rest
    }
  }

  (_, size) = (input.u8(), input.le16())
  if not 1 <= size <= max_chunk_size { fail Malformed {} }
  chunk_of(input.bytes(size))
}

fn read_id(edit input: Cursor) -> Id {
  claim every id: Id {
    if (old input.rest).starts_with(bytes64(u64(id))) {
      succeeds and result == id and old input.rest == bytes64(u64(id)) + input.rest
    }
  }

  Id.of(input.le64()) else fail Malformed {}
}

fn read_kind(edit input: Cursor) -> Kind { Kind.all.get(input.u8()) else fail Malformed {} }

fn read_point(edit input: Cursor) -> Point {
  claim every point: Point {
    if (old input.rest).starts_with(point_bytes(point)) {
      succeeds and result == point and old input.rest == point_bytes(point) + input.rest
    }
  }

  x = Coordinate.of(i32.wrap(input.le32())) else fail Malformed {}
  y = Coordinate.of(i32.wrap(input.le32())) else fail Malformed {}
  Point { x, y }
}
