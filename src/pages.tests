import codec

fn reads_back(page: Page) -> Bool { decode(7, encode(7, page)) == page }

test "a header and a free page read back" (fanout: Fanout, page_count: u32, commit_count: Size) {
  link: PageNumber? = each(none, 3, u32.max_value())
  expect reads_back(:header(Header { fanout, page_count, first_free: link, commit_count }))
  expect reads_back(:free(link))
}

test "full pages of each tree read back" (piece: Piece, bounds: Rect, key: RowKey, child: u32) {
  expect reads_back(:spatial(full(0, Entry.piece(piece))))
  expect reads_back(:spatial(full(1, Entry.child(bounds, child))))
  expect reads_back(:catalog(Frozen.of(full(0, Row {
    key,
    value: :point(piece.kind, bounds.low),
  }))))

  expect reads_back(:catalog(Frozen.of(full(9, Row { key, value: :child(child) }))))
}

fn full<T: Copy>(level: u8, item: T) -> Node<T> {
  Node { level, items: List.filled(max_fanout, item) }
}

const bench_segment = Segment { start: Point { x: 1, y: -2 }, end: Point { x: 1, y: -2 } }

const bench_leaf = Page.spatial(Node {
  level: 0,
  items: [:piece(Piece { id: 5, kind: :bench, segment: bench_segment })],
})

test "the layout of a leaf of the R-tree doesn't change" {
  expect codec.hex(encode(1, bench_leaf)[4..33])
    == "53000100" + "0500000000000000" + "01" + "01000000feffffff".repeat(2)
}

const sample_header =
  Page.header(Header { fanout: 4, page_count: 7, first_free: 5, commit_count: 9 })

const branch = Page.spatial(Node {
  level: 1,
  items: [:child(Rect { low: Point { x: 1, y: 2 }, high: Point { x: 3, y: 4 } }, 6)],
})

fn catalog_page(level: u8, value: RowValue) -> Page {
  :catalog(Frozen.of(Node { level, items: [Row { key: (5, 2), value }] }))
}

// A change to both the writer and the reader would still read back, but not an existing store.
test "the layout of headers, free pages, branches, rows and checksums doesn't change" {
  expect codec.hex(encode(0, sample_header)[..32])
    == "083ed30f"
      + codec.hex("HPARKMAP2")
      + "0400"
      + "07000000"
      + "05000000"
      + "0900000000000000"
      + "01"
  expect codec.hex(encode(3, :free(6))[4..9]) == "46" + "06000000"
  expect codec.hex(encode(1, branch)[4..28])
    == "53010100" + "0100000002000000" + "0300000004000000" + "06000000"
  expect codec.hex(encode(2, catalog_page(0, :point(:trail, Point { x: 1, y: -2 })))[4..29])
    == "43000100" + "0500000000000000" + "02000000" + "02" + "01000000feffffff"
  expect codec.hex(encode(2, catalog_page(1, :child(6)))[4..24])
    == "43010100" + "0500000000000000" + "02000000" + "06000000"
}

test "the layout of a chunk doesn't change" {
  expect codec.hex(encode(2, catalog_page(0, :chunk(chunk_of([7, 8]))))[4..25])
    == "43000100" + "0500000000000000" + "02000000" + "44" + "0200" + "0708"
}

// These rows take all of a page's room.
fn full_of_chunks() -> Page {
  sizes = [768, 768, 768, 768, 768, 70]
  items = sizes.map(size => Row { key: (5, 2), value: :chunk(chunk_of(List.filled(size, u8(9)))) })
  :catalog(Frozen.of(Node { level: 0, items }))
}

test "a chunk that's empty, too long or past the room for rows is refused" {
  var image = encode(7, full_of_chunks())
  (at, byte) = each((3936, 0), (21, 1), (3936, 71))
  image[at] = u8(byte)
  image.store_le32(0, checksum(7, image))
  expect decode(7, image) fails Damage { problem: "page 7 isn't in this version's layout" }
}

test "a page ends with the checksums that it keeps, its version and its stamp" {
  image = encode(7, bench_leaf, 9, [1, 2])
  expect codec.hex(image[page_size - 17..]) == "01000000" + "02000000" + "02" + "0900000000000000"
}

test "the fullest pages still have room for their checksums" (piece: Piece) {
  page = each(sample_header, Page.spatial(full(0, Entry.piece(piece))), full_of_chunks())
  kept = List.filled_by(room_on(page), at => u32.max_value() - u32(at))
  image = encode(7, page, 0, kept)
  expect decode(7, image) == page and kept_checksums(image, kept.size) == kept
}

test "a header of version 1 is still read" {
  var image = codec.from_hex(
    "53bde6c5" + codec.hex("HPARKMAP1") + "0400" + "07000000" + "05000000" + "0900000000000000"
  ) else panic("that's hex")
  image.grow_to(page_size, 0)
  :header(header) = sample_header else panic("it's a header")
  expect decode(0, image) == :header(Header { ..header, is_upgraded: false })
    and is_version_1(image)
}

test "a page that's changed, cut short or in the wrong place is refused" (at: u16) {
  var image = encode(7, bench_leaf)
  expect decode(8, image) fails Damage { .. }
  expect decode(7, image[..Int(at) % page_size]) fails Damage { .. }
  image[Int(at) % page_size] ^= 1
  expect decode(7, image) fails Damage { .. }
}

test "nonsense with a good checksum is refused" {
  var image = encode(7, bench_leaf)

  // The tag, the count, the id, the kind and a coordinate.
  image[each(4, 7, 15, 16, 20)] = 0x90
  image.store_le32(0, checksum(7, image))
  expect decode(7, image) fails Damage { problem: "page 7 isn't in this version's layout" }
}

test "a header or a branch that this version couldn't have written is refused" {
  // The signature, the fanout, the count of commits, no children, and a rectangle's low corner.
  (page, at, byte) = each(
    (sample_header, 12, 0x33),
    (sample_header, 13, 3),
    (sample_header, 30, 0x90),
    (branch, 6, 0),
    (branch, 8, 9),
    (branch, 12, 9),
    (branch, 15, 0x90),
  )
  var image = encode(7, page)
  image[at] = u8(byte)
  image.store_le32(0, checksum(7, image))
  expect decode(7, image) fails Damage { problem: "page 7 isn't in this version's layout" }
}
