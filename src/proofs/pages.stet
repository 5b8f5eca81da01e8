part of pages

// The bytes of each part of a page. Its writer claims to append these, and its reader claims that
// if they come next, it returns the same value and moves past them.

spec fn bytes16(n: u16) -> List<u8> { [u8.wrap(n), u8.wrap(n >> 8)] }

spec fn bytes32(n: u32) -> List<u8> {
  [u8.wrap(n), u8.wrap(n >> 8), u8.wrap(n >> 16), u8.wrap(n >> 24)]
}

spec fn bytes64(n: u64) -> List<u8> {
  [
    u8.wrap(n),
    u8.wrap(n >> 8),
    u8.wrap(n >> 16),
    u8.wrap(n >> 24),
    u8.wrap(n >> 32),
    u8.wrap(n >> 40),
    u8.wrap(n >> 48),
    u8.wrap(n >> 56),
  ]
}

spec fn point_bytes(point: Point) -> List<u8> {
  claim result.size == 8

  bytes32(u32.wrap(point.x)) + bytes32(u32.wrap(point.y))
}

spec fn entry_bytes(entry: Entry) -> List<u8> {
  claim result.size <= 25

  match entry {
    :piece(piece) => bytes64(u64(piece.id))
      + [u8(Int(piece.kind))]
      + point_bytes(piece.segment.start)
      + point_bytes(piece.segment.end)
    :child(bounds, page) => point_bytes(bounds.low) + point_bytes(bounds.high) + bytes32(page)
  }
}

spec fn chunk_bytes(chunk: Chunk) -> List<u8> { [chunk_tag] + bytes16(u16(chunk.size)) + chunk }

spec fn row_bytes(row: Row) -> List<u8> {
  claim result.size == row.size()

  key = bytes64(u64(row.key.0)) + bytes32(row.key.1)
  match row.value {
    :point(kind, point) => key + [u8(Int(kind))] + point_bytes(point)
    :chunk(chunk) => key + chunk_bytes(chunk)
    :child(page) => key + bytes32(page)
  }
}

spec fn header_bytes(header: Header) -> List<u8> {
  signature.bytes
    + bytes16(u16(header.fanout))
    + bytes32(header.page_count)
    + bytes32(header.first_free else 0)
    + bytes64(u64(header.commit_count))
    + [u8(Int(header.is_upgraded))]
}

spec fn shape_bytes(level: u8, count: Int) -> List<u8> { [level] + bytes16(u16.wrap(count)) }

spec fn spatial_bytes(node: Node<Entry>) -> List<u8> {
  shape_bytes(node.level, node.items.size) + node.items.flat_map(entry_bytes)
}

spec fn catalog_bytes(node: Node<Row>) -> List<u8> {
  shape_bytes(node.level, node.items.size) + node.items.flat_map(row_bytes)
}

spec fn page_bytes(page: Page) -> List<u8> {
  match page {
    :header(header) => [u8('H')] + header_bytes(header)
    :free(next) => [u8('F')] + bytes32(next else 0)
    :spatial(node) => [u8('S')] + spatial_bytes(node)
    :catalog(node) => [u8('C')] + catalog_bytes(node)
  }
}
