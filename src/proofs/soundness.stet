part of soundness

// Each page but the root has a parent one level up, and levels can't go up for ever.
proof fn climb(pages: [Page], root: Node<Entry>, number: Int, piece: Piece) {
  require is_sound(pages), node_at(pages, spatial_root) == root
  require node_at(pages, number) is some(node) and is_under(pages, node, piece)
  claim is_under(pages, root, piece)
  decreases 255 - (node_at(pages, number)?.level else 0)

  if number != spatial_root {
    link = Item.link(u32(number))
    prove every parent in 0..pages.size {
      if node_at(pages, parent) is some(above)
          and any entry in above.items { item_of(entry) == link } {
        is_under(pages, root, piece)
      }
    } by {
      climb(pages, root, parent, piece)
    }
  }
}

proof fn leads_to_stored(pages: [Page], entry: Entry, level: u8, piece: Piece) {
  claim if leads_to(pages, entry, level, piece) {
    entry == :piece(piece) or has_piece(pages, piece)
  }

  decreases level

  if entry is :child(_, number) and node_at(pages, number) is some(child) and child.level < level {
    prove every below in child.items {
      if leads_to(pages, below, child.level, piece) { has_piece(pages, piece) }
    } by {
      leads_to_stored(pages, below, child.level, piece)
    }
  }
}

proof fn root_leads_to(pages: [Page], root: Node<Entry>, piece: Piece) {
  require is_sound(pages), node_at(pages, spatial_root) == root
  claim is_under(pages, root, piece) == has_piece(pages, piece)

  if has_piece(pages, piece) {
    prove every number in 0..pages.size {
      if node_at(pages, number) is some(node) and is_under(pages, node, piece) {
        is_under(pages, root, piece)
      }
    } by {
      climb(pages, root, number, piece)
    }
  } else {
    prove every entry in root.items { not leads_to(pages, entry, root.level, piece) } by {
      leads_to_stored(pages, entry, root.level, piece)
    }
  }
}
