// Ties each page to one saved state of the store, so that an intact page from another is noticed.
//
// Each page's checksum is kept on an earlier page, its keeper. The header keeps those of the next
// 1,000 pages, and each page from 1 on keeps those of the next 16 that are left. A commit rewrites
// the keeper of each page that it writes, so the header alone settles what every page has to be.
import ./pages {
  Page, PageNumber, catalog_root, damage, header_page, kept_by_header, kept_by_page, spatial_root,
}

// Where a page's checksum is kept.
data Slot { keeper: PageNumber, at: Size }

fn slot_of(number: PageNumber) -> Slot? {
  if number == header_page { return none }
  if number <= kept_by_header { return Slot { keeper: header_page, at: Int(number) - 1 } }

  past = Int(number) - kept_by_header - 1
  Slot { keeper: u32(past / kept_by_page + 1), at: past % kept_by_page }
}

// Only the header has none.
pub fn keeper_of(number: PageNumber) -> PageNumber? { slot_of(number)?.keeper }

fn slot_count(keeper: PageNumber) -> Size {
  if keeper == header_page { kept_by_header } else { kept_by_page }
}

// What one transaction has learned from the pages that it has admitted.
pub type Ledger {
  kept: Map<PageNumber, List<u32>> = Map(),  // the checksums on each of them
  version_1_stamp: u64? = none,              // the header's, if that's in version 1
}

pub fn Ledger.new() -> Ledger { Ledger {} }

pub fn Ledger.has(self, number: PageNumber) -> Bool { @kept.has(number) }

// Takes an intact page whose keeper has been admitted, and fails unless it's of the same state.
pub fn Ledger.admit(edit self, number: PageNumber, image: [u8]) {
  if not @is_current(number, image) { fail damage(number, "is from another saved state") }

  @kept[number] = pages.kept_checksums(image, slot_count(number))
  if number == header_page and pages.is_version_1(image) {
    @version_1_stamp = pages.saved_stamp(image)
  }
}

fn Ledger.is_current(self, number: PageNumber, image: [u8]) -> Bool {
  slot = slot_of(number) else return true
  expected = @kept[slot.keeper][slot.at]
  if not pages.is_version_1(image) { return expected == pages.saved_checksum(image) }

  // Version 1 has zeros for checksums, so a page of it passes until it has been rewritten. All that
  // tells its states apart is that each commit gave one stamp to the header and both roots.
  is_root = number == spatial_root or number == catalog_root
  if is_root and @version_1_stamp is some(stamp) { return stamp == pages.saved_stamp(image) }
  expected == 0
}

// Encodes a page that has been admitted or is new, and gives its checksum to its keeper. So a
// commit has to seal its pages from the last to the first.
pub fn Ledger.seal(edit self, number: PageNumber, page: Page, stamp: u64) -> List<u8> {
  image = pages.encode(number, page, stamp, @slots_on(number))
  if slot_of(number) is some(slot) {
    @slots_on(slot.keeper)[slot.at] = pages.saved_checksum(image)
  }

  image
}

fn Ledger.slots_on(edit self, keeper: PageNumber) -> edit List<u32> {
  @kept.get_or_insert_by(keeper, () => List.filled(slot_count(keeper), u32(0)))
}
