// One transaction's view of the pages. Changes stay in memory until `commit`, so dropping a Pager
// undoes them, and no split or reinsertion is ever partly on disk.
import io
import ./assets { Piece }
import ./ledger { Ledger, keeper_of }
import ./page_file { Access, Commit, PageFile }
import ./pages {
  Fanout, Header, Node, Page, PageNumber, catalog_root, damage, header_page, spatial_root,
}
import ./soundness

// The unchanged pages are forgotten when there are this many, which is some 30 MB.
const max_cached_pages = 4096

pub type Pager {
  file: PageFile,
  ledger: Ledger,
  pub readonly header: Header,
  old_page_count: u32,  // the header's, before this transaction
  cached: Map<PageNumber, Page> = Map(),
  changed: Map<PageNumber, Page> = Map(),
}

// A proof can't know that the files stay as they are, so that's a condition of the claims about
// pages. This says that each page that has been read, from the file or the log, was as in `stored`.
pub spec fn reads_match(stored: [Page]) -> Bool {
  every load(_, _, number) returned page { stored.get(number) == page }
}

// The same, for a transaction that has already cached some pages.
pub spec fn Pager.is_over(self, stored: [Page]) -> Bool {
  reads_match(stored) and every number, page in @cached { stored.get(number) == page }
}

// These are all of a store's pages, by their own header's count.
pub spec fn is_whole(stored: [Page]) -> Bool {
  stored.first() is some(:header(header)) and header.page_count == stored.size
}

// All of the pages as this transaction sees them, which is with its own changes.
pub spec fn Pager.view(self, stored: [Page]) -> [Page] {
  opaque

  claim result.size == @header.page_count

  range_list(0, @header.page_count)
    .map(number => @changed.get(u32.wrap(number)) else stored.get(number) else :free(none))
}

pub spec fn Pager.sees(self, pages: [Page], stored: [Page]) -> Bool {
  @is_over(stored) and @view(stored) == pages
}

pub spec fn only_reads(before: Pager, after: Pager) -> Bool {
  every stored: List<Page> {
    (was, now) = (before.view(stored), after.view(stored))
    if before.is_over(stored) { after.is_over(stored) and now == was }
  }
}

pub fn create(folder: Path, fanout: Fanout) {
  var numbered = Map<PageNumber, Page>()
  for number, page in first_pages(fanout) { numbered[u32(number)] = page }
  page_file.create(folder, encode_all(numbered, Ledger.new(), 0).values().flat_map(image => image))
}

// The header, and the two roots.
fn first_pages(fanout: Fanout) -> List<Page> {
  claim is_whole(result) and soundness.is_sound(result)
  claim every piece: Piece { not soundness.has_piece(result, piece) }

  [
    :header(Header { fanout, page_count: 3, first_free: none, commit_count: 0 }),
    :spatial(Node { level: 0, items: [] }),
    :catalog(Frozen.of(Node { level: 0, items: [] })),
  ]
}

pub fn Pager.open(folder: Path, access: Access) -> Pager {
  claim if succeeds { result.old_page_count == result.header.page_count }
  claim every stored: List<Page> {
    if succeeds and reads_match(stored) and is_whole(stored) { result.sees(stored, stored) }
  }

  var file = PageFile.open(folder, access), ledger = Ledger.new()
  :header(header) =
    load(edit file, edit ledger, header_page) else fail damage(header_page, "isn't a header")
  file.check_size(header.page_count)
  Pager { file, ledger, header, old_page_count: header.page_count }
}

// Every page comes through here, so all of them are from the same saved state as the header.
fn load(edit file: PageFile, edit ledger: Ledger, number: PageNumber) -> Page {
  if keeper_of(number) is some(keeper) and not ledger.has(keeper) {
    _ = load(edit file, edit ledger, keeper)
  }

  image = file.read(number)
  page = pages.decode(number, image)
  ledger.admit(number, image)
  page
}

// A page other than a root is too empty with fewer items than this.
pub fn Pager.min_fill(self) -> Int { max(2, @header.fanout * 2 / 5) }

pub fn Pager.read(edit self, number: PageNumber) -> Page {
  claim every stored: List<Page> {
    if succeeds and (old self).is_over(stored) {
      @sees((old self).view(stored), stored) and @view(stored).get(number) == result
    }
  }

  if number >= @header.page_count { fail damage(number, "is past the end of the store") }
  if @changed.get(number) is some(page) { return page }
  if @cached.get(number) is some(page) { return page }

  page = load(edit @file, edit @ledger, number)
  if @cached.size >= max_cached_pages { @cached.clear() }
  @cached[number] = page
  page
}

pub fn Pager.read_all(edit self) -> List<Page> {
  claim every stored: List<Page> {
    if succeeds and (old self).is_over(stored) {
      result == (old self).view(stored) and @sees(result, stored)
    }
  }

  var all = List<Page>()
  for number in 0..@header.page_count { all.push(@read(u32(number))) }
  all
}

pub fn Pager.write(edit self, number: PageNumber, take page: Page) {
  claim every stored: List<Page> {
    if number < @header.page_count {
      @view(stored) == (old self).view(stored).with_item_at(number, page)
    } else {
      @view(stored) == (old self).view(stored)
    }
  }

  @changed[number] = page
}

// Reuses the page that was freed last, and only grows the file if none is free.
pub fn Pager.allocate(edit self, take page: Page) -> PageNumber {
  // No page that's in use is ever handed out.
  claim every stored: List<Page> {
    before = (old self).view(stored)
    if succeeds and (old self).is_over(stored) {
      @is_over(stored)
        and if result == before.size {
          @view(stored) == before + [page]
        } else {
          before.get(result) is some(:free(_))
            and @view(stored) == before.with_item_at(result, page)
        }
    }
  }

  number = @header.first_free else @header.page_count
  if @header.first_free is none {
    @header.page_count += 1
  } else {
    @header.first_free = @next_free(number)
  }

  @write(number, page)
  number
}

pub fn Pager.next_free(edit self, number: PageNumber) -> PageNumber? {
  :free(next) = @read(number) else fail damage(number, "is in the free list, but isn't free")
  next
}

pub fn Pager.free(edit self, number: PageNumber) {
  @write(number, :free(@header.first_free))
  @header.first_free = number
}

// Has the commit rewrite every page, so that none is left in version 1.
pub fn Pager.rewrite_all(edit self) {
  claim every stored: List<Page> {
    if succeeds and (old self).is_over(stored) { @sees((old self).view(stored), stored) }
  }

  for number in 0..@header.page_count { @rewrite(u32(number)) }

  @header.is_upgraded = true
}

// Has the commit save just these pages, and cut off the rest of the file. None of them may be free.
pub fn Pager.replace_all(edit self, take all: List<Page>) {
  claim every stored: List<Page> { @view(stored) == all }
  claim @header.first_free is none and @header.fanout == old @header.fanout

  @header = Header { ..@header, page_count: u32(all.size), first_free: none, is_upgraded: true }
  @changed.clear()
  for number, page in take all { @changed[u32(number)] = page }
}

fn Pager.rewrite(edit self, number: PageNumber) {
  page = @read(number)
  @write(number, page)
}

pub fn Pager.remove_drafts(self) { @file.remove_drafts() }

// Either way, the changes are saved. If they're only in the log, the next writer applies them.
pub type Saved = applied | only_logged(io.Error)

spec fn logs(commit: Commit, number: PageNumber, page: Page) -> Bool {
  commit.images.get(number) is some(image) and pages.is_image_of(image, number, page)
}

pub fn Pager.commit(take self) -> Saved {
  // A change is only reported as saved once it's in the log, as the store's next commit.
  claim if succeeds { @changed.is_empty() or PageFile.log returned _ }
  claim before PageFile.log(_, commit) {
    commit.number == @header.commit_count + 1
      and commit.retained_page_count == min(@old_page_count, @header.page_count)
  }

  // It's only reported as applied once that log has been.
  claim if succeeds and result is :applied { @changed.is_empty() or PageFile.apply_log returned _ }

  // The log has the new header and each page that was changed.
  claim before PageFile.log(_, commit) {
    logs(commit, header_page, :header(Header { ..@header, commit_count: commit.number }))
      and every number, page in @changed { number == header_page or logs(commit, number, page) }
  }

  claim before PageFile.log(_, commit) {
    commit.images.has(spatial_root) and commit.images.has(catalog_root)
  }

  // It has the keeper of each of its pages too, and one that wasn't changed holds what it did.
  claim before PageFile.log(_, commit) {
    every number, _ in commit.images {
      if keeper_of(number) is some(keeper) { commit.images.has(keeper) }
    }
  }

  claim before PageFile.log(_, commit) {
    every stored: List<Page> {
      every number, _ in commit.images {
        if @is_over(stored) and number != header_page and not @changed.has(number) {
          stored.get(number) is some(page) and logs(commit, number, page)
        }
      }
    }
  }

  if @changed.is_empty() { return :applied }

  @header.commit_count += 1
  @write(header_page, :header(@header))
  @add_unchanged()
  images = encode_all(take @changed, take @ledger, u64(Random.below(Int.max_value())))

  // Only a compaction has fewer pages than before, and so cuts any off.
  retained_page_count = min(@old_page_count, @header.page_count)
  var replaced = images.keys().filter(number => number < retained_page_count)
  for cut_off in retained_page_count..@old_page_count { replaced.push(u32(cut_off)) }
  old_checksums = @file.checksums_of(replaced)
  @file.log(Commit { number: @header.commit_count, retained_page_count, images, old_checksums })

  @file.apply_log() catch e { return :only_logged(e) }
  :applied
}

// Each change stands, and any other page that's now to be written holds what it did.
spec fn only_rewrites(before: Pager, after: Pager) -> Bool {
  (every number, page in before.changed { after.changed.get(number) == page })
    and every stored: List<Page> {
      if before.is_over(stored) {
        after.is_over(stored) and every number, page in after.changed {
          before.changed.has(number) or stored.get(number) == page
        }
      }
    }
}

// Adds the pages that a commit writes though it hasn't changed them.
fn Pager.add_unchanged(edit self) {
  claim if succeeds { only_rewrites(old self, self) }
  claim if succeeds { @changed.has(spatial_root) and @changed.has(catalog_root) }
  claim if succeeds {
    every number, _ in @changed { @changes_keeper_of(number) }
  }

  @add_roots()
  @add_keepers()
}

// Each commit stamps both roots, even if it only changes details. Those stamps tie a log to its
// pages if the header is torn, and they're all that ties the roots to a header of version 1.
fn Pager.add_roots(edit self) {
  claim if succeeds { only_rewrites(old self, self) }
  claim if succeeds { @changed.has(spatial_root) and @changed.has(catalog_root) }

  if not @changed.has(spatial_root) { @rewrite(spatial_root) }
  if not @changed.has(catalog_root) { @rewrite(catalog_root) }
}

spec fn Pager.changes_keeper_of(self, number: PageNumber) -> Bool {
  if keeper_of(number) is some(keeper) { @changed.has(keeper) }
}

// Adds the pages that have to be rewritten only for the checksums that they keep.
fn Pager.add_keepers(edit self) {
  claim if succeeds { only_rewrites(old self, self) }
  claim if succeeds {
    every number, _ in @changed { @changes_keeper_of(number) }
  }

  var pending = @changed.keys()
  while pending.pop() is some(number) {
    invariant only_rewrites(old self, self)
    invariant every other, _ in @changed { pending.has(other) or @changes_keeper_of(other) }

    // Overwriting a page unseen would lose the checksums on it, and could hide a mix of states.
    if number < @old_page_count and not @ledger.has(number) {
      _ = load(edit @file, edit @ledger, number)
    }

    if keeper_of(number) is some(keeper) and not @changed.has(keeper) {
      @rewrite(keeper)
      pending.push(keeper)
    }
  }
}

// Returns the images in the order of the file. Drops each page as it goes, to save memory.
fn encode_all(
  take changed: Map<PageNumber, Page>,
  take ledger: Ledger,
  stamp: u64,
) -> Map<PageNumber, List<u8>> {
  claim every number, page in changed {
    result.get(number) is some(image) and pages.is_image_of(image, number, page)
  }

  claim every number, _ in result { changed.has(number) }

  numbers = changed.keys().sorted()
  var images = Map.of(numbers, number => (number, List<u8>()))
  for at, number in reverse numbers {
    invariant every other, page in changed { (old changed).get(other) == page }
    invariant every other in numbers[at..] {
      images.get(other) is some(image)
        and (old changed).get(other) is some(page)
        and pages.is_image_of(image, other, page)
    }

    page = changed.swap_remove(number) else panic("the number is one of its keys")
    images[number] = ledger.seal(number, page, stamp)
  }

  images
}
