import system { FakeDisk }
import ./faults { leave_next_commit_in_log }
import ./pages { Damage, Row }

with Fs, Disk, FileInfo, FileControl = FakeDisk.new()

fn marked(mark: u32) -> Page {
  :catalog(Frozen.of(Node { level: 1, items: [Row { key: (0, mark), value: :child(1) }] }))
}

fn new_pager() -> Pager {
  create("park", 4)
  Pager.open("park", :writing)
}

test "changes are kept only if they're committed" {
  var first = new_pager()
  expect first.allocate(marked(1)) == 3
  expect first.commit() == :applied

  var second = Pager.open("park", :writing)
  second.write(3, marked(2))
  expect second.allocate(marked(3)) == 4 and second.read(3) == marked(2)
  _ = take second

  var reader = Pager.open("park", :reading)
  expect reader.read(3) == marked(1)
  expect reader.read(4) fails Damage { problem: "page 4 is past the end of the store" }
}

test "freed pages are reused before the file grows" {
  var first = new_pager()
  for mark in 0..3 { _ = first.allocate(marked(u32(mark))) }
  first.free(3)
  first.free(5)
  expect first.commit() == :applied

  var second = Pager.open("park", :writing)
  expect [0, 1, 2].map(_ => second.allocate(marked(9))) == [5, 3, 6]
  expect second.read(4) == marked(1)
}

test "a commit that's logged is saved, even if the pages can't be written" {
  var first = new_pager()
  _ = first.allocate(marked(1))
  leave_next_commit_in_log()
  expect first.commit() is :only_logged(_)

  var reader = Pager.open("park", :reading)
  expect reader.read(3) == marked(1)
}

test "a free list that leads to a page in use is reported, and that page isn't reused" {
  var writer = new_pager()
  writer.free(writer.allocate(marked(1)))
  writer.write(3, marked(1))
  expect writer.allocate(marked(2)) fails Damage {
    problem: "page 3 is in the free list, but isn't free",
  }
}

test "a change outlasts reading more pages than the cache holds" {
  var first = new_pager()
  last = max_cached_pages + 9
  for number in 3..=last { expect first.allocate(marked(u32(number))) == number }
  expect first.commit() == :applied

  var second = Pager.open("park", :writing)
  second.write(3, marked(0))
  for number in 4..=last { expect second.read(u32(number)) == marked(u32(number)) }
  expect second.cached.size <= max_cached_pages
  expect second.read(3) == marked(0) and second.read(4) == marked(4)
}

test "a page is too empty below 40% of the fanout, or with only one item" {
  (fanout, least) = each((4, 2), (10, 4), (160, 64))
  create("park", fanout)
  expect Pager.open("park", :reading).min_fill() == least
}

// The header keeps the checksum of page 3, which keeps that of page 1,040.
fn two_states_of_a_long_file() -> (List<u8>, List<u8>) {
  var first = new_pager()
  for number in 3..=1040 { _ = first.allocate(marked(u32(number))) }
  expect first.commit() == :applied
  before = copy Fs.files["park/pages"]

  var second = Pager.open("park", :writing)
  second.write(1040, marked(0))
  expect second.commit() == :applied
  (before, Fs.files["park/pages"])
}

fn put_back(file: [u8], number: Int) {
  for at in number * pages.page_size..(number + 1) * pages.page_size {
    Fs.files["park/pages"][at] = file[at]
  }
}

test "a keeper that's rewritten holds the same, and still vouches for its other pages" {
  _ = two_states_of_a_long_file()
  var reader = Pager.open("park", :reading)
  expect reader.read(1040) == marked(0)
  for number in 3..1040 { expect reader.read(u32(number)) == marked(u32(number)) }
}

test "an old page is reported and isn't overwritten, even if its keeper is old too" {
  (before, _) = two_states_of_a_long_file()
  put_back(before, 1040)
  stale = each(1040, 3)
  put_back(before, stale)

  problem = "page {stale} is from another saved state"
  var writer = Pager.open("park", :writing)
  expect writer.read(1040) fails Damage { problem }
  writer.write(1040, marked(1))
  expect writer.commit() fails Damage { problem }
}

// Commits pages 3 to 8, and returns a writer that has yet to commit just one page in their place.
fn shrinking_pager() -> Pager {
  var first = new_pager()
  for number in 3..=8 { _ = first.allocate(marked(u32(number))) }
  first.free(4)
  expect first.commit() == :applied

  var second = Pager.open("park", :writing)
  second.replace_all(first_pages(4) + [marked(8)])
  second
}

fn expect_shrunk() {
  var reader = Pager.open("park", :reading)
  expect reader.read(3) == marked(8) and reader.header.first_free is none
  expect reader.read(4) fails Damage { problem: "page 4 is past the end of the store" }
}

test "a commit can shrink the file, and a later one can grow it again" {
  expect shrinking_pager().commit() == :applied
  expect Fs.files["park/pages"].size == 4 * pages.page_size
  expect_shrunk()

  var writer = Pager.open("park", :writing)
  expect writer.allocate(marked(0)) == 4 and writer.commit() == :applied
  var reader = Pager.open("park", :reading)
  expect reader.read(4) == marked(0)
}

fn log_shrinking() {
  writer = shrinking_pager()
  leave_next_commit_in_log()
  expect writer.commit() is :only_logged(_)
}

test "a log that shrinks the file is read and replayed, however much was cut off already" {
  log_shrinking()
  left = each(4..=9)
  Fs.files["park/pages"].truncate(left * pages.page_size)
  expect_shrunk()
  _ = Pager.open("park", :writing)
  expect Fs.files.keys() == ["park/pages"] and Fs.files["park/pages"].size == 4 * pages.page_size
  expect_shrunk()
}

test "a log that shrinks the file doesn't cut off a page that isn't as its commit found it" {
  log_shrinking()
  number = each(4..=9)
  Fs.files["park/pages"].truncate(number * pages.page_size)
  Fs.files["park/pages"].append(pages.encode(u32(number), marked(0)))
  before = copy Fs.files
  expect Pager.open("park", :writing) fails Damage {
    problem: "the log doesn't belong to the pages",
  }

  expect Fs.files == before
}

test "a file stays shrunk through a power cut, if a failed try was repeated" {
  log_shrinking()
  Fs.truncate_always_writes = each(true, false)
  Fs.failing_changes = [each(0..9)]
  _ = Pager.open("park", :writing) catch _ {
    Fs.failing_changes = []
    Pager.open("park", :writing)
  }

  Fs.failing_changes = []
  Disk.restart(each(0..3))
  expect_shrunk()
}
