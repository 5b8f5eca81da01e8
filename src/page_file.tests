import codec
import random
import system { FakeDisk }
import tasks
import ./pages { Header }

with Fs, Disk, FileInfo, FileControl = FakeDisk.new()

// Each commit rewrites every page, and adds one.
fn images_after(number: Size) -> List<List<u8>> {
  header = Header { fanout: 4, page_count: u32(number + 2), first_free: none, commit_count: number }
  [pages.encode(header_page, :header(header))]
    + List.filled_by(number + 1, at => List.filled(page_size, u8(10 * number + at)))
}

fn commit_number(number: Size) -> Commit {
  var images = Map<PageNumber, List<u8>>()
  for at, image in images_after(number) { images[u32(at)] = image }
  Commit { number, retained_page_count: u32(number + 1), images }
}

fn create_first() { create("park", images_after(0).flat_map(image => image)) }

fn log_only(number: Size) {
  var file = PageFile.open("park", :writing)
  file.log(commit_number(number))
}

fn recover() { _ = PageFile.open("park", :writing) }

fn reads_as(number: Size) -> Bool {
  var file = PageFile.open("park", :reading)
  for at, image in images_after(number) {
    if file.read(u32(at)) != image { return false }
  }

  true
}

// A log that a crash left may be read by an older or a newer program.
test "the encoding of a log doesn't change" {
  commit = Commit {
    number: 9,
    retained_page_count: 7,
    images: Map.of_pairs([(u32(5), copy "ab".bytes)]),
    old_checksums: Map.of_pairs([(u32(5), u32(6))]),
  }

  expect codec.hex(encode_log(commit)) == "84766b807e7c975bcd0962050662054261620711554308"
}

test "a store has to be created, and only once" {
  expect PageFile.open("park", each(Access.all)) fails StoreError.no_store
  create_first()
  expect create_first() fails StoreError.store_exists
}

test "a store isn't created beside a leftover log, which would be replayed over it" {
  create_first()
  log_only(1)
  _ = Fs.files.swap_remove("park/pages")
  expect create_first() fails StoreError.store_exists
  expect Fs.files.keys() == ["park/log"]
}

test "a reader sees a logged commit, and the next writer applies it and trims the log" {
  create_first()
  log_only(1)
  expect reads_as(1) and Fs.files["park/pages"].size == 2 * page_size
  recover()
  expect reads_as(1) and not Fs.files.has("park/log")
}

test "a commit is all or nothing, wherever the power fails in it and then in its recovery" {
  create_first()
  Fs.garbles_torn_writes = true
  Disk.power_loss_after = each(0..14)
  var is_logged = false
  {
    log_only(1)
    is_logged = true
    recover()
  } catch _ {}

  Disk.restart(each(0..3))
  is_logged = is_logged or not reads_as(0)
  Disk.power_loss_after = each(0..8)
  recover() catch _ {}
  Disk.restart(each(0..3))

  expect reads_as(Int(is_logged))
  recover()
  expect reads_as(Int(is_logged))
}

test "pages that a failed sync lost are written again" {
  create_first()
  log_only(1)
  Fs.failing_changes = [each(0..8)]
  recover() catch _ {}
  Fs.failing_changes = []
  recover()
  Disk.restart(0)
  expect reads_as(1)
}

test "a damaged log is reported, and not replayed" {
  create_first()
  log_only(1)
  if each(true, false) { Fs.files["park/log"][5000] ^= 1 } else { Fs.files["park/log"] = [] }
  expect recover() fails Damage { problem: "the log fails its checksum" }
}

test "a log isn't replayed over an older copy of the pages" {
  create_first()
  var older = copy Fs.files["park/pages"]
  log_only(1)
  log_only(2)
  if each(true, false) { older.grow_by(page_size, 0) }
  Fs.files["park/pages"] = older
  expect recover() fails Damage { problem: "the log doesn't belong to the pages" }
}

fn expect_log_is_refused() {
  before = copy Fs.files
  for access in Access.all {
    expect PageFile.open("park", access) fails Damage {
      problem: "the log doesn't belong to the pages",
    }
  }

  expect Fs.files == before
}

test "a log is only replayed over the pages from just before its commit, or just after" {
  (applied, logged) = (each(0..6), each(1..6))

  // The file is long enough for any of these logs, so only the header can tell.
  create("park", images_after(applied).flat_map(image => image))
  Fs.files["park/pages"].grow_to(7 * page_size, 0)
  Fs.files["park/log"] = encode_log(commit_number(logged))
  if applied == logged - 1 or applied == logged {
    recover()
    expect reads_as(logged)
  } else {
    expect_log_is_refused()
  }
}

test "a log isn't replayed over pages that were cut short, even if their header is torn" {
  create_first()
  log_only(1)
  size = each(page_size, 2 * page_size - 1)
  Fs.files["park/pages"].truncate(size)
  if each(true, false) { Fs.files["park/pages"][9] ^= 1 }
  expect_log_is_refused()
}

test "a log isn't replayed over a file whose first page isn't a header" {
  create("park", pages.encode(header_page, :free(none)) + images_after(0)[1])
  Fs.files["park/log"] = encode_log(commit_number(1))
  expect_log_is_refused()
}

test "a header that can't be read isn't taken for a torn one" {
  create_first()
  file = io.open("park/pages")
  Disk.read_at.answer_next(:failed(:denied))
  expect can_replay(commit_number(1), file) fails io.Error { .. }
}

test "readers don't wait for each other" {
  create_first()
  _first = PageFile.open("park", :reading)
  expect reads_as(0)
}

// Each reader keeps the store open for its time, again and again, for a minute. Returns how long a
// writer has to wait if it comes after `delay`.
fn writers_wait(times: [Duration], delay: Duration) -> Duration {
  create_first()
  end = Clock.monotonic() + 1m
  (waited, _) = tasks.all(
    () => {
      _ = tasks.sleep(delay)
      start = Clock.monotonic()
      _writer = PageFile.open("park", :writing)
      Clock.monotonic() - start
    },
    () => tasks.map(
      times,
      time => while Clock.monotonic() < end {
        _reader = PageFile.open("park", :reading)
        _ = tasks.sleep(time)
      },
    ),
  )

  waited
}

test "searches that keep overlapping don't keep an edit out" {
  expect writers_wait([700ms, 900ms], 1s) < 2s
}

test "an edit only waits for the searches that were running when it came" (seed: u32) {
  set_time_limit(120s)
  var rng = random.new(seed)
  times = List.filled_by(1 + rng.below(8), _ => Duration.from_ms(500 + rng.below(5000)))
  longest = times.max() else panic("there is a reader")

  // A waiter only tries the lock now and then.
  expect writers_wait(times, Duration.from_ms(rng.below(9000))) <= longest + 200ms
}

test "a commit stays with its own store, even if another takes that store's name" {
  create_first()
  var moved = PageFile.open("park", :writing)
  io.rename("park", "old")

  // This store has a commit that's saved, but so far only in its log.
  create_first()
  log_only(1)
  log_only(2)

  moved.log(commit_number(1))
  expect Fs.files.has("old/log") and reads_as(2)
  moved.apply_log()
  expect not Fs.files.has("old/log") and reads_as(2)
}

test "a replay doesn't cut off an intact page that its commit didn't write" {
  create_first()
  log_only(1)
  number = u32(each(2, 3))
  Fs.files["park/pages"].grow_to(offset(number), 0)
  Fs.files["park/pages"].append(pages.encode(number, :free(none)))
  expect_log_is_refused()
}

test "the checksum of a page that was read is up to date after a commit" {
  create_first()
  var file = PageFile.open("park", :writing)
  _ = file.read(header_page)
  file.log(commit_number(1))
  file.apply_log()
  expect file.checksums_of([header_page]).get(header_page) == images_after(1)[0].le32(0)
}

// README.md tells people to take this lock while they copy a store.
test "a shared lock on the folder can't be had during an edit, but doesn't stop a search" {
  create_first()
  writer = PageFile.open("park", :writing)
  expect io.lock("park/", 0s, shared: true) fails io.Error { reason: :busy, .. }
  _ = take writer

  _backup = io.lock("park/", 0s, shared: true)
  expect reads_as(0)
}
