// The files of a store, which is a folder. `pages` is an array of pages. `log` holds the new image
// of every page in one commit, from before the first of them is written until all are on disk.
//
// The log gets its name only once it's whole and synced, and that is the moment of the commit. So a
// log is never torn, and replaying it is safe any number of times.
import bytes { Bytes }
import crc
import io
import ./pages { Damage, PageNumber, header_page, page_size }

const pages_name = "pages"
const log_name = "log"

pub data Commit {
  number: Size,  // the header's `commit_count` after this commit

  // How many of the file's pages stay, which is all of them unless this is a compaction. The file
  // is cut off there, and any page that the store then has past that is among the images.
  retained_page_count: u32,
  images: Map<PageNumber, List<u8>>,

  // Of the pages that are replaced or cut off. Logs from before this field was added have none.
  old_checksums: Map<PageNumber, u32>? = none,
}

// Logs keep the name that the count had before there were compactions.
Commit is Bytes {
  is_saved = true
  retained_page_count as "old_page_count"
}

// A log doesn't say how long the file was, but it has the checksum of each page that it cuts off.
// Any other checksum is of a page that stays. Logs with none are older than compactions.
fn Commit.shrinks_file(self) -> Bool {
  @old_checksums is some(checksums) and checksums.any((number, _) => number >= @retained_page_count)
}

// Readers share a store, and a writer has it to itself.
pub type Access = reading | writing

pub type PageFile {
  folder: io.Folder,  // held open, so that the log stays beside `file` even if the store is moved
  gate: io.Lock?,
  file: io.File,  // which is locked
  logged: Commit?,
  checksums: Map<PageNumber, u32> = Map(),  // of the pages that have been read from `file`
}

pub type StoreError = no_store | store_exists

// Fails if the folder has a store already, or what's left of one.
pub fn create(folder: Path, images: [u8]) {
  io.make_folders(folder)
  _lock = io.lock("{folder}/")
  if io.exists("{folder}/{log_name}") or io.exists("{folder}/{pages_name}") {
    fail StoreError.store_exists
  }

  io.save_new("{folder}/{pages_name}", images)
}

// Waits for its turn. A writer first finishes any commit that was interrupted. A reader changes
// nothing, and reads that commit's pages from the log, so it works even on a full disk.
pub fn PageFile.open(path: Path, access: Access) -> PageFile {
  claim if succeeds and access is :reading {
    any read_log(_, _) returned logged { result.logged == logged }
  }

  claim if succeeds and access is :writing {
    PageFile.apply_log returned _ and result.logged is none
  }

  if not io.exists("{path}/{pages_name}") { fail StoreError.no_store }

  // A reader only passes through the gate. A writer keeps it shut, so that no new reader gets ahead
  // while it waits for the lock on the file.
  var gate: io.Lock? = io.lock("{path}/", shared: access is :reading)
  folder = match access {
    :reading => io.Folder.open_to_read(path)
    :writing => io.Folder.open_to_edit(path)
  }

  file = match access {
    :reading => folder.open(pages_name)
    :writing => folder.open_to_write(pages_name, create: false)
  }

  file.lock(shared: access is :reading)
  if access is :reading { gate = none }

  logged = read_log(folder, file)
  var opened = PageFile { folder, gate, file, logged }
  if access is :writing { opened.apply_log() }
  opened
}

fn read_log(folder: io.Folder, file: io.File) -> Commit? {
  // The log's writer may have been killed before it synced the name.
  claim if succeeds and result is not none { io.Folder.sync returned _ }

  // Only a log that's missing is passed over, and one that's whole gives just what was logged.
  claim if succeeds and result is none { io.Folder.read failed io.Error { reason: :missing, .. } }
  claim before io.Folder.read(_, name, _) { name == log_name }
  claim every io.Folder.read(_, _, _) returned saved {
    every commit: Commit {
      if is_log_of(saved, commit) and succeeds { result == commit }
    }
  }

  saved = folder.read(log_name) catch io.Error { reason: :missing, .. } { return none }
  commit = decode_log(saved) else fail Damage { problem: "the log fails its checksum" }
  if not can_replay(commit, file) {
    fail Damage { problem: "the log doesn't belong to the pages" }
  }

  folder.sync()
  commit
}

spec fn is_log_of(saved: [u8], commit: Commit) -> Bool {
  saved.size >= 4
    and bytes.spells(saved[..saved.size - 4], commit)
    and saved.le32(saved.size - 4) == crc.crc32_of(0, saved[..saved.size - 4])
}

// A log reads back as it was written.
pub proof fn log_reads_back(commit: Commit) { claim decode_log(encode_log(commit)) == commit }

fn encode_log(commit: Commit) -> List<u8> {
  claim is_log_of(result, commit)

  var saved = bytes.encode(commit)
  saved.put_le32(crc.crc32(0, saved))
  saved
}

fn decode_log(saved: [u8]) -> Commit? {
  claim every commit: Commit {
    if is_log_of(saved, commit) { result == commit }
  }

  checksum = try saved.le32(saved.size - 4)
  body = saved[..saved.size - 4]
  if crc.crc32(0, body) != checksum { return none }
  bytes.try_decode<Commit>(body)
}

// This is false if, say, a backup or another store's pages were put beside the log.
fn can_replay(commit: Commit, file: io.File) -> Bool {
  size = file.size()
  if size < offset(commit.retained_page_count) or not has_number_for(commit, file) { return false }

  // A replay overwrites these pages, and cuts off the rest.
  for number, _ in commit.images {
    if number < commit.retained_page_count and not may_replace(commit, file, number) {
      return false
    }
  }

  for number in Int(commit.retained_page_count)..size / page_size {
    if not may_replace(commit, file, u32(number)) { return false }
  }

  true
}

fn has_number_for(commit: Commit, file: io.File) -> Bool {
  // A crash may have torn the header, and then the other pages are all there is to go by.
  page = pages.decode(header_page, read_image(file, header_page)) catch Damage(_) { return true }
  page is :header(header) and commit.number - 1 <= header.commit_count <= commit.number
}

// A crash leaves a page torn, as the commit wrote it, or as the commit found it. Any other page
// holds another commit's changes. Each commit stamps the header and both roots, so any one of those
// that's intact is enough to tell.
fn may_replace(commit: Commit, file: io.File, number: PageNumber) -> Bool {
  found = read_image(file, number)
  if not pages.is_intact(number, found) or commit.images.get(number) == found { return true }

  // An older log has no checksums, so any page that stays gets by, and `has_number_for` is the only
  // test. Its commit never shrank the file, so an intact page past those is another commit's.
  old_checksums = commit.old_checksums else return number < commit.retained_page_count
  old_checksums.get(number) == pages.saved_checksum(found)
}

fn offset(number: PageNumber) -> Int { Int(number) * page_size }

fn read_image(file: io.File, number: PageNumber) -> List<u8> {
  file.read_exact(offset(number), page_size) else fail pages.damage(number, "is missing")
}

// Only a commit that's still in the log excuses any other size.
pub fn PageFile.check_size(self, page_count: u32) {
  (size, expected) = (@file.size(), offset(page_count))
  if @logged is none and size != expected {
    fail Damage { problem: "the file of pages has {size} bytes, but its header says {expected}" }
  }
}

pub fn PageFile.read(edit self, number: PageNumber) -> List<u8> {
  // A page that's in the log is never read from the file, where it may be old or torn.
  claim if @logged is some(commit) and commit.images.get(number) is some(image) {
    succeeds and result == image
  }

  claim before io.File.read_exact(_, at, size) { at == number * page_size and size == page_size }

  if @logged is some(commit) and commit.images.get(number) is some(image) { return image }
  image = read_image(@file, number)
  @checksums[number] = pages.saved_checksum(image)
  image
}

// The checksums that these pages have in the file. A page that was read isn't read again.
pub fn PageFile.checksums_of(self, numbers: [PageNumber]) -> Map<PageNumber, u32> {
  Map.of(numbers, number => {
    (number, @checksums.get(number) else pages.saved_checksum(read_image(@file, number)))
  })
}

// Once this returns, the commit survives any crash. If it fails, it may have happened or not.
pub fn PageFile.log(edit self, take commit: Commit) {
  require @logged is none
  claim if succeeds { io.Folder.save returned _ and @logged == commit }
  claim before io.Folder.save(_, name, saved, _, durable) {
    name == log_name and durable and is_log_of(saved, commit)
  }

  claim never uses files except [io.Folder.save]

  // Only a commit that's safely in the log can reach `apply_log`.
  claim if fails { @logged is none }

  @folder.save(log_name, encode_log(commit))
  @logged = commit
}

// Copies the logged commit to the pages, if there is one, and then trims the log.
pub fn PageFile.apply_log(edit self) {
  // The log is only removed after the pages have been synced, and none is written after that sync.
  claim before io.Folder.remove(_, name, _) { name == log_name and last io.File.sync returned _ }
  claim before io.File.write_at(_, _, _) { io.File.sync never called }

  // By that sync, each image has been written to its own page, and nothing else has been written.
  claim before io.File.sync(_) {
    old @logged is some(commit) and every number, image in commit.images {
      io.File.write_at(_, number * page_size, image) returned _
    }
  }

  claim before io.File.write_at(_, at, data) {
    old @logged is some(commit)
      and any number, image in commit.images { at == number * page_size and data == image }
  }

  // The file is only cut back to the old pages that the commit keeps, and before any is written.
  claim before io.File.resize(_, size) {
    io.File.write_at never called
      and old @logged is some(commit)
      and size == commit.retained_page_count * page_size
  }

  claim never uses files except [io.File.resize, io.File.write_at, io.File.sync, io.Folder.remove]
  claim if succeeds {
    @logged is none and (old @logged is none or io.Folder.remove returned _)
  }

  commit = @logged else return
  @checksums.clear()

  // This is what shrinks a store. One that grows needs it too: if an earlier try's sync failed, the
  // blocks that it added can stay lost even when they're written again, so this gets new ones.
  @file.resize(offset(commit.retained_page_count))
  for number, image in commit.images { @file.write_at(offset(number), image) }
  @file.sync()

  // If a power cut brings this log back, it's still the latest commit, and is just replayed. But
  // a compaction's log is as large as the store, and could take more room than it gave back.
  @folder.remove(log_name, durable: commit.shrinks_file())
  @logged = none
}

// Until `pages` or `log` is whole, io gives it one of these names and then ".saving~". The digits
// are a hash of the final name.
const pages_draft = ".pages.ab01daa76a48769f"
const log_draft = ".log.125073191daf5431"

// If the name of the log's draft is taken, as by another user's, io adds -2, then -3, and so on.
pub fn is_draft(name: Str) -> Bool {
  stem = name.strip_suffix(".saving~") else return false
  if stem == pages_draft or stem == log_draft { return true }

  digits = stem.strip_prefix(log_draft)?.strip_prefix("-") else return false
  digits.parse_digits(10) is some(number) and number >= 2 and not digits.starts_with("0")
}

// A command that's killed while it saves a file leaves a hidden draft of it. Only a writer may call
// this, since then nobody else is saving one.
pub fn PageFile.remove_drafts(self) {
  claim before io.Folder.remove(_, name, _) { is_draft(name) }

  for entry in @folder.list() {
    if entry.stat.kind is :file and is_draft(entry.name) { @folder.remove(entry.name) }
  }
}
