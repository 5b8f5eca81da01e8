// Faults of the fake disk that several tests need.
import system { FakeDisk }

with Fs, Disk, FileInfo, FileControl = FakeDisk.new()

// Applying a log starts by resizing the file of pages, and nothing else resizes one. So the next
// commit is saved in the log, and none of it reaches the pages.
pub fn leave_next_commit_in_log() { Disk.resize.answer_next(:failed(:full)) }
