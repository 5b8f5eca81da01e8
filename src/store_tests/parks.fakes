// What a file of the store's tests gets by saying `with parks`.
import clock { FakeRandom }
import system { FakeDisk }

with Fs, Disk, FileInfo, FileControl = FakeDisk.new()

// Generated numbers favor small values, so two commits would often draw the same stamp.
with Random = FakeRandom.new()
