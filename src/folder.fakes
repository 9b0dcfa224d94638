// A test that says `with folder` gets an empty disk of its own.
import system { FakeDisk }

with Fs, Disk, FileInfo, FileControl = FakeDisk.new()
