import system { Disks, FakeDisk }
import ./samples { midnight }

with Fs, Disk, Disks, FileInfo, FileControl = FakeDisk.new()

test "an error that passes doesn't cost the last playlist" {
  saved = Playlist.of([], midnight, true)
  io.make_folders("out")
  save("out", saved)
  Fs.read.answer_next(:failed(:other))

  var problems = List<LogLine>()
  expect recover("out", edit problems) == saved and problems.is_empty()
  expect Fs.read.calls.size > 1
}
