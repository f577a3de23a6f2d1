import system { FakeLog, FakeStdout }

// The true totals are 3873 MB for each host, and 11070 MB for all of them: 235 MB of mail, 10560 MB
// of photos and 275 MB of system files. Deleting any one host frees 3598 MB.
test "the demo prints what docs/accuracy.md shows" {
  var stdout = FakeStdout.new()
  code = with Console = edit stdout, Log = FakeLog.new() { main() }
  expect code == 0
  expect stdout.out.utf8_lossy().lines() == [
    "oak: 3869 ± 10 MB",
    "elm: 3859 ± 9 MB",
    "ash: 3857 ± 9 MB",
    "all hosts: 10862 ± 132 MB",
    "  mail: 174 ± 31 MB",
    "  photos: 10389 ± 122 MB",
    "  system: 299 ± 40 MB",
    "without photos: 472 ± 51 MB",
    "deleting oak frees 3602 ± 5 MB",
    "deleting elm frees 3593 ± 5 MB",
    "deleting ash frees 3591 ± 5 MB",
  ]
}
