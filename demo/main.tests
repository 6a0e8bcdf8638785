import system { FakeLog, FakeStdout }

test "only the third frame waits for memory" {
  var stdout = FakeStdout.new()
  code = with Console = edit stdout, Log = FakeLog.new() { main() }
  expect code == 0
  expect stdout.out.utf8_lossy().lines() == [
    "upload #1: write frame 1 at offset 0",
    "compute: wait for upload #1",
    "compute #1: read frame 1 at offset 0",
    "upload #2: write frame 2 at offset 4096",
    "compute: wait for upload #2",
    "compute #2: read frame 2 at offset 4096",
    "upload: wait for compute #1",
    "upload #3: write frame 3 at offset 0",
    "compute: wait for upload #3",
    "compute #3: read frame 3 at offset 0",
    "compute #4: add up totals at offset 0",
    "host: compute #4 has finished",
    "upload #4: write frame 4 at offset 0",
  ]
}
