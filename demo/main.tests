import system { FakeLog, FakeStdout }

test "a stalled stage is named, and the work that it no longer wants is canceled" {
  var stdout = FakeStdout.new()
  code = with Console = edit stdout, Log = FakeLog.new() { main() }
  expect code == 0
  expect stdout.out.utf8_lossy() == """
    The thumbnail stage stalls while 122 frames are scanned.
      0 frames freed, and 450 MB in memory
      thumbnails holds the most: 5 frames
    Denoise is at work on frame 120 when the order is cut to two thumbnails.
      the work on frame 120 is canceled
      7 frames freed, and 150 MB in memory
      thumbnails holds the most: 2 frames
    The thumbnail stage wakes up, and the reel runs out.
      thumbnail 0 has brightness 101
      thumbnail 1 has brightness 102
      2 frames freed, and 0 MB in memory

    """
}
