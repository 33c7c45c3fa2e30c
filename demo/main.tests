import system { FakeDisk, FakeStdout }

with Fs, Disk, FileInfo, FileControl = FakeDisk.new()

test "only the smaller part of the window that spans monitors is stretched" {
  var stdout = FakeStdout.new()
  code = with Console = edit stdout { main() }
  expect code == 0
  expect stdout.out.utf8_lossy().lines() == [
    "editor should draw 222 by 247, at 5/4",
    "sidebar should draw 98 by 247, at 5/4",
    "browser should draw 431 by 295, at 3/2",
    "menu should draw 109 by 94, at 5/4",
    "terminal should draw 319 by 295, at 3/2",
    "At 5/4: editor copied, sidebar copied, browser stretched, menu copied",
    "At 3/2: browser copied, terminal copied",
  ]
  expect io.read("desktop.ppm").size == "P6 1100 360 255\n".size + 1100 * 360 * 3
}
