import system { FakeLog, FakeStdout }

test "the edited key types its new macro after packing and after a restore" {
  var stdout = FakeStdout.new()
  code = with Console = edit stdout, Log = FakeLog.new() { main() }
  expect code == 0
  expect stdout.out.utf8_lossy().lines() == [
    `Built: 1154 bytes, 0 relay cells, and the last key types "base 39"`,
    `Edited: 1176 bytes, 1 relay cell, and the last key types "Kind regards, Sam"`,
    `Packed: 734 bytes, 0 relay cells, and the last key types "Kind regards, Sam"`,
    "The centered order saved 442 bytes",
    `Restored: 734 bytes, 0 relay cells, and the last key types "Kind regards, Sam"`,
  ]
}
