import system { FakeLog, FakeStdout }

test "the demo tidies its filter and shows what the edit changed" {
  var stdout = FakeStdout.new()
  code = with Console = edit stdout, Log = FakeLog.new() { main() }
  expect code == 0
  expect stdout.out.utf8_lossy().lines() == [
    "Simplified:    (size in (small, medium) and region is north)"
      + " or (size is huge and region is north and gift is yes)",
    "In this shop:  (size in (small, medium) and region is north) or (size is huge and gift is yes)",
    "Its opposite:  size is large or region is not north or (size is huge and gift is no)",
    "Without size:  region is north",
    "After an edit: (region is north and gift is yes) or (size is large and gift is yes)",
    "It lost:       size=small, region=north, gift=no",
    "It gained:     size=large, region=north, gift=yes",
  ]
}
