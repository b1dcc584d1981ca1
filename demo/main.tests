import system { FakeLog, FakeStdout }

test "the demo tells the cupboard's story" {
  var stdout = FakeStdout.new()
  code = with Console = edit stdout, Log = FakeLog.new() { main() }
  expect code == 0
  expect stdout.out.utf8_lossy().lines() == [
    "Loose: 2 case, 2 kit, 5 plaster",
    "In all: 8 bandage, 14 box, 2 case, 2 kit, 285 plaster",
    "For 50 plasters and a bandage:",
    "  open 1 kit",
    "  open 1 box",
    "  open 1 case",
    "  open 2 box",
    "  left over: 3 bandage, 4 box, 15 plaster",
    "Can't take 5 bandages: short by 2 bandage",
    "After repacking: 3 bandage, 6 box, 1 case, 1 kit, 5 plaster",
    "Kits that could be filled: 1",
    "Can't fill 3 kits: short by 5 bandage",
    "With more bandages: make 2 kit",
  ]
}
