import system { FakeLog, FakeStdout }

test "the demo learns its gestures, and replays its run" {
  set_time_limit(120s)

  var stdout = FakeStdout.new()
  code = with Console = edit stdout, Log = FakeLog.new() { main() }
  expect code == 0

  text = stdout.out.utf8_lossy()
  expect text.starts_with("batch 0: skipped, scale 2^20 -> 2^19\n")
  expect text.lines().last_items(3) == [
    "It gets 484 of 500 new recordings right.",
    "A replay gives the same log and weights.",
    "With a growth interval of 80, the run first differs at batch 43.",
  ]
}
