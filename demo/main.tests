import system { FakeLog, FakeStdout }

test "the demo explains its devices and finds the slip in the site's layer" {
  var stdout = FakeStdout.new()
  code = with Console = edit stdout, Log = FakeLog.new() { main() }
  expect code == 0
  expect stdout.out.utf8_lossy().lines() == [
    "1b21:1042 gets 500ms to reset",
    "0bda:0158",
    "  fix_capacity is set by defaults line 2 (0bda:0100-01ff)",
    "  no_autosuspend is set by distribution line 1 (0bda:0150-015f)",
    "  uas is cleared by site line 1 (0bda:0000-0158)",
    "0bda:0180",
    "  fix_capacity is cleared by defaults line 3 (0bda:0180)",
    "  uas is set by site line 2 (0bda:0158-ffff)",
    "site: line 1 (0bda:0000-0158) and line 2 (0bda:0158-ffff) disagree on uas for 0bda:0158",
  ]
}
