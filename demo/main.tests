import system { FakeStdout }

test "the edit whose time was lost is still backed up" {
  var stdout = FakeStdout.new()
  with Console = edit stdout { survive_a_crash() }
  expect stdout.out.utf8_lossy().lines() == [
    "The first backup copies 100 files.",
    "File 99 says fixed, and changed at 1800000060000000.",
    "File 99 says final, and changed at 1800000060000001.",
    "The power fails.",
    "File 99 says final, but its time is back at 1800000000000000.",
    "The next backup still copies it: [96, 97, 98, 99].",
  ]
}

test "a day's times take far fewer writes than its contents" {
  set_time_limit(120s)
  var stdout = FakeStdout.new()
  with Console = edit stdout { office_day(1h) }
  expect stdout.out.utf8_lossy().words().list() == ["3600s", "2,902", "442", "208"]
}
