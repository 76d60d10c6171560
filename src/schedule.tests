test "no more windows open than the limit, until some fade" {
  var schedule = new()
  now = Clock.monotonic()
  for number in 1..=max_windows { expect schedule.announce(64, 1s, now) == number }

  expect schedule.announce(64, 1s, now + 999ms) is none
  expect schedule.announce(64, 1s, now + 1s) == max_windows + 1
}
