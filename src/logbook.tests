test "lines are left out only once too many wait, and are counted where they would have been" {
  var lines = new(64 * 8)
  for line in ["first", "second", "third", "fourth"] { lines.add(line) }
  expect lines.take_batch() == "first\nsecond\nwarn: log lines left out count=2\n"
  expect not lines.is_all_written()

  lines.add("fifth")
  lines.finish_batch()
  expect not lines.is_all_written() and lines.take_batch() == "fifth\n"
  lines.finish_batch()
  expect lines.is_all_written()
}
