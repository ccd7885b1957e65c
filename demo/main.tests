import system { FakeLog, FakeStdout }

test "the manor doesn't stretch the scale, and the thin record isn't ranked" {
  var stdout = FakeStdout.new()
  code = with Console = edit stdout, Log = FakeLog.new() { main() }
  expect code == 0

  output = stdout.out.utf8_lossy()
  expect output.lines().filter(line => not line.is_empty() and not line.starts_with(" ")) == [
    "Areas are judged on a span of 95 to 210 square meters.",
    "The sales most like 9 Alder Row:",
    "17 Cedar Row scores 0.906, on 100% of the record",
    "2 Fir Close scores 0.879, on 70% of the record",
    "8 Larch Road scores 0.579, on 100% of the record",
    "31 Hazel Way is incomparable, with only 30% to go on",
  ]
}
