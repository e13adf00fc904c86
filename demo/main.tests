import system { FakeStdout }

test "the cook works in order, and never bakes the pie" {
  var stdout = FakeStdout.new()
  with Console = edit stdout { main() }
  expect stdout.out.utf8_lossy().lines() == [
    "Canceled: bake the pie",
    "The two most urgent:",
    "  minute 5: chop the onions",
    "  minute 10: boil the stock",
    "The others before minute 45:",
    "  minute 10: slice the bread",
    "  minute 30: serve the soup",
    "1 left, starting with: wash up",
  ]
}
