import sim
import system { FakeLog, FakeStdout }

test "the demo visits every page, and comes back to the one that asked for a pause" {
  sim.set_max_delay(0ms)
  var stdout = FakeStdout.new()
  code = with Console = edit stdout, Log = FakeLog.new() { main() }
  expect code == 0
  expect stdout.out.utf8_lossy().lines() == [
    "0.00s news.example/",
    "0.00s blog.example/",
    "0.00s shop.example/",
    "0.23s blog.example/latest",
    "0.46s blog.example/archive",
    "0.59s shop.example/latest",
    "1.03s news.example/",
    "1.09s shop.example/archive",
    "1.26s news.example/latest",
    "1.49s news.example/archive",
  ]
}
