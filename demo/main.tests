import sim
import system { FakeLog, FakeStdout }

test "the demo visits every page, comes back after a pause, and gives up on the dead host" {
  sim.set_max_delay(0ms)
  var stdout = FakeStdout.new()
  code = with Console = edit stdout, Log = FakeLog.new() { main() }
  expect code == 0
  expect stdout.out.utf8_lossy().lines() == [
    "0.00s news.example/",
    "0.00s blog.example/",
    "0.00s shop.example/",
    "0.03s dead.example/",
    "0.23s blog.example/latest",
    "0.33s dead.example/",
    "0.46s blog.example/archive",
    "0.59s shop.example/latest",
    "0.93s dead.example/about",
    "1.03s news.example/",
    "1.09s shop.example/archive",
    "1.26s news.example/latest",
    "1.49s news.example/archive",
    "gave up dead.example/ after 2 tries: out of tries",
    "gave up dead.example/about after 1 try: host down",
    "gave up dead.example/contact after 0 tries: host down",
  ]
}
