// A retry is ahead of an untried item.
fn two_items() -> Backlog<Text> {
  var backlog = Backlog<Text>.new()
  backlog.push(Entry { rank: Rank.of(1, 0), item: "untried", tries: 0 })
  backlog.push(Entry { rank: Rank.of(9, 1), item: "retry", tries: 2 })
  backlog
}

test "a backlog releases its best item, and remembers that try" {
  var backlog = two_items()
  expect backlog.best_rank() == Rank.of(9, 1)
  expect backlog.release() == "retry" and backlog.has_untried()
  expect backlog.last_attempt == Attempt { priority: 9, try_number: 3 }

  expect backlog.release() == "untried" and not backlog.has_untried()
  expect backlog.release() is none
  expect backlog.last_attempt == Attempt { priority: 1, try_number: 1 }
}

test "removing all of the items gives them best first, and leaves none untried" {
  var backlog = two_items()
  expect backlog.remove_all().map(entry => entry.item) == ["retry", "untried"]
  expect backlog.best_rank() is none and not backlog.has_untried()
}
