test "a collection that drains shrinks each time that it falls below a quarter" {
  when_empty = each(WhenEmpty.all)
  var high_water = HighWater.new(), shrunk_at = List<Int>()
  for left in reverse 0..100 {
    if high_water.note_removal(left, when_empty) { shrunk_at.push(left) }
  }

  expect shrunk_at == [24, 5, 0]
}

test "a collection that goes up and down by one never shrinks" (left: Size) {
  var high_water = HighWater.new()
  for _ in 0..3 { expect not high_water.note_removal(left, :keep_a_little) }
}

test "a collection that frees all of its room shrinks whenever it empties" (left: Size) {
  var high_water = HighWater.new()
  for _ in 0..3 {
    expect high_water.note_removal(left, :free_all) == (left == 0)
  }
}
