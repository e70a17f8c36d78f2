test "a collection that drains shrinks each time that it falls below a quarter" {
  var high_water = HighWater.new(), shrunk_at = List<Int>()
  for left in reverse 0..100 {
    if high_water.note_removal(left) { shrunk_at.push(left) }
  }

  expect shrunk_at == [24, 5, 0]
}

test "a collection that goes up and down by one never shrinks" (left: Size) {
  var high_water = HighWater.new()
  for _ in 0..3 { expect not high_water.note_removal(left) }
}
