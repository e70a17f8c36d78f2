type Id = Int where 0 <= it < 5

test "the front always has the least key" (changes: List<(Id, u8?)>) {
  var queue = KeyedQueue<u8>.new(), keys = List<u8?>.filled(5, none)
  for (id, key) in changes {
    queue.set(id, key)
    keys[id] = key
    expect queue.key(id) == key
    expect queue.front()?.key == keys.filter_map(each => each).min()
    if queue.front() is some(front) { expect keys[front.id] == front.key }
  }
}

test "a queue that shrinks as it drains keeps its keys in order" {
  var queue = KeyedQueue<u8>.new(), drained = List<u8>()
  keys = List.filled_by(200, id => u8(id * 37 % 50))
  for id, key in keys { queue.set(id, key) }
  while queue.front() is some(front) {
    expect front.key == keys[front.id]
    drained.push(front.key)
    queue.set(front.id, none)
  }

  expect drained == keys.sorted()
}
