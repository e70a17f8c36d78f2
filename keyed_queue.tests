type Id = Int where 0 <= it < 5

test "the front always has the least key" (changes: List<(Id, u8?)>) {
  var queue = KeyedQueue<u8>.new(), keys = List<u8?>.filled(5, none)
  for (id, key) in changes {
    queue.set(id, key)
    keys[id] = key
    expect queue.key(id) == key
    expect queue.front()?.key == keys.filter_map(each => each).min()
    if queue.front() is some(front) { expect keys[front.id] == front.key }
  }
}
