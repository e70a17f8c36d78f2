// A priority queue of ids, in which any id's key can be changed or removed in logarithmic time.

import sorted

pub type KeyedQueue<K: Key + Ordered + Plain> {
  keys: Map<Size, K>,
  order: sorted.SortedMap<(K, Size), ()>,
}

pub data Front<K> { id: Size, key: K }

pub fn KeyedQueue.new() -> KeyedQueue<K> {
  KeyedQueue { keys: Map(), order: sorted.SortedMap.new() }
}

pub fn KeyedQueue.key(self, id: Size) -> K? { @keys.get(id) }

// Gives an id a new key, or takes it out of the queue if the key is none.
pub fn KeyedQueue.set(edit self, id: Size, key: K?) {
  previous = @key(id)
  if previous == key { return }
  if previous is some(stale) { _ = @order.remove((stale, id)) }

  if key is some(fresh) {
    @keys[id] = fresh
    _ = @order.put((fresh, id), ())
  } else {
    @keys.swap_remove(id)
  }
}

// Returns an id that has the least key.
pub fn KeyedQueue.front(self) -> Front<K>? {
  (key, id) = (try @order.first()).key
  Front { id, key }
}
