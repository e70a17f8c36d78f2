// A priority queue of ids, in which any id's key can be changed or removed in logarithmic time.

import sorted
import ./high_water { HighWater }

pub type KeyedQueue<K: Key + Ordered + Plain> {
  keys: Map<Size, K>,
  order: sorted.SortedMap<(K, Size), ()>,
  high_water: HighWater = HighWater.new(),
}
  claim @order.is_valid() and @order.size == @keys.size
  claim every id, key in @keys { @order.has((key, id)) }
  claim every entry in @order.entries() { @keys.get(entry.key.1) == entry.key.0 }

pub data Front<K> { id: Size, key: K }

pub fn KeyedQueue.new() -> KeyedQueue<K> {
  claim every id: Size { result.key(id) is none }

  KeyedQueue { keys: Map(), order: sorted.SortedMap.new() }
}

pub fn KeyedQueue.key(self, id: Size) -> K? { @keys.get(id) }

pub spec fn KeyedQueue.count(self) -> Int { @keys.size }

// Gives an id a new key, or takes it out of the queue if the key is none.
pub fn KeyedQueue.set(edit self, id: Size, key: K?) {
  claim @key(id) == key
  claim every other: Size { other == id or @key(other) == (old self).key(other) }
  claim never panics

  previous = @key(id)
  if previous == key { return }
  if previous is some(stale) { _ = @order.remove((stale, id)) }

  if key is some(fresh) {
    @keys[id] = fresh
    insert(edit @order, fresh, id)
  } else {
    @keys.swap_remove(id)
    if @high_water.note_removal(@keys.size, when_empty: :keep_a_little) { @shrink() }
  }
}

// Returns an id that has the least key.
pub fn KeyedQueue.front(self) -> Front<K>? {
  claim if result is some(front) { @key(front.id) == front.key }
  claim every other: Size {
    if @key(other) is some(queued) { result is some(front) and front.key <= queued }
  }

  (key, id) = (try @order.first()).key
  Front { id, key }
}

fn KeyedQueue.shrink(edit self) {
  claim every id: Size { @key(id) == (old self).key(id) }
  claim @count() == (old self).count()
  claim never panics

  // A SortedMap has no call that frees its spare room, so it's built again.
  var order = sorted.SortedMap<(K, Size), ()>.new()
  for id, key in @keys {
    invariant order.is_valid() and order.size == @keys.size - _rest.size()
    invariant every done, its_key in @keys { _rest.has(done) or order.has((its_key, done)) }
    invariant every entry in order.entries() {
      @keys.get(entry.key.1) == entry.key.0 and not _rest.has(entry.key.1)
    }

    insert(edit order, key, id)
  }

  @order = order
  @keys.shrink_to_fit()
}

fn insert<K: Key + Ordered + Plain>(edit order: sorted.SortedMap<(K, Size), ()>, key: K, id: Size) {
  // A SortedMap panics at this size. The prover only rules that out if a `require` says so.
  require order.size < 1 << 48
  claim never panics

  _ = order.put((key, id), ())
}
