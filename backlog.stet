// Holds one host's waiting items, and remembers the one that it released last.

import ./high_water { HighWater }
import ./lane { Rank }

// A waiting item, and how many tries it has had.
pub data Entry<Item: Owned> { rank: Rank, item: Item, tries: Int }

// What's remembered of a released item, in case it's handed back.
pub data Attempt { priority: Int = 0, try_number: Int = 0 }

pub type Backlog<Item: Owned> {
  entries: Heap<Entry<Item>>,
  untried: Int = 0,  // How many of the entries have had no try.
  high_water: HighWater,
  pub readonly last_attempt: Attempt = Attempt {},
}
  claim is_heap(@entries.items(), goes_before)
  claim @untried == @entries.items().count(entry => entry.tries == 0)

// The waiting items. The best is first, and the rest are in no particular order.
pub spec fn Backlog.items(self) -> [Entry<Item>] { @entries.items() }

// Whether each waiting item has a try left, and the last one that was released had one.
pub spec fn Backlog.is_within_tries(self, max_tries: Int) -> Bool {
  0 <= @last_attempt.try_number <= max_tries
    and every entry in @items() { 0 <= entry.tries < max_tries }
}

pub fn Backlog.new() -> Backlog<Item> { Backlog { entries: Heap(), high_water: HighWater.new() } }

pub fn Backlog.best_rank(self) -> Rank? { (try @entries.peek()).rank }

pub fn Backlog.has_untried(self) -> Bool { @untried > 0 }

pub fn Backlog.push(edit self, take entry: Entry<Item>) {
  if entry.tries == 0 { @untried += 1 }
  @entries.push(entry, goes_before)
}

// Removes the best item for its next try, which becomes the last attempt.
pub fn Backlog.release(edit self) -> Item? {
  Entry { rank, item, tries } = try @entries.pop(goes_before)
  if tries == 0 { @untried -= 1 }
  @last_attempt = Attempt { priority: rank.priority(), try_number: tries + 1 }
  if @high_water.note_removal(@entries.size, when_empty: :free_all) { @entries.shrink_to_fit() }
  item
}

// Removes all of the items, and returns them best first.
pub fn Backlog.remove_all(edit self) -> List<Entry<Item>> {
  var all = replace(edit @entries, Heap()).into_list()
  @untried = 0
  @high_water = HighWater.new()
  all.sort_by(entry => entry.rank)
  all
}

fn goes_before<Item: Owned>(a: Entry<Item>, b: Entry<Item>) -> Bool { a.rank < b.rank }
