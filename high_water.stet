// Says when a collection should give back its spare room, which none does by itself.

// The most that a collection has held since it last shrank.
pub type HighWater { peak: Int = 0 }

// What a collection does with the last of its room. Below a peak of four, no removal leaves less
// than a quarter, and shrinking a larger collection can bring its peak that low too.
pub type WhenEmpty =
  // For a backlog. Its items can be of any size, and most hosts spend most of their time empty.
  | free_all
  // For the schedule's queues. They hold no items, so each machine keeps only a few hundred bytes.
  // They also empty on nearly every visit, and freeing them each time made one about 30% slower.
  | keep_a_little

pub fn HighWater.new() -> HighWater { HighWater {} }

// Notes that a removal has left this many, and returns whether it's time to shrink. Waiting until
// three quarters have gone spreads the cost of shrinking over those removals.
pub fn HighWater.note_removal(edit self, left: Size, when_empty: WhenEmpty) -> Bool {
  @peak = max(@peak, left + 1)
  is_due = left < @peak / 4 or (left == 0 and when_empty is :free_all)
  if not is_due { return false }

  @peak = left
  true
}
