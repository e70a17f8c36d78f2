// Says when a collection should give back its spare room, which none does by itself.

// The most that a collection has held since it last shrank.
pub type HighWater { peak: Int = 0 }

pub fn HighWater.new() -> HighWater { HighWater {} }

// Notes that a removal has left this many, and returns whether it's time to shrink. Waiting until
// three quarters have gone spreads the cost of shrinking over those removals.
pub fn HighWater.note_removal(edit self, left: Size) -> Bool {
  @peak = max(@peak, left + 1)
  if left >= @peak / 4 { return false }

  @peak = left
  true
}
