// Limits a search by its work and not by the clock, so that it gives the same answer each time.

// A unit is about as much work as testing one comparison.
pub data Budget { left: Int }
pub data TooLarge {}

pub fn Budget.spend(edit self, units: Int) {
  if units > @left { fail TooLarge {} }
  @left -= units
}
