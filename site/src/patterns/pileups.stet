// Looks for hours that stop just short of a limit.

pub const smallest_pile = 10
pub const pile_ratio = 3

// How many lengths are in the last `window` minutes up to a limit, and in as many minutes on each
// side of those.
pub data Pileup { limit: Int, window: Int, earlier: Int, piled: Int, over: Int }

pub fn Pileup.holds(self, length: Int) -> Bool { @limit - @window < length <= @limit }

pub fn pileup(lengths: [Int], limit: Int, window: Int) -> Pileup? {
  earlier = lengths.count(length => limit - 2 * window < length <= limit - window)
  piled = lengths.count(length => limit - window < length <= limit)
  over = lengths.count(length => limit < length <= limit + window)
  if piled < smallest_pile or piled < pile_ratio * max(earlier, over) { return none }
  Pileup { limit, window, earlier, piled, over }
}
