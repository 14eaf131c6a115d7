// What's left to chance: the order of the entries, and the sides of each pair. A contest's seed
// decides both, so they come out the same in every sitting.
import random
import ./entries { Entry }

// The entries' order in the file shouldn't decide who meets whom. A later draw says how many were
// drawn before it, and gets lots of its own. With the first draw's lots, a late entry's line would
// sway which of the earlier ones it meets. The streams above 0 are for the coin tosses.
pub fn shuffled(entries: [Entry], seed: u32, drawn_before: Size = 0) -> List<Entry> {
  claim is_permutation(result, entries)

  var drawn = copy entries, lots = random.stream(seed, -drawn_before)
  lots.shuffle(edit drawn)
  drawn
}

// Tosses the coin for the question that follows this many answers. Each has a toss of its own,
// which comes out the same if it's asked again.
pub fn swaps_sides(seed: u32, answered: Size) -> Bool {
  var coin = random.stream(seed, answered + 1)
  coin.below(2) == 1
}
