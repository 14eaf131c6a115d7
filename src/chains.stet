// Finds the answers that put one entry above another by way of others.
import ./answers { Answer }

// Returns the positions of the fewest answers that lead from one entry down to the other, starting
// at the top. It doesn't use the answer at `left_out`.
pub fn shortest(given: [Answer], from: Size, to: Size, left_out: Size? = none) -> List<Size>? {
  // Each entry that's been reached, with the chain to it. Shorter chains come first.
  var reached: List<(Size, List<Size>)> = [(from, [])]
  var seen = Set<Size>(), next: Size = 0
  while next < reached.size {
    (entry, chain) = copy reached[next]
    next += 1
    for at, answer in given {
      if answer.winner != entry or left_out == at or seen.has(answer.loser) { continue }
      if answer.loser == to { return chain + [at] }

      seen.add(answer.loser)
      reached.push((answer.loser, chain + [at]))
    }
  }

  none
}
