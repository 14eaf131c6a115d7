// Finds the answers that put one entry above another by way of others.
import ./answers { Answer }

// The answers at these positions lead from one entry down to the other, each loser winning the
// next.
pub spec fn is_path(given: [Answer], chain: [Size], from: Size, to: Size) -> Bool {
  last = chain.last() else return from == to
  answer = given.get(last) else return false
  answer.loser == to and is_path(given, chain[..chain.size - 1], from, answer.winner)
}

// Returns the positions of the fewest answers that lead from one entry down to the other, starting
// at the top. It doesn't use the answer at `left_out`.
pub fn shortest(given: [Answer], from: Size, to: Size, left_out: Size? = none) -> List<Size>? {
  claim if result is some(chain) {
    is_path(given, chain, from, to) and every at in chain { left_out != at }
  }

  // Each entry that's been reached, with the chain to it. Shorter chains come first.
  var reached: List<(Size, List<Size>)> = [(from, [])]
  var seen = Set<Size>(), next: Size = 0
  while next < reached.size {
    invariant every found in reached {
      is_path(given, found.1, from, found.0) and every at in found.1 { left_out != at }
    }

    (entry, chain) = copy reached[next]
    next += 1
    for at, answer in given {
      if answer.winner != entry or left_out == at or seen.has(answer.loser) { continue }
      if answer.loser == to { return chain + [at] }

      seen.add(answer.loser)
      reached.push((answer.loser, chain + [at]))
    }
  }

  none
}
