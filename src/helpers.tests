// The judge in these tests prefers whichever name comes first in alphabetical order.
import ./entries { Entry }
import ./judging { Judging, Side }

pub fn numbered_entries(count: Size) -> List<Entry> {
  List.filled_by(count, at => Entry { name: "Story {(at + 1).zero_pad(3)}" })
}

// Returns the names on the left and on the right.
pub fn shown_names(judging: Judging) -> (Text, Text) {
  :asking(pair) = judging.stage else panic("there's no question")
  (judging.name_of(pair.first), judging.name_of(pair.second))
}

pub fn better_side(judging: Judging) -> Side {
  (left, right) = shown_names(judging)
  if left < right { :left } else { :right }
}

pub fn finish(edit judging: Judging) {
  while judging.stage is :asking(_) { judging.pick(better_side(judging)) }
}

pub fn ranked_names(judging: Judging) -> List<Text> {
  :ranked(ranking) = judging.stage else panic("there's no ranking yet")
  ranking.map(entry => copy judging.entries[entry].name)
}
