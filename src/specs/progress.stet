// What it means for progress to record a judging.
part of progress

// The progress records all of this judging, apart from its entries' notes and capitals.
pub spec fn is_saved_from(judging: Judging, progress: Progress) -> Bool {
  has_answers_of(judging, progress)
    and has_undos_of(judging, progress)
    and has_lineup_of(judging, progress)
    and has_order_of(judging.entries, progress)
}

// The judging has what has to come back from this progress, whatever has changed in the entries:
// every answer, the withdrawals, and any pair that an undo or a correction reopened.
pub spec fn carries_on_from(judging: Judging, progress: Progress, listed: [Entry]) -> Bool {
  is_permutation(judging.entries, listed)
    and has_answers_of(judging, progress)
    and are_withdrawals_of(progress, judging.entries, judging.lineup.withdrawn)
    and if has_distinct_names(listed) { shows_reopened_pair(judging, progress) }
}

// The judging has this progress's seed and all of its answers, in order, and no others.
pub spec fn has_answers_of(judging: Judging, progress: Progress) -> Bool {
  judging.seed == progress.seed
    and judging.answers.given.size == progress.answers.size
    and are_first_answers(judging.entries, judging.answers.given, progress)
    and are_first_sides(judging.sides, progress)
}

pub spec fn are_first_sides(sides: [Side], progress: Progress) -> Bool {
  sides.size <= progress.answers.size and every at, side in sides {
    progress.answers[at].side is none or progress.answers[at].side == side
  }
}

pub spec fn are_first_answers(entries: [Entry], given: [Answer], progress: Progress) -> Bool {
  given.size <= progress.answers.size and every at, answer in given {
    is_named(entries, answer.winner, progress.answers[at].winner)
      and is_named(entries, answer.loser, progress.answers[at].loser)
  }
}

// These entries are the ones that the progress lists, in the same order.
pub spec fn has_order_of(entries: [Entry], progress: Progress) -> Bool {
  entries.size == progress.order.size
    and every number, name in progress.order { is_named(entries, number, name) }
}

spec fn is_named_pair(entries: [Entry], pair: Pair, named: NamedPair) -> Bool {
  is_named(entries, pair.first, named.left) and is_named(entries, pair.second, named.right)
}

// The progress leaves out nothing that an undo needs, or that one has done.
pub spec fn has_undos_of(judging: Judging, progress: Progress) -> Bool {
  (every named in progress.answers { named.side is not none }) and match judging.reopened {
    some(pair) => progress.reopened is some(named) and is_named_pair(judging.entries, pair, named)
    none => progress.reopened is none
  }
}

// An undo reopened this pair, both of its entries are still there, and no answer settles it.
pub spec fn is_reopened(
  progress: Progress,
  entries: [Entry],
  answers: Answers,
  pair: Pair,
) -> Bool {
  progress.reopened is some(named)
    and is_named_pair(entries, pair, named)
    and answers.is_open(pair.first, pair.second)
}

pub spec fn shows_reopened_pair(judging: Judging, progress: Progress) -> Bool {
  every pair: Pair {
    if is_reopened(progress, judging.entries, judging.answers, pair) {
      judging.reopened == pair
        and (judging.stage == :asking(pair)
          or judging.is_withdrawn(pair.first)
          or judging.is_withdrawn(pair.second))
    }
  }
}

pub spec fn is_saved_as(method: Method, saved: SavedMethod) -> Bool {
  match method {
    :merge_insertion => saved is :merge_insertion
    :mending => saved is :mending
  }
}

spec fn has_lineup_of(judging: Judging, progress: Progress) -> Bool {
  progress.on_time == judging.lineup.on_time
    and is_saved_as(judging.lineup.method, progress.method)
    and are_named(judging.entries, judging.lineup.deferred, progress.deferred)
    and are_named(judging.entries, judging.lineup.withdrawn, progress.withdrawn)
}

// Every name that the progress has withdrawn is that of a withdrawn entry, and no other name is.
pub spec fn are_withdrawals_of(progress: Progress, entries: [Entry], withdrawn: [Size]) -> Bool {
  (every name in progress.withdrawn {
    any number in withdrawn { is_named(entries, number, name) }
  })
    and every number in withdrawn {
      any name in progress.withdrawn { is_named(entries, number, name) }
    }
}
