// Lemmas for the claim that saved progress comes back the same.
part of restoring

// Since names are distinct, the saved names can stand for no answers but the ones that were saved.
proof fn names_fix_answers(was: Judging, progress: Progress, given: [Answer]) {
  require is_unchanged(was, progress, was.entries)
    and are_first_answers(was.entries, given, progress)
  claim given == was.answers.given[..given.size]

  prove every at in 0..given.size { given[at].winner == was.answers.given[at].winner }
  prove every at in 0..given.size { given[at].loser == was.answers.given[at].loser }
}

proof fn saved_answer_is_open(was: Judging, progress: Progress, so_far: Answers, next: Answer) {
  require is_unchanged(was, progress, was.entries) and so_far.entry_count == was.entries.size
  require are_first_answers(was.entries, so_far.given + [next], progress)
  claim so_far.is_open(next.winner, next.loser)

  names_fix_answers(was, progress, so_far.given + [next])

  // So this is the answer that came next the first time, when its pair was open.
  next_is_open(was.answers, so_far)
}

proof fn saved_judging_is_unique(was: Judging, now: Judging, progress: Progress) {
  require is_unchanged(was, progress, was.entries)
  require now.entries == was.entries and now.lineup == was.lineup and has_answers_of(now, progress)
  require shows_reopened_pair(now, progress)
  require if progress.reopened is none { now.reopened is none }
  claim now == was

  names_fix_answers(was, progress, now.answers.given)

  // With the draw, the answers and the undo the same, nothing else can differ.
  same_answers_same_pair(now, was)
}

// Renamed progress is what the judging would have saved if it had always had the new names.
proof fn renaming_keeps_all(
  was: Judging,
  now: Judging,
  saved: Progress,
  renamed_to: Progress,
  renames: Renames,
) {
  require is_saved_from(was, saved) and is_renaming(was, now, renames)
  require has_new_names(saved, renamed_to, renames)
  claim is_saved_from(now, renamed_to)

  prove has_order_of(now.entries, renamed_to)
  prove are_first_answers(now.entries, now.answers.given, renamed_to)
  prove are_first_sides(now.sides, renamed_to)
  prove has_undos_of(now, renamed_to)
  prove are_named(now.entries, now.lineup.deferred, renamed_to.deferred)
  prove are_named(now.entries, now.lineup.withdrawn, renamed_to.withdrawn)
}
