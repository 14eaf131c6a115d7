// Lemmas for the claim that unchanged entries come back in the order of their draw.
part of arrivals

spec fn position(entry: Entry, saved: NameIndex, progress: Progress) -> Int {
  saved.number_by_key.get(name_key(entry.name)) else progress.order.size
}

proof fn sorting_finds_the_draw(
  drawn: [Entry],
  ordered: [Entry],
  progress: Progress,
  listed: [Entry],
  saved: NameIndex,
) {
  require has_order_of(drawn, progress)
    and lists_just(listed, drawn)
    and is_permutation(ordered, listed)
  require saved.is_of_names(progress.order)
  require ordered.sorted((a, b) => position(a, saved, progress) < position(b, saved, progress))
  claim ordered == drawn

  permutation_distinct(drawn, listed, entry => name_key(entry.name))
  prove every at in 0..drawn.size { position(drawn[at], saved, progress) == at }
  sorted_by_position(ordered, drawn, entry => position(entry, saved, progress))
}

proof fn sorted_by_position<T: Exact>(ordered: [T], drawn: [T], key: fn(T) -> Int) {
  require is_permutation(ordered, drawn) and ordered.sorted((a, b) => key(a) < key(b))
  require every at in 0..drawn.size { key(drawn[at]) == at }
  claim identical(ordered, drawn)
}
