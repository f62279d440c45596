// Picks the few people whom a gap's card lists, to move or to stay longer.
const most_listed = 3

// Keeps the first of each person's options by `own_order`, and returns the first three of those by
// `list_order`. Ties go to the earlier option, and then to the person who appears first.
pub fn pick<T: Copy, Own: Ordered, Listed: Ordered>(
  options: [T],
  volunteer_id: fn(T) -> Text,
  own_order: fn(T) -> Own,
  list_order: fn(T) -> Listed,
) -> List<T> {
  claim every it in result {
    any option in options { identical(it, option) }
  }

  claim result.all_distinct(it => volunteer_id(it))

  var best = List<T>()
  for _, theirs in options.group_by(it => volunteer_id(it)) {
    best.push(theirs.min_by(it => own_order(it)) else never)
  }

  best.sort_by(it => list_order(it))
  if best.size > most_listed { best.truncate(most_listed) }
  best
}
