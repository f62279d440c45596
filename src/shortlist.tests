// Each option is a name, its rank among that person's, its rank in the list, and a label.
fn picked(options: [(Str, Int, Int, Int)]) -> List<Int> {
  owned = options.map(it => (Text(it.0), it.1, it.2, it.3))
  pick(owned, it => copy it.0, it => it.1, it => it.2).map(it => it.3)
}

test "each person is listed by their own best option, and only three are" {
  expect picked([]).is_empty()
  expect picked([("ann", 2, 0, 1), ("ann", 1, 9, 2), ("bo", 5, 5, 3)]) == [3, 2]
  expect picked([("ann", 0, 4, 1), ("bo", 0, 3, 2), ("cy", 0, 2, 3), ("di", 0, 1, 4)]) == [4, 3, 2]
}

test "ties go to the earlier option, and then to whoever appears first" {
  expect picked([("ann", 1, 0, 1), ("bo", 0, 0, 2), ("ann", 0, 0, 3), ("ann", 0, 0, 4)]) == [3, 2]
}
