fn row_of(items: [(Int, Int?)]) -> Row {
  items.map(((language, group)) => Item { language, group })
}

test "a meaning counts once, however many of its synonyms match" {
  synonyms = row_of([(0, 1), (0, 1), (0, 2), (0, 3), (1, 2), (1, 3)])
  expect score([synonyms], 0, 1) == Score { compared: 1, related: 1 }
}

test "words that aren't grouped are neither related nor unrelated" {
  expect verdict(row_of([(0, none), (1, none)]), 0, 1) is :not_compared
  expect verdict(row_of([(0, 1), (1, none), (2, 1)]), 0, 1) is :not_compared
  expect verdict(row_of([(0, 1), (0, none), (1, 2), (1, none)]), 0, 1) is :unrelated
}

test "a third language's synonyms don't link two others" {
  expect verdict(row_of([(0, 1), (2, 1), (2, 2), (1, 2)]), 0, 1) is :unrelated
}

expect score([], 0, 1) == Score { compared: 0, related: 0 }

type Small = Int where 0 <= it <= 4

fn all_comparisons(row: Row) -> Int {
  var total = 0
  for first in 0..5 {
    for second in 0..first { total += score([row], first, second).compared }
  }

  total
}

test "a new word adds just as many comparisons as were promised" (
  items: List<(Small, Small?)>,
  language: Small,
  group: Small,
) {
  var row = items.map(item => Item { language: item.0, group: item.1.map(it => Int(it)) })
  (promised, before) = (new_partners(row, language, 5).size, all_comparisons(row))
  row.push(Item { language, group })
  expect all_comparisons(row) == before + promised
}
