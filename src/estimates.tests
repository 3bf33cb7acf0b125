// A row is its two districts and its journeys, as in "A B 3". An unknown end is "?".
fn estimated(rows: [Str]) -> List<Int> {
  table = rows.map(row => {
    words = row.words().list()
    journeys = words[2].to_int() else panic("not a row: {row}")
    (Pair { from: district(words[0]), to: district(words[1]) }, Flow { journeys, taps: journeys })
  })

  estimate(table).map(each => each.estimated)
}

fn district(word: Str) -> Text? {
  if word == "?" { none } else { word }
}

test "shares are rounded down, and the rest go to the largest remainders" {
  expect estimated(["A B 3", "A C 1", "A ? 8"]) == [9, 3, 0]
  expect estimated(["A B 2", "A C 1", "A ? 2"]) == [3, 2, 0]
  expect estimated(["A B 5", "A C 3", "A D 2", "A ? 3"]) == [6, 4, 3, 0]
}

test "a tie goes to the row that ranks higher" {
  expect estimated(["A C 3", "A B 1", "A ? 2"]) == [5, 1, 0]
  expect estimated(["A B 1", "A C 1", "A D 1", "A ? 2"]) == [2, 2, 1, 0]
}

test "each origin is shared out by itself" {
  expect estimated(["A A 4", "B A 2", "A B 1", "C A 1", "B ? 7", "A ? 5"]) == [8, 9, 2, 1, 0, 0]
}

test "a row with no origin, or nowhere known to go, keeps its journeys" {
  expect estimated(["A ? 4", "? ? 3", "? A 2"]) == [4, 3, 2]
  expect estimated([]) == []
}

test "shares are exact when their products don't fit in an Int" {
  expect estimated(["A B 6000000000", "A C 3000000000", "A ? 9000000001"])
    == [12_000_000_001, 6_000_000_000, 0]
}
