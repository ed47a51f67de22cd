import ../customers/worked_example

fn cleos_pools(moves: [Move]) -> Text {
  cleo = worked_example.lines()[2]
  List.filled_by(month_count, month => pool_of(cleo, month, moves).label.first_bytes(1)).join("")
}

test "a move lasts from its month to the end of the year, and takes only its own lines" {
  expect cleos_pools([]) == "FFFFFFFFFFFF"
  expect cleos_pools([Move { line_ids: [3], pool: :office, from: 5 }]) == "FFFFFOOOOOOO"
  expect cleos_pools([Move { line_ids: [1, 2], pool: :global, from: 0 }]) == "FFFFFFFFFFFF"
}

test "the move that was made last wins" {
  in_june = Move { line_ids: [3], pool: :office, from: 5 }
  in_october = Move { line_ids: [3], pool: :global, from: 9 }
  expect cleos_pools([in_june, in_october]) == "FFFFFOOOOGGG"
  expect cleos_pools([in_october, in_june]) == "FFFFFOOOOOOO"
}

test "a move to where a line already is changes nothing" {
  cleo = worked_example.lines()[2]
  home = Move { line_ids: [3], pool: :field, from: 0 }
  expect not home.changes(cleo, [])
  expect home.changes(cleo, [Move { line_ids: [3], pool: :office, from: 11 }])
}

test "a move is trimmed to the lines that it changes" {
  lines = worked_example.lines()
  expect Move { line_ids: [1, 3, 99], pool: :office, from: 2 }.trimmed(lines, [])
    == Move { line_ids: [3], pool: :office, from: 2 }
  expect Move { line_ids: [1, 2], pool: :office, from: 2 }.trimmed(lines, []) is none
}
