import ../customers/kestrel
import ../customers/worked_example

fn cleos_pools(moves: [Move]) -> Text {
  cleo = worked_example.lines()[2]
  List.filled_by(month_count, month => pool_of(cleo, month, moves).label.first_bytes(1)).join("")
}

test "a move lasts from its month to the end of the year, and takes only its own lines" {
  expect cleos_pools([]) == "FFFFFFFFFFFF"
  expect cleos_pools([Move { line_ids: [3], to: :pool(:office), from: 5 }]) == "FFFFFOOOOOOO"
  expect cleos_pools([Move { line_ids: [1, 2], to: :pool(:global), from: 0 }]) == "FFFFFFFFFFFF"
}

test "the move that was made last wins" {
  in_june = Move { line_ids: [3], to: :pool(:office), from: 5 }
  in_october = Move { line_ids: [3], to: :pool(:global), from: 9 }
  expect cleos_pools([in_june, in_october]) == "FFFFFOOOOGGG"
  expect cleos_pools([in_october, in_june]) == "FFFFFOOOOOOO"
}

test "a move to where a line already is changes nothing" {
  cleo = worked_example.lines()[2]
  home = Move { line_ids: [3], to: :pool(:field), from: 0 }
  expect not home.changes(cleo, [])
  expect home.changes(cleo, [Move { line_ids: [3], to: :pool(:office), from: 11 }])
}

test "a move is trimmed to the lines that it changes" {
  lines = worked_example.lines()
  expect Move { line_ids: [1, 3, 99], to: :pool(:office), from: 2 }.trimmed(lines, [])
    == Move { line_ids: [3], to: :pool(:office), from: 2 }
  expect Move { line_ids: [1, 2], to: :pool(:office), from: 2 }.trimmed(lines, []) is none
}

fn gigabytes_by_month(line: Line, moves: [Move]) -> List<Int> {
  List.filled_by(month_count, month => plan_of(line, month, moves).allowance / 1000)
}

test "the last change of plan wins, and so does the last of pool, each apart from the other" {
  moves = [
    Move { line_ids: [3], to: :plan(:basic), from: 9 },
    Move { line_ids: [3], to: :plan(:standard), from: 2 },
    Move { line_ids: [3], to: :pool(:office), from: 5 },
    Move { line_ids: [3], to: :plan(:basic), from: 10 },
  ]
  expect gigabytes_by_month(worked_example.lines()[2], moves)
    == [12, 12, 6, 6, 6, 6, 6, 6, 6, 6, 3, 3]
  expect cleos_pools(moves) == "FFFFFOOOOOOO"
}

test "a tracker can leave the 1 GB plan and come back, but no other line can be put on it" {
  lines = kestrel.lines()
  moves = [
    Move { line_ids: [96, 108], to: :plan(:standard), from: 1 },
    Move { line_ids: [96, 108], to: :plan(:sensor), from: 3 },
  ]
  expect gigabytes_by_month(lines[107], moves)[..5] == [1, 6, 6, 1, 1]
  expect gigabytes_by_month(lines[95], moves)[..5] == [3, 6, 6, 6, 6]
}

test "a plan change is trimmed to the lines that aren't on its plan" {
  lines = worked_example.lines()
  expect Move { line_ids: [1, 3], to: :plan(:standard), from: 2 }.trimmed(lines, [])
    == Move { line_ids: [3], to: :plan(:standard), from: 2 }
  expect Move { line_ids: [1, 2], to: :plan(:standard), from: 2 }.trimmed(lines, []) is none
}
