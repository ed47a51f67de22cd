import ../customers/worked_example

test "it moves the one line that matters, and leaves savings that aren't worth the trouble" {
  lines = worked_example.lines()
  suggested = suggest_moves(Year(lines, []))
  expect suggested == [Move { line_ids: [3], pool: :office, from: 0 }]
  expect suggest_moves(Year(lines, suggested)).is_empty()
}

test "every suggested move lowers the bill, whatever came before it" (drawn: List<Move>) {
  lines = worked_example.lines()
  var moves = drawn.map(move => Move { ..move, line_ids: move.line_ids.map(id => id.floor_mod(7)) })
  for move in suggest_moves(Year(lines, moves)) {
    expect saving_from(move, Year(lines, moves)) > 25.00
    moves.push(move)
  }
}
