import ./customers/kestrel

expect [0, 1, 999, 1000, 1049, 1050, 1960, 99_949, 99_950, 1_234_500].map(volume).join(", ")
  == "0 GB, 1 MB, 999 MB, 1 GB, 1 GB, 1.1 GB, 2 GB, 99.9 GB, 100 GB, 1,235 GB"

expect gigabytes(49) == "<0.1" and gigabytes(50) == "0.1"
expect dollars(1234.05) == "$1,234.05" and dollars(-0.07) == "−$0.07"
expect signed_dollars(3.00) == "+$3.00" and signed_dollars(0.00) == "$0.00"
expect verdict(2.00) == "Saves $2.00" and verdict(-2.00) == "Costs $2.00 more"
expect verdict(0.00) == "Costs the same"

test "a move is described by what its lines have in common" {
  (line_ids, words) = each(
    ([96, 97][..], "Van tablet 01 and Van tablet 02"),
    ([108, 109, 110][..], "3 light-use Logistics lines"),
    ([1, 2, 22, 23, 27][..], "5 Field service lines"),
    ([1, 21, 110][..], "3 lines"),
  )
  expect describe_move(Move { line_ids, to: :pool(:global), from: 2 }, kestrel.lines())
    == "{words} to Global, from March"
}

test "a plan change names its plan by its allowance, and only the lines that may have it" {
  expect describe_move(Move { line_ids: [96], to: :plan(:plus), from: 0 }, kestrel.lines())
    == "Van tablet 01 to the 12 GB plan, from January"
  expect describe_move(Move { line_ids: [96, 108], to: :plan(:sensor), from: 5 }, kestrel.lines())
    == "Trailer tracker 01 to the 1 GB plan, from June"
}
