import ../customers/kestrel
import ../customers/worked_example
import ./bills { year_bill }
import ./lines { Service, Use }
import ./samples { one_day }

test "it finds the worked example's two oversized plans, and then no more" {
  lines = worked_example.lines()
  suggested = suggest_plans(Year(lines, []))
  expect suggested == [Move { line_ids: [1, 2], to: :plan(:basic), from: 0 }]
  expect year_bill(Year(lines, suggested)).total() == 1674.00
  expect suggest_plans(Year(lines, suggested)).is_empty()
}

test "it can take back a costly change of the proposal's, and put a tracker back on 1 GB" {
  costly = Move { line_ids: [108], to: :plan(:plus), from: 6 }
  expect suggest_plans(Year([kestrel.lines()[107]], [costly]))
    == [Move { line_ids: [108], to: :plan(:sensor), from: 0 }]
}

// A line that uses data only on January 1. Devices has no rollover, and its overage is $20 a GB.
fn device(id: Int, name: Str, plan: Plan, use: Use, last_day: Int = 364) -> Line {
  Line {
    id,
    name,
    department: :logistics,
    plan,
    pool: :devices,
    service: Service { last: last_day },
    usage: one_day(0, 0, use),
  }
}

fn chosen(lines: [Line]) -> List<Text> {
  suggest_plans(Year(lines, [])).map(move => "{move.line_ids} {move.to}")
}

test "a plan has to save more than $25" {
  // In one month, 6 GB costs $9 more than 3 GB, and 1.7 GB of overage costs $34.
  expect chosen([device(1, "A", :basic, Use { home: 4700 }, last_day: 30)]) == []
  expect chosen([device(1, "A", :basic, Use { home: 4701 }, last_day: 30)])
    == ["[1] plan(standard)"]
}

test "a tie goes to the larger plan" {
  // 12 GB costs $14 more than 6 GB, and so does 0.7 GB of overage.
  expect chosen([device(1, "A", :basic, Use { home: 6700 }, last_day: 30)]) == ["[1] plan(plus)"]
  expect chosen([device(1, "A", :basic, Use { home: 6699 }, last_day: 30)])
    == ["[1] plan(standard)"]
}

test "a plan that adds two cents of overage isn't chosen, however much it saves" {
  expect chosen([device(1, "A", :standard, Use { home: 3000 })]) == ["[1] plan(basic)"]
  expect chosen([device(1, "A", :standard, Use { home: 3001 })]) == []
}

test "the line with the least use goes first, counting roaming, and a tie goes by name" {
  // They need 8 GB, so only one of the two can drop to 3 GB.
  bea = device(1, "Bea", :standard, Use { home: 4000 })
  expect chosen([bea, device(2, "Abe", :standard, Use { home: 4000 })]) == ["[2] plan(basic)"]
  expect chosen([bea, device(2, "Abe", :standard, Use { home: 4000, roaming: 1 })])
    == ["[1] plan(basic)"]
}
