import ../customers/worked_example
import ./lines { Service, Use }
import ./samples { one_day }

expect [1999, 2000, 4999, 5000, 9999, 10_000].map(it => band_for(it).name).join(" ")
  == "light moderate moderate heavy heavy extreme"

test "a line's band goes by its days in service" {
  lines = worked_example.lines()
  expect lines.map(band_of) == [:light, :moderate, :extreme, :moderate, :light]

  // Ada's 12 GB would be heavy use, if she'd had her line for only 60 days.
  expect band_of(Line {
    ..lines[0],
    service: Service { last: 59 },
    usage: one_day(0, 0, Use { home: 12_000 }),
  }) == :heavy
}
