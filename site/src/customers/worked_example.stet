// Five lines with round numbers, so that a person can check the replay with a pencil.
import ../rules/calendar { Month, days_before, days_in, month_count }
import ../rules/lines { Line, Service, Usage, Use }
import ../rules/tariff { Megabytes }

pub fn lines() -> List<Line> {
  // Eli joins on April 16, which is half way through the month.
  from_mid_april = Service { first: days_before(3) + 15 }
  [
    Line {
      id: 1,
      name: "Ada Moss",
      department: :finance,
      plan: :standard,
      pool: :office,
      service: Service {},
      usage: monthly([1000; 12]),
    },
    Line {
      id: 2,
      name: "Ben Okoro",
      department: :sales,
      plan: :standard,
      pool: :office,
      service: Service {},
      usage: monthly([4000; 12], roaming: [0, 0, 0, 0, 2000, 0, 0, 0, 0, 0, 0, 0]),
    },
    Line {
      id: 3,
      name: "Cleo Park",
      department: :field_service,
      plan: :plus,
      pool: :field,
      service: Service {},
      usage: monthly([
        10_000, 10_000, 10_000, 10_000, 10_000, 20_000, 20_000, 20_000, 10_000, 10_000, 10_000,
        10_000,
      ]),
    },
    Line {
      id: 4,
      name: "Dev Rao",
      department: :leadership,
      plan: :standard,
      pool: :global,
      service: Service {},
      usage: monthly([3000; 12], roaming: [0, 0, 0, 0, 0, 0, 0, 0, 0, 10_000, 0, 0]),
    },
    Line {
      id: 5,
      name: "Eli Stone",
      department: :finance,
      plan: :basic,
      pool: :office,
      service: from_mid_april,
      usage: monthly([0, 0, 0, 500, 1000, 1000, 1000, 1000, 1000, 1000, 1000, 1000]),
    },
  ]
}

// A tenth of each month's data is used on each day from the 16th to the 25th.
fn monthly(home: [Megabytes], roaming: [Megabytes] = [0; 12]) -> List<Usage> {
  List.filled_by(month_count, month => {
    tenth = Use { home: home[month] / 10, roaming: roaming[month] / 10 }
    Usage(List.filled_by(days_in(month), day => if 15 <= day < 25 { tenth } else { Use {} }))
  })
}
