// The rows of the table of lines.
import fields
import ./rules/accounts { drawn_by, granted_by }
import ./rules/bands { band_by_pace, band_of }
import ./rules/calendar { Month, day_name, month_count }
import ./rules/change_order { Departure, are_departures_of, departures }
import ./rules/filter { Filter }
import ./rules/grouping { Move, plan_of, plan_under, pool_of, pool_under }
import ./rules/lines { Line, Service }
import ./rules/loads { LineMonth, line_month }
import ./rules/shares { Amounts, Share }
import ./rules/tariff { Plan, Pool, Usd }
import ./wording { plan_name }

// `pool` and `plan` are the line's at the end of the period that's shown, and `departures` are
// for the whole year.
pub data LineRow {
  id: Int,
  name: Text,
  details: Text,
  pool: Pool,
  plan: Plan,
  departures: List<Departure>,
  months: List<LineMonth>,
  granted: Int,
  used: Int,
  expired: Int,
  charge: Usd,
}

pub LineRow is fields.Fields

// Whether a row has its own line's pool, plan and figures, for the months that are shown.
spec fn LineRow.is_true_of(
  self,
  line: Line,
  moves: [Move],
  shares: [Share],
  filter: Filter,
) -> Bool {
  own = own_shares(shares, line.id, filter)
  (@id, @name) == (line.id, line.name)
    and @pool == pool_under(line, filter.month else 11, moves)
    and @plan == plan_under(line, filter.month else 11, moves)
    and are_departures_of(@departures, line, moves)
    and are_months_of(@months, line, moves)
    and @granted == own.sum(it => it.amounts.granted)
    and @used == own.sum(it => it.amounts.used)
    and @expired == own.sum(it => it.amounts.expired)
    and @charge.units == own.sum(it => it.amounts.charge.units)
}

// Each month has what the line put into the pool that it was then in, and what it asked of it.
spec fn are_months_of(months: [LineMonth], line: Line, moves: [Move]) -> Bool {
  months.size == month_count and every month in 0..month_count {
    months[month].granted == granted_by(line, month, moves)
      and months[month].drawn == drawn_by(line, pool_under(line, month, moves), month)
  }
}

spec fn own_shares(shares: [Share], line_id: Int, filter: Filter) -> [Share] {
  shares.filter(it => it.line_id == line_id and it.month == (filter.month else it.month))
}

pub fn line_rows(lines: [Line], moves: [Move], shares: [Share], filter: Filter) -> List<LineRow> {
  spec picked = lines.filter(line => filter.picks(line.department, band_by_pace(line)))
  claim result.size == picked.size
  claim every at, line in picked { result[at].is_true_of(line, moves, shares, filter) }

  totals = totals_by_line(shares, filter)
  shown = lines.filter(line => filter.shows_line(line.department, band_of(line)))
  prove identical(shown, picked)
  shown.map(line => {
    amounts = totals.get(line.id) else panic("every line has a share of every month")
    row_for(line, moves, filter.last_month(), amounts)
  })
}

fn totals_by_line(shares: [Share], filter: Filter) -> Map<Int, Amounts> {
  claim every id: Int {
    (result.get(id) else Amounts {}).is_total_of(own_shares(shares, id, filter))
  }

  var totals = Map<Int, Amounts>()
  for at, share in shares {
    invariant every id: Int {
      (totals.get(id) else Amounts {}).is_total_of(own_shares(shares[..at], id, filter))
    }

    prove every id: Int {
      before = own_shares(shares[..at], id, filter)
      identical(
        own_shares(shares[..at + 1], id, filter),
        if id == share.line_id and filter.shows_month(share.month) {
          before + [share]
        } else {
          before
        },
      )
    }

    if filter.shows_month(share.month) {
      totals.get_or_insert(share.line_id, Amounts {}).add(share.amounts)
    }
  }

  totals
}

fn row_for(line: Line, moves: [Move], last_month: Month, amounts: Amounts) -> LineRow {
  plan = plan_of(line, last_month, moves)
  LineRow {
    id: line.id,
    name: line.name,
    details: "{line.department.label} · {plan_note(plan, line.plan)}{service_note(line.service)}",
    pool: pool_of(line, last_month, moves),
    plan,
    departures: departures(line, moves),
    months: months_of(line, moves),
    granted: amounts.granted,
    used: amounts.used,
    expired: amounts.expired,
    charge: amounts.charge,
  }
}

fn months_of(line: Line, moves: [Move]) -> List<LineMonth> {
  claim are_months_of(result, line, moves)

  List.filled_by(month_count, month => line_month(line, pool_of(line, month, moves), month, moves))
}

fn plan_note(plan: Plan, billed: Plan) -> Text {
  if plan == billed { return "{plan_name(plan)} plan" }
  "{plan_name(plan)} plan (billed on {plan_name(billed)})"
}

fn service_note(service: Service) -> Text {
  if service == (Service {}) { return "" }
  " · {day_name(service.first)} to {day_name(service.last)}"
}
