// How figures are written on the page.
import ./rules/bands { band_of }
import ./rules/calendar { month_name, short_month_name }
import ./rules/change_order { Departure }
import ./rules/filter { Filter }
import ./rules/grouping { Move }
import ./rules/lines { Line }
import ./rules/tariff { Plan, Usd, mb_per_gb }

// Rounds to what's worth reading. The ledger has the exact megabytes.
pub fn volume(megabytes: Int) -> Text {
  if 0 < megabytes < mb_per_gb { return "{megabytes} MB" }
  "{gigabytes(megabytes)} GB"
}

// A number of gigabytes with no unit, for a chart's labels.
pub fn gigabytes(megabytes: Int) -> Text {
  if 0 < megabytes < 50 { return "<0.1" }
  tenths = (megabytes + 50) / 100
  if tenths >= 1000 or tenths % 10 == 0 { return ((megabytes + 500) / mb_per_gb).with_commas() }
  "{tenths / 10}.{tenths % 10}"
}

pub fn plan_name(plan: Plan) -> Text { volume(plan.allowance) }

pub fn dollars(amount: Usd) -> Text {
  cents = amount.units.abs()
  sign = if amount < 0 { "−" } else { "" }
  "{sign}${(cents / 100).with_commas()}.{(cents % 100).zero_pad(2)}"
}

pub fn signed_dollars(change: Usd) -> Text {
  if change > 0 { "+{dollars(change)}" } else { dollars(change) }
}

pub fn verdict(saving: Usd) -> Text {
  if saving == 0 { return "Costs the same" }
  if saving > 0 { "Saves {dollars(saving)}" } else { "Costs {dollars(-saving)} more" }
}

// For the length of a bar.
pub fn percent(part: Int, whole: Int) -> F64 {
  if whole == 0 { 0.0 } else { F64(part * 1000 / whole) / 10.0 }
}

pub fn lines_shown(filter: Filter) -> Text {
  match (filter.department, filter.band) {
    (some(department), some(band)) => "{department.label}, {band.name} use"
    (some(department), none) => department.label
    (none, some(band)) => "{band.label} use"
    (none, none) => "All lines"
  }
}

pub fn period_shown(filter: Filter) -> Text { filter.month.map(month_name) else "Whole year" }

pub fn describe_departures(departures: [Departure]) -> Text {
  "Left {departures.map(it => "{it.pool.label} in {short_month_name(it.month)}").join(", ")}"
}

pub fn describe_move(move: Move, lines: [Line]) -> Text {
  moved = lines.filter(line => move.takes(line))
  target: Text = match move.to {
    :pool(pool) => pool.label
    :plan(plan) => "the {plan_name(plan)} plan"
  }

  "{describe_lines(moved)} to {target}, from {month_name(move.from)}"
}

// A few lines are named. More are counted, along with whatever they have in common.
fn describe_lines(lines: [Line]) -> Text {
  first = lines.first() else return "No lines"
  if lines.size <= 2 { return lines.map(line => line.name).join(" and ") }
  band = band_of(first)
  var words = "{lines.size}"
  if lines.all(line => band_of(line) == band) { words.add(" {band.name}-use") }
  if lines.all(line => line.department == first.department) {
    words.add(" {first.department.label}")
  }

  "{words} lines"
}
