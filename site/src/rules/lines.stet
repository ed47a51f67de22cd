// A customer's phone lines, and what each one used. No grouping changes any of this.
import ./calendar { Month, days_before, days_in, month_count }
import ./tariff { Megabytes, Plan, Pool, Usd, prorate }

pub table Department | label: Str {
  field_service      | "Field service"
  sales              | "Sales"
  engineering        | "Engineering"
  logistics          | "Logistics"
  finance            | "Finance"
  leadership         | "Leadership"
}

pub data Use { home: Megabytes = 0, roaming: Megabytes = 0 }

// The part of this data that comes out of a pool.
pub fn Use.drawn_from(self, pool: Pool) -> Megabytes {
  if pool.covers_roaming { @home + @roaming } else { @home }
}

// The part that's billed as roaming instead.
pub fn Use.billed_outside(self, pool: Pool) -> Megabytes {
  // No data is charged twice, and none is missed.
  claim result + @drawn_from(pool) == @home + @roaming

  if pool.covers_roaming { 0 } else { @roaming }
}

// A month of one line's data. A replay reads only the total, which is why that's kept.
pub type Usage { pub readonly days: List<Use>, pub readonly total: Use }
  claim @total.home == @days.sum(day => day.home)
  claim @total.roaming == @days.sum(day => day.roaming)

pub fn Usage.new(take days: List<Use>) -> Usage {
  total = Use { home: days.sum(day => day.home), roaming: days.sum(day => day.roaming) }
  Usage { days, total }
}

// The days of the year on which a line was in service. Both ends are included.
pub data Service { first: Int = 0, last: Int = 364 } where 0 <= first <= last <= 364

// Dry dates are worked out from daily use, so a month has to have each of its days. And a line
// can't use data before it joins or after it leaves.
fn Service.allows(self, usage: Usage, month: Month) -> Bool {
  start = days_before(month)
  usage.days.size == days_in(month)
    and every day, use in usage.days { @first <= start + day <= @last or use == Use {} }
}

pub fn Service.days_during(self, month: Month) -> Int {
  claim 0 <= result <= days_in(month)
  claim result
    == range_list(0, days_in(month)).count(day => @first <= days_before(month) + day <= @last)

  start = days_before(month)
  max(0, min(@last + 1, start + days_in(month)) - max(@first, start))
}

// `plan` and `pool` are those that the line was really billed on.
pub data Line {
  key id: Int,
  name: Text,
  department: Department,
  plan: Plan,
  pool: Pool,
  service: Service,
  usage: List<Usage>,
}
  where usage.size == month_count,
    every month in 0..month_count { service.allows(usage[month], month) }

// Whether any of its days in service fall in this month.
pub spec fn is_in_service(line: Line, month: Month) -> Bool {
  line.service.first < days_before(month) + days_in(month)
    and days_before(month) <= line.service.last
}

// The smallest plan is only for the trackers, which are the lines that were billed on it.
pub fn Line.may_have(self, plan: Plan) -> Bool { plan != :sensor or @plan == :sensor }

// What this line puts into its pool in a month that it's on this plan.
pub fn Line.granted(self, plan: Plan, month: Month) -> Megabytes {
  claim result == plan.allowance * @service.days_during(month) / days_in(month)

  prorate(plan.allowance, @service.days_during(month), month)
}

// The part of a monthly fee that this line owes.
pub fn Line.owed(self, fee: Usd, month: Month) -> Usd {
  require fee >= 0
  claim result.units == fee.units * @service.days_during(month) / days_in(month)

  Usd.units(prorate(fee.units, @service.days_during(month), month))
}

pub fn Line.home(self, month: Month) -> Megabytes { @usage[month].total.home }

pub fn Line.roaming(self, month: Month) -> Megabytes { @usage[month].total.roaming }

// All the data that it used in a month, at home and abroad.
pub fn Line.used(self, month: Month) -> Megabytes { @home(month) + @roaming(month) }

pub fn Line.year_use(self) -> Int { @usage.sum(it => it.total.home + it.total.roaming) }

// Nobody pays for a line in a month that it had no service in, and it neither adds to a pool nor
// takes from one.
pub proof fn an_absent_line_costs_nothing(line: Line, plan: Plan, month: Month, fee: Usd) {
  require fee >= 0
  require line.service.last < days_before(month)
    or days_before(month) + days_in(month) <= line.service.first
  claim line.granted(plan, month) == 0 and line.owed(fee, month) == 0
  claim line.used(month) == 0
}
