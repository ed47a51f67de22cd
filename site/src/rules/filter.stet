// Chooses which part of a year to show. A filter is applied to a finished replay's shares, and the
// replay never sees one, so it can't change a balance or a bill.
import ./bands { Band }
import ./calendar { Month, month_count }
import ./lines { Department }
import ./replay { Statement, Year }
import ./shares { Amounts, Share, share_out, shares_in }
import ./tariff { Pool, cents_for }

part proofs/filter

pub data Filter { department: Department? = none, band: Band? = none, month: Month? = none }

pub fn Filter.narrows_lines(self) -> Bool { @department is not none or @band is not none }

pub fn Filter.shows_line(self, department: Department, band: Band) -> Bool {
  (@department is none or @department == department) and (@band is none or @band == band)
}

pub fn Filter.shows_month(self, month: Month) -> Bool { @month is none or @month == month }

pub fn Filter.last_month(self) -> Month { @month else (month_count - 1) }

// The totals of the lines that a filter shows, and of all the other lines in the same months.
pub data Tally { shown: Amounts = Amounts {}, others: Amounts = Amounts {} }

pub fn Tally.whole(self) -> Amounts {
  claim every shares: List<Share> {
    if @adds_up_to(shares) { result.is_total_of(shares) }
  }

  var whole = @shown
  whole.add(@others)
  whole
}

// The claims have their own words for what a filter picks, so that they'd notice a slip in the
// code's.
pub spec fn Filter.picks(self, department: Department, band: Band) -> Bool {
  if @department is some(wanted) and department != wanted { return false }
  if @band is some(wanted) and band != wanted { return false }
  true
}

spec fn Filter.counts(self, pool: Pool, month: Month, only: Pool?) -> Bool {
  month == (@month else month) and pool == (only else pool)
}

// The shares that are counted, of the lines that the filter picks or else of those that it doesn't.
spec fn Filter.side(self, shares: [Share], pool: Pool?, is_picked: Bool) -> [Share] {
  shares.filter(
    it => @counts(it.pool, it.month, pool) and @picks(it.department, it.band) == is_picked
  )
}

spec fn Tally.adds_up_to(self, shares: [Share]) -> Bool {
  @shown.granted + @others.granted == shares.sum(it => it.amounts.granted)
    and @shown.used + @others.used == shares.sum(it => it.amounts.used)
    and @shown.overage + @others.overage == shares.sum(it => it.amounts.overage)
    and @shown.charge.units + @others.charge.units == shares.sum(it => it.amounts.charge.units)
    and @shown.expired + @others.expired == shares.sum(it => it.amounts.expired)
}

// With a `pool`, it counts only what happened there.
pub fn Filter.tally(self, shares: [Share], pool: Pool? = none) -> Tally {
  claim result.shown.is_total_of(@side(shares, pool, true))
  claim result.others.is_total_of(@side(shares, pool, false))

  // Choosing a department or a band only divides the totals. It never changes them.
  claim result.adds_up_to(shares.filter(it => @counts(it.pool, it.month, pool)))

  var tally = Tally {}
  for at, share in shares {
    invariant tally.shown.is_total_of(@side(shares[..at], pool, true))
    invariant tally.others.is_total_of(@side(shares[..at], pool, false))

    proof a_share_joins_its_side(self, shares, pool, at, true)
    proof a_share_joins_its_side(self, shares, pool, at, false)
    if not (@shows_month(share.month) and (pool is none or pool == share.pool)) { continue }
    if @shows_line(share.department, share.band) {
      tally.shown.add(share.amounts)
    } else {
      tally.others.add(share.amounts)
    }
  }

  proof the_sides_make_the_whole(self, shares, pool, tally)
  tally
}

// Whatever is chosen, the figures for the chosen lines and for the rest add up to the statements of
// the months that are shown.
pub proof fn a_tally_adds_up_to_the_statements(
  filter: Filter,
  year: Year,
  pool: Pool?,
  shares: [Share],
  tally: Tally,
) {
  require identical(shares, share_out(year)) and tally == filter.tally(shares, pool: pool)

  spec (shown, others) = (tally.shown, tally.others)
  spec stated = year.statements.filter(it => filter.counts(it.pool, it.month, pool))
  claim shown.granted + others.granted == stated.sum(it => Int(it.load.granted))
  claim shown.used + others.used == stated.sum(it => it.load.demand + it.load.roaming)
  claim shown.overage + others.overage == stated.sum(it => Int(it.overage))
  claim shown.charge.units + others.charge.units
    == stated.sum(it => cents_for(it.overage, it.pool.overage_rate))
  claim shown.expired + others.expired == stated.sum(it => Int(it.expired))

  sum_by_statements(
    filter,
    year,
    pool,
    shares,
    it => it.amounts.granted,
    it => Int(it.load.granted),
  )
  sum_by_statements(
    filter,
    year,
    pool,
    shares,
    it => it.amounts.used,
    it => it.load.demand + it.load.roaming,
  )
  sum_by_statements(filter, year, pool, shares, it => it.amounts.overage, it => Int(it.overage))
  sum_by_statements(
    filter,
    year,
    pool,
    shares,
    it => it.amounts.charge.units,
    it => cents_for(it.overage, it.pool.overage_rate),
  )
  sum_by_statements(filter, year, pool, shares, it => it.amounts.expired, it => Int(it.expired))
}
