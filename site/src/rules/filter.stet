// Chooses which part of a year to show. A filter is applied to a finished replay's shares, and the
// replay never sees one, so it can't change a balance or a bill.
import ./bands { Band }
import ./calendar { Month, month_count }
import ./lines { Department }
import ./shares { Amounts, Share }
import ./tariff { Pool }

pub data Filter { department: Department? = none, band: Band? = none, month: Month? = none }

pub fn Filter.narrows_lines(self) -> Bool { @department is not none or @band is not none }

pub fn Filter.shows_line(self, department: Department, band: Band) -> Bool {
  (@department is none or @department == department) and (@band is none or @band == band)
}

pub fn Filter.shows_month(self, month: Month) -> Bool { @month is none or @month == month }

pub fn Filter.last_month(self) -> Month { @month else (month_count - 1) }

// The totals of the lines that a filter shows, and of all the other lines in the same months.
pub data Tally { shown: Amounts = Amounts {}, others: Amounts = Amounts {} }

pub fn Tally.whole(self) -> Amounts {
  var whole = @shown
  whole.add(@others)
  whole
}

// With a `pool`, it counts only what happened there.
pub fn Filter.tally(self, shares: [Share], pool: Pool? = none) -> Tally {
  // Choosing a department or a band only divides the totals. It never changes them.
  spec counted = shares.filter(it => @shows_month(it.month) and (pool is none or pool == it.pool))
  claim result.shown.overage + result.others.overage == counted.sum(it => it.amounts.overage)
  claim result.shown.expired + result.others.expired == counted.sum(it => it.amounts.expired)
  claim result.shown.charge.units + result.others.charge.units
    == counted.sum(it => it.amounts.charge.units)

  var tally = Tally {}
  for share in shares {
    if not (@shows_month(share.month) and (pool is none or pool == share.pool)) { continue }
    if @shows_line(share.department, share.band) {
      tally.shown.add(share.amounts)
    } else {
      tally.others.add(share.amounts)
    }
  }

  tally
}
