// What the carrier sells, and what it charges.
import ./calendar { Month, days_in }

pub const mb_per_gb = 1000

pub type Megabytes = Int where it >= 0
pub type Usd = Decimal(2)

// A line's plan sets what it puts into its pool each month.
pub table Plan | allowance: Megabytes | fee: Usd {
  sensor       | 1000                 | 6.00
  basic        | 3000                 | 15.00
  standard     | 6000                 | 24.00
  plus         | 12_000               | 38.00
}

// Unused data lasts for `rollover` months after the month that granted it. `fee` is for each line
// each month, and `overage_rate` is for a gigabyte.
pub table Pool | label: Str | rollover: Size | fee: Usd | overage_rate: Usd | covers_roaming: Bool {
  office       | "Office"   | 1              | 1.00     | 12.00             | false
  field        | "Field"    | 2              | 2.00     | 15.00             | false
  global       | "Global"   | 1              | 9.00     | 18.00             | true
  devices      | "Devices"  | 0              | 0.00     | 20.00             | false
}

// The price of a gigabyte used abroad, in a pool that doesn't cover roaming.
pub const roaming_rate: Usd = 25.00

// The part of a monthly amount that's due for some days of service, rounded down.
pub fn prorate(amount: Int, days: Int, month: Month) -> Int {
  require amount >= 0 and 0 <= days <= days_in(month)
  claim result * days_in(month) <= amount * days < (result + 1) * days_in(month)
  claim 0 <= result <= amount
  claim if days == days_in(month) { result == amount }

  amount * days / days_in(month)
}

// Data is charged by the megabyte, to the nearest cent. Half a cent rounds up.
pub spec fn cents_for(volume: Int, rate: Usd) -> Int { (volume * rate.units + 500) / 1000 }

pub fn price(volume: Megabytes, rate: Usd) -> Usd {
  require rate >= 0
  claim -500 < result.units * 1000 - volume * rate.units <= 500
  claim result.units == cents_for(volume, rate)

  Usd.units((volume * rate.units + mb_per_gb / 2) / mb_per_gb)
}
