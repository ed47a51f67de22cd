// How figures are written on the page.
import ./rules/tariff { Usd, mb_per_gb }

// Rounds to what's worth reading. The ledger has the exact megabytes.
pub fn volume(megabytes: Int) -> Text {
  if 0 < megabytes < mb_per_gb { return "{megabytes} MB" }
  "{gigabytes(megabytes)} GB"
}

// A number of gigabytes with no unit, for a chart's labels.
pub fn gigabytes(megabytes: Int) -> Text {
  if 0 < megabytes < 50 { return "<0.1" }
  tenths = (megabytes + 50) / 100
  if tenths >= 1000 or tenths % 10 == 0 { return ((megabytes + 500) / mb_per_gb).with_commas() }
  "{tenths / 10}.{tenths % 10}"
}

pub fn dollars(amount: Usd) -> Text {
  cents = amount.units.abs()
  sign = if amount < 0 { "−" } else { "" }
  "{sign}${(cents / 100).with_commas()}.{(cents % 100).zero_pad(2)}"
}

pub fn signed_dollars(change: Usd) -> Text {
  if change > 0 { "+{dollars(change)}" } else { dollars(change) }
}

pub fn verdict(saving: Usd) -> Text {
  if saving == 0 { return "Costs the same" }
  if saving > 0 { "Saves {dollars(saving)}" } else { "Costs {dollars(-saving)} more" }
}
