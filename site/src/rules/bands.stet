// Usage bands, which sort lines by how much data they use in a full month of service.
import ./calendar { month_count }
import ./lines { Line }
import ./tariff { Megabytes }

pub table Band | label: Str | range: Str {
  light        | "Light"    | "under 2 GB"
  moderate     | "Moderate" | "2 to 5 GB"
  heavy        | "Heavy"    | "5 to 10 GB"
  extreme      | "Extreme"  | "10 GB and up"
}

fn band_for(monthly: Megabytes) -> Band {
  match monthly {
    0..=1999 => :light
    2000..=4999 => :moderate
    5000..=9999 => :heavy
    else => :extreme
  }
}

// The bands as their labels give them. At its pace, a line would use `used * 365 / days` in a year.
pub spec fn band_by_pace(line: Line) -> Band {
  opaque

  used = line.usage.sum(it => it.total.home + it.total.roaming)
  days = line.service.last - line.service.first + 1
  if used * 365 < 12 * 2000 * days { return :light }
  if used * 365 < 12 * 5000 * days { return :moderate }
  if used * 365 < 12 * 10_000 * days { :heavy } else { :extreme }
}

// A line that was in service for only part of the year is judged by its pace on those days.
pub fn band_of(line: Line) -> Band {
  claim result == band_by_pace(line)

  days = line.service.last - line.service.first + 1
  band_for(line.year_use() * 365 / (days * month_count))
}
