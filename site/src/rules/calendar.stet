// The year under review. Months count from 0, and so do the days of a month.

pub const year = 2026
pub const month_count = 12

pub type Month = Int where 0 <= it < month_count

const month_names: List<Text> = [
  "January", "February", "March", "April", "May", "June",
  "July", "August", "September", "October", "November", "December",
]

pub table days_in(month: Month) -> Int {
  1                 => 28
  3 or 5 or 8 or 10 => 30
  else              => 31
}

pub fn month_name(month: Month) -> Text { month_names[month] }

pub fn short_month_name(month: Month) -> Text { month_names[month].first_bytes(3) }

pub fn date_name(month: Month, day: Int) -> Text { "{short_month_name(month)} {day + 1}" }

// The number of days in the year before this month begins.
pub fn days_before(month: Month) -> Int {
  claim result == [0, 31, 59, 90, 120, 151, 181, 212, 243, 273, 304, 334][month]

  var days = 0
  for earlier in 0..month { days += days_in(earlier) }
  days
}

pub fn day_name(day_of_year: Int) -> Text {
  for month in reverse 0..month_count {
    if days_before(month) <= day_of_year {
      return date_name(month, day_of_year - days_before(month))
    }
  }

  panic("days count from 0")
}
