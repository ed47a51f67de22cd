// Makes lines for the rules' tests.
import ./calendar { Month, days_in, month_count }
import ./lines { Usage, Use }

// A year in which data is used on just one day.
pub fn one_day(busy_month: Month, busy_day: Int, use: Use) -> List<Usage> {
  List.filled_by(month_count, month => {
    var days = List.filled(days_in(month), Use {})
    if month == busy_month { days[busy_day] = use }
    Usage(days)
  })
}
