import time

test "the months are as long as the real calendar's" {
  for month in 0..month_count {
    expect time.Date.of(year, month + 1, days_in(month)) is not none
    expect time.Date.of(year, month + 1, days_in(month) + 1) is none
  }
}

expect days_before(0) == 0 and days_before(2) == 59 and days_before(11) == 334
expect date_name(0, 0) == "Jan 1" and date_name(11, 30) == "Dec 31"
expect day_name(0) == "Jan 1" and day_name(58) == "Feb 28" and day_name(59) == "Mar 1"
