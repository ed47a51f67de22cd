// The filter that's chosen, and playing the year. Claims name these two vars to say which parts of
// the page never read them, so a new kind of filter belongs in `chosen`.
import ./rules/bands { Band }
import ./rules/calendar { Month, month_count }
import ./rules/filter { Filter }
import ./rules/lines { Department }

const time_on_each_month = 1.5s

var chosen = Filter {}
var is_stepping = false

pub fn filter() -> Filter { @chosen }

pub fn is_playing() -> Bool { @is_stepping }

pub fn toggle_department(department: Department) {
  @chosen.department = if @chosen.department == department { none } else { department }
}

pub fn toggle_band(band: Band) {
  @chosen.band = if @chosen.band == band { none } else { band }
}

pub fn toggle_month(month: Month) {
  @is_stepping = false
  @chosen.month = if @chosen.month == month { none } else { month }
}

pub fn clear_filters() {
  @is_stepping = false
  @chosen = Filter {}
}

pub fn toggle_playing() { @is_stepping = not @is_stepping }

task play {
  run while @is_stepping

  for month in (@chosen.month else 0)..month_count {
    @chosen.month = month
    await sleep(time_on_each_month)
  }

  @chosen.month = none
  @is_stepping = false
}
