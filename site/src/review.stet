// The review that's open: whose it is, and what the page is showing of it.
import ./customers/kestrel
import ./customers/worked_example
import ./rules/bands { Band }
import ./rules/bills { year_bill }
import ./rules/calendar { Month, month_count }
import ./rules/filter { Filter }
import ./rules/grouping { Move }
import ./rules/lines { Department }
import ./rules/replay { Year }
import ./rules/shares { share_out }

const time_on_each_month = 1.5s

pub table Customer | label: Str              | description: Str {
  kestrel          | "Kestrel Wind Services" | "124 lines"
  worked_example   | "Moss & Park"           | "a worked example"
}

pub type Grouping = billed | proposed

pub var customer = Customer.kestrel
pub var moves: List<Move> = []
pub var grouping = Grouping.proposed
pub var filter = Filter {}
pub var is_playing = false

pub live lines = match @customer {
  :kestrel => kestrel.lines()
  :worked_example => worked_example.lines()
}

pub live billed = Year(@lines, [])
pub live proposed = Year(@lines, @moves)
pub live saving = year_bill(@billed).total() - year_bill(@proposed).total()

// The year that the charts show.
pub live year = if @grouping == :billed { @billed } else { @proposed }
pub live shares = share_out(@lines, @year)

pub fn open(chosen: Customer) {
  @customer = chosen
  @moves = []
  clear_filters()
}

pub fn make_moves(wanted: [Move]) {
  for move in wanted {
    if move.trimmed(@lines, @moves) is some(needed) { @moves.push(needed) }
  }

  @grouping = :proposed
}

pub fn remove_move(position: Int) { _ = @moves.remove(position) }

pub fn toggle_department(department: Department) {
  @filter.department = if @filter.department == department { none } else { department }
}

pub fn toggle_band(band: Band) {
  @filter.band = if @filter.band == band { none } else { band }
}

pub fn toggle_month(month: Month) {
  @is_playing = false
  @filter.month = if @filter.month == month { none } else { month }
}

pub fn clear_filters() {
  @is_playing = false
  @filter = Filter {}
}

pub fn toggle_playing() { @is_playing = not @is_playing }

task play {
  run while @is_playing

  for month in (@filter.month else 0)..month_count {
    @filter.month = month
    await sleep(time_on_each_month)
  }

  @filter.month = none
  @is_playing = false
}
