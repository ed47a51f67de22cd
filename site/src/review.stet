// The review that's open: whose it is, and what the page is showing of it.
import ./customers/kestrel
import ./customers/worked_example
import ./proposal
import ./rules/bands { Band }
import ./rules/bills { saving_between }
import ./rules/calendar { Month, month_count }
import ./rules/filter { Filter }
import ./rules/lines { Department }
import ./rules/replay { Year }
import ./rules/shares { share_out }

const time_on_each_month = 1.5s

pub table Customer | label: Str              | description: Str {
  kestrel          | "Kestrel Wind Services" | "124 lines"
  worked_example   | "Moss & Park"           | "a worked example"
}

pub table Grouping | label: Str {
  billed           | "As billed"
  proposed         | "Proposed"
}

pub var customer = Customer.kestrel
pub var filter = Filter {}
pub var is_playing = false
var chosen_grouping = Grouping.proposed

pub live lines = match @customer {
  :kestrel => kestrel.lines()
  :worked_example => worked_example.lines()
}

pub live billed = Year(@lines, [])
pub live proposed = @billed.regrouped(proposal.moves)
pub live saving = saving_between(@billed, @proposed)

// What the charts show.
pub live grouping = if proposal.moves.is_empty() { Grouping.billed } else { @chosen_grouping }
pub live year = if @grouping == :billed { @billed } else { @proposed }
pub live shares = share_out(@year)

pub fn open(chosen: Customer) {
  @customer = chosen
  proposal.forget_history()
  clear_filters()
}

pub fn show(wanted: Grouping) { @chosen_grouping = wanted }

pub fn toggle_department(department: Department) {
  @filter.department = if @filter.department == department { none } else { department }
}

pub fn toggle_band(band: Band) {
  @filter.band = if @filter.band == band { none } else { band }
}

pub fn toggle_month(month: Month) {
  @is_playing = false
  @filter.month = if @filter.month == month { none } else { month }
}

pub fn clear_filters() {
  @is_playing = false
  @filter = Filter {}
}

pub fn toggle_playing() { @is_playing = not @is_playing }

task play {
  run while @is_playing

  for month in (@filter.month else 0)..month_count {
    @filter.month = month
    await sleep(time_on_each_month)
  }

  @filter.month = none
  @is_playing = false
}
