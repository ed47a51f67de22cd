// The review that's open: whose it is, and what the page is showing of it.
import ./customers/kestrel
import ./customers/worked_example
import ./rules/filter { Filter }
import ./rules/replay { Year }
import ./rules/shares { share_out }

pub table Customer | label: Str              | description: Str {
  kestrel          | "Kestrel Wind Services" | "124 lines"
  worked_example   | "Moss & Park"           | "a worked example"
}

pub var customer = Customer.kestrel
pub var filter = Filter {}

pub live lines = match @customer {
  :kestrel => kestrel.lines()
  :worked_example => worked_example.lines()
}

pub live billed = Year(@lines, [])

// The year that the charts show.
pub live year = @billed
pub live shares = share_out(@lines, @year)

pub fn open(chosen: Customer) {
  @customer = chosen
  @filter = Filter {}
}
