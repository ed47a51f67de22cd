// The review that's open: whose it is, which year the charts show, and how its change order is
// arranged.
import ./arranged_order { Arrangement }
import ./customers/kestrel
import ./customers/worked_example
import ./filtering
import ./proposal
import ./rules/bills { saving_between }
import ./rules/lines { Line }
import ./rules/replay { Year }
import ./rules/shares { share_out }

pub table Customer | label: Str              | description: Str {
  kestrel          | "Kestrel Wind Services" | "124 lines"
  worked_example   | "Moss & Park"           | "a worked example"
}

fn Customer.lines(self) -> List<Line> {
  match self {
    :kestrel => kestrel.lines()
    :worked_example => worked_example.lines()
  }
}

// The year that the charts, the table of lines and the ledger show.
pub table Charted | label: Str {
  billed          | "As billed"
  proposed        | "Proposed"
}

pub var customer = Customer.kestrel
pub var arrangement = Arrangement.month
var chosen_to_chart = Charted.proposed

pub live lines = @customer.lines()
pub live billed = Year(@lines, [])
pub live proposed = @billed.regrouped(proposal.moves)
pub live saving = saving_between(@billed, @proposed)

pub live charted = if proposal.moves.is_empty() { Charted.billed } else { @chosen_to_chart }
pub live year = if @charted == :billed { @billed } else { @proposed }
pub live shares = share_out(@year)

pub fn open(chosen: Customer) {
  @customer = chosen
  @arrangement = :month
  filtering.clear_filters()
}

pub fn chart(wanted: Charted) { @chosen_to_chart = wanted }

pub fn arrange_by(wanted: Arrangement) { @arrangement = wanted }
