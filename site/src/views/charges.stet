// Each overage charge on either bill, and what the proposed grouping does to it.
import fields
import extra/data_table { Query, column }
import ../proposal
import ../review
import ../rules/bills { Outcome, compare_charges }
import ../rules/calendar { Month, month_name }
import ../rules/tariff { Pool, Usd }
import ../wording { dollars }
import ./parts { PoolName }
import ../filtering

data ChargeRow { month: Month, pool: Pool, billed: Usd, proposed: Usd, outcome: Outcome }
pub ChargeRow is fields.Fields

fn charge_rows() -> List<ChargeRow> {
  // No filter changes a charge, or leaves one out.
  claim never uses filtering.chosen
  claim never uses filtering.is_stepping
  claim never uses review.charted

  compare_charges(review.billed, review.proposed).map(it => ChargeRow {
    month: it.month,
    pool: it.pool,
    billed: it.billed,
    proposed: it.proposed,
    outcome: it.outcome(),
  })
}

pub view Charges() {
  // One page has room for a charge in every month of every pool.
  var query = Query { page_size: 50 }
  live rows = charge_rows()
  live columns = [
    column("month", "Month"),
    column("pool", "Pool"),
    column("billed", "As billed"),
    column("proposed", "Proposed", hidden: proposal.moves.is_empty()),
    column("outcome", "Outcome", hidden: proposal.moves.is_empty()),
  ]
  live table = data_table.table(
    @rows,
    row => "{row.month} {row.pool.name}",
    @columns,
    @query,
    on.query: @query = value,
  )

  <div id="charges" class="stack">
    <h3 class="eyebrow">"Every overage charge"</h3>
    if not proposal.moves.is_empty() { <p class="outcomes">{count_outcomes(@rows)}</p> }
    if @rows.any(row => row.outcome == :shifted) {
      <p class="hint">
        "A shifted charge is lower or gone in its own pool, but that month's overage across all "
        "pools is the same or higher."
      </p>
    }
    <data_table.Table
      table={@table}
      label="Overage charges"
      cards={false}
      empty="Neither bill has any overage."
    >
      view cell(row, field) {
        match field {
          "month" => <span class="entry">{month_name(row.month)}</span>
          "pool" => <span class="entry"><PoolName pool={row.pool}/></span>
          "billed" => <span class="entry">{dollars(row.billed)}</span>
          "proposed" => <span class="entry">{dollars(row.proposed)}</span>
          else => <span class="entry badge {tone(row.outcome)}">{row.outcome.label}</span>
        }
      }
    </data_table.Table>
  </div>
}

fn count_outcomes(rows: [ChargeRow]) -> Text {
  var counts = List<Text>()
  for outcome in Outcome.all {
    count = rows.count(row => row.outcome == outcome)
    if count > 0 { counts.push("{count} {outcome.label.lower_ascii()}") }
  }

  counts.join(", ")
}

table tone(outcome: Outcome) -> Literal {
  :avoided             => "success"
  :reduced             => "primary"
  :shifted             => "warning"
  :unchanged           => ""
  :increased or :added => "danger"
}
