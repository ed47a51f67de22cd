// Where every megabyte had gone by the end of the chosen month, or of the year.
import browser
import fields
import icons { Icon }
import extra/data_table { column }
import ../filtering
import ../review
import ../rules/calendar { month_name, short_month_name }
import ../rules/replay { Statement }
import ../rules/tariff { Pool }
import ../statements_csv { statements_csv }
import ./parts { Panel, PoolName }

data LedgerRow { pool: Pool, granted: Int, used: Int, expired: Int, available: Int, lots: Text }
pub LedgerRow is fields.Fields

pub view Ledger() {
  live month = filtering.filter().last_month()
  live rows = Pool.all.map(pool => row_for(review.year.statement(pool, @month)))
  live columns = [
    column("pool", "Pool"),
    column("granted", "Granted"),
    column("used", "Allowance used"),
    column("expired", "Expired"),
    column("available", "Still available"),
    column("lots", "Left from"),
  ]
  live table = data_table.table(@rows, row => row.pool.name, @columns)

  <Panel
    id="ledger"
    title="Every megabyte, accounted for"
    hint="{review.charted.label}, for whole pools, from the start of the year to the end of {month_name(@month)}."
  >
    <div class="equation">
      <Term label="granted" megabytes={@rows.sum(it => it.granted)}/>
      <Term sign="=" label="used" megabytes={@rows.sum(it => it.used)}/>
      <Term sign="+" label="expired" megabytes={@rows.sum(it => it.expired)}/>
      <Term sign="+" label="still available" megabytes={@rows.sum(it => it.available)}/>
    </div>
    <data_table.Table table={@table} label="Ledger, in megabytes">
      view cell(row, field) {
        <span class="entry">
          match field {
            "pool" => <PoolName pool={row.pool}/>
            "granted" => "{row.granted.with_commas()}"
            "used" => "{row.used.with_commas()}"
            "expired" => "{row.expired.with_commas()}"
            "available" => "{row.available.with_commas()}"
            else => "{row.lots}"
          }
        </span>
      }
    </data_table.Table>
    <button class="download" on.click={download()}>
      <Icon name={icons.download}/>"Download the monthly statements"
    </button>
  </Panel>
}

view Term(sign: Str = "", label: Str, megabytes: Int) {
  <div class="term">
    <span class="sign">{sign}</span>
    <span><strong>{megabytes.with_commas()}</strong><small>"MB {label}"</small></span>
  </div>
}

fn row_for(statement: Statement) -> LedgerRow {
  balance = statement.closing
  var lots = List<Text>()
  for month, left in balance.lots {
    if left > 0 { lots.push("{short_month_name(month)}: {left.with_commas()}") }
  }

  LedgerRow {
    pool: statement.pool,
    granted: balance.granted,
    used: balance.used,
    expired: balance.expired,
    available: balance.available(),
    lots: if lots.is_empty() { "–" } else { lots.join(" · ") },
  }
}

fn download() {
  // The file has every statement, whatever is being shown.
  claim never uses filtering.chosen
  claim never uses filtering.is_stepping
  claim never uses review.charted

  text = statements_csv(review.billed, review.proposed)
  Files.download(File([text], "{review.customer.name}-statements.csv"))
}
