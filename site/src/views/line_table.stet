// The table of lines, from which they're selected and moved.
import fields
import extra/data_table { Query, column }
import ../filtering
import ../line_rows { LineRow, line_rows }
import ../plan_search { named_plans, on_named_plan }
import ../review
import ../rules/loads { LineMonth }
import ../wording { describe_departures, dollars, percent, volume }
import ./move_bar { MoveBar }
import ./parts { Panel, PoolName }

// The table looks for every typed word in each row that it's given, and "3gb" isn't in "3 GB plan".
// So a line that's on the named plan comes with the words that named it, which aren't drawn.
data Candidate { line: LineRow, plan_words: Text }
pub Candidate is fields.Fields

fn candidates(rows: [LineRow], search: Str) -> List<Candidate> {
  plan_words = named_plans(search).map(it => it.words).join(" ")
  on_named_plan(rows, search).map(line => Candidate { line, plan_words })
}

pub view LineTable() {
  var query = Query { page_size: 10 }
  live rows = line_rows(review.lines, review.year.moves, review.shares, filtering.filter())
  live found = candidates(@rows, @query.search)
  live columns = [
    column("line.name", "Line", also_shows: ["line.details", "plan_words"]),
    column("line.pool", "Pool", filter: true),
    column("line.months", "Use against plan", has_data: false),
    column("line.granted", "Granted", searchable: false),
    column("line.used", "Used", searchable: false),
    column("line.expired", "Expired", searchable: false),
    column("line.charge", "Overage", searchable: false),
  ]
  live table = data_table.table(
    @found,
    it => "{it.line.id}",
    @columns,
    @query,
    default_sort: "-line.charge",
    selectable: true,
    on.query: @query = value,
  )

  <Panel
    id="lines"
    title="Regroup the lines"
    hint="Select some lines, and see what each pool or plan would do to the year's bill."
  >
    <div class="row">
      <data_table.Search table={@table} label="Search lines"/>
      <data_table.Filter table={@table} field="line.pool"/>
      <button class="ghost end" disabled={@table.total == 0} on.click={@table.select_all()}>
        "Select all {@table.total else 0}"
      </button>
    </div>
    if review.charted == :billed and not review.proposed.moves.is_empty() {
      <p class="alert">
        "The table shows the lines as billed. A new move is added to your proposal."
      </p>
    }
    <MoveBar
      line_ids={@table.selected_rows().map(it => it.line.id)}
      on.move={@table.clear_selection()}
    />
    <data_table.Table table={@table} label="Lines" empty="No lines match these filters.">
      view cell(it, field) { <Cell row={it.line} field={field}/> }
    </data_table.Table>
    <data_table.Footer table={@table}/>
  </Panel>
}

view Cell(row: LineRow, field: Str) {
  match field {
    "line.name" => <div>
      <span class="name">{row.name}</span><small class="details">{row.details}</small>
    </div>
    "line.pool" => <div>
      <PoolName pool={row.pool}/>
      if not row.departures.is_empty() {
        <small class="history">{describe_departures(row.departures)}</small>
      }
    </div>
    "line.months" => <Sparkline months={row.months}/>
    "line.granted" => <span class="granted">{volume(row.granted)}</span>
    "line.used" => <span class="used">{volume(row.used)}</span>
    "line.expired" => <span class="expired" class.nothing={row.expired == 0}>
      {volume(row.expired)}
    </span>
    else => <span class="charge" class.nothing={row.charge == 0}>{dollars(row.charge)}</span>
  }
}

// Each month's allowance is a pale bar, with what was drawn in front. Any excess is red.
view Sparkline(months: [LineMonth]) {
  most = months.map(it => max(it.granted, it.drawn)).max() else 0

  <svg
    viewBox="0 0 120 100"
    preserveAspectRatio="none"
    role="img"
    aria-label="Over its plan in {months.count(it => it.drawn > it.granted)} of 12 months"
  >
    for month, it in months key month {
      <rect class="plan" x={month * 10} width="8" height={percent(it.granted, most)}/>
      if it.drawn > it.granted {
        <rect class="beyond" x={month * 10} width="8" height={percent(it.drawn, most)}/>
      }
      <rect
        class="within"
        x={month * 10}
        width="8"
        height={percent(min(it.drawn, it.granted), most)}
      />
    }
  </svg>
}
