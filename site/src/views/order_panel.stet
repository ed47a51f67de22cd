// The change order, which is what someone has to enter at the carrier to carry out the proposal.
import browser
import icons { Icon }
import extra/data_table { Query, column }
import ../change_order_csv { batches_csv, change_order_csv }
import ../filtering
import ../proposal
import ../review { Arrangement }
import ../rules/batches { Batch, in_batches, is_any_split, must_go_in_order, rows_in }
import ../rules/calendar { month_name }
import ../rules/change_order { Change, change_order }
import ../wording { plan_name }
import ./parts { Panel, PoolName }

fn whole_order() -> List<Change> {
  // The order has every line and month of the proposal, whatever is being shown.
  claim never uses filtering.chosen
  claim never uses filtering.is_stepping
  claim never uses review.charted

  change_order(review.lines, proposal.moves)
}

pub view OrderPanel() {
  live order = whole_order()

  <Panel
    id="order"
    title="The change order"
    hint="What to enter at the carrier for {review.customer.label}, whatever the filters show."
  >
    if @order.is_empty() {
      <p class="count">"Nothing to order"</p>
    } else {
      <Order order={@order}/>
    }
  </Panel>
}

fn download() {
  text = match review.arrangement {
    :month => change_order_csv(whole_order())
    :batch => batches_csv(in_batches(whole_order()))
  }

  Files.download(File([text], "{review.customer.name}-change-order.csv"))
}

view Order(order: List<Change>) {
  var query = Query { page_size: 10 }
  live batches: List<Batch>? = if review.arrangement == :batch { in_batches(order) } else { none }

  <div class="row">
    <p class="count">
      {order.size.with_noun("row", "rows")}
      if @batches is some(batches) { " in {batches.size.with_noun("batch", "batches")}" }
    </p>
    <label class="arrange">
      "Arrange by"
      <select
        value={review.arrangement}
        on.change={
          review.arrange_by(value)
          @query.page = 1
        }
      >
        for choice in Arrangement.all { <option value={choice.name}>{choice.label}</option> }
      </select>
    </label>
    <button class="end" on.click={download()}>
      <Icon name={icons.download}/>"Download the change order"
    </button>
  </div>
  if @batches is some(batches) and must_go_in_order(batches) {
    <p class="hint sequence-note">
      "Enter the batches in order. A line has more than one row, and the last change entered wins."
      if is_any_split(batches) {
        " A pool and plan come up again where a line's later change has to follow its earlier one."
      }
    </p>
  }
  <OrderTable order={order} batches={@batches} query={edit @query}/>
}

view OrderTable(order: List<Change>, batches: List<Batch>?, edit query: Query) {
  live rows = batches.map(it => rows_in(it)) else order
  live columns = [
    column("month", "Month", sortable: false),
    column("name", "Line", sortable: false),
    column("pool", "Pool", has_data: false),
    column("plan", "Plan", has_data: false),
  ]
  live table = data_table.table(
    @rows,
    it => "{it.month} {it.line_id}",
    @columns,
    @query,
    on.query: @query = value,
  )

  <data_table.Table table={@table} label="Change order" cards={false}>
    // The other pages' rows and headings are drawn too, but only a printout shows them. So each
    // heading is drawn once, and shows on every page that has some of its rows.
    view body() {
      if batches is some(listed) {
        for at, batch in listed key at {
          start = listed[..at].sum(it => it.rows.size)
          end = start + batch.rows.size
          <tr class="batch" class.other-page={not @table.positions.any(it => start <= it < end)}>
            <td colspan={@columns.size}><h3>{heading(at + 1, batch)}</h3></td>
          </tr>
          <Rows table={@table} start={start} end={end}/>
        }
      } else {
        <Rows table={@table} start={0} end={order.size}/>
      }
    }
  </data_table.Table>
  <data_table.Footer table={@table} label="Pages of the change order" class="paging"/>
}

fn heading(number: Int, batch: Batch) -> Text {
  size = batch.rows.size.with_noun("row", "rows")
  "Batch {number}: {batch.setup.pool.label}, {plan_name(batch.setup.plan)} ({size})"
}

view Rows(table: data_table.table<Change>, start: Int, end: Int) {
  for position in start..end {
    row = table.row_at(position) else continue
    <data_table.TableRow
      table={table}
      index={position}
      row={row}
      cell={Cell}
      class.other-page={not table.positions.has(Size(position))}
    />
  }
}

view Cell(change: Change, field: Text) {
  (was, now) = (change.was, change.now)

  match field {
    "month" => "{month_name(change.month)}"
    "name" => <div>
      <span class="name">{change.name}</span> " " <small>{change.department.label}</small>
    </div>
    "pool" if was.pool == now.pool => <span class="same">"Stays in {now.pool.label}"</span>
    "pool" => <span class="changed">
      <PoolName pool={was.pool}/> " " <b>"→ " <PoolName pool={now.pool}/></b>
    </span>
    _ if was.plan == now.plan => <span class="same">
      "Stays on " <span>{plan_name(now.plan)}</span>
    </span>
    else => <span class="changed">"{plan_name(was.plan)} " <b>"→ {plan_name(now.plan)}"</b></span>
  }
}
