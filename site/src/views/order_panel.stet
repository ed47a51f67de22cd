// The change order, which is what someone has to enter at the carrier to carry out the proposal.
import browser
import icons { Icon }
import extra/data_table { Query, column }
import ../arranged_order { ArrangedOrder, Arrangement, arrange }
import ../change_order_csv { change_order_csv }
import ../filtering
import ../proposal
import ../review
import ../rules/calendar { month_name }
import ../rules/change_order { Change, change_order }
import ../wording { plan_name }
import ./parts { Panel, PoolName }

fn whole_order() -> List<Change> {
  // The order has every line and month of the proposal, whatever is being shown.
  claim never uses filtering.chosen
  claim never uses filtering.is_stepping
  claim never uses review.charted

  change_order(review.lines, proposal.moves)
}

pub view OrderPanel() {
  live order = whole_order()

  <Panel
    id="order"
    title="The change order"
    hint="What to enter at the carrier for {review.customer.label}, whatever the filters show."
  >
    if @order.is_empty() {
      <p class="count">"Nothing to order"</p>
    } else {
      <Order order={arrange(@order, review.arrangement)}/>
    }
  </Panel>
}

fn download(order: ArrangedOrder) {
  Files.download(File([change_order_csv(order)], "{review.customer.name}-change-order.csv"))
}

view Order(order: ArrangedOrder) {
  var query = Query { page_size: 10 }

  <div class="row">
    <p class="count">{order.summary}</p>
    <label class="arrange">
      "Arrange by"
      <select
        value={review.arrangement}
        on.change={
          review.arrange_by(value)
          @query.page = 1
        }
      >
        for choice in Arrangement.all { <option value={choice.name}>{choice.label}</option> }
      </select>
    </label>
    <button class="end" on.click={download(order)}>
      <Icon name={icons.download}/>"Download the change order"
    </button>
  </div>
  if order.note is some(note) { <p class="hint sequence-note">{note}</p> }
  <OrderTable order={order} query={edit @query}/>
}

view OrderTable(order: ArrangedOrder, edit query: Query) {
  live columns = [
    column("month", "Month", sortable: false),
    column("name", "Line", sortable: false),
    column("pool", "Pool", has_data: false),
    column("plan", "Plan", has_data: false),
  ]
  live table = data_table.table(
    order.rows,
    it => "{it.month} {it.line_id}",
    @columns,
    @query,
    on.query: @query = value,
  )

  <data_table.Table table={@table} label="Change order" cards={false}>
    // The other pages' rows and headings are drawn too, but only a printout shows them. So each
    // heading is drawn once, and shows on every page that has some of its rows.
    view body() {
      for at, section in order.sections key at {
        (start, end) = (section.start, section.end)
        if section.heading is some(heading) {
          <tr class="batch" class.other-page={not @table.positions.any(it => start <= it < end)}>
            <td colspan={@columns.size}><h3>{heading.text}</h3></td>
          </tr>
        }
        <Rows table={@table} start={start} end={end}/>
      }
    }
  </data_table.Table>
  <data_table.Footer table={@table} label="Pages of the change order" class="paging"/>
}

view Rows(table: data_table.table<Change>, start: Int, end: Int) {
  for position in start..end {
    row = table.row_at(position) else continue
    <data_table.TableRow
      table={table}
      index={position}
      row={row}
      cell={Cell}
      class.other-page={not table.positions.has(Size(position))}
    />
  }
}

view Cell(change: Change, field: Text) {
  (was, now) = (change.was, change.now)

  match field {
    "month" => "{month_name(change.month)}"
    "name" => <div>
      <span class="name">{change.name}</span> " " <small>{change.department.label}</small>
    </div>
    "pool" if was.pool == now.pool => <span class="same">"Stays in {now.pool.label}"</span>
    "pool" => <span class="changed">
      <PoolName pool={was.pool}/> " " <b>"→ " <PoolName pool={now.pool}/></b>
    </span>
    _ if was.plan == now.plan => <span class="same">
      "Stays on " <span>{plan_name(now.plan)}</span>
    </span>
    else => <span class="changed">"{plan_name(was.plan)} " <b>"→ {plan_name(now.plan)}"</b></span>
  }
}
