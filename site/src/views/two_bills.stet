// The year's bill as it was, beside the bill under the proposed grouping.
import icons { Icon }
import ../filtering
import ../proposal
import ../review
import ../rules/bills { Bill, year_bill }
import ../rules/calendar
import ../rules/tariff { Usd }
import ../wording { describe_move, dollars, signed_dollars, verdict }
import ./charges { Charges }
import ./parts { Panel }
import ./suggestion { SuggestButtons }

fn both_bills() -> (Bill, Bill) {
  // Neither bill depends on what's being shown.
  claim never uses filtering.chosen
  claim never uses filtering.is_stepping
  claim never uses review.charted

  (year_bill(review.billed), year_bill(review.proposed))
}

pub view TwoBills() {
  live (billed, proposed) = both_bills()

  <Panel
    id="bills"
    title="The two bills"
    hint="Both cover every line for the whole year, whatever the filters show."
  >
    <div class="pair">
      <Invoice class="billed" title="As billed" bill={@billed}/>
      if proposal.moves.is_empty() {
        <div class="blank">
          <Icon name={icons.receipt_text}/>
          <p>"Move some lines to another pool or plan, and the replayed bill will appear here."</p>
          <SuggestButtons/>
        </div>
      } else {
        <Invoice class="proposed" title="Proposed" bill={@proposed} compared_with={@billed}/>
      }
    </div>
    if not proposal.moves.is_empty() {
      <p class="verdict" class.saving={review.saving > 0} class.loss={review.saving < 0}>
        "{verdict(review.saving)} over the year"
      </p>
      <Moves/>
    }
    <Charges/>
  </Panel>
}

view Invoice(title: Str, bill: Bill, compared_with: Bill? = none, ...article) {
  other = compared_with else bill

  <article class="invoice" ...>
    <header><h3>{title}</h3><small>"{review.customer.label}, {calendar.year}"</small></header>
    <dl>
      <Item label="Plan fees" amount={bill.plan_fees} was={other.plan_fees}/>
      <Item label="Pool fees" amount={bill.pool_fees} was={other.pool_fees}/>
      <Item label="Roaming" amount={bill.roaming} was={other.roaming}/>
      <Item label="Overage" amount={bill.overage} was={other.overage}/>
      <Item class="sum" label="Total" amount={bill.total()} was={other.total()}/>
    </dl>
  </article>
}

view Item(label: Str, amount: Usd, was: Usd, ...div) {
  <div class="item" ...>
    <dt>{label}</dt>
    if amount != was {
      <dd class="change" class.saving={amount < was} class.loss={amount > was}>
        {signed_dollars(amount - was)}
      </dd>
    }
    <dd class="amount">{dollars(amount)}</dd>
  </div>
}

view Moves() {
  <div class="row moves-heading">
    <h3 class="eyebrow">"The moves, in order"</h3>
    <button class="ghost small end" on.click={proposal.start_over()}>"Start over"</button>
  </div>
  <ol class="moves">
    for position, move in proposal.moves key position {
      <li>
        <span>{describe_move(move, review.lines)}</span>
        // The next move takes over this button, so the rest of a double click has to be ignored.
        // A key's press has a count of 0.
        <button
          class="ghost icon small"
          aria-label="Remove move {position + 1}"
          on.click={if event.click_count <= 1 { proposal.remove(position) }}
        >
          <Icon name={icons.x}/>
        </button>
      </li>
    }
  </ol>
}
