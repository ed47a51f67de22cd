// The bar that stays at the top of the window, with both totals in sight.
import icons { Icon }
import ../filtering
import ../proposal
import ../review { Charted, Customer }
import ../rules/bills { year_bill }
import ../rules/replay { Year }
import ../save_notices
import ../wording { dollars, verdict }
import ./terms { TermsButton }

pub view TopBar() {
  <header class="top-bar">
    <span class="product">
      <Icon name={icons.radio_tower}/><span>"Shared Data Pool Review"</span>
    </span>
    <CustomerSelect/>
    if save_notices.warns_of_unreadable_save { <UnreadableSaveNotice/> }
    if not proposal.moves.is_empty() { <Comparison/> }
    <div class="tools">
      <UndoButtons/>
      <TermsButton/>
    </div>
  </header>
}

view CustomerSelect() {
  <select aria-label="Customer" value={review.customer} on.change={review.open(value)}>
    for customer in Customer.all {
      <option value={customer.name}>"{customer.label} ({customer.description})"</option>
    }
  </select>
}

view UndoButtons() {
  <button
    class="ghost icon"
    aria-label="Undo"
    data-tip="Undo"
    disabled={not proposal.can_undo}
    on.click={proposal.step_back()}
  >
    <Icon name={icons.undo_2}/>
  </button>
  <button
    class="ghost icon"
    aria-label="Redo"
    data-tip="Redo"
    disabled={not proposal.can_redo}
    on.click={proposal.step_forward()}
  >
    <Icon name={icons.redo_2}/>
  </button>
}

// It's in this bar because a reload leaves the page scrolled to where it was.
view UnreadableSaveNotice() {
  <div class="unreadable-save alert warning">
    <p role="alert">"The saved moves couldn't be read, so the year is shown as billed."</p>
    <button
      class="ghost icon small"
      aria-label="Dismiss"
      on.click={save_notices.dismiss_unreadable_save()}
    >
      <Icon name={icons.x}/>
    </button>
  </div>
}

view Comparison() {
  // The totals don't depend on what's being shown.
  claim never uses filtering.chosen
  claim never uses filtering.is_stepping

  <div class="comparison">
    <div class="segmented" role="group" aria-label="Grouping to chart">
      <ChartButton choice={:billed} year={review.billed}/>
      <ChartButton choice={:proposed} year={review.proposed}/>
    </div>
    <strong role="status" class.saving={review.saving > 0} class.loss={review.saving < 0}>
      {verdict(review.saving)}
    </strong>
  </div>
}

view ChartButton(choice: Charted, year: Year) {
  <button
    aria-label="Chart {choice.label.lower_ascii()}"
    aria-pressed={review.charted == choice}
    on.click={review.chart(choice)}
  >
    {choice.label}
    <b class="wide-only">{dollars(year_bill(year).total())}</b>
  </button>
}
