import widgets/shortcuts
import widgets/toasts
import widgets/tooltips
import ./proposal
import ./views/filters { Filters }
import ./views/ledger { Ledger }
import ./views/line_table { LineTable }
import ./views/move_bar
import ./views/order_panel { OrderPanel }
import ./views/pool_chart { PoolChart }
import ./views/suggestion
import ./views/summary { Figures, Headline, Showing }
import ./views/top_bar { TopBar }
import ./views/two_bills { TwoBills }
import ./views/waste_chart { WasteChart }
import ./review
import ./saved_moves

// Only these controls can change the moves or the customer. So no filter does, wherever on the page
// it's chosen, and nor does playing the year.
claim never uses proposal.make_change except [
  move_bar.Destination,
  suggestion.SuggestButtons,
  two_bills.Moves,
  top_bar.UndoButtons,
  take_step,
]

claim never uses saved_moves.save except [proposal.make_change]
claim never uses Storage.set except [saved_moves.save]
claim never uses review.open except [top_bar.CustomerSelect]

type Step = back | forward

const commands = [
  shortcuts.Command { id: Step.back, label: "Undo", keys: "mod+z" },
  shortcuts.Command { id: Step.forward, label: "Redo", keys: "mod+shift+z" },
]

fn take_step(step: Step?) {
  match step {
    some(:back) => proposal.step_back()
    some(:forward) => proposal.step_forward()
    none => {}
  }
}

view Page() {
  var listener = shortcuts.Listener()

  <div on.keydown={take_step(@listener.press(event, commands))}>
    <TopBar/>
    <main class="review">
      <Headline/>
      <Filters/>
      <div class="report">
        <Showing/>
        <Figures/>
        <PoolChart/>
        <WasteChart/>
        <LineTable key={review.customer}/>
        <TwoBills/>
        if not proposal.moves.is_empty() { <OrderPanel key={review.customer}/> }
        <Ledger/>
      </div>
    </main>
    <tooltips.Tooltips/>
    <toasts.ToastList/>
  </div>
}
