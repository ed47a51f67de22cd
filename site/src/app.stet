import widgets/shortcuts
import widgets/toasts
import widgets/tooltips
import ./proposal
import ./views/filters { Filters }
import ./views/ledger { Ledger }
import ./views/line_table { LineTable }
import ./views/pool_chart { PoolChart }
import ./views/summary { Figures, Headline, Showing }
import ./views/top_bar { TopBar }
import ./views/two_bills { TwoBills }
import ./views/waste_chart { WasteChart }
import ./review

type Step = back | forward

const commands = [
  shortcuts.Command { id: Step.back, label: "Undo", keys: "mod+z" },
  shortcuts.Command { id: Step.forward, label: "Redo", keys: "mod+shift+z" },
]

view Page() {
  var listener = shortcuts.Listener()

  fn press(key: KeyEvent) {
    match @listener.press(key, commands) {
      some(:back) => proposal.step_back()
      some(:forward) => proposal.step_forward()
      none => {}
    }
  }

  <div on.keydown={press(event)}>
    <TopBar/>
    <main class="review">
      <Headline/>
      <Filters/>
      <div class="report">
        <Showing/>
        <Figures/>
        <PoolChart/>
        <WasteChart/>
        <LineTable key={review.customer}/>
        <TwoBills/>
        <Ledger/>
      </div>
    </main>
    <tooltips.Tooltips/>
    <toasts.ToastList/>
  </div>
}
