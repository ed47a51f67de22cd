// A button for each pool and each plan, which says what moving the selected lines there would save.
import ../filtering
import ../proposal
import ../review
import ../rules/bills { preview }
import ../rules/calendar { Month, month_count, month_name }
import ../rules/grouping { Move }
import ../rules/tariff { Plan, Pool, Usd }
import ../wording { plan_name, verdict }
import ./parts { PoolName, go_to_panel }

pub view MoveBar(line_ids: List<Int>, on.move) {
  var from: Month = 0

  <div class="move-bar" class.ready={not line_ids.is_empty()}>
    <label>
      <span>
        if line_ids.is_empty() {
          "Move lines, starting"
        } else {
          "Move {line_ids.size.with_noun("line", "lines")}, starting"
        }
      </span>
      <select aria-label="Starting month" value={edit @from}>
        for month in 0..month_count { <option value={month}>"{month_name(month)} 1"</option> }
      </select>
    </label>
    for pool in Pool.all {
      <Destination move={Move { line_ids, to: :pool(pool), from: @from }} on.move={on.move()}/>
    }
    for plan in Plan.all {
      <Destination move={Move { line_ids, to: :plan(plan), from: @from }} on.move={on.move()}/>
    }
  </div>
}

fn saving_of(move: Move) -> Usd? {
  // A filter helps to select lines, but has no part in pricing their move.
  claim never uses filtering.chosen
  claim never uses filtering.is_stepping
  claim never uses review.charted

  preview(move, review.proposed)
}

view Destination(move: Move, on.move) {
  live saving = saving_of(move)

  <button
    type="button"
    class="plain destination"
    disabled={@saving is none}
    on.click={
      proposal.add([move])
      on.move()
      go_to_panel("bills")
    }
  >
    <span>
      "To "
      match move.to {
        :pool(pool) => <PoolName pool={pool}/>
        :plan(plan) => "{plan_name(plan)}"
      }
    </span>
    if @saving is some(saving) {
      <small class.saving={saving > 0} class.loss={saving < 0}>{verdict(saving)}</small>
    } else {
      <small>{why_disabled(move)}</small>
    }
  </button>
}

fn why_disabled(move: Move) -> Text {
  if move.line_ids.is_empty() { return "Select lines first" }
  if not move.is_allowed(review.lines) { return "Trackers only" }
  if move.to is :pool(_) { "Already there" } else { "Already on it" }
}
