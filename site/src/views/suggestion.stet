// The buttons that search for a cheaper grouping or cheaper plans, and propose what they find.
import icons { Icon }
import widgets/toasts
import ../filtering
import ../proposal
import ../review
import ../rules/advice { suggest_moves, worth_per_line }
import ../rules/plan_advice { suggest_plans }
import ../wording { dollars }
import ./parts { go_to_panel }

pub view SuggestButtons(is_main: Bool = false) {
  <div class="row searches">
    <button class="find-grouping" class.primary={is_main} on.click={find_grouping()}>
      <Icon name={icons.shuffle}/>"Find a cheaper grouping"
    </button>
    <button class="find-plans" on.click={find_plans()}>
      <Icon name={icons.tags}/>"Find cheaper plans"
    </button>
  </div>
}

fn find_grouping() {
  // The search covers every line and month, whatever is being shown.
  claim never uses filtering.chosen
  claim never uses filtering.is_stepping
  claim never uses review.grouping

  moves = suggest_moves(review.proposed)
  if moves.is_empty() {
    toasts.show(
      "No other move of a department, or of one of its bands, saves more than "
        + "{dollars(worth_per_line)} a line from January. A later month or other lines may still save.",
      duration: 10s,
    )
    return
  }

  proposal.add(moves)
  go_to_panel("bills")
}

fn find_plans() {
  claim never uses filtering.chosen
  claim never uses filtering.is_stepping
  claim never uses review.grouping

  moves = suggest_plans(review.proposed)
  if moves.is_empty() {
    toasts.show(
      "No other plan saves a line more than {dollars(worth_per_line)} from January without raising "
        + "a month's overage. A later month or several lines together may still save.",
      duration: 10s,
    )
    return
  }

  proposal.add(moves)
  go_to_panel("bills")
}
