// The buttons that search for a cheaper grouping or cheaper plans, and propose what they find.
import icons { Icon }
import widgets/toasts
import ../filtering
import ../proposal
import ../review
import ../rules/plan_advice { suggest_plans }
import ../rules/pool_advice { suggest_pools }
import ../rules/worth { worth_per_line }
import ../wording { dollars }
import ./parts { go_to_panel }

type Search = pools | plans

pub view SuggestButtons(is_main: Bool = false) {
  <div class="row searches">
    <button class="find-grouping" class.primary={is_main} on.click={find(:pools)}>
      <Icon name={icons.shuffle}/>"Find a cheaper grouping"
    </button>
    <button class="find-plans" on.click={find(:plans)}>
      <Icon name={icons.tags}/>"Find cheaper plans"
    </button>
  </div>
}

fn find(search: Search) {
  // A search covers every line and month, whatever is being shown.
  claim never uses filtering.chosen
  claim never uses filtering.is_stepping
  claim never uses review.charted

  moves = match search {
    :pools => suggest_pools(review.proposed)
    :plans => suggest_plans(review.proposed)
  }

  if moves.is_empty() {
    toasts.show(nothing_found(search), duration: 10s)
    return
  }

  proposal.add(moves)
  go_to_panel("bills")
}

fn nothing_found(search: Search) -> Text {
  worth = dollars(worth_per_line)
  match search {
    :pools => "No other move of a department, or of one of its bands, saves more than {worth} a "
      + "line from January. A later month or other lines may still save."
    :plans => "No other plan saves a line more than {worth} from January without raising a month's "
      + "overage. A later month or several lines together may still save."
  }
}
