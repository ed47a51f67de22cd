// The button that searches for a cheaper grouping, and proposes it.
import icons { Icon }
import widgets/toasts
import ../filtering
import ../proposal
import ../review
import ../rules/advice { suggest_moves }
import ./parts { go_to_panel }

pub view SuggestButton(...button) {
  <button on.click={suggest()} ...><Icon name={icons.shuffle}/>"Find a cheaper grouping"</button>
}

fn suggest() {
  // The search covers every line and month, whatever is being shown.
  claim never uses filtering.filter
  claim never uses filtering.is_playing

  moves = suggest_moves(review.proposed)
  if moves.is_empty() {
    toasts.show("No other move of a department or a band saves enough to be worth making.")
    return
  }

  proposal.add(moves)
  go_to_panel("bills")
}
