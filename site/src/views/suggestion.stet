// The button that searches for a cheaper grouping, and proposes it.
import icons { Icon }
import widgets/toasts
import ../filtering
import ../proposal
import ../review
import ../rules/advice { suggest_moves, worth_per_line }
import ../wording { dollars }
import ./parts { go_to_panel }

pub view SuggestButton(...button) {
  <button on.click={suggest()} ...><Icon name={icons.shuffle}/>"Find a cheaper grouping"</button>
}

fn suggest() {
  // The search covers every line and month, whatever is being shown.
  claim never uses filtering.chosen
  claim never uses filtering.is_stepping
  claim never uses review.grouping

  moves = suggest_moves(review.proposed)
  if moves.is_empty() {
    toasts.show(
      "No other move of a department, or of one of its bands, saves more than "
        + "{dollars(worth_per_line)} a line from January. A later month or other lines may still save.",
      duration: 10s,
    )
    return
  }

  proposal.add(moves)
  go_to_panel("bills")
}
