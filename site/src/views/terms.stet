// The dialog that explains the tariff.
import icons { Icon }
import widgets/dialog
import ../rules/tariff { Plan, Pool, roaming_rate }
import ../rules/worth { worth_per_line }
import ../wording { dollars, plan_name }
import ./parts { PoolName }

pub view TermsButton() {
  var is_open = false

  <button class="ghost" aria-label="How pools work" on.click={@is_open = true}>
    <Icon name={icons.book_open}/>
    <span class="wide-only">"How pools work"</span>
  </button>
  if @is_open {
    <dialog.Dialog class="terms" aria-label="The tariff" on.close={@is_open = false}>
      <div class="stack">
        <div class="row">
          <h2>"How pools work"</h2>
          <button class="ghost icon end" aria-label="Close" on.click={@is_open = false}>
            <Icon name={icons.x}/>
          </button>
        </div>
        <div class="pools">
          for pool in Pool.all { <PoolTerms pool={pool}/> }
        </div>
        <Rules/>
      </div>
    </dialog.Dialog>
  }
}

view PoolTerms(pool: Pool) {
  <article>
    <h3><PoolName pool={pool}/></h3>
    <p>"{dollars(pool.fee)} a line each month"</p>
    <p>
      if pool.rollover == 0 {
        "No rollover"
      } else {
        "Rolls over for {pool.rollover.with_noun("month", "months")}"
      }
    </p>
    <p>"Overage is {dollars(pool.overage_rate)}/GB"</p>
    <p>
      if pool.covers_roaming {
        "Roaming uses the pool"
      } else {
        "Roaming is {dollars(roaming_rate)}/GB"
      }
    </p>
  </article>
}

view Rules() {
  plans = Plan.all.map(plan => "{plan_name(plan)} for {dollars(plan.fee)}").join(", ")

  <p>
    <b>"Grants. "</b>
    "On the 1st, each line puts its plan's allowance into its pool: {plans}. A line that's in "
    "service for part of a month brings that part of its allowance and fees, rounded down."
  </p>
  <p>
    <b>"Spending. "</b>
    "The oldest allowance is spent first, and whatever outlives the rollover expires. A pool runs "
    "dry on the first day that it can't cover its lines, and the rest of the month is overage."
  </p>
  <p>
    <b>"Moves. "</b>
    "A move lasts from the 1st of its month to the end of the year. Data that a line has already "
    "put in stays in its old pool. If two moves disagree, the one that was made last wins."
  </p>
  <p>
    <b>"Plan changes. "</b>
    "From the 1st of its month to the end of the year, a line brings its new plan's allowance and "
    "fee. Data that was granted earlier keeps its amount and expiry. A line's plan and pool are "
    "independent, and for each the last change wins. The {plan_name(:sensor)} plan is only for the "
    "trackers, which were billed on it."
  </p>
  <p>
    <b>"Finding cheaper plans. "</b>
    "The search takes each line once, least use first, and gives it the plan that saves most from "
    "January. That plan has to save more than {dollars(worth_per_line)}, and raise no month's "
    "overage charges."
  </p>
  <p>
    <b>"The change order. "</b>
    "It's the net result of the proposal. A line has a row for each month of service in which its "
    "pool or plan changes. A change that starts before it joins is dated to its joining month, and "
    "one that starts after it leaves has no row."
  </p>
  <p>
    <b>"Batches. "</b>
    "A batch gathers the order's rows that have the same new pool and plan, for one of the "
    "carrier's forms. The last change entered wins, so a row that would come above its line's "
    "earlier row goes in a later batch instead."
  </p>
  <p>
    <b>"A line's share. "</b>
    "Overage is shared among the lines that drew more than they put in that month, by how much "
    "more. Expired data is shared among the lines that put it in."
  </p>
  <p class="hint">"A gigabyte is 1,000 MB. The customers, people and prices are invented."</p>
}
