// The chart that sets each month's overage against the data that expired in the same month.
import ../filtering
import ../review
import ../rules/calendar { Month, month_count, short_month_name }
import ../rules/filter { Filter, Tally }
import ../wording { gigabytes, percent, volume }
import ./parts { Key, Panel }

pub view WasteChart() {
  live months = List.filled_by(
    month_count,
    month => Filter { ..filtering.filter(), month }.tally(review.shares),
  )
  live most_expired = @months.map(it => it.whole().expired).max() else 0
  live most_overage = @months.map(it => it.whole().overage).max() else 0

  <Panel id="waste" title="How much expired elsewhere" hint={finding(@months, filtering.filter())}>
    <div class="keys">
      <Key class="expired">"Expired (GB)"</Key>
      <Key class="overage">"Overage (GB)"</Key>
      if filtering.filter().narrows_lines() { <Key class="others">"Faded: other lines"</Key> }
    </div>
    <div class="bars">
      for month in 0..month_count {
        <Column month={month} tally={@months[month]} above={@most_expired} below={@most_overage}/>
      }
    </div>
  </Panel>
}

// A pool never has overage and expiry in the same month, so what expired then was in other pools.
fn finding(months: [Tally], filter: Filter) -> Text {
  var overage = 0, expired = 0
  for month in 0..month_count {
    if not filter.shows_month(month) or months[month].shown.overage == 0 { continue }
    overage += months[month].shown.overage
    expired += months[month].whole().expired
  }

  if overage == 0 { return "These lines had no overage in this period." }
  "While these lines ran up {volume(overage)} of overage, {volume(expired)} expired in other pools."
}

view Column(month: Month, tally: Tally, above: Int, below: Int) {
  <button
    type="button"
    class="plain column"
    class.faded={not filtering.filter().shows_month(month)}
    tabindex="-1"
    on.click={filtering.toggle_month(month)}
  >
    <Bar class="expired" shown={tally.shown.expired} whole={tally.whole().expired} most={above}/>
    <span class="name">{short_month_name(month)}</span>
    <Bar class="overage" shown={tally.shown.overage} whole={tally.whole().overage} most={below}/>
  </button>
}

// The two halves of a column grow in proportion to their largest values, so they share a scale.
view Bar(shown: Int, whole: Int, most: Int, ...span) {
  <span class="half" style.flex-grow={most} ...>
    <span class="bar" style.height="{percent(whole, most)}%">
      <span class="part" style.height="{percent(shown, whole)}%"></span>
      if whole > 0 {
        <span class="amount">
          if filtering.filter().narrows_lines() {
            <span>{gigabytes(shown)}</span> " " <small>"of {gigabytes(whole)}"</small>
          } else {
            {gigabytes(whole)}
          }
        </span>
      }
    </span>
  </span>
}
