// The review's headline, and the main figures for whatever is being shown.
import icons { Icon }
import ../filtering
import ../review
import ../rules/bills { year_bill }
import ../rules/calendar
import ../rules/filter { Filter }
import ../wording { dollars, lines_shown, period_shown, volume }
import ./suggestion { SuggestButtons }

pub view Headline() {
  // It's the whole year as billed, whatever is being shown.
  claim never uses filtering.chosen
  claim never uses filtering.is_stepping
  claim never uses review.charted

  live charged = year_bill(review.billed).overage
  live expired = review.billed.statements.sum(it => it.expired)

  <header class="headline">
    <p class="eyebrow">"Annual review {calendar.year} · {review.lines.size} lines"</p>
    <h1>
      "{review.customer.label} paid " <em class="overage">{dollars(@charged)}</em>
      " in overage while " <em class="expired">{volume(@expired)}</em> " expired unused."
    </h1>
    <SuggestButtons is_main={true}/>
  </header>
}

pub view Showing() {
  <div class="showing">
    <span class="badge" class.primary={review.charted == :proposed}>{review.charted.label}</span>
    <p>"{lines_shown(filtering.filter())} · {period_shown(filtering.filter())}"</p>
    if filtering.filter() != Filter {} {
      <button class="ghost small" on.click={filtering.clear_filters()}>
        <Icon name={icons.x}/>"Clear filters"
      </button>
    }
    <button class="small play" on.click={filtering.toggle_playing()}>
      if filtering.is_playing() {
        <Icon name={icons.pause}/>"Pause"
      } else {
        <Icon name={icons.play}/>"Play the year"
      }
    </button>
  </div>
}

pub view Figures() {
  live tally = filtering.filter().tally(review.shares)

  <dl class="figures">
    (shown, others) = (@tally.shown, @tally.others)
    <Figure label="Granted" value={volume(shown.granted)} rest={volume(others.granted)}/>
    <Figure label="Data used" value={volume(shown.used)} rest={volume(others.used)}/>
    <Figure
      class="expired"
      label="Expired"
      value={volume(shown.expired)}
      rest={volume(others.expired)}
    />
    <Figure
      class="overage"
      label="Overage"
      value={volume(shown.overage)}
      rest={volume(others.overage)}
    />
    <Figure
      class="overage"
      label="Overage charges"
      value={dollars(shown.charge)}
      rest={dollars(others.charge)}
    />
  </dl>
}

view Figure(label: Str, value: Str, rest: Str, ...div) {
  <div ...>
    <dt>{label}</dt>
    <dd class="value">{value}</dd>
    if filtering.filter().narrows_lines() { <dd class="rest">"{rest} elsewhere"</dd> }
  </div>
}
