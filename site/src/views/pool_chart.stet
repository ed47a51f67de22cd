// The chart of when each pool ran dry, with a lane for each pool and a cell for each month.
import ../filtering
import ../lanes { Scale, Stretch, area_points, line_points, scale_for, stretches }
import ../review
import ../rules/bands { band_of }
import ../rules/calendar { Month, date_name, days_in, month_count, month_name, short_month_name }
import ../rules/daily { running_demand }
import ../rules/tariff { Pool }
import ../wording { dollars, gigabytes, percent, volume }
import ./parts { Key, Panel, PoolName }

live shown_lines =
  review.lines.filter(line => filtering.filter().shows_line(line.department, band_of(line)))

pub view PoolChart() {
  <Panel
    id="pools"
    title="When each pool ran dry"
    hint="What was left in each pool, day by day, on its own scale. Click a month to open it."
  >
    <div class="keys">
      <Key class="fresh">"The month's grant"</Key>
      <Key class="rolled">"Rollover, spent first"</Key>
      <Key class="expired">"Expired (GB)"</Key>
      <Key class="overage">"Overage, from the day it ran dry"</Key>
      if review.charted == :proposed { <Key class="spared">"No longer runs dry"</Key> }
      if filtering.filter().narrows_lines() {
        <Key class="drawn">"Used so far by the chosen lines"</Key>
      }
    </div>
    <div class="lanes">
      <div class="lane months">
        <span></span>
        <div class="cells">
          for month in 0..month_count { <MonthHeading month={month}/> }
        </div>
      </div>
      for pool in Pool.all { <Lane pool={pool}/> }
    </div>
  </Panel>
}

// The keyboard reaches the months through the filters, so these sixty buttons aren't tab stops.
view MonthButton(month: Month, children: view(), ...button) {
  <button
    type="button"
    class="plain cell"
    class.open={filtering.filter().month == month}
    class.folded={not filtering.filter().shows_month(month)}
    tabindex="-1"
    on.click={filtering.toggle_month(month)}
    ...
  >
    children()
  </button>
}

view MonthHeading(month: Month) {
  <MonthButton month={month}>
    if filtering.filter().month == month {
      for day in 0..days_in(month) - 3 by 7 {
        <span class="tick" style.left="{percent(day, days_in(month))}%">
          {date_name(month, day)}
        </span>
      }
    } else {
      {short_month_name(month)}
    }
  </MonthButton>
}

view Lane(pool: Pool) {
  live months = stretches(review.year, pool)
  live scale = scale_for(pool, review.billed, review.proposed)
  live tally = filtering.filter().tally(review.shares, pool: pool)

  <div
    class="lane pool-{pool.name}"
    class.unused={filtering.filter().narrows_lines() and @tally.shown.granted == 0}
  >
    <div class="about">
      <h3><PoolName pool={pool}/></h3>
      <p class="terms">"{rollover_terms(pool)} · {dollars(pool.overage_rate)}/GB"</p>
      <Total
        class="overage"
        noun="over"
        shown={@tally.shown.overage}
        whole={@tally.whole().overage}
      />
      <Total
        class="expired"
        noun="expired"
        shown={@tally.shown.expired}
        whole={@tally.whole().expired}
      />
    </div>
    <div class="cells">
      for month, stretch in @months key month { <Cell stretch={stretch} scale={@scale}/> }
    </div>
  </div>
}

fn rollover_terms(pool: Pool) -> Text {
  if pool.rollover == 0 { "No rollover" } else { "Rolls {pool.rollover} mo" }
}

view Total(noun: Str, shown: Int, whole: Int, ...p) {
  <p class="total" class.nothing={whole == 0} ...>
    if filtering.filter().narrows_lines() and whole > 0 { "{volume(shown)} of " }
    "{volume(whole)} {noun}"
  </p>
}

view Cell(stretch: Stretch, scale: Scale) {
  was_dry = review.billed.statement(stretch.statement.pool, stretch.statement.month).overage > 0

  <MonthButton
    month={stretch.statement.month}
    class.dry={stretch.dry_day is not none}
    class.spared={was_dry and stretch.dry_day is none}
    aria-label={story(stretch)}
    data-tip={story(stretch)}
  >
    <Drawing stretch={stretch} scale={scale}/>
    <Notes stretch={stretch}/>
  </MonthButton>
}

view Drawing(stretch: Stretch, scale: Scale) {
  (statement, levels) = (stretch.statement, stretch.levels)
  days = days_in(statement.month)

  <svg
    viewBox="0 {-scale.above} {days} {scale.above + scale.below}"
    preserveAspectRatio="none"
    aria-hidden="true"
  >
    <polygon class="rolled" points={area_points(levels.map(it => it.fresh + it.rolled_over))}/>
    <polygon class="fresh" points={area_points(levels.map(it => Int(it.fresh)))}/>
    <polygon class="overage" points={area_points(levels.map(it => -it.overage))}/>
    <line class="zero" x1="0" x2={days} y1="0" y2="0"/>
    kept = statement.closing.available()
    <line class="expired" x1={days} x2={days} y1={-kept} y2={-kept - statement.expired}/>
    if stretch.dry_day is some(day) {
      <line class="dry-day" x1={day} x2={day} y1={-scale.above} y2={scale.below}/>
    }
    if filtering.filter().narrows_lines() {
      drawn = running_demand(@shown_lines, review.year.moves, statement)
      if drawn.any(it => it > 0) {
        <polyline points={line_points([0] + drawn.map(it => Int(it)))}/>
      }
    }
  </svg>
}

view Notes(stretch: Stretch) {
  statement = stretch.statement
  is_open = filtering.filter().month == statement.month

  if is_open {
    <span class="note supply">
      "{volume(statement.opening.available())} rolled in + {volume(statement.load.granted)} granted"
    </span>
  }
  if stretch.dry_day is some(day) {
    <span class="note overage">
      if is_open { "Ran dry on " } {date_name(statement.month, day)}
    </span>
  } else if statement.expired > 0 {
    <span class="note expired">
      if is_open { "{volume(statement.expired)} expired" } else { {gigabytes(statement.expired)} }
    </span>
  }
}

fn story(stretch: Stretch) -> Text {
  it = stretch.statement
  ending = if stretch.dry_day is some(day) {
    "Ran dry on {date_name(it.month, day)}, and went {volume(it.overage)} over."
  } else {
    "{volume(it.expired)} expired, {volume(it.closing.available())} rolled on."
  }

  "{it.pool.label} in {month_name(it.month)}: {volume(it.opening.available())} rolled in, "
    + "{volume(it.load.granted)} granted, {volume(it.load.demand)} needed. {ending}"
}
