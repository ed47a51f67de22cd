// The chart of when each pool ran dry, with a lane for each pool and a cell for each month.
import ../lanes { Scale, Stretch, area_points, scale_for, stretches }
import ../review
import ../rules/calendar { date_name, days_in, month_count, month_name, short_month_name }
import ../rules/tariff { Pool }
import ../wording { dollars, gigabytes, volume }
import ./parts { Key, Panel, PoolName }

pub view PoolChart() {
  <Panel
    id="pools"
    title="When each pool ran dry"
    hint="What was left in each pool, day by day. Each pool has its own scale."
  >
    <div class="keys">
      <Key class="fresh">"The month's grant"</Key>
      <Key class="rolled">"Rollover, spent first"</Key>
      <Key class="expired">"Expired (GB)"</Key>
      <Key class="overage">"Overage"</Key>
    </div>
    <div class="scroller">
      <div class="lane months">
        <span></span>
        <div class="cells">
          for month in 0..month_count { <span class="cell">{short_month_name(month)}</span> }
        </div>
      </div>
      for pool in Pool.all { <Lane pool={pool}/> }
    </div>
  </Panel>
}

view Lane(pool: Pool) {
  live months = stretches(review.lines, review.year, pool)
  live scale = scale_for(pool, review.billed, review.year)
  live tally = review.filter.tally(review.shares, pool: pool)

  <div class="lane pool-{pool.name}">
    <div class="about">
      <h3><PoolName pool={pool}/></h3>
      <p class="terms">"{rollover_terms(pool)} · {dollars(pool.overage_rate)}/GB"</p>
      <Total
        class="overage"
        noun="over"
        shown={@tally.shown.overage}
        whole={@tally.whole().overage}
      />
      <Total
        class="expired"
        noun="expired"
        shown={@tally.shown.expired}
        whole={@tally.whole().expired}
      />
    </div>
    <div class="cells">
      for month, stretch in @months key month { <Cell stretch={stretch} scale={@scale}/> }
    </div>
  </div>
}

fn rollover_terms(pool: Pool) -> Text {
  if pool.rollover == 0 { "No rollover" } else { "Rolls {pool.rollover} mo" }
}

view Total(noun: Str, shown: Int, whole: Int, ...p) {
  <p class="total" class.nothing={whole == 0} ...>
    if review.filter.narrows_lines() and whole > 0 { "{volume(shown)} of " }
    "{volume(whole)} {noun}"
  </p>
}

view Cell(stretch: Stretch, scale: Scale) {
  (statement, levels) = (stretch.statement, stretch.levels)
  (month, expired) = (statement.month, statement.expired)
  days = days_in(month)

  <div class="cell" class.dry={stretch.dry_day is not none} data-tip={story(stretch)}>
    <svg
      viewBox="0 {-scale.above} {days} {scale.above + scale.below}"
      preserveAspectRatio="none"
      aria-hidden="true"
    >
      <polygon class="rolled" points={area_points(levels.map(it => it.fresh + it.rolled_over))}/>
      <polygon class="fresh" points={area_points(levels.map(it => Int(it.fresh)))}/>
      <polygon class="overage" points={area_points(levels.map(it => -it.overage))}/>
      <line class="zero" x1="0" x2={days} y1="0" y2="0"/>
      kept = statement.closing.available()
      <line class="expired" x1={days} x2={days} y1={-kept} y2={-kept - expired}/>
      if stretch.dry_day is some(day) {
        <line class="dry-day" x1={day} x2={day} y1={-scale.above} y2={scale.below}/>
      }
    </svg>
    if stretch.dry_day is some(day) {
      <span class="note overage">{date_name(month, day)}</span>
    } else if expired > 0 {
      <span class="note expired">{gigabytes(expired)}</span>
    }
  </div>
}

fn story(stretch: Stretch) -> Text {
  it = stretch.statement
  ending = if stretch.dry_day is some(day) {
    "Ran dry on {date_name(it.month, day)}, and went {volume(it.overage)} over."
  } else {
    "{volume(it.expired)} expired, {volume(it.closing.available())} rolled on."
  }

  "{it.pool.label} in {month_name(it.month)}: {volume(it.opening.available())} rolled in, "
    + "{volume(it.load.granted)} granted, {volume(it.load.demand)} needed. {ending}"
}
