// The buttons that choose a department, a usage band or a month. Each shows what you'd get by
// clicking it, given the other two choices.
import ../filtering
import ../review
import ../rules/bands { Band }
import ../rules/calendar { month_count, month_name, short_month_name }
import ../rules/filter { Filter }
import ../rules/lines { Department }
import ../wording { dollars, percent, volume }

pub view Filters() {
  <aside class="filters" aria-label="Filters">
    <fieldset class="departments">
      <legend class="eyebrow">"Department" <span>"Data used"</span></legend>
      for department in Department.all {
        <Choice
          label={department.label}
          narrowed={Filter { ..filtering.filter(), department }}
          among={Filter { ..filtering.filter(), department: none }}
          aria-pressed={filtering.filter().department == department}
          on.click={filtering.toggle_department(department)}
        />
      }
    </fieldset>
    <fieldset class="bands">
      <legend class="eyebrow">"Usage band, per month"</legend>
      for band in Band.all {
        <Choice
          label={band.label}
          detail={band.range}
          narrowed={Filter { ..filtering.filter(), band }}
          among={Filter { ..filtering.filter(), band: none }}
          aria-pressed={filtering.filter().band == band}
          on.click={filtering.toggle_band(band)}
        />
      }
    </fieldset>
    <Months/>
    <p class="hint">"Overage charges are in red. Filters change what you see, and never a bill."</p>
  </aside>
}

view Choice(label: Str, detail: Str = "", narrowed: Filter, among: Filter, ...button) {
  live amounts = narrowed.tally(review.shares).shown
  live whole = among.tally(review.shares).shown.used

  <button type="button" class="plain choice" aria-label={label} ...>
    <span class="name">{label} " " <small>{detail}</small></span>
    <span class="used">{volume(@amounts.used)}</span>
    <span class="track"><span style.width="{percent(@amounts.used, @whole)}%"></span></span>
    <span class="charge">
      if @amounts.charge > 0 { {dollars(@amounts.charge)} }
    </span>
  </button>
}

view Months() {
  <fieldset class="calendar">
    <legend class="eyebrow">"Month"</legend>
    for month in 0..month_count {
      <button
        type="button"
        class="plain month"
        class.charged={Filter { ..filtering.filter(), month }.tally(review.shares).shown.charge > 0}
        aria-label={month_name(month)}
        aria-pressed={filtering.filter().month == month}
        on.click={filtering.toggle_month(month)}
      >
        {short_month_name(month)}
      </button>
    }
  </fieldset>
}
