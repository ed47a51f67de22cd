// Small pieces that several sections share. Their styles are in style.css.
import ../rules/tariff { Pool }

pub view Panel(title: Str, hint: Str, children: view(), ...section) {
  <section class="panel" aria-label={title} tabindex="-1" ...>
    <header><h2>{title}</h2><p class="hint">{hint}</p></header>
    children()
  </section>
}

pub fn go_to_panel(id: Str) {
  Window.focus(id)
  Window.scroll_to(id)
}

pub view PoolName(pool: Pool) {
  <span class="pool-name pool-{pool.name}">{pool.label}</span>
}

// One entry in a chart's legend.
pub view Key(children: view(), ...span) {<span class="key" ...>children()</span>}
