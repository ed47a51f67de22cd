import widgets/tooltips
import ./views/pool_chart { PoolChart }
import ./views/summary { Figures, Headline }
import ./views/top_bar { TopBar }

view Page() {
  <div class="page">
    <TopBar/>
    <main class="review">
      <Headline/>
      <div class="report"><Figures/><PoolChart/></div>
    </main>
    <tooltips.Tooltips/>
  </div>
}
