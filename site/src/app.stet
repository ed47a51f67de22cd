import widgets/tooltips
import ./views/filters { Filters }
import ./views/pool_chart { PoolChart }
import ./views/summary { Figures, Headline, Showing }
import ./views/top_bar { TopBar }
import ./views/waste_chart { WasteChart }

view Page() {
  <div class="page">
    <TopBar/>
    <main class="review">
      <Headline/>
      <Filters/>
      <div class="report">
        <Showing/>
        <Figures/>
        <PoolChart/>
        <WasteChart/>
      </div>
    </main>
    <tooltips.Tooltips/>
  </div>
}
