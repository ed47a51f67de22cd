import widgets/tooltips
import ./views/filters { Filters }
import ./views/line_table { LineTable }
import ./views/pool_chart { PoolChart }
import ./views/summary { Figures, Headline, Showing }
import ./views/top_bar { TopBar }
import ./views/two_bills { TwoBills }
import ./views/waste_chart { WasteChart }
import ./review

view Page() {
  <div class="page">
    <TopBar/>
    <main class="review">
      <Headline/>
      <Filters/>
      <div class="report">
        <Showing/>
        <Figures/>
        <PoolChart/>
        <WasteChart/>
        <LineTable key={review.customer}/>
        <TwoBills/>
      </div>
    </main>
    <tooltips.Tooltips/>
  </div>
}
