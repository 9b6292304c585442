import widgets/tooltips
import ./views/board { Board }
import ./views/controls { PolicyPanel, ServicesPanel }
import ./views/cost_chart { CostChart }
import ./views/inspector { Inspector }
import ./views/ledger { Ledger }
import ./views/top_bar { TopBar }
import ./views/totals { Totals }

view Page() {
  <div class="console">
    <TopBar/>
    <Totals/>
    <main class="workspace">
      <div class="controls"><ServicesPanel/><PolicyPanel/></div>
      <div class="live"><Board/><CostChart/></div>
      <div class="close-up"><Inspector/></div>
      <div class="history"><Ledger/></div>
    </main>
    <tooltips.Tooltips/>
  </div>
}
