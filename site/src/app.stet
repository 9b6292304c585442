import widgets/tooltips
import ./views/board { Board }
import ./views/controls { PolicyPanel, ServicesPanel }
import ./views/inspector { Inspector }
import ./views/top_bar { TopBar }
import ./views/totals { Totals }

view Page() {
  <div class="console">
    <TopBar/>
    <Totals/>
    <main class="workspace">
      <div class="controls"><ServicesPanel/><PolicyPanel/></div>
      <Board/>
      <Inspector/>
    </main>
    <tooltips.Tooltips/>
  </div>
}
