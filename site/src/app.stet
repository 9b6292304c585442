import widgets/tooltips
import ./views/board { Board }
import ./views/controls { PolicyPanel, ServicesPanel }
import ./views/top_bar { TopBar }

view Page() {
  <div class="console">
    <TopBar/>
    <main class="workspace">
      <div class="controls"><ServicesPanel/><PolicyPanel/></div>
      <Board/>
    </main>
    <tooltips.Tooltips/>
  </div>
}
