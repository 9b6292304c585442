import widgets/tooltips
import ./views/board { Board }
import ./views/top_bar { TopBar }

view Page() {
  <div class="console">
    <TopBar/>
    <main class="workspace">
      <Board/>
    </main>
    <tooltips.Tooltips/>
  </div>
}
