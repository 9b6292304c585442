import widgets/shortcuts
import widgets/tooltips
import ./keys { Shortcut, commands }
import ./session
import ./views/board { Board }
import ./views/controls { PolicyPanel, ServicesPanel }
import ./views/cost_chart { CostChart }
import ./views/guide { Guide, RulesPanel }
import ./views/inspector { Inspector }
import ./views/ledger { Ledger }
import ./views/top_bar { TopBar }
import ./views/totals { Totals }
import ./views/trial_panel { TrialPanel }

var is_guide_open = false

fn run(shortcut: Shortcut) {
  match shortcut {
    :pause => session.toggle_pause()
    :step => session.step_one_second()
    :scenario(scenario) => session.set_services(scenario.services())
    :guide => @is_guide_open = true
  }
}

view Page() {
  var listener = shortcuts.Listener()

  <div
    class="console"
    on.keydown={if @listener.press(event, commands()) is some(shortcut) { run(shortcut) }}
  >
    <TopBar on.explain={@is_guide_open = true}/>
    <Totals/>
    <main class="workspace">
      <div class="controls">
        <ServicesPanel/>
        <PolicyPanel/>
        <RulesPanel/>
      </div>
      <div class="live"><Board/><CostChart/></div>
      <div class="close-up"><Inspector/></div>
      <div class="comparison"><TrialPanel/></div>
      <div class="history"><Ledger/></div>
    </main>
    if @is_guide_open {
      <Guide on.close={@is_guide_open = false}><shortcuts.Sheet commands={commands()}/></Guide>
    }
    <tooltips.Tooltips/>
  </div>
}
