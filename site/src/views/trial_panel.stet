// Rival policies, tried on the console's own applicants.
import ./contrast_list { SeeingWhy }
import ./rivals { Rivals }
import ./trial_rows { TrialRows }
import ../session
import ../words/trial_words { progress, trial_state }

pub view TrialPanel() {
  <section class="panel trial" aria-label="Trial">
    <header>
      <h2>"Trial"</h2>
      <small class="muted">
        "Try rival policies on the same customers. They can be edited while there's no trial."
      </small>
    </header>
    <Rivals/>
    <Running/>
    if session.trial is some(trial) {
      <p class="progress">{progress(trial)}</p>
      if trial.counted() > 0 { <TrialRows trial={trial}/><SeeingWhy trial={trial}/> }
    }
  </section>
}

// Each button disables itself, so it hands the focus to the line that says what it did.
fn focus_state() { Window.focus("trial-state") }

view Running() {
  <div class="running">
    <p id="trial-state" tabindex="-1">{trial_state(session.trial)}</p>
    <button
      disabled={session.trial is not none}
      on.click={
        session.start_trial()
        focus_state()
      }
    >
      "Start trial"
    </button>
    <button
      disabled={session.trial?.is_entering != true}
      on.click={
        session.stop_trial()
        focus_state()
      }
    >
      "Stop trial"
    </button>
    <button
      disabled={session.trial is none}
      on.click={
        session.clear_trial()
        focus_state()
      }
    >
      "Clear trial"
    </button>
  </div>
}
