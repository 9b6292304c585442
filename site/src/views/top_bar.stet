// The title, and the controls for time.
import icons { Icon }
import ../session { Speed }
import ../words/figures { clock }

pub view TopBar(on.explain) {
  <header>
    <div class="mark"><Icon name={icons.umbrella}/></div>
    <hgroup>
      <h1>"Quoting With Missing Answers"</h1>
      <p>
        "Slow or break a data service, and watch the console decide what's still worth waiting for."
      </p>
    </hgroup>
    <div class="time">
      <span class="clock" role="timer" aria-label="Simulated time">
        {clock(session.simulation.now)}
      </span>
      <button class="primary" on.click={session.toggle_pause()}>
        if session.is_paused {
          <Icon name={icons.play}/>"Resume"
        } else {
          <Icon name={icons.pause}/>"Pause"
        }
      </button>
      <button
        class="icon"
        aria-label="Step one second"
        data-tip="Step one second"
        on.click={session.step_one_second()}
      >
        <Icon name={icons.step_forward}/>
      </button>
      <div class="segmented" role="group" aria-label="Speed">
        for speed in Speed.all {
          <button aria-pressed={speed == session.speed} on.click={session.set_speed(speed)}>
            {speed.label}
          </button>
        }
      </div>
      <button
        class="icon"
        aria-label="Start over"
        data-tip="Start over, with the same applicants and your current settings"
        on.click={session.start_over()}
      >
        <Icon name={icons.rotate_ccw}/>
      </button>
      <button on.click={on.explain()}>"How it works"</button>
    </div>
  </header>
}
