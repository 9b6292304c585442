// The rivals' settings, which can only be edited while there's no trial.
import icons { Icon }
import ./controls { Slider }
import ../rules/lookups { Lookup }
import ../rules/rival { Rival }
import ../session
import ../words/trial_words { rival_letter, rival_name }

pub view Rivals() {
  <div id="rivals" class="rivals" role="group" aria-label="Rivals" tabindex="-1">
    for place, rival in session.rivals key place {
      <RivalControls place={place} rival={rival} on.change={session.set_rival(place, value)}/>
    }
    if session.can_add_rival {
      <button class="add" on.click={add_rival()}>
        <Icon name={icons.plus}/>"Add a rival"
      </button>
    }
  </div>
}

fn add_rival() {
  session.add_rival()
  Window.focus("rival-range-{session.rivals.size - 1}")
}

view RivalControls(place: Int, rival: Rival, on.change: Rival) {
  live name = rival_name(place)
  live is_locked = session.trial is not none

  <div class="rival" role="group" aria-label={@name}>
    <header>
      <h3>{@name}</h3>
      <button
        class="link"
        aria-label="Remove rival {rival_letter(place)}"
        disabled={not session.can_remove_rival}
        on.click={
          session.remove_rival(place)
          Window.focus("rivals")
        }
      >
        "Remove"
      </button>
    </header>
    <Slider
      id="rival-range-{place}"
      label="Widest range"
      name="{@name} widest range"
      amount={rival.tolerance}
      shown="{rival.tolerance}%"
      min="0"
      max="50"
      disabled={@is_locked}
      on.slide={on.change(Rival { ..rival, tolerance: value })}
    />
    for lookup in Lookup.all {
      <label class="without">
        <input
          type="checkbox"
          aria-label="{@name} without {lookup.title.lower_ascii()}"
          checked={rival.does_without.get(lookup)}
          disabled={@is_locked}
          on.change={on.change(Rival {
            ..rival,
            does_without: rival.does_without.replacing(lookup, checked),
          })}
        />
        "Without {lookup.title.lower_ascii()}"
      </label>
    }
  </div>
}
