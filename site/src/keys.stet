// The keyboard shortcuts.
import widgets/shortcuts { Command }
import ./rules/scenarios { Scenario }

pub type Shortcut = pause | step | scenario(Scenario) | guide

pub fn commands() -> List<Command<Shortcut>> {
  var all: List<Command<Shortcut>> = [
    Command { id: Shortcut.pause, label: "Pause or resume", keys: "p" },
    Command { id: Shortcut.step, label: "Step one second", keys: "s" },
  ]

  for i, scenario in Scenario.all {
    all.push(Command { id: Shortcut.scenario(scenario), label: scenario.title, keys: "{i + 1}" })
  }

  all.push(Command { id: Shortcut.guide, label: "How it works", keys: "?" })
  all
}
