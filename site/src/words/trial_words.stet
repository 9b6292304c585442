// Puts a trial into words.
import ./figures { money_with_cents, signed_money }
import ../rules/differences { Differences }
import ../rules/lookups { Lookup }
import ../rules/offer { Tolerance }
import ../rules/rival { Rival, Side }
import ../rules/trial { Trial }

pub fn rival_letter(place: Int) -> Str { ["A", "B", "C"][place] }

pub fn rival_name(place: Int) -> Text { "Rival {rival_letter(place)}" }

pub fn side_name(side: Side) -> Text {
  if side is :rival(place, _) { rival_name(place) } else { "Console" }
}

pub fn whose_case(side: Side) -> Text {
  if side is :rival(place, _) { "{rival_name(place)}'s case" } else { "The console's case" }
}

pub fn rival_settings(rival: Rival) -> Text {
  range = "Widest range {rival.tolerance}%"
  match Lookup.all.filter(it => rival.does_without.get(it)).map(it => it.title.lower_ascii()) {
    [] => range
    [only] => "{range}, without {only}"
    [first, second] => "{range}, without {first} or {second}"
    else => "{range}, without any lookup"
  }
}

// The console's range can be moved at any time, so its figures may come from other ones.
pub fn console_settings(now: Tolerance, in_trial: [Tolerance]) -> Text {
  if in_trial.all(it => it == now) { return "Widest range {now}%" }
  ranges = in_trial.sorted()
  span = if ranges.size == 1 { "" } else { " to {ranges[ranges.size - 1]}%" }
  "Widest range {now}% now, {ranges[0]}%{span} in this trial"
}

pub fn difference_text(differences: Differences) -> Text {
  average = signed_money(differences.average())
  if differences.margin() is some(margin) {
    "{average} ± {money_with_cents(margin)}"
  } else {
    average
  }
}

pub fn trial_state(trial: Trial?) -> Str {
  running = trial else return "There's no trial. Set up the rivals, and start one."
  if running.is_entering {
    return "The trial is running. Everyone who arrives is entered."
  }

  "The trial is stopped. Nobody else is entered."
}

// Which numbers are counted, and how many are still to be.
pub fn progress(trial: Trial) -> Text {
  (first, last) = (trial.first.with_commas(), (trial.first + trial.counted() - 1).with_commas())
  counted = match trial.counted() {
    0 => "Nobody is counted yet"
    1 => "No. {first} is counted"
    2 => "Nos. {first} and {last} are counted"
    else => "Nos. {first} to {last} are counted"
  }

  waiting = match trial.waiting.size {
    0 => "none are"
    1 => "1 is"
    else => "{trial.waiting.size} are"
  }

  if trial.counted() == 0 and trial.waiting.is_empty() { return "Nobody has been entered." }
  "{counted}, and {waiting} still to be."
}
