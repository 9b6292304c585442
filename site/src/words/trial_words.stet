// Puts a trial into words.
import ../rules/trial { Trial }

pub fn rival_letter(place: Int) -> Str { ["A", "B", "C"][place] }

pub fn trial_state(trial: Trial?) -> Str {
  running = trial else return "There's no trial. Set up the rivals, and start one."
  if running.is_entering { return "The trial is running. Everyone who arrives is entered." }
  "The trial is stopped. Nobody else is entered."
}

// Which numbers are counted, and how many are still to be.
pub fn progress(trial: Trial) -> Text {
  (first, last) = (trial.first.with_commas(), (trial.first + trial.counted() - 1).with_commas())
  counted = match trial.counted() {
    0 => "Nobody is counted yet"
    1 => "No. {first} is counted"
    2 => "Nos. {first} and {last} are counted"
    else => "Nos. {first} to {last} are counted"
  }

  waiting = match trial.waiting.size {
    0 => "none are"
    1 => "1 is"
    else => "{trial.waiting.size} are"
  }

  if trial.counted() == 0 and trial.waiting.is_empty() { return "Nobody has been entered." }
  "{counted}, and {waiting} still to be."
}
