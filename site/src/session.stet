// The page's state, and the clock that drives it.
import ./rules/case { Case }
import ./rules/policy { Policy }
import ./rules/rival { Rival, Rivals, Side, most_rivals }
import ./rules/services { Millis, Services, healthy, tick }
import ./rules/simulation { Simulation, reading_time }
import ./rules/trial { Trial }

// The page opens part of the way into a calm run, so that there's something to compare trouble
// with.
const warm_up: Millis = 120_000

// At each beat of the real clock, the simulation moves on by `step`.
pub table Speed | label: Str | beat: Duration | step: Millis {
  half          | "½×"       | 200ms          | tick
  normal        | "1×"       | 100ms          | tick
  fast          | "4×"       | 100ms          | 4 * tick
  fastest       | "16×"      | 100ms          | 16 * tick
}

pub var services = healthy
pub var policy = Policy {}
pub var simulation = warmed_up()
pub var speed = Speed.normal
pub var is_paused = false

pub var rivals: Rivals = [Rival { tolerance: 10 }, Rival { tolerance: 50 }]
pub var trial: Trial? = none
pub live can_add_rival = @trial is none and @rivals.size < most_rivals
pub live can_remove_rival = @trial is none and @rivals.size > 1

// This is a copy, so that a case can be read for as long as she likes after its record is dropped.
pub var inspected: Case? = @simulation.latest_case()
pub var is_following = true

// Whose the inspected case is, if it was picked from a trial.
pub var inspected_side: Side? = none

pub live inspected_rival: Rival? = if @inspected_side is some(:rival(_, rival)) {
  rival
} else {
  none
}

// How long the inspected case has been over. While following, it gives way after `reading_time`.
var time_since_end: Millis = 0

fn warmed_up() -> Simulation {
  var fresh = Simulation()
  fresh.run(warm_up, healthy, Policy {})
  fresh
}

task keep_time {
  run while not @is_paused

  loop {
    await sleep(@speed.beat)
    advance(@speed.step)
  }
}

fn advance(time: Millis) {
  for _ in 0..time / tick {
    @simulation.run(tick, @services, @policy)
    if edit @trial is some(trial) { trial.follow(@simulation, @services, @policy) }
  }

  if @inspected is some(case) {
    if case.is_open() { refresh(case.applicant.id) } else { @time_since_end += time }
  }

  is_read = @inspected is none or @time_since_end >= reading_time
  if @is_following and is_read and @simulation.latest_case() is some(case) { show(case) }
}

fn refresh(id: Int) { @inspected = @simulation.find(id) }

fn show(case: Case) {
  @inspected = case
  @inspected_side = none
  @time_since_end = 0
}

pub fn inspect(id: Int) {
  if @simulation.find(id) is some(case) { show(case) }
  stay_on_inspected()
}

// A trial has its own copies of its cases, which are all finished.
pub fn inspect_from_trial(case: Case, side: Side) {
  show(case)
  @inspected_side = side
  stay_on_inspected()
}

fn stay_on_inspected() {
  @is_following = false

  // On a wide screen the inspector is beside the rest, and on a narrower one it's further down.
  if Window.matches_media("(max-width: 76rem)") { Window.scroll_to("inspector") }
}

pub fn set_following(is_on: Bool) {
  @is_following = is_on
  if is_on and @simulation.latest_case() is some(case) { show(case) }
}

pub fn toggle_pause() { @is_paused = not @is_paused }

pub fn set_speed(chosen: Speed) { @speed = chosen }

pub fn step_one_second() {
  @is_paused = true
  advance(1_000)
}

// The same applicants come again, and the analyst's settings stay as they are.
pub fn start_over() {
  @simulation = Simulation()
  @trial = none
  @inspected = none
  @inspected_side = none
  @is_following = true
}

pub fn set_services(chosen: Services) { @services = chosen }

pub fn set_policy(chosen: Policy) { @policy = chosen }

pub fn set_rival(place: Int, chosen: Rival) {
  if @trial is none { @rivals[place] = chosen }
}

// A new rival begins as the console does when the page opens.
pub fn add_rival() {
  if @can_add_rival { @rivals.push(Rival { tolerance: Policy {}.tolerance }) }
}

pub fn remove_rival(place: Int) {
  if @can_remove_rival { _ = @rivals.remove(place) }
}

pub fn start_trial() {
  if @trial is none { @trial = Trial(@rivals, @simulation) }
}

pub fn stop_trial() {
  if edit @trial is some(trial) { trial.stop() }
}

// A rival's case goes with the trial, since its letter may come to mean other settings.
pub fn clear_trial() {
  @trial = none
  if @inspected_rival is not none { set_following(true) }
}
