// The page's state, and the clock that drives it.
import ./rules/policy { Policy }
import ./rules/services { Millis, Services, healthy, tick }
import ./rules/simulation { Simulation }

// The page opens part of the way into a calm run, so that there's something to compare trouble
// with.
const warm_up: Millis = 120_000

// At each beat of the real clock, the simulation moves on by `step`.
pub table Speed | label: Str | beat: Duration | step: Millis {
  half          | "½×"       | 200ms          | tick
  normal        | "1×"       | 100ms          | tick
  fast          | "4×"       | 100ms          | 4 * tick
  fastest       | "16×"      | 100ms          | 16 * tick
}

pub var services = healthy
pub var policy = Policy {}
pub var simulation = warmed_up()
pub var speed = Speed.normal
pub var is_paused = false

fn warmed_up() -> Simulation {
  var fresh = Simulation()
  fresh.run(warm_up, healthy, Policy {})
  fresh
}

task keep_time {
  run while not @is_paused

  loop {
    await sleep(@speed.beat)
    advance(@speed.step)
  }
}

fn advance(time: Millis) { @simulation.run(time, @services, @policy) }

pub fn toggle_pause() { @is_paused = not @is_paused }

pub fn set_speed(chosen: Speed) { @speed = chosen }

pub fn step_one_second() {
  @is_paused = true
  advance(1_000)
}

// The same applicants come again, and the analyst's settings stay as they are.
pub fn start_over() { @simulation = Simulation() }

pub fn set_services(chosen: Services) { @services = chosen }

pub fn set_policy(chosen: Policy) { @policy = chosen }
