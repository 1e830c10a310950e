// The checks on real threads, all of which have to pass. The scripts in test/ run them.
//
// Given a check's name, it runs that one. Given a group's, it lists the group's checks. Each needs
// a process of its own, since a process's peak memory never falls.

import ./budgets
import ./declaring
import ./measure { Wrong }
import ./memory
import ./reports
import ./scenes
import ./starting
import ./tracing
import ./wiring
import ./workers

type Group = speed | playing

table Check             | group: Group {
  declaring             | :speed
  reports               | :speed
  tracing               | :speed
  budgets               | :speed
  start_after_beat      | :speed
  start_after_slow_beat | :speed
  start_after_layers    | :speed
  start_after_relay     | :speed
  start_after_gaps      | :speed
  start_far_off         | :speed
  deadline              | :playing
  failure               | :playing
  surprise              | :playing
  wiring                | :playing
  memory                | :playing
  full_screens          | :playing
  buffers_of_every_size | :playing
  slow_frame_before_cut | :playing
  many_scenes           | :playing
}

fn run(check: Check) {
  match check {
    :declaring => declaring.check_all()
    :reports => reports.check_all()
    :tracing => tracing.check_all()
    :budgets => budgets.check_all()
    :start_after_beat => starting.check_beat(sprites: 160, gap: 2, pixel: 874_960)
    :start_after_slow_beat => starting.check_beat(sprites: 1000, gap: 15, pixel: 731_800)
    :start_after_layers => starting.check_layers()
    :start_after_relay => starting.check_relay()
    :start_after_gaps => starting.check_gaps()
    :start_far_off => starting.check_far_off()
    :deadline => workers.check_deadline()
    :failure => workers.check_failure()
    :surprise => workers.check_surprise()
    :wiring => wiring.check_all()
    :memory => memory.check_all()
    :full_screens => scenes.check_full_screens()
    :buffers_of_every_size => scenes.check_buffers_of_every_size()
    :slow_frame_before_cut => scenes.check_slow_frame_before_cut()
    :many_scenes => scenes.check_many_scenes()
  }
}

fn main() {
  [argument] = Env.args() else fail Wrong { what: "give the name of a check, or of a group" }
  name = argument.utf8_lossy()
  if Check.from_name(name) is some(check) { return run(check) }

  group = Group.from_name(name) else fail Wrong { what: "there's no such check or group" }
  for check in Check.all {
    if check.group == group { Console.print(check.name) }
  }
}
