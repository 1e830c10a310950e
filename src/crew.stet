// Decides which workers are awake.
//
// Brief passes run one at a time, and the worker that has one is the *runner*. It will be back at
// once, so no other is woken for the brief passes behind it. But any pass may turn out to be long.
// So one idle worker, the *watcher*, looks in regularly, and takes over from a runner that's late.
//
// A brief pass that turns out to be long is a *surprise*, and those behind it may well be too. So
// for a while there's no runner, and every pass gets a worker of its own.

pub const watch_interval = 1ms

// A worker that waits does so until its bell rings. One that watches also wakes by itself.
pub type Rest = wait | watch

pub type Crew {
  // A runner is late once its pass has taken this long.
  patience: Duration,
  pub readonly runner: u8? = none,
  last_run: MonotonicTime = MonotonicTime.distant_past(),
  // Until then, brief passes are spread.
  wary_until: MonotonicTime = MonotonicTime.distant_past(),
  watcher: u8? = none,
  pub readonly sleepers: List<u8> = [],
  // One worker is woken at a time, and it wakes the next if there's more to do.
  summoned: u8? = none,
}

pub fn Crew.new(patience: Duration) -> Crew { Crew { patience } }

pub inline fn Crew.has_runner(self, now: MonotonicTime) -> Bool {
  @runner is not none and now - @last_run <= @patience
}

pub inline fn Crew.start_brief_pass(edit self, worker: u8, now: MonotonicTime) {
  if now >= @wary_until { (@runner, @last_run) = (worker, now) }
}

// Spreading lasts as long as the surprise did, so a rare one costs little, and a run of them keeps
// it going. A runner's pass that isn't late yet goes on as any other would.
pub fn Crew.note_surprise(edit self, took: Duration, now: MonotonicTime) {
  @runner = none
  @wary_until = max(@wary_until, now + min(took, watch_interval))
}

pub inline fn Crew.relieve_late_runner(edit self, now: MonotonicTime) {
  if @runner is not none and not @has_runner(now) { @note_surprise(now - @last_run, now) }
}

pub inline fn Crew.finish_pass(edit self, worker: u8) {
  if @runner == worker { @runner = none }
}

// A worker may wake without having been summoned.
pub fn Crew.end_rest(edit self, worker: u8) {
  if @summoned == worker { @summoned = none }
  if @watcher == worker { @watcher = none }
  @sleepers.retain(other => other != worker)
}

// The watch goes on between one runner and the next, so that it needn't be started for each.
pub fn Crew.begin_rest(edit self, worker: u8, now: MonotonicTime) -> Rest {
  if @watcher is none and now - @last_run < watch_interval {
    @watcher = worker
    return :watch
  }

  @sleepers.push(worker)
  :wait
}

pub inline fn Crew.can_summon(self) -> Bool {
  @summoned is none and (@watcher is not none or not @sleepers.is_empty())
}

pub inline fn Crew.needs_watcher(self, now: MonotonicTime) -> Bool {
  @watcher is none and @has_runner(now)
}

// Returns the worker to wake. It's the one that slept last, since its caches are the warmest.
pub fn Crew.summon(edit self) -> u8 {
  require @can_summon()

  worker = @sleepers.pop() else @watcher.take() else panic("a worker is resting")
  @summoned = worker
  worker
}
