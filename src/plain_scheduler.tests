// The plain version of the scheduler, which tests compare the fast one with. Each task lists those
// that depend on it, and every ready pass is looked at in each search.

import ./hazards { Dependency, Hazards }
import ./leases { Leases }
import ./lives { Lives }
import ./plain_renamer { Binding, Placement, Renamer }
import ./sequence { Sequence, Step }

// A task is one step of one frame. Each frame ends with a task that shows it, whose step is one
// past the sequence's last.
type Task {
  frame: Size,
  step: Size,
  bindings: List<Binding>,
  unmet: Size = 0,
  // Here a Dependency names the later task.
  dependents: List<Dependency> = [],
  holds: Holds = Holds {},
  is_finished: Bool = false,
}

// What held a pass back: the last task that it waited for, and a life that it had no spare for.
pub data Holds { awaited: Hold? = none, lacked_spare: Size? = none }
pub data Hold { frame: Size, step: Size, life: Size }

// A task that has started, and the memory that it has until it's finished.
pub data Started { task: Size, frame: Size, step: Size, placements: List<Placement>, holds: Holds }

pub data Limits { frames: Size?, frames_in_flight: Size } where frames_in_flight >= 1

pub type Scheduler {
  steps: List<Step>,
  leases: Leases,
  limits: Limits,
  hazards: Hazards,
  pub readonly renamer: Renamer,
  // The tasks of the frames in flight, from the oldest that hasn't finished.
  window: Deque<Task> = Deque(),
  oldest: Size = 0,
  // The passes that wait for no other task and haven't started, oldest first.
  ready: List<Size> = [],
  frames_begun: Size = 0,
  frames_shown: Size = 0,
}

pub fn Scheduler.new(sequence: Sequence, screen: Size, limits: Limits, budget: Size) -> Scheduler {
  lives = Lives.of(sequence, screen, limits.frames)
  var scheduler = Scheduler {
    steps: sequence.steps,
    leases: Leases.new(lives, budget, limits.frames_in_flight),
    limits,
    hazards: Hazards.new(),
    renamer: Renamer.new(lives.all, budget),
  }

  scheduler.supply_scenes()
  scheduler.begin_frames()
  scheduler
}

pub fn Scheduler.is_done(self) -> Bool { @window.is_empty() }

// Call this, or `start_pass`, only for a worker that's free, since both note which passes it would
// have run if there had been a spare.
pub fn Scheduler.can_start_pass(edit self) -> Bool { @first_runnable() is not none }

// Starts the oldest pass that can run. Favoring the oldest keeps frames coming out steadily.
pub fn Scheduler.start_pass(edit self) -> Started? {
  at = try @first_runnable()
  @start(@ready.remove(at))
}

// A frame is shown once everything before it has finished, which includes showing the last frame.
pub fn Scheduler.can_start_show(self) -> Bool {
  @window.first() is some(task) and task.step == @steps.size
}

// Only one caller may show frames, and it has to finish each before it asks for the next.
pub fn Scheduler.start_show(edit self) -> Started? {
  if @can_start_show() { @start(@oldest) } else { none }
}

pub fn Scheduler.finish(edit self, id: Size) {
  edit task = @window[id - @oldest]
  task.is_finished = true
  @renamer.release(task.bindings)
  (frame, step) = (task.frame, task.step)

  for dependent in replace(edit task.dependents, []) {
    edit later = @window[dependent.task - @oldest]
    later.unmet -= 1
    later.holds.awaited = Hold { frame, step, life: dependent.life }
    if later.unmet == 0 {
      @ready.insert(@ready.partition_point(other => other < dependent.task), dependent.task)
    }
  }

  while @window.first() is some(first) and first.is_finished {
    decreases @window.size

    @window.pop_front()
    @oldest += 1
  }

  if step == @steps.size {
    @frames_shown += 1
    for change in @leases.end_frame() { @renamer.lapse(change) }
  }

  @renamer.pay_debts()
  @supply_scenes()
  @begin_frames()
}

fn Scheduler.first_runnable(edit self) -> Size? {
  for at, id in @ready {
    life = @shortage(@window[id - @oldest]) else return at
    @window[id - @oldest].holds.lacked_spare = life
  }

  none
}

// Until its scene is open, a task can use only the memory that its lives will keep in any case.
fn Scheduler.shortage(self, task: Task) -> Size? {
  if task.frame < @leases.opened { return @renamer.shortage(task.bindings) }
  task.bindings.first_where(binding => {
    not @renamer.has_memory(binding.life)
      or @renamer.needs_spare(binding)
      or (binding.access is :overwrite and not @leases.lasts_into(binding.life, task.frame))
  })?.life
}

fn Scheduler.start(edit self, id: Size) -> Started {
  task = @window[id - @oldest]
  Started {
    task: id,
    frame: task.frame,
    step: task.step,
    placements: @renamer.place(task.bindings),
    holds: task.holds,
  }
}

fn Scheduler.supply_scenes(edit self) {
  while @leases.supplied < @horizon() {
    for change in @leases.reclaim(@renamer.room) { @renamer.lapse(change) }
    @renamer.pay_debts()
    while @leases.deal_spare(life => @renamer.has_room_for(life)) is some(life) {
      @renamer.grant_spare(life)
    }

    room = @renamer.room
    is_open = @leases.supplied < @leases.opened
    changes = if is_open { @leases.deal_rest(room) } else { @leases.open_next(room) }
    for change in changes else return { @renamer.grant(change) }
  }
}

fn Scheduler.horizon(self) -> Int {
  end = @frames_shown + @limits.frames_in_flight
  if @limits.frames is some(frames) { min(frames, end) } else { end }
}

fn Scheduler.begin_frames(edit self) {
  end = @horizon()
  for frame in @frames_begun..end {
    for step in 0..@steps.size {
      if @steps[step].during.has(frame) { @add_task(frame, step) }
    }

    @add_task(frame, @steps.size)
  }

  @frames_begun = end
}

fn Scheduler.add_task(edit self, frame: Size, step: Size) {
  id = @oldest + @window.size
  is_show = step == @steps.size
  uses = @leases.lives.uses[step]
  var task = Task { frame, step, bindings: @renamer.bind(uses) }
  dependencies = @hazards.add(id, uses, @oldest)

  // Showing waits for every earlier task, so it needs no list of them.
  if not is_show {
    for dependency in dependencies {
      edit earlier = @window[dependency.task - @oldest]
      if earlier.is_finished { continue }
      earlier.dependents.push(Dependency { ..dependency, task: id })
      task.unmet += 1
    }

    if task.unmet == 0 { @ready.push(id) }
  }

  @window.push_back(task)
}
