// Finds the steps that wait for themselves in a *montage*, which is a run of scenes of one frame.
// Tasks are numbered from 0, in the order they were written.

import ./task_set { TaskSet }

// A search follows this many steps at once, with a bit for each.
const search_width = 64

// Tasks are strung into *chains*, in which each waits for the one before.
type Task { step: Size, chain: Size, ends_chain: Bool = true, followers: List<Size> = [] }

// A task's own step, and the steps that it waits for, among those of a search.
data StepBits { own: u64 = 0, behind: u64 = 0 }

pub type Montage { tasks: List<Task> = [], tasks_by_step: Map<Size, List<Size>> = Map() }

pub fn Montage.new() -> Montage { Montage {} }

pub fn Montage.add(edit self, step: Size, awaited: [Size]) {
  id = @tasks.size
  var chain = id
  if awaited.filter(task => @tasks[task].ends_chain).max() is some(last) {
    (chain, @tasks[last].ends_chain) = (@tasks[last].chain, false)
  }

  for task in awaited { @tasks[task].followers.push(id) }
  @tasks.push(Task { step, chain })
  @tasks_by_step.get_or_insert(step, []).push(id)
}

// Returns each step that has a task which waits, by way of any others, for an earlier one of its
// own.
pub fn Montage.steps_behind_themselves(self) -> Set<Size> {
  var found = Set<Size>(), doubtful = List<Size>()

  // A chain settles a row of passes that draw on one buffer, however long it is, with no search.
  for step, tasks in @tasks_by_step {
    if any at in 1..tasks.size { @tasks[tasks[at - 1]].chain == @tasks[tasks[at]].chain } {
      found.add(step)
    } else if tasks.size > 1 {
      doubtful.push(step)
    }
  }

  var bits = List.filled(@tasks.size, StepBits {})
  for steps in doubtful.chunks(search_width) { @search(steps, edit bits, edit found) }
  found
}

// Visits just the tasks that wait for these steps. `bits` is blank before and after.
fn Montage.search(self, steps: [Size], edit bits: [StepBits], edit found: Set<Size>) {
  var pending = TaskSet.new()
  for bit, step in steps {
    for id in @tasks_by_step[step] {
      bits[id].own = u64(1) << bit
      pending.add(id)
    }
  }

  // A step is followed until it's found, or has had its last task.
  var followed = u64.max_value()
  while pending.first() is some(id) {
    pending.remove(id)
    Task { step, followers, .. } = @tasks[id]
    StepBits { own, behind } = replace(edit bits[id], StepBits {})
    is_found = (own & behind) != 0
    if is_found { found.add(step) }
    if is_found or (own != 0 and @tasks_by_step[step].last() == id) { followed &= ~own }

    passed_on = (own | behind) & followed
    if passed_on == 0 { continue }
    for follower in followers {
      if bits[follower] == StepBits {} { pending.add(follower) }
      bits[follower].behind |= passed_on
    }
  }
}
