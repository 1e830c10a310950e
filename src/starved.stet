// The passes that are waiting for spares of one size, by how many each of them wants.

import ./task_set { TaskSet, earlier }

type Group { tasks: TaskSet = TaskSet.new(), is_listed: Bool = false }

pub type Starved {
  // There's one for each number of spares.
  groups: List<Group> = [],
  // Each group that has a task is among these. A pass may want thousands, so most have none.
  listed: List<Size> = [],
  count: Size = 0,
}

pub fn Starved.new() -> Starved { Starved {} }

pub fn Starved.is_empty(self) -> Bool { @count == 0 }

pub fn Starved.add(edit self, task: Size, wanted: Size) {
  while @groups.size <= wanted { @groups.push(Group {}) }
  edit group = @groups[wanted]
  if not replace(edit group.is_listed, true) { @listed.push(wanted) }
  group.tasks.add(task)
  @count += 1
}

pub fn Starved.remove(edit self, task: Size, wanted: Size) {
  @groups[wanted].tasks.remove(task)
  @count -= 1
}

// Returns the oldest task that wants no more than this many spares.
pub fn Starved.first_fed_by(edit self, spares: Size) -> Size? {
  var found: Size? = none
  for at in reverse 0..@listed.size {
    wanted = @listed[at]
    edit group = @groups[wanted]
    if group.tasks.is_empty() {
      group.is_listed = false
      @listed.swap_remove(at)
    } else if wanted <= spares {
      found = earlier(found, group.tasks.first())
    }
  }

  found
}
