// Works out which earlier tasks a task must wait for, from the lives that each one uses.
// The trace uses this to find feedback. The scheduler gets the same order from its lines.
//
// A task is one pass of one frame, and tasks are numbered in the order they were written. An
// overwrite waits for no task here. It only needs some memory to draw in, which is the renamer's
// business.

import ./lives { LifeUse }

// The later task reads or updates what this one wrote, or updates, in place, what this one reads.
pub data Dependency { task: Size, life: Size }

// The last task that wrote to a life, and those that have read it since.
type History { writer: Size? = none, readers: Deque<Size> = Deque() }

// It has only the lives that are used, since the trace makes one for each scene.
pub type Hazards { histories: Map<Size, History> = Map() }

pub fn Hazards.new() -> Hazards { Hazards {} }

// Records the next task, and returns what it has to wait for. Tasks before `oldest` have finished,
// and are left out.
pub fn Hazards.add(edit self, task: Size, uses: [LifeUse], oldest: Size) -> List<Dependency> {
  var found = List<Dependency>()
  for LifeUse { life, access } in uses {
    edit history = @histories.get_or_insert(life, History {})

    // Without this, a texture that's read forever would have an endless list of readers.
    while history.readers.first() is some(reader) and reader < oldest {
      decreases history.readers.size

      history.readers.pop_front()
    }

    if access is not :overwrite and history.writer is some(writer) and writer >= oldest {
      found.push(Dependency { task: writer, life })
    }

    if access is :update {
      for reader in history.readers { found.push(Dependency { task: reader, life }) }
    }

    if access is :read {
      history.readers.push_back(task)
    } else {
      history.writer = task
      history.readers.clear()
    }
  }

  found
}
