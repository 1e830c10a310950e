// What each task of some frames has to wait for, however many spares and workers there are. Here a
// task is a position in the records.

import ./hazards { Hazards }
import ./lives { Lives }
import ./recording { Record }

// A wait for an earlier task. It has no `life` if it's only that showing waits for the whole frame.
pub data Wait { task: Size, life: Size? }

// Task n has the waits from `bounds[n]` up to `bounds[n + 1]`.
pub type Waits { all: List<Wait>, bounds: List<Size> }

// Takes the records of whole frames, in the order that their tasks were written.
pub fn Waits.among(records: [Record], lives: Lives) -> Waits {
  show_step = lives.uses.size - 1
  var waits = Waits { all: [], bounds: [0] }, hazards = Hazards.new(), last_show = 0
  for task, record in records {
    for on in hazards.add(task, lives.uses[record.step], oldest: 0) {
      waits.all.push(Wait { task: on.task, life: on.life })
    }

    // Showing waits for its frame's passes, and for the showing before it.
    if record.step == show_step {
      for earlier in last_show..task { waits.all.push(Wait { task: earlier, life: none }) }
      last_show = task
    }

    waits.bounds.push(waits.all.size)
  }

  waits
}

pub fn Waits.of_task(self, task: Size) -> [Wait] { @all[@bounds[task]..@bounds[task + 1]] }
