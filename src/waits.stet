// What each task of some frames has to wait for, however many spares and workers there are. Here a
// task is a position in the records.

import ./hazards { Hazards }
import ./lives { Lives }
import ./recording { Record }

// A step waits for another's work on an earlier frame, because they both use this life.
pub data Tie { step: u32, awaited_step: u32, life: u32 }

pub type Waits {
  // Task n waits for those from `bounds[n]` up to `bounds[n + 1]`.
  awaited: List<Size> = [],
  bounds: List<Size> = [0],
  pub readonly ties: Set<Tie> = Set(),
}

// Takes the records of whole frames, in the order that their tasks were written.
pub fn Waits.among(records: [Record], lives: Lives) -> Waits {
  show_step = lives.uses.size - 1
  var waits = Waits {}, hazards = Hazards.new(), last_show = 0
  for task, Record { frame, step, .. } in records {
    for on in hazards.add(task, lives.uses[step], oldest: 0) {
      waits.add(on.task)
      earlier = records[on.task]
      if earlier.frame < frame {
        waits.ties.add(Tie { step, awaited_step: earlier.step, life: u32(on.life) })
      }
    }

    // Showing waits for its frame's passes, and for the showing before it.
    if step == show_step {
      for earlier in last_show..task { waits.add(earlier) }
      last_show = task
    }

    waits.bounds.push(waits.awaited.size)
  }

  waits
}

pub fn Waits.awaited_by(self, task: Size) -> [Size] { @awaited[@bounds[task]..@bounds[task + 1]] }

// The latest task may wait for one other for thousands of buffers in a row, which is kept once.
fn Waits.add(edit self, earlier: Size) {
  if @awaited[@bounds[@bounds.size - 1]..].last() != earlier { @awaited.push(earlier) }
}
