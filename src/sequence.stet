// What the user writes: named buffers, and the passes that make one frame, in order.

part proofs/sequence

import ./frames { Frames, Point, runs_in }
import ./picture { Canvas, Picture, Shape }

// Draws one pass of one frame. `inputs` has the pass's `reads`, and `outputs` has its `overwrites`
// and then its `updates`. A stored function can reach nothing else, so no use goes undeclared.
pub type Effect = fn(frame: Int, inputs: [Picture], edit outputs: [Canvas])

pub data Pass {
  name: Text,
  effect: Effect,
  // The pass sees these as they were before it began, even one that it also overwrites.
  reads: List<Text> = [],
  // These begin black, so the pass can be given spares in their place.
  overwrites: List<Text> = [],
  // These keep their pixels, so the pass waits until nothing earlier is using them.
  updates: List<Text> = [],
  during: Frames = Frames {},
}

pub type Mistake =
  | bad_size(buffer: Text)
  | buffer_exists(buffer: Text)
  | pass_exists(pass: Text)
  | unknown_buffer(buffer: Text)
  | written_twice(buffer: Text)
  | read_and_updated(buffer: Text)

Mistake is Shown {
  fn text(self) -> Text {
    match self {
      :bad_size(buffer) => "buffer {buffer} needs sides of at least 1, and at most 2^48 pixels"
      :buffer_exists(buffer) => "there's already a buffer named {buffer}"
      :pass_exists(pass) => "there's already a pass named {pass}"
      :unknown_buffer(buffer) => "there's no buffer named {buffer}"
      :written_twice(buffer) => "a pass lists {buffer} twice among its overwrites and updates"
      :read_and_updated(buffer) =>
        "a pass both reads and updates {buffer}: read it from the canvas, or overwrite it instead"
    }
  }
}

pub type Access = read | overwrite | update

// One pass's use of one buffer, which is given by its position in `Sequence.buffers`.
pub data Use { buffer: Size, access: Access }

pub data Buffer { name: Text, shape: Shape }

// A pass whose buffers have been looked up. Its uses are in the order in which its effect gets
// them, so the reads come first. Copies share the effect, whose settings may be large.
pub data Step { name: Text, effect: Frozen<Effect>, uses: List<Use>, during: Frames }

// What a trace calls the showing of a frame.
const show_name = "(show)"

pub type Sequence {
  internal readonly buffers: List<Buffer> = [],
  internal readonly steps: List<Step> = [],
  buffers_by_name: Map<Text, Size> = Map(),
  step_names: Set<Text> = Set(),
}
  claim every name, at in @buffers_by_name { at < @buffers.size and @buffers[at].name == name }
  claim every step in @steps { are_allowed(step.uses) }
  claim every step in @steps {
    every use in step.uses { use.buffer < @buffers.size }
  }

pub fn Sequence.new() -> Sequence { Sequence {} }

// Declares a buffer. It's black before the first frame, and keeps its pixels from each frame to the
// next.
pub fn Sequence.add_buffer(edit self, name: Str, width: Int, height: Int) fails Mistake
    uses nothing {
  if @buffers_by_name.has(name) { fail :buffer_exists(name) }
  shape = Shape.from_sides(width, height) else fail :bad_size(name)
  @buffers_by_name[name] = @buffers.size
  @buffers.push(Buffer { name, shape })
}

// Adds a pass after those that are already there.
pub fn Sequence.add_pass(edit self, pass: Pass) fails Mistake uses nothing {
  spec count = old @steps.size
  claim @steps.size == count + Int(succeeds) and @buffers == old @buffers
  claim every at, step in old @steps {
    @steps[at].uses == step.uses and @steps[at].during == step.during
  }

  claim if succeeds {
    @steps[count].during == pass.during and @are_uses_of(@steps[count].uses, pass)
  }

  // The trace tells passes apart by their names.
  if pass.name == show_name or @step_names.has(pass.name) { fail :pass_exists(pass.name) }

  check_lists(pass)
  uses = @look_up(pass.reads, :read)
    + @look_up(pass.overwrites, :overwrite)
    + @look_up(pass.updates, :update)
  @steps.push(Step { name: pass.name, effect: Frozen.of(pass.effect), uses, during: pass.during })
  @step_names.add(pass.name)
}

fn check_lists(pass: Pass) fails Mistake {
  claim if succeeds {
    (pass.overwrites + pass.updates).all_distinct(name => name)
      and every name in pass.updates { not pass.reads.has(name) }
  }

  var written = Set<Text>()
  for name in pass.overwrites + pass.updates {
    if not written.add(name) { fail :written_twice(name) }
  }

  // Its input would change under it as it drew.
  reads = Set.of(pass.reads)
  if pass.updates.first_where(name => reads.has(name)) is some(name) {
    fail :read_and_updated(name)
  }
}

// Returns the same sequence, with other frames for each step.
internal fn Sequence.recut(self, during: [Frames]) -> Sequence {
  proved require during.size == @steps.size
  claim result.is_recut_from(self) and every at, step in result.steps { step.during == during[at] }

  Sequence {
    ..self,
    steps: List.filled_by(@steps.size, at => Step { ..@steps[at], during: during[at] }),
  }
}

internal fn Sequence.find_buffer(self, name: Str) -> Size fails Mistake {
  claim if succeeds { result < @buffers.size and @buffers[result].name == name }

  @buffers_by_name.get(name) else fail :unknown_buffer(name)
}

// The step after the last one shows the frame.
internal fn Sequence.step_name(self, step: Size) -> Text {
  if step == @steps.size { show_name } else { @steps[step].name }
}

// Returns what each step uses, and then what the showing of a frame does.
internal fn Sequence.uses_by_step(self, screen: Size) -> List<List<Use>> {
  claim result.size == @steps.size + 1
    and result[@steps.size] == [Use { buffer: screen, access: :read }]
  claim every at, step in @steps { result[at] == step.uses }

  @steps.map(step => copy step.uses) + [[Use { buffer: screen, access: :read }]]
}

fn Sequence.look_up(self, names: [Text], access: Access) -> List<Use> fails Mistake {
  claim if succeeds {
    result.size == names.size and every at, use in result {
      use.access == access and use.buffer < @buffers.size and @buffers[use.buffer].name == names[at]
    }
  }

  names.map(name => Use { buffer: @find_buffer(name), access })
}

// Whether these are a pass's reads, then its overwrites and then its updates.
spec fn Sequence.are_uses_of(self, uses: [Use], pass: Pass) -> Bool {
  written = pass.overwrites + pass.updates
  uses.size == pass.reads.size + written.size and every at, use in uses {
    use.buffer < @buffers.size
      and @buffers[use.buffer].name
        == if at < pass.reads.size { pass.reads[at] } else { written[at - pass.reads.size] }
      and (use.access is :read) == (at < pass.reads.size)
      and (use.access is :update) == (at >= pass.reads.size + pass.overwrites.size)
  }
}

internal spec fn Sequence.is_recut_from(self, whole: Sequence) -> Bool {
  @buffers == whole.buffers and @steps.size == whole.steps.size and every at, step in @steps {
    identical(step, Step { ..whole.steps[at], during: step.during })
  }
}

// A step uses a buffer twice only by reading it, and then reading or overwriting it.
pub spec fn are_allowed(uses: [Use]) -> Bool {
  every later in 0..uses.size {
    every earlier in 0..later {
      if uses[earlier].buffer == uses[later].buffer {
        uses[earlier].access is :read and uses[later].access is not :update
      }
    }
  }
}
