fn draw_nothing(_frame: Int, _inputs: [Picture], edit _outputs: [Canvas]) {}

fn with_buffers() -> Sequence {
  var sequence = Sequence.new()
  for name in ["a", "b", "c"] { sequence.add_buffer(name, 4, 2) }
  sequence
}

fn idle() -> Pass { Pass { name: "idle", effect: draw_nothing } }

test "a pass's uses are its reads, its overwrites and then its updates" {
  var sequence = with_buffers()
  sequence.add_pass(Pass { ..idle(), updates: ["a"], overwrites: ["b"], reads: ["c", "b"] })
  expect sequence.steps[0].uses.map(use => (use.buffer, use.access))
    == [(2, :read), (1, :read), (1, :overwrite), (0, :update)]
}

test "a buffer needs a new name and a real size" {
  var sequence = with_buffers()
  expect sequence.add_buffer("a", 1, 1) fails :buffer_exists("a")
  expect sequence.add_buffer("d", each(0, -4, Int.max_value()), 2) fails :bad_size("d")
  expect sequence.buffers.size == 3
}

test "a pass that can't be run is refused, and leaves the sequence as it was" {
  var sequence = with_buffers()
  expect sequence.add_pass(Pass { ..idle(), reads: ["x"] }) fails :unknown_buffer("x")
  expect sequence.add_pass(Pass { ..idle(), overwrites: ["a", "a"] }) fails :written_twice("a")
  expect sequence.add_pass(Pass {
    ..idle(),
    overwrites: ["a"],
    updates: ["a"],
  }) fails :written_twice("a")

  expect sequence.add_pass(Pass { ..idle(), reads: ["b"], updates: ["b"] }) fails :read_and_updated(
    "b"
  )
  expect sequence.steps.is_empty()

  sequence.add_pass(idle())
  expect sequence.add_pass(idle()) fails :pass_exists("idle")
  expect sequence.add_pass(Pass { ..idle(), name: "(show)" }) fails :pass_exists("(show)")
}

test "a pass or a buffer that's refused leaves its name free" {
  var sequence = with_buffers()
  expect sequence.add_pass(Pass { ..idle(), updates: ["x"] }) fails :unknown_buffer("x")
  expect sequence.add_buffer("x", 0, 1) fails :bad_size("x")
  sequence.add_buffer("x", 1, 1)
  sequence.add_pass(Pass { ..idle(), updates: ["x"] })
}

type Letter = a | b | c | d
type Letters = List<Letter> where it.size <= 2
type Declaration = buffer(Letter, Bool) | pass(u8, Letters, Letters, Letters)

fn names_of(letters: Letters) -> List<Text> { letters.map(letter => "{letter.name}") }

// Searches all that has been declared.
fn plain_mistake(sequence: Sequence, pass: Pass) -> Mistake? {
  if sequence.steps.any(step => step.name == pass.name) { return :pass_exists(pass.name) }
  written = pass.overwrites + pass.updates
  for at, name in written {
    if written[..at].has(name) { return :written_twice(name) }
  }

  for name in pass.updates {
    if pass.reads.has(name) { return :read_and_updated(name) }
  }

  for name in pass.reads + written {
    if not sequence.buffers.any(buffer => buffer.name == name) { return :unknown_buffer(name) }
  }

  none
}

test "declarations are refused just as a plain search would" (declarations: List<Declaration>) {
  var sequence = Sequence.new()
  for declaration in declarations {
    var expected: Mistake? = none, found: Mistake? = none
    match declaration {
      :buffer(letter, has_width) => {
        name = letter.name
        if not has_width { expected = :bad_size(name) }
        if sequence.buffers.any(buffer => buffer.name == name) { expected = :buffer_exists(name) }
        sequence.add_buffer(name, Int(has_width), 1) catch e { found = e }
      }
      :pass(number, reads, overwrites, updates) => {
        pass = Pass {
          name: "{number % 8}",
          effect: draw_nothing,
          reads: names_of(reads),
          overwrites: names_of(overwrites),
          updates: names_of(updates),
        }

        expected = plain_mistake(sequence, pass)
        sequence.add_pass(pass) catch e { found = e }
      }
    }

    expect found == expected
  }
}
