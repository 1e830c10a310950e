// A trace as a few lines of text.

part of trace

// How steadily frames were shown.
pub data Pace { mean_gap: Duration, longest_gap: Duration }

// Returns none if fewer than two of these frames are in the trace.
pub fn Trace.pace(self, first_frame: Int = 0, last_frame: Int = Int.max_value()) -> Pace? {
  shows = @events.filter(event => event.worker is none and first_frame <= event.frame <= last_frame)
  var longest_gap = 0s
  for at in 1..shows.size {
    longest_gap = max(longest_gap, shows[at].start - shows[at - 1].start)
  }

  Pace { mean_gap: try mean_gap_of(shows), longest_gap }
}

fn mean_gap_of(shows: [Event]) -> Duration? {
  if shows.size < 2 { return none }
  (shows[shows.size - 1].start - shows[0].start) / (shows.size - 1)
}

pub fn Trace.summary(self) -> Text {
  [first, ..] = @events[..] else return "No frames were traced."
  last = @events[@events.size - 1]
  var lines: List<Text> = [
    "Frames {first.frame} to {last.frame}, on {@workers.with_noun("worker", "workers")}, in {@memory_bytes.with_commas()} bytes.",
  ]

  if @pace() is some(pace) {
    lines.push(
      "A frame every {in_ms(pace.mean_gap)}, with gaps of up to {in_ms(pace.longest_gap)}."
    )
  }

  lines.push("")
  lines.append(pass_table(@events))
  lines.push("")
  if @feedback.is_empty() {
    lines.push("No feedback keeps these frames from overlapping.")
  }

  shows = @events.filter(event => event.worker is none)
  for found in @feedback { lines.push(feedback_line(found, shows)) }
  lines.join("\n")
}

type Tally { runs: Int = 0, time: Duration = 0s, renamed: Int = 0, lacked_spare: Int = 0 }

fn pass_table(events: [Event]) -> List<Text> {
  var tallies = Map<Text, Tally>(), width = "pass".size
  for event in events {
    edit tally = tallies.get_or_insert(event.pass, Tally {})
    tally.runs += 1
    tally.time += event.end - event.start
    tally.renamed += Int(not event.renamed.is_empty())
    tally.lacked_spare += Int(event.lacked_spare is not none)
    width = max(width, event.pass.char_count())
  }

  var lines: List<Text> = [
    table_row("pass".pad_end(width), ["runs", "each", "renamed", "no spare"]),
  ]
  for pass, tally in tallies {
    cells: List<Text> = [
      "{tally.runs}",
      in_ms(tally.time / tally.runs),
      "{tally.renamed}",
      "{tally.lacked_spare}",
    ]
    lines.push(table_row(pass.pad_end(width), cells))
  }

  lines
}

fn table_row(name: Str, cells: List<Text>) -> Text {
  name + cells.map(cell => cell.pad_start(11)).join("")
}

fn feedback_line(found: Feedback, shows: [Event]) -> Text {
  from = shows.partition_point(show => show.frame < found.first_frame)
  to = shows.partition_point(show => show.frame <= found.last_frame)
  var line = "Feedback through {found.buffers.join(", ")} in frames {found.first_frame} to {found.last_frame}"
  need = found.time_per_frame
  line.add(" ({found.passes.join(", ")}) needs {in_ms(need)}")

  // The gaps leave out the work on the first frame, so a loop can need more than they come to.
  match mean_gap_of(shows[from..to]) {
    some(gap) if need <= gap or in_ms(need) == in_ms(gap) =>
      line.add(" of each {in_ms(gap)} frame.")
    else => line.add(" a frame.")
  }

  line
}

fn in_ms(time: Duration) -> Text { "{(time.float_seconds() * 1000.0).to_fixed(2)} ms" }
