// A trace as a picture, with a lane for each thread and a bar for each pass.

part of trace

import markup

const lane_height = 34
const left_margin = 80
const top_margin = 30
const width_per_frame = 90
const least_width = 900
const letter_width = 7
const last_line = "\n</svg>"

// Neighboring frames get different colors, so overlap shows as a mix of them.
const frame_colors = ["#8ecae6", "#ffd166", "#a7d8a0", "#cdb4db", "#f4b6a6", "#c9d1d9"]

// Maps times to distances from the picture's left edge.
data Axis { start: Duration, length: Duration, width: Int }

fn Axis.x(self, time: Duration) -> F64 {
  F64(left_margin) + F64(@width) * (time - @start).float_seconds() / @length.float_seconds()
}

// Returns an SVG file. A pass that's in a feedback loop has a red line under it, and pointing at a
// bar tells what held it back.
pub fn Trace.timeline_svg(self) -> Text {
  start = @events.map(event => event.start).min() else 0s
  end = @events.map(event => event.end).max() else 0s
  frames = @events.count(event => event.worker is none)
  axis = Axis {
    start,
    length: max(end - start, 1us),
    width: max(frames * width_per_frame, least_width),
  }

  var shapes = List<Html>()
  for lane in 0..=@workers {
    name: Text = if lane < @workers { "worker {lane}" } else { "show" }
    shapes.push("<text x='8' y='{top_margin + lane * lane_height + 17}'>{name}</text>")
  }

  width = left_margin + axis.width + 10
  height = top_margin + (@workers + 1) * lane_height
  picture: Html = """
    <svg xmlns='http://www.w3.org/2000/svg' width='{width}' height='{height}' font-family='monospace' font-size='11'>
    <rect width='{width}' height='{height}' fill='white'/>
    <text x='8' y='18'>{frames} frames in {in_ms(end - start)}. Each frame has a color, and red marks feedback.</text>
    {shapes}
    </svg>
    """

  // There may be millions of bars, so they go straight into the text, before its last line.
  var svg: Text = picture.xml().trim_suffix(last_line)
  blame = Blame.of(@feedback)
  for event in @events { svg.add(@bar(event, axis, blame).xml()) }
  svg.add(last_line)
  svg
}

fn Trace.bar(self, event: Event, axis: Axis, blame: Blame) -> Html {
  left = axis.x(event.start)
  span = max(axis.x(event.end) - left, 1.0)  // Even the quickest pass can be seen.
  (x, width) = (left.to_fixed(1), span.to_fixed(1))
  y = top_margin + (event.worker else @workers) * lane_height
  color = frame_colors[event.frame % frame_colors.size]
  var shapes: List<Html> = [
    "<rect x='{x}' y='{y}' width='{width}' height='26' fill='{color}' stroke='white' stroke-width='0.5'/>",
  ]

  if blame.has(event) {
    shapes.push("<rect x='{x}' y='{y + 26}' width='{width}' height='4' fill='#d00000'/>")
  }

  if F64((event.pass.char_count() + 1) * letter_width) <= span {
    shapes.push("<text x='{x}' dx='3' y='{y + 17}'>{event.pass}</text>")
  }

  "<g><title>{describe(event)}</title>{shapes}</g>\n"
}

// For each pass, the first and last frames of each loop that it's in, in order.
type Blame { loops: Map<Text, List<(Size, Size)>> }

fn Blame.of(all: [Feedback]) -> Blame {
  var loops = Map<Text, List<(Size, Size)>>()
  for Feedback { first_frame, last_frame, passes, .. } in all {
    for pass in passes {
      loops.get_or_insert(pass, []).push((first_frame, last_frame))
    }
  }

  for _, edit of_pass in loops { of_pass.sort() }
  Blame { loops }
}

fn Blame.has(self, event: Event) -> Bool {
  loops = @loops.get(event.pass) else return false
  begun = loops.partition_point(((first, _)) => first <= event.frame)
  loops.get(begun - 1) is some((_, last)) and event.frame <= last
}

fn describe(event: Event) -> Text {
  var text = "{event.pass} in frame {event.frame} took {in_ms(event.end - event.start)}."
  if event.awaited is some(awaited) {
    text.add(" It waited for {awaited.pass} in frame {awaited.frame}, because of {awaited.buffer}.")
  }

  if event.lacked_spare is some(buffer) { text.add(" It had no spare for {buffer} at first.") }
  if not event.renamed.is_empty() { text.add(" It renamed {event.renamed.join(", ")}.") }
  text
}
