// The terms in which claims say what a sequence's passes do, if every one of them runs.

part of sequence

// To need a buffer is to read or update it.
pub type Deed = list | write | need

pub spec fn Deed.is_done_by(self, access: Access) -> Bool {
  not (self is :write and access is :read) and not (self is :need and access is :overwrite)
}

pub spec fn has_use(uses: [Use], buffer: Int, deed: Deed) -> Bool {
  any use in uses { use.buffer == buffer and deed.is_done_by(use.access) }
}

pub spec fn runs_at(steps: [Step], point: Point) -> Bool {
  0 <= point.step < steps.size
    and point.frame >= 0
    and runs_in(steps[point.step].during, point.frame)
}

pub spec fn does_at(steps: [Step], point: Point, buffer: Int, deed: Deed) -> Bool {
  runs_at(steps, point) and has_use(steps[point.step].uses, buffer, deed)
}

// Whether no pass writes a buffer from one point up to, but not including, another.
pub spec fn is_left_alone(steps: [Step], buffer: Int, from: Point, to: Point) -> Bool {
  every point: Point {
    if does_at(steps, point, buffer, :write) { point.is_before(from) or not point.is_before(to) }
  }
}

// Whether `writer` draws the picture that a buffer has at `reader`, if every pass runs.
pub spec fn feeds(steps: [Step], buffer: Int, writer: Point, reader: Point) -> Bool {
  does_at(steps, writer, buffer, :write)
    and writer.is_before(reader)
    and is_left_alone(steps, buffer, Point { ..writer, step: writer.step + 1 }, reader)
}
