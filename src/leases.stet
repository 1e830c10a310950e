// Decides how many copies of each buffer are set aside, and until when. Here a buffer is a life.
//
// Scenes are *opened* in order, each when there's room for all that it would have by itself. A copy
// that the scenes before it have already is only kept for longer. Every lease ends with a frame
// that counts it, so once all earlier frames have been shown, the next scene has room.

part proofs/leases

import ./budget { Demand, total_bytes }
import ./lives { Lives, Span }
import ./needs { Need, is_zoom, zooms }
import ./sequence { Use }
import ./usage { Usage }

// A buffer gains or loses this many `copies`. It then has `own` that are its own, and not spares.
pub data Change { buffer: Size, own: Size, copies: Size }

// The first copy is kept for the buffer's whole life, and the second until `second_until` frames
// have been shown. The last open scene that lists the buffer ends at `listed_until`.
type Lease { own: Size = 0, second_until: Int = 0, spares: Size = 0, listed_until: Int = 0 }

// What a scene would have of a buffer that it lists, if it played by itself.
data Portion { buffer: Size, own: Size, second_until: Int, spares: Size }

data Scene { span: Span, portions: List<Portion> }

pub type Leases {
  pub readonly lives: Lives,
  budget: Size,
  frames_in_flight: Size,
  usages: List<Usage>,
  leases: List<Lease>,
  // The scenes that have yet to be planned, with the soonest last.
  unplanned: List<Need>,
  // How many of `lives.arrivals` have been met, and those of them that run in the next scene.
  arrived: Size = 0,
  playing: List<Size> = [],
  // The next scene to open, and those that are open and not yet shown.
  next: Scene? = none,
  open: Deque<Scene> = Deque(),
  // The first frame whose scene isn't open.
  pub readonly opened: Int = 0,
}
  claim @leases.size == @lives.all.size and @arrived <= @lives.arrivals.size and @opened >= 0
  claim every step in @lives.arrivals[..@arrived] { @is_playing_or_over(step) }
  claim if @next is some(scene) { scene.span.start == @opened and is_plan_for(scene, @lives) }
  claim every method { identical(@lives, old @lives) }

// `needed` is the smallest budget that would do, and `frame` is the first that needs it.
pub data Refusal { needed: i128, frame: Int }

pub fn Leases.new(take lives: Lives, budget: Size, frames_in_flight: Size) -> Leases fails Refusal {
  claim if succeeds { not needs.exceed(lives, budget) }
  claim if fails Refusal { needed, frame } {
    needed > budget and needs.is_peak(lives, frame, needed)
  }

  claim if succeeds { identical(result.lives, lives) and result.opened == 0 }
  claim if succeeds {
    every buffer in 0..lives.all.size { result.own(buffer) == 0 }
  }

  scenes = needs.of_scenes(lives)
  if needs.greatest(scenes) is some(need) and need.bytes > budget {
    fail Refusal { needed: need.bytes, frame: need.span.start }
  }

  var leases = Leases {
    budget,
    frames_in_flight,
    usages: usage.of_lives(lives),
    leases: List.filled(lives.all.size, Lease {}),
    unplanned: scenes.reversed(),
    lives,
  }

  leases.plan_next()
  leases
}

// Opens the next scene and returns what each buffer that it lists gains, unless that's more than
// `room`. Call it once the scene's first frame may be in flight.
pub fn Leases.open_next(edit self, shown: Size, room: Size) -> List<Change>? {
  claim if (old self).serves(shown) { @serves(shown) }
  claim if result is some(changes) {
    @opened >= old @opened and @bytes_of(changes) <= room and @has_gained(old self, changes)
  } else {
    identical(self, old self)
  }

  scene = try @next
  frames = Span { start: shown, end: scene.span.end }
  demands = scene.portions.map(portion => @shortfall(portion, frames))
  shares = budget.divide(room, demands) catch _ { return none }

  prove every at, share in shares {
    share.demand == demands[at] and share.demand.bytes == @size_of(scene.portions[at].buffer)
  }

  var changes = List<Change>()
  for at, portion in scene.portions {
    invariant @bytes_of(changes) == total_bytes(shares[..at]) and @has_gained(old self, changes)
    invariant @keeps_more_than(old self) and every done in 0..at { @holds(scene.portions[done]) }

    copies = shares[at].copies
    edit lease = @leases[portion.buffer]
    lease.renew(portion, copies, scene.span.end)
    changes.push(Change { buffer: portion.buffer, own: lease.own, copies })
  }

  (@opened, @next) = (scene.span.end, none)
  @open.push_back(scene)
  @plan_next()
  changes
}

// Returns what buffers lose now that this many frames have been shown. Call it after each frame.
pub fn Leases.expire(edit self, shown: Size) -> List<Change> {
  claim if (old self).serves(shown) { @serves(shown) }
  claim @opened == old @opened and @has_lost(old self, result, shown)

  if not (@open.first() is some(oldest) and oldest.span.end == shown) { return [] }
  Scene { portions, .. } = @open.pop_front() else panic("a scene is open")
  var changes = List<Change>()
  for Portion { buffer, .. } in portions {
    if @leases[buffer].own == 0 { panic("a buffer has memory until its last scene is shown") }
    own = min(@leases[buffer].own, @own_in(buffer, shown))
    spares = @spares_to_keep(buffer, shown)
    edit lease = @leases[buffer]
    copies = lease.own - own + lease.spares - spares
    (lease.own, lease.spares) = (own, spares)
    if copies > 0 { changes.push(Change { buffer, own, copies }) }
  }

  changes
}

// Whether the copies that a buffer now has of its own all last into this frame of its life. If one
// didn't, a pass of that frame could keep it from the scenes before.
pub fn Leases.lasts_into(self, buffer: Size, frame: Size) -> Bool {
  1 <= @leases[buffer].own <= @own_in(buffer, frame)
}

// A buffer keeps those of its spares that the open scenes could still use.
fn Leases.spares_to_keep(self, buffer: Size, shown: Size) -> Size {
  Lease { spares, listed_until, .. } = @leases[buffer]
  if listed_until <= shown { return 0 }
  frames = Span { start: shown, end: listed_until }
  Size(min(spares, @usages[buffer].most_spares(frames, @frames_in_flight)))
}

// The frame mustn't be before the buffer's life.
fn Leases.own_in(self, buffer: Size, frame: Int) -> Size {
  if frame >= @lives.all[buffer].span.end { return 0 }
  if frame < @leases[buffer].second_until { 2 } else { 1 }
}

fn Leases.plan_next(edit self) {
  claim identical(@leases, old @leases) and @opened == old @opened

  Need { span: needed, bytes } = @unplanned.pop() else return
  span = Span { ..needed, start: @opened }
  @go_to(span)
  @next = Scene { span, portions: @deal(@listed(), span, bytes) }
}

// Deals what's left of the budget in a scene that needs these bytes, as if no other were playing.
fn Leases.deal(self, listed: Map<Size, Int>, span: Span, bytes: i128) -> List<Portion> {
  claim every buffer, until in listed {
    any portion in result {
      portion.buffer == buffer
        and portion.second_until == until
        and portion.own == if until > span.start { 2 } else { 1 }
    }
  }

  buffers = listed.keys().sorted_by(buffer => @lives.all[buffer].buffer)
  demands = buffers.map(buffer => @demand(buffer, span, is_zoomed: listed[buffer] > span.start))
  carried = Int(bytes) - demands.sum(demand => demand.own * demand.bytes)
  shares = budget.divide(@budget - carried, demands) catch _ { panic("each scene fits the budget") }
  portions = List.filled_by(buffers.size, at => Portion {
    buffer: buffers[at],
    own: demands[at].own,
    second_until: listed[buffers[at]],
    spares: shares[at].copies - demands[at].own,
  })

  portions
}

// Has `playing` be the steps of the next scene.
fn Leases.go_to(edit self, scene: Span) {
  proved require scene.start == @opened
  claim identical(self, Leases { ..old self, arrived: @arrived, playing: @playing })
  claim every step, span in @lives.spans {
    if span.overlaps(scene) { @playing.has(step) }
  }

  while @lives.arrivals.get(@arrived) is some(step) and @lives.spans[step].start < scene.end {
    if not @lives.spans[step].is_empty() { @playing.push(step) }
    @arrived += 1
  }

  @playing.retain(step => @lives.spans[step].end > scene.start)
}

// Returns the buffers that the playing steps list, each with the frame until which they zoom it.
fn Leases.listed(self) -> Map<Size, Int> {
  claim every step in @playing { is_listed(@lives, step, result) }

  var listed = Map<Size, Int>()
  for step in @playing {
    note_uses(@lives.uses[step], @lives.spans[step].end, edit listed)
  }

  listed
}

fn note_uses(uses: [Use], end: Int, edit listed: Map<Size, Int>) {
  claim has_risen(listed, old listed) and every use in uses { is_noted(use, uses, end, listed) }

  for done, use in uses {
    invariant has_risen(listed, old listed)
    invariant every earlier in uses[..done] { is_noted(earlier, uses, end, listed) }

    edit until = listed.get_or_insert(use.buffer, 0)
    if is_zoom(use, uses) { until = max(until, end) }
  }
}

fn Leases.demand(self, buffer: Size, scene: Span, is_zoomed: Bool) -> Demand {
  claim result.own == 1 + Int(is_zoomed)

  own = 1 + Int(is_zoomed)
  spares = @usages[buffer].most_spares(scene, @frames_in_flight)
  Demand { bytes: @lives.all[buffer].bytes, own, most: own + spares }
}

// Says how many more copies a buffer must get for a scene to open, and how many it could use in
// these frames. Those that are in flight across the cut may have a use for more than the scene
// alone.
fn Leases.shortfall(self, portion: Portion, frames: Span) -> Demand {
  lease = @leases[portion.buffer]
  own = max(portion.own - lease.own, 0)
  useful = @usages[portion.buffer].most_spares(frames, @frames_in_flight)
  Demand {
    bytes: @lives.all[portion.buffer].bytes,
    own: own + max(portion.spares - lease.spares, 0),
    most: own + max(useful - lease.spares, 0),
  }
}

// The copies that it doesn't need as its own are spares.
fn Lease.renew(edit self, portion: Portion, copies: Size, scene_end: Int) {
  own = max(@own, portion.own)
  @spares += copies - (own - @own)
  (@own, @second_until, @listed_until) = (own, max(@second_until, portion.second_until), scene_end)
}
