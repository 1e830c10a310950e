// Decides how many copies of each buffer are set aside, and until when. Here a buffer is a life.
//
// Scenes are *opened* in order, each when there's room for all that it would have by itself. A copy
// that the scenes before it have already is only kept for longer. Every lease ends with a frame
// that counts it, so once all earlier frames have been shown, the next scene has room.

import ./budget { Demand }
import ./lives { Lives, Span }
import ./needs { Need, is_zoom }
import ./usage { Usage }

// A buffer gains or loses this many `copies`. It then has `own` that are its own, and not spares.
pub data Change { buffer: Size, own: Size, copies: Size }

// A buffer keeps this many spares until this many frames have been shown.
data Term { spares: Size, until: Int }

// The first copy is kept for the buffer's whole life. Each term is longer and smaller than the
// last.
type Lease { own: Size = 0, second_until: Int = 0, terms: Deque<Term> = Deque() }

// What a scene would have of a buffer that it lists, if it played by itself.
data Portion { buffer: Size, own: Size, second_until: Int, spares: Size }

data Scene { span: Span, portions: List<Portion> }

pub type Leases {
  pub readonly lives: Lives,
  budget: Size,
  frames_in_flight: Size,
  usages: List<Usage>,
  leases: List<Lease>,
  // The scenes that have yet to be planned, with the soonest last.
  unplanned: List<Need>,
  // How many of `lives.arrivals` have been met, and those of them that run in the next scene.
  arrived: Size = 0,
  playing: List<Size> = [],
  // The next scene to open, and those that are open and not yet shown.
  next: Scene? = none,
  open: Deque<Scene> = Deque(),
  // The first frame whose scene isn't open.
  pub readonly opened: Int = 0,
}

// `needed` is the smallest budget that would do, and `frame` is the first that needs it.
pub data Refusal { needed: i128, frame: Int }

pub fn Leases.new(take lives: Lives, budget: Size, frames_in_flight: Size) -> Leases fails Refusal {
  scenes = needs.of_scenes(lives)
  if needs.greatest(scenes) is some(need) and need.bytes > budget {
    fail Refusal { needed: need.bytes, frame: need.span.start }
  }

  var leases = Leases {
    budget,
    frames_in_flight,
    usages: usage.of_lives(lives),
    leases: List.filled(lives.all.size, Lease {}),
    unplanned: scenes.reversed(),
    lives,
  }

  leases.plan_next()
  leases
}

// Opens the next scene and returns what each buffer that it lists gains, unless that's more than
// `room`. Call it once the scene's first frame may be in flight.
pub fn Leases.open_next(edit self, shown: Size, room: Size) -> List<Change>? {
  scene = try @next
  frames = Span { start: shown, end: scene.span.end }
  useful = scene.portions.map(portion => @useful_spares(portion, frames))
  demands = List.filled_by(useful.size, at => @shortfall(scene.portions[at], useful[at]))
  shares = budget.divide(room, demands) catch _ { return none }

  var changes = List<Change>()
  for at, portion in scene.portions {
    copies = shares[at].copies
    edit lease = @leases[portion.buffer]
    lease.renew(portion, copies, useful[at], scene.span)
    changes.push(Change { buffer: portion.buffer, own: lease.own, copies })
  }

  @opened = scene.span.end
  @open.push_back(scene)
  @plan_next()
  changes
}

// Returns what buffers lose now that this many frames have been shown. Call it after each frame.
pub fn Leases.expire(edit self, shown: Size) -> List<Change> {
  if not (@open.first() is some(oldest) and oldest.span.end == shown) { return [] }
  Scene { portions: ended, .. } = @open.pop_front() else panic("a scene is open")

  // The scene after the one that has ended may have had extra spares for the cut.
  var portions = ended, changes = List<Change>()
  if @open.first() is some(scene) { portions.extend(scene.portions) }
  for Portion { buffer, .. } in portions {
    own = min(@leases[buffer].own, @own_in(buffer, shown))
    copies = @leases[buffer].expire(own, shown)
    if copies > 0 { changes.push(Change { buffer, own, copies }) }
  }

  changes
}

// Whether the copies that a buffer now has of its own all last into this frame of its life. If one
// didn't, a pass of that frame could keep it from the scenes before.
pub fn Leases.lasts_into(self, buffer: Size, frame: Size) -> Bool {
  1 <= @leases[buffer].own <= @own_in(buffer, frame)
}

// The frame mustn't be before the buffer's life.
fn Leases.own_in(self, buffer: Size, frame: Int) -> Size {
  if frame >= @lives.all[buffer].span.end { return 0 }
  if frame < @leases[buffer].second_until { 2 } else { 1 }
}

// Deals what's left of the budget in the next scene, as if no other scene were playing.
fn Leases.plan_next(edit self) {
  Need { span, bytes } = @unplanned.pop() else {
    @next = none
    return
  }

  @go_to(span.start)
  listed = @listed()
  buffers = listed.keys().sorted_by(buffer => @lives.all[buffer].buffer)
  demands = buffers.map(buffer => @demand(buffer, span, is_zoomed: listed[buffer] > span.start))
  carried = Int(bytes) - demands.sum(demand => demand.own * demand.bytes)
  shares = budget.divide(@budget - carried, demands) catch _ { panic("each scene fits the budget") }
  portions = List.filled_by(buffers.size, at => Portion {
    buffer: buffers[at],
    own: demands[at].own,
    second_until: listed[buffers[at]],
    spares: shares[at].copies - demands[at].own,
  })

  @next = Scene { span, portions }
}

// Has `playing` be the steps of this frame.
fn Leases.go_to(edit self, frame: Int) {
  while @lives.arrivals.get(@arrived) is some(step) and @lives.spans[step].start <= frame {
    @playing.push(step)
    @arrived += 1
  }

  @playing.retain(step => @lives.spans[step].end > frame)
}

// Returns the buffers that the playing steps list, each with the frame until which they zoom it.
fn Leases.listed(self) -> Map<Size, Int> {
  var listed = Map<Size, Int>()
  for step in @playing {
    for use in @lives.uses[step] {
      edit until = listed.get_or_insert(use.buffer, 0)
      if is_zoom(use, @lives.uses[step]) { until = max(until, @lives.spans[step].end) }
    }
  }

  listed
}

fn Leases.demand(self, buffer: Size, scene: Span, is_zoomed: Bool) -> Demand {
  most = @usages[buffer].most_pictures(scene, @frames_in_flight, keeps_old: is_zoomed)
  Demand { bytes: @lives.all[buffer].bytes, own: 1 + Int(is_zoomed), most }
}

// Frames that are in flight across the cut may have a use for more spares than the scene alone has.
fn Leases.useful_spares(self, portion: Portion, frames: Span) -> i128 {
  usage = @usages[portion.buffer]
  usage.most_pictures(frames, @frames_in_flight, keeps_old: portion.own > 1) - portion.own
}

// Says how many more copies a buffer must get for a scene to open, and how many it could use.
fn Leases.shortfall(self, portion: Portion, useful_spares: i128) -> Demand {
  lease = @leases[portion.buffer]
  (own, held) = (max(portion.own - lease.own, 0), lease.spares())
  Demand {
    bytes: @lives.all[portion.buffer].bytes,
    own: own + max(portion.spares - held, 0),
    most: own + max(useful_spares - held, 0),
  }
}

fn Lease.spares(self) -> Size { @terms.first()?.spares else 0 }

// Spares beyond the scene's portion are kept only while earlier frames may be in flight with it.
fn Lease.renew(edit self, portion: Portion, copies: Size, useful_spares: i128, scene: Span) {
  own = max(@own, portion.own)
  spares = @spares() + copies - (own - @own)
  (@own, @second_until) = (own, max(@second_until, portion.second_until))
  @add(Term { spares: Size(min(useful_spares, spares)), until: scene.start })
  @add(Term { spares: portion.spares, until: scene.end })
}

// No earlier term may be longer.
fn Lease.add(edit self, term: Term) {
  while @terms.last() is some(last) and last.spares <= term.spares { @terms.pop_back() }
  @terms.push_back(term)
}

// Returns how many copies are given up.
fn Lease.expire(edit self, own: Size, shown: Size) -> Size {
  before = @own + @spares()
  @own = own
  while @terms.first() is some(term) and term.until <= shown { @terms.pop_front() }
  before - (@own + @spares())
}
