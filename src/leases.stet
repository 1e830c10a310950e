// Decides how many copies of each life of a buffer are set aside, and until when.
//
// Scenes get their memory in order. One is *opened* when there's room for the copies that it can't
// do without. Its spares follow one at a time, and it's *supplied* once it has all that it would
// have by itself. Only then is the next opened. A copy that the scenes before it have already is
// only kept for longer.
//
// While a scene lacks room, the frames before it keep only the copies that they can have pictures
// in. Every lease ends with a frame that counts it, so once they've all been shown, it has room.

part proofs/leases

import ./budget { Demand, total_bytes }
import ./frames { Span }
import ./lives { Life, LifeUse, Lives }
import ./needs { Need, is_scene, is_zoom, step_zooms, zooms }
import ./sweep { Sweep }
import ./usage { Usage }

// A life gains or loses this many `copies`. It then has `own` that are its own, and not spares.
pub data Change { life: Size, own: Size, copies: Size }

// The first copy is kept for the whole life, and the second until `second_until` frames have been
// shown. The last open scene that lists the life ends at `listed_until`, and is `due` some spares
// of it.
type Lease {
  own: Size = 0,
  second_until: Int = 0,
  spares: Size = 0,
  listed_until: Int = 0,
  due: Size = 0,
}

// What a scene would have of a life that it lists, if it played by itself.
data Portion { life: Size, own: Size, second_until: Int, spares: Size } where 1 <= own <= 2

data ScenePlan { span: Span, portions: List<Portion> }

fn ScenePlan.listed(self) -> List<Size> { @portions.map(portion => portion.life) }

pub type Leases {
  pub readonly lives: Lives,
  pub readonly budget: Size,
  frames_in_flight: Size,
  usages: List<Usage>,
  leases: List<Lease>,
  // The scenes that have yet to be planned, with the soonest last.
  unplanned: List<Need>,
  // It's at the last scene that was planned.
  sweep: Sweep,
  // The next scene to open, and those that are open and not yet shown.
  next: ScenePlan? = none,
  open: Deque<ScenePlan> = Deque(),
  // The first frame that hasn't been shown, whose scene isn't supplied, and whose scene isn't open.
  pub readonly shown: Size = 0,
  pub readonly supplied: Int = 0,
  pub readonly opened: Int = 0,
  // The lives of the last open scene that lack spares, in the order of their turns.
  turns: Deque<Size> = Deque(),
  // The lives that may have come to have more copies than pictures since the last `reclaim`.
  unchecked: Set<Size> = Set(),
}
  claim @leases.size == @lives.all.size and @opened >= 0
  claim @sweep.spans == @lives.spans and @sweep.scene.span.start <= @opened
  // The open scenes lead from the first frame that isn't shown to the next scene, and the rest from
  // that one to the end.
  claim @shown <= @supplied <= @opened and lead_from(@open, @shown, @opened)
  claim every scene in @open { is_plan_for(scene, @lives) }
  claim if @next is some(scene) { scene.span.start == @opened and is_plan_for(scene, @lives) }
  claim lead_back(@unplanned, @next?.span.end else @opened, @lives)
  // A life has its own copies for each open scene that's still to be shown.
  claim serve(@leases, @lives, @shown, @opened)
  claim every life, lease in @leases { lease.is_right_for(@lives, life, @shown, @opened) }
  claim every lease in @leases {
    every scene in @open { not (scene.span.start < lease.listed_until < scene.span.end) }
  }
  claim not needs.exceed(@lives, @budget) and every need in @unplanned { need.bytes <= @budget }
  claim every method { identical(@lives, old @lives) and @budget == old @budget }
  claim every pub method { @follows(old self) }

pub fn Leases.new(take lives: Lives, budget: Size, frames_in_flight: Size) -> Leases {
  proved require needs.fit_in(lives, budget)
  claim identical(result.lives, lives) and result.opened == 0 and result.shown == 0
  claim result.is_planned()
  claim every life in 0..lives.all.size { result.own(life) == 0 and result.copies(life) == 0 }

  scenes = needs.of_scenes(lives)
  prove lives.end() == 0 or needs.is_played(lives, lives.end() - 1)
  var leases = Leases {
    budget,
    frames_in_flight,
    usages: usage.of_lives(lives),
    leases: List.filled(lives.all.size, Lease {}),
    unplanned: scenes.reversed(),
    sweep: Sweep.new(lives.spans),
    lives,
  }

  leases.plan_next()
  leases
}

// Opens the next scene and returns what each life that it lists gains, unless that's more than
// `room`. Call it once the scene's first frame may be in flight, and the one before is supplied.
pub fn Leases.open_next(edit self, room: Size) -> List<Change>? {
  proved require @is_planned()
  claim if result is some(changes) {
    @opened >= old @opened
      and @shown == old @shown
      and bytes_of(@lives, changes) <= room
      and @has_gained(old self, changes)
  } else {
    identical(self, old self)
  }

  // A scene has room once the frames before it have been shown.
  claim if old @shown == old @opened and old @opened < @lives.end() {
    result is not none or room + (old self).bytes_up_to(@lives.all.size) < @budget
  }

  scene = try @next
  proof if @shown == @opened { next_scene_fits(self, scene, @lives.all.size) }
  prove @opened >= @lives.end() or needs.is_played(@lives, @opened)
  if @bytes_to_open(scene) > room { return none }
  changes = renew_all(edit @leases, scene, proof_only(@lives))
  listed = scene.listed()
  (@opened, @next) = (scene.span.end, none)
  @open.push_back(scene)
  @line_up(listed)
  @plan_next()
  changes
}

// Takes the lives of the scene that has just opened. The smallest has the first turn.
fn Leases.line_up(edit self, listed: [Size]) {
  claim identical(self, Leases { ..old self, turns: @turns, unchecked: @unchecked })

  lacking = listed.filter(life => @spares_lacking(life) > 0)
  @turns = Deque.of(lacking.sorted_by(life => @lives.all[life].bytes))
  @unchecked.extend(listed)
}

// Gives a spare to the next life that lacks one and `has_room` for it, and returns that life.
pub fn Leases.deal_spare(edit self, has_room: pure fn(Size) -> Bool) -> Size? {
  claim @has_frames_of(old self) and every life in 0..@lives.all.size {
    @own(life) == (old self).own(life)
      and @copies(life) == (old self).copies(life) + Int(result == life)
  }

  claim if result is some(life) { life < @lives.all.size and has_room(life) }

  for _ in 0..@turns.size {
    life = @turns.pop_front() else panic("each life has one turn")
    if @spares_lacking(life) == 0 { continue }
    @turns.push_back(life)
    if has_room(life) {
      @leases[life].spares += 1
      return life
    }
  }

  none
}

// Returns none while the last open scene lacks a spare. Otherwise that scene is supplied, and the
// rest of the room goes to the frames in flight across its cut, which may have a use for more.
pub fn Leases.deal_rest(edit self, room: Size) -> List<Change>? {
  proved require @supplied < @opened
  claim if result is some(changes) {
    @has_frames_of(old self)
      and bytes_of(@lives, changes) <= room
      and @has_gained(old self, changes)
  } else {
    identical(self, old self)
  }

  if @turns.any(life => @spares_lacking(life) > 0) { return none }
  listed = @open.last()?.listed() else panic("a scene is open")
  demands = listed.map(life => Demand {
    bytes: @lives.all[life].bytes,
    most: @leases[life].useful_spares(@usages[life], @shown, @frames_in_flight)
      - @leases[life].spares,
  })

  shares = budget.divide(room, demands)
  prove every at, share in shares {
    share.demand == demands[at] and share.demand.bytes == size_of(@lives, listed[at])
  }

  var changes = List<Change>()
  for at, life in listed {
    invariant bytes_of(@lives, changes) == total_bytes(shares[..at])
      and @has_gained(old self, changes)

    copies = shares[at].copies
    edit lease = @leases[life]
    lease.spares += copies
    if copies > 0 { changes.push(Change { life, own: lease.own, copies }) }
  }

  @unchecked.extend(listed)
  @supplied = @opened
  changes
}

// Returns what lives lose now that one more frame has been shown.
pub fn Leases.end_frame(edit self) -> List<Change> {
  claim @opened == old @opened and @shown == old @shown + 1 and @has_lost(old self, result)

  shown = @shown + 1
  end = @open[0].span.end
  if end < shown + @frames_in_flight { @unchecked.extend(@open[0].listed()) }
  if @supplied < @opened { @unchecked.extend(@open[@open.size - 1].listed()) }
  var changes = List<Change>()
  prove every life, lease in @leases {
    lease.is_right_for(@lives, life, shown, @opened)
      or (end == shown and has_portion(@open[0].portions, life))
  } by {
    lease_lasts(lease, @lives, life, @open[0], @shown, @opened)
  }

  if end == shown {
    ScenePlan { portions, .. } = @open.pop_front() else panic("a scene is open")
    for done, Portion { life, .. } in portions {
      invariant serve(@leases, @lives, shown, @opened) and differ_by(old @leases, @leases, changes)
      invariant end_in(changes, @leases) and keep_pictures(changes, @lives, shown)
      invariant every change in changes { has_portion(portions[..done], change.life) }
      invariant every other, lease in @leases {
        lease.is_right_for(@lives, other, shown, @opened)
          or (lease == (old @leases)[other] and has_portion(portions[done..], other))
      }

      edit lease = @leases[life]
      spares = lease.useful_spares(@usages[life], shown, @frames_in_flight)
      lease.limit(life, lease.own_in(@lives.all[life], shown), spares, edit changes)
    }
  }

  (@shown, @supplied) = (shown, max(@supplied, shown))
  changes
}

// If the first scene that isn't supplied lacks more than `room`, takes back the spares in which the
// frames before it can have no pictures. Call it once that scene's first frame may be in flight.
pub fn Leases.reclaim(edit self, room: Size) -> List<Change> {
  claim @has_frames_of(old self) and @has_lost(old self, result)

  if @unchecked.is_empty() or @bytes_lacking() <= room { return [] }
  is_next_waiting = @next is not none and @opened < @shown + @frames_in_flight
  var changes = List<Change>()
  for life in replace(edit @unchecked, Set()) {
    // An open scene may itself be among the frames before one that's waiting.
    if is_next_waiting {
      @leases[life].due = Size(min(@leases[life].due, @spares_before(life, @opened)))
    }

    spares = max(@spares_before(life, @supplied), @spares_due(life))
    edit lease = @leases[life]
    lease.limit(life, lease.own, spares, edit changes)
  }

  changes
}

// Whether the copies that a life now has of its own all last into this one of its frames. If one
// didn't, a pass of that frame could keep it from the scenes before.
pub fn Leases.lasts_into(self, life: Size, frame: Size) -> Bool {
  claim if result { @own(life) == 1 or frame < @second_until(life) }

  1 <= @leases[life].own <= @leases[life].own_in(@lives.all[life], frame)
}

// What the first scene that isn't supplied needs for its spares if it's open, or else to open.
fn Leases.bytes_lacking(self) -> Int {
  if @supplied == @opened { return @bytes_to_open(@next else return 0) }
  @turns.map(life => @spares_lacking(life) * @lives.all[life].bytes).sum()
}

fn Leases.bytes_to_open(self, scene: ScenePlan) -> Int {
  claim result == shortfall_of(scene.portions, @leases, @lives)

  scene.portions.sum(portion => {
    @leases[portion.life].shortfall(portion) * @lives.all[portion.life].bytes
  })
}

// A scene that's supplied is due nothing more.
fn Leases.spares_due(self, life: Size) -> Size {
  if @leases[life].listed_until > @supplied { @leases[life].due } else { 0 }
}

fn Leases.spares_lacking(self, life: Size) -> Size {
  max(@spares_due(life) - @leases[life].spares, 0)
}

// How many pictures beyond a life's own copies there are in the unshown frames before this one.
fn Leases.spares_before(self, life: Size, frame: Int) -> i128 {
  max(@usages[life].pictures_in(Span { start: @shown, end: frame }) - @leases[life].own, 0)
}

fn Leases.plan_next(edit self) {
  proved require @next is none
  claim identical(@leases, old @leases) and @has_frames_of(old self) and @is_planned()

  Need { span, bytes } = @unplanned.last() else return
  @sweep.go_to(span.start)
  @next = @plan(span, bytes)
  @unplanned.pop()
}

fn Leases.plan(self, span: Span, bytes: i128) -> ScenePlan {
  proved require is_scene(span, @lives) and are_steps_of(@sweep.scene.steps, span, @lives)
  claim result.span == span and is_plan_for(result, @lives)

  listed = @listed()
  prove every step, during in @lives.spans {
    if during.overlaps(span) { is_listed(@lives, step, listed) }
  }

  ScenePlan { span, portions: @deal(listed, span, bytes) }
}

// Deals what's left of the budget in a scene that needs these bytes, as if no other were playing.
fn Leases.deal(self, listed: Map<Size, Int>, span: Span, bytes: i128) -> List<Portion> {
  proved require every life, until in listed { is_wanted(@lives, life, span, until) }
  claim is_frugal(result, span, @lives)
  claim every life, until in listed {
    any portion in result {
      portion.life == life
        and portion.second_until == until
        and portion.own == if until > span.start { 2 } else { 1 }
    }
  }

  ordered = listed.keys().sorted_by(life => @lives.all[life].buffer)
  demands = ordered.map(life => @demand(life, span))
  shares = budget.divide(Size(@budget - bytes), demands)
  portions = List.filled_by(ordered.size, at => Portion {
    life: ordered[at],
    own: if listed[ordered[at]] > span.start { 2 } else { 1 },
    second_until: listed[ordered[at]],
    spares: shares[at].copies,
  })

  portions
}

// Returns the lives that the sweep's steps list, each with the frame until which they zoom it.
fn Leases.listed(self) -> Map<Size, Int> {
  claim every step in @sweep.scene.steps { is_listed(@lives, step, result) }
  claim every life, until in result {
    any step in @sweep.scene.steps {
      is_note_of(@lives.uses[step], @lives.spans[step].end, life, until)
    }
  }

  var listed = Map<Size, Int>()
  for step in @sweep.scene.steps {
    note_uses(@lives.uses[step], @lives.spans[step].end, edit listed)
  }

  listed
}

fn note_uses(uses: [LifeUse], end: Int, edit listed: Map<Size, Int>) {
  claim has_risen(listed, old listed) and every use in uses { is_noted(use, uses, end, listed) }
  claim every life, until in listed {
    (old listed).get(life) == until or is_note_of(uses, end, life, until)
  }

  for done, use in uses {
    invariant has_risen(listed, old listed)
    invariant every earlier in uses[..done] { is_noted(earlier, uses, end, listed) }

    edit until = listed.get_or_insert(use.life, 0)
    if is_zoom(use, uses) { until = max(until, end) }
  }
}

fn Leases.demand(self, life: Size, scene: Span) -> Demand {
  most = @usages[life].most_spares(scene, @frames_in_flight)
  Demand { bytes: @lives.all[life].bytes, most }
}

// The frame mustn't be before the life.
fn Lease.own_in(self, life: Life, frame: Int) -> Size {
  if frame >= life.span.end { return 0 }
  if frame < @second_until { 2 } else { 1 }
}

// The most spares that the open scenes would be dealt, from this frame on.
fn Lease.useful_spares(self, uses: Usage, frame: Size, frames_in_flight: Size) -> i128 {
  if @listed_until <= frame { return 0 }
  uses.most_spares(Span { start: frame, end: @listed_until }, frames_in_flight)
}

fn renew_all(edit leases: [Lease], scene: ScenePlan, lives: ProofOnly<Lives>) -> List<Change> {
  proved require scene.portions.all_distinct(portion => portion.life)
  claim end_in(result, leases)
    and differ_by(leases, old leases, result)
    and are_enough(result, old leases)
  claim bytes_of(lives, result) == shortfall_of(scene.portions, old leases, lives)
  claim are_renewed(leases, old leases, scene.portions, scene.span.end)

  var changes = List<Change>()
  for done, portion in scene.portions {
    invariant end_in(changes, leases)
      and differ_by(leases, old leases, changes)
      and are_enough(changes, old leases)
    invariant bytes_of(lives, changes) == shortfall_of(scene.portions[..done], old leases, lives)
    invariant every change in changes { has_portion(scene.portions[..done], change.life) }

    edit lease = leases[portion.life]
    copies = lease.shortfall(portion)
    lease.renew(portion, scene.span.end)
    changes.push(Change { life: portion.life, own: lease.own, copies })
  }

  changes
}

// How many more copies of its own it needs for a scene to open.
fn Lease.shortfall(self, portion: Portion) -> Size { max(portion.own - @own, 0) }

fn Lease.renew(edit self, portion: Portion, scene_end: Int) {
  (@own, @second_until) = (max(@own, portion.own), max(@second_until, portion.second_until))
  (@listed_until, @due) = (scene_end, portion.spares)
}

// Keeps no more than these copies, and notes any that it loses.
fn Lease.limit(edit self, life: Size, own: Size, spares: i128, edit changes: List<Change>) {
  before = @own + @spares
  (@own, @spares) = (min(@own, own), Size(min(@spares, spares)))
  copies = before - @own - @spares
  if copies > 0 { changes.push(Change { life, own: @own, copies }) }
}
