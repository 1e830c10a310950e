// The plain version of the renamer, for the plain scheduler. It searches a life's versions whenever
// it needs to know something, and only counts the memory, so its slots have no numbers.

import ./leases { Change }
import ./lives { Life, LifeUse }
import ./sequence { Access }

// A use of a life, and the version that it means.
pub data Binding { life: Size, access: Access, version: Size }

// A binding is renamed if an earlier version of the life is still in use.
pub data Placement { life: Size, access: Access, is_renamed: Bool }

type Version { number: Size, has_slot: Bool, users: Size }

type Lineage {
  // The versions that are still wanted, oldest first. The newest is always among them.
  versions: List<Version>,
  life: Life,
  own: Size = 0,
  idle: Size = 0,
}

pub type Renamer {
  lineages: List<Lineage>,
  // Lives with the same number of bytes share their spares, and their debts.
  spares: Map<Int, Int>,
  debts: Map<Int, Int>,
  pub readonly room: Size,
}

pub fn Renamer.new(lives: [Life], budget: Size) -> Renamer {
  first = Version { number: 0, has_slot: false, users: 0 }
  zeros = Map.of(lives, life => (Int(life.bytes), 0))
  lineages = lives.map(life => Lineage { versions: [first], life })
  Renamer { lineages, spares: zeros, debts: zeros, room: budget }
}

pub fn Renamer.grant(edit self, change: Change) {
  edit lineage = @lineages[change.life]
  @room -= change.copies * lineage.life.bytes
  @spares[lineage.life.bytes] += change.copies
  if lineage.own == 0 and lineage.life.starts_black {
    lineage.versions[0].has_slot = true
    @spares[lineage.life.bytes] -= 1
  }

  @set_own(change.life, change.own)
}

pub fn Renamer.has_room_for(self, life: Size) -> Bool {
  bytes = @lineages[life].life.bytes
  @debts[bytes] > 0 or bytes <= @room
}

pub fn Renamer.grant_spare(edit self, life: Size) {
  bytes = @lineages[life].life.bytes
  if @debts[bytes] > 0 {
    @debts[bytes] -= 1
  } else {
    @room -= bytes
    @spares[bytes] += 1
  }
}

pub fn Renamer.lapse(edit self, change: Change) {
  @set_own(change.life, change.own)
  edit lineage = @lineages[change.life]
  @debts[lineage.life.bytes] += change.copies
  if change.own == 0 { @spares[lineage.life.bytes] += lineage.versions.size }
}

pub fn Renamer.pay_debts(edit self) {
  for bytes, edit debt in @debts {
    paid = min(debt, @spares[bytes])
    debt -= paid
    @spares[bytes] -= paid
    @room += paid * bytes
  }
}

fn Renamer.set_own(edit self, life: Size, own: Size) {
  edit lineage = @lineages[life]
  @spares[lineage.life.bytes] += lineage.idle
  (lineage.own, lineage.idle) = (own, max(own - lineage.placed_in_order(), 0))
  @spares[lineage.life.bytes] -= lineage.idle
}

// Binds the next task's uses to versions. Tasks have to be bound in the order they were written.
pub fn Renamer.bind(edit self, uses: [LifeUse]) -> List<Binding> {
  var bindings = List<Binding>()
  for LifeUse { life, access } in uses {
    edit versions = @lineages[life].versions
    newest = versions.size - 1
    if access is :overwrite {
      version = versions[newest].number + 1
      versions.push(Version { number: version, has_slot: false, users: 1 })
      bindings.push(Binding { life, access, version })
      @retire_if_unwanted(life, newest)
    } else {
      versions[newest].users += 1
      bindings.push(Binding { life, access, version: versions[newest].number })
    }
  }

  bindings
}

// Returns a life that a task overwrites, if there's no memory for it yet.
pub fn Renamer.shortage(self, bindings: [Binding]) -> Size? {
  for at, binding in bindings {
    if not @needs_spare(binding) { continue }
    bytes = @lineages[binding.life].life.bytes
    taken = bindings[..at].count(other => {
      @lineages[other.life].life.bytes == bytes and @needs_spare(other)
    })

    if taken >= @spares[bytes] { return binding.life }
  }

  none
}

// Gives a task that's starting all of its memory at once, so that it never holds some and waits for
// more. It mustn't have a shortage.
pub fn Renamer.place(edit self, bindings: [Binding]) -> List<Placement> {
  var placements = List<Placement>()
  for binding in bindings {
    Binding { life, access, version } = binding
    needs_spare = @needs_spare(binding)
    edit lineage = @lineages[life]
    at = lineage.position(version)
    if access is :overwrite {
      lineage.versions[at].has_slot = true
      if needs_spare { @spares[lineage.life.bytes] -= 1 } else { lineage.idle -= 1 }
    }

    expect lineage.versions[at].has_slot
    placements.push(Placement { life, access, is_renamed: access is :overwrite and at > 0 })
  }

  placements
}

// Records that a task has finished with its lives.
pub fn Renamer.release(edit self, bindings: [Binding]) {
  for binding in bindings {
    edit lineage = @lineages[binding.life]
    at = lineage.position(binding.version)
    lineage.versions[at].users -= 1
    @retire_if_unwanted(binding.life, at)
  }
}

pub fn Renamer.has_memory(self, life: Size) -> Bool { @lineages[life].own > 0 }

pub fn Renamer.needs_spare(self, binding: Binding) -> Bool {
  if binding.access is not :overwrite { return false }
  lineage = @lineages[binding.life]
  lineage.idle == 0 or lineage.versions[lineage.first_unplaced()].number != binding.version
}

fn Renamer.retire_if_unwanted(edit self, life: Size, at: Size) {
  edit lineage = @lineages[life]
  if lineage.versions[at].users > 0 or at == lineage.versions.size - 1 { return }

  if not lineage.versions.remove(at).has_slot { return }
  if lineage.idle + lineage.placed_in_order() < lineage.own {
    lineage.idle += 1
  } else {
    @spares[lineage.life.bytes] += 1
  }
}

fn Lineage.position(self, version: Size) -> Size {
  @versions.partition_point(earlier => earlier.number < version)
}

// Finds the first version whose writer hasn't started.
fn Lineage.first_unplaced(self) -> Size {
  @versions.find_where(version => version.number > 0 and not version.has_slot) else @versions.size
}

fn Lineage.placed_in_order(self) -> Size {
  @versions[..@first_unplaced()].count(version => version.has_slot)
}
