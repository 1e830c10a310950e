// Why all that isn't granted is room, once no life is using a spare.

part of renamer

pub spec fn Renamer.granted(self, life: Int) -> Int {
  if 0 <= life < @lineages.size { @lineages[life].grant.copies } else { 0 }
}

pub spec fn granted_bytes(lineages: [Lineage]) -> Int {
  lineages.sum(lineage => lineage.grant.copies * lineage.grant.bytes)
}

pub spec fn Renamer.has_granted(self, before: Renamer, life: Int, copies: Int) -> Bool {
  @granted(life) == before.granted(life) + copies and @marks(life) == before.marks(life)
}

pub spec fn Renamer.has_one_more_spare(self, before: Renamer, life: Int) -> Bool {
  @has_lineages_of(before, but: life)
    and @has_granted(before, life, 1)
    and identical(@lineages[life], Lineage {
      ..before.lineages[life],
      grant: @lineages[life].grant,
    })
}

pub spec fn Renamer.has_paid(self) -> Bool {
  every pool in @pools { pool.has_paid() }
}

spec fn Pool.has_paid(self) -> Bool { @owed == 0 or @spares == 0 }

// Whether a life has no slots, of its own or in use.
pub spec fn Renamer.is_bare(self, life: Int) -> Bool {
  @own(life) == 0 and every version in @versions(life) { version.status is not :placed }
}

// The slots that a life has in use or keeps idle.
pub spec fn Renamer.held(self, life: Int) -> Int {
  if 0 <= life < @lineages.size { @lineages[life].held() } else { 0 }
}

spec fn Lineage.held(self) -> Int { @idle + placed(@versions.all) }

spec fn placed(versions: [Version]) -> Int { versions.count(version => version.status is :placed) }

spec fn Lineage.surplus_in(self, pool: Int) -> Int {
  if @pool == pool { @held() - @grant.copies } else { 0 }
}

pub spec fn Renamer.marks(self, life: Int) -> VersionMarks {
  if 0 <= life < @lineages.size { @lineages[life].marks } else { VersionMarks {} }
}

pub spec fn Renamer.has_marks_of(self, other: Renamer) -> Bool {
  every life in 0..@lineages.size { @marks(life) == other.marks(life) }
}

// What they are once this version has been placed.
pub spec fn VersionMarks.after(self, number: Size, took_spare: Bool, own: Int) -> VersionMarks {
  VersionMarks {
    spare: if took_spare { max(@spare, number) } else { @spare },
    second: if took_spare or own >= 2 { max(@second, number) } else { @second },
  }
}

// The latest version that may have taken a slot beyond this many.
pub spec fn VersionMarks.beyond(self, own: Int) -> Int {
  if own >= 2 { @spare } else { @second }
}

spec fn Lineage.keeps_to_marks(self) -> Bool {
  @idle <= @own <= 2
    and (@idle == 0 or @placed_in_order == 0 or @idle < @own)
    and @marks.spare <= @marks.second < @versions.all.size
    and (every number in max(@marks.spare + 1, @first_unplaced)..@versions.all.size {
      @versions.all[number].status is :unplaced
    })
    and placed(@versions.all[@marks.second..]) <= 1
    and if @first_unplaced > @marks.spare { @idle + placed(@versions.all[@marks.spare..]) <= 2 }
}

// How the counts from each mark on compare with each other, and with the count of those in order.
proof fn counts_from_marks(lineage: Lineage) {
  require lineage.is_counted(), lineage.keeps_to_marks()

  spec versions = lineage.versions.all
  spec since_spare = placed(versions[lineage.marks.spare..])
  claim placed(versions[lineage.marks.second..]) <= since_spare
  claim since_spare
    <= if lineage.first_unplaced > lineage.marks.spare { lineage.placed_in_order } else { 1 }
}

// A life holds just its own slots once the versions up to its mark are out of the way.
pub proof fn holds_no_spare(renamer: Renamer, life: Int) {
  require renamer.own(life) > 0

  spec versions = renamer.versions(life)
  spec mark = renamer.marks(life).beyond(renamer.own(life))

  require versions[mark].status is not :unplaced
  require every earlier in 0..mark { versions[earlier].status is :retired }

  claim renamer.held(life) <= renamer.own(life)
}

// If no life holds more than it was granted, each debt can be paid.
pub proof fn owes_nothing(renamer: Renamer) {
  require renamer.has_paid()
  require every life in 0..renamer.lineages.size { renamer.held(life) <= renamer.granted(life) }

  claim renamer.room + granted_bytes(renamer.lineages) == renamer.budget

  // A pool that still owed a slot would have a spare to pay with.
  prove every number, pool in renamer.pools { pool.owed == 0 } by {
    sum_le(renamer.lineages, lineage => lineage.surplus_in(number), _ => 0)
  }
}
