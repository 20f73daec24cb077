// A game's fouls and free throws, and the links between them.
import idmap { Groups, Id, IdMap, NamedIdMap }
import unicode
import ./events { Charge, Foul, FreeThrow }

// A log has no way to remove anything, so its fouls and free throws stay in the order of the game.
// `delete` takes a foul's line out of the file, and a new log is read from what's left. An Id from
// the old log doesn't carry over to that one.
pub type FoulLog {
  labeled: NamedIdMap<Text, Foul> = NamedIdMap.new(),
  free_throws: IdMap<FreeThrow> = IdMap.new(),
  links: Groups<Foul, FreeThrow> = Groups.new(),
}
  // A free throw has at most one foul in a Groups. These say that it has one, and that it exists.
  claim @links.joins(@labeled.by_id, @free_throws)
  claim every id: Id<FreeThrow> {
    if @free_throws.has(id) { @links.owner_of(id) is not none }
  }

  // Each foul is filed under its own label.
  claim every key: Text {
    if @labeled.find(key) is some(id) { key == unicode.name_key(@labeled.at(id).label) }
  }
  claim every id: Id<Foul> {
    if @labeled.has(id) { @labeled.find(unicode.name_key(@labeled.at(id).label)) == id }
  }

  // Which of a foul's free throws stand depends on their order.
  claim every foul: Id<Foul> { in_order(@links.members_of(foul), @free_throws) }

spec fn in_order(ids: [Id<FreeThrow>], free_throws: IdMap<FreeThrow>) -> Bool {
  every j in 0..ids.size {
    every i in 0..j {
      free_throws.has(ids[i])
        and free_throws.has(ids[j])
        and free_throws.position_of(ids[i]) < free_throws.position_of(ids[j])
    }
  }
}

pub fn FoulLog.new() -> FoulLog { FoulLog {} }

pub fn FoulLog.fouls(self) -> [Foul] { @labeled.by_id.values }

pub fn FoulLog.all_free_throws(self) -> [FreeThrow] { @free_throws.values }

pub fn FoulLog.has(self, id: Id<Foul>) -> Bool { @labeled.has(id) }

pub fn FoulLog.find(self, label: Str) -> Id<Foul>? {
  claim every id: Id<Foul> {
    (result == id) == (@has(id) and unicode.name_key(@foul(id).label) == unicode.name_key(label))
  }

  @labeled.find(unicode.name_key(label))
}

pub fn FoulLog.position_of(self, id: Id<Foul>) -> Size {
  require @has(id)

  @labeled.by_id.position_of(id)
}

pub fn FoulLog.foul(self, id: Id<Foul>) -> Foul {
  require @has(id)

  @labeled.at(id)
}

// The position in `fouls` of the foul that the free throw at `index` is linked to, or -1 if
// there's no such free throw.
pub spec fn FoulLog.foul_of(self, index: Int) -> Int {
  claim if 0 <= index < @all_free_throws().size { 0 <= result < @fouls().size }

  if not 0 <= index < @all_free_throws().size { return -1 }
  foul = @links.owner_of(@free_throws.id_at(index)) else return -1
  @position_of(foul)
}

pub spec fn FoulLog.linked_to(self, position: Int) -> [FreeThrow] {
  range_list(0, @all_free_throws().size)
    .filter(index => @foul_of(index) == position)
    .map(index => @all_free_throws()[index])
}

// The free throws that are recorded for the foul at this position in `fouls`.
pub fn FoulLog.free_throws_for(self, position: Size) -> List<FreeThrow> {
  require position < @fouls().size

  claim result == @linked_to(position)

  members = @links.members_of(@labeled.by_id.id_at(position))
  spec held = members.map(id => Int(@free_throws.position_of(id)))
  spec linked = range_list(0, @all_free_throws().size).filter(index => @foul_of(index) == position)
  prove every index in held {
    0 <= index < @all_free_throws().size and @foul_of(index) == position
  }

  prove every index in held { linked.has(index) } by {
    prove range_list(0, @all_free_throws().size)[index] == index
  }

  prove every index in linked { members.has(@free_throws.id_at(index)) }
  prove every index in linked { held.has(index) }
  prove held == linked by { same_members_sorted(held, linked, (a, b) => a < b) }
  members.map(id => @free_throws.at(id))
}

// Those of them that count as shot.
pub fn FoulLog.uncancelled_for(self, position: Size) -> List<FreeThrow> {
  require position < @fouls().size

  claim result == @linked_to(position).filter(shot => not shot.is_cancelled)

  var shots = @free_throws_for(position)
  shots.retain(shot => not shot.is_cancelled)
  shots
}

pub fn FoulLog.is_same_as(self, other: FoulLog) -> Bool {
  claim result
    == (@fouls() == other.fouls()
      and @all_free_throws() == other.all_free_throws()
      and every index in 0..@all_free_throws().size { @foul_of(index) == other.foul_of(index) })

  @fouls() == other.fouls()
    and @all_free_throws() == other.all_free_throws()
    and @linked_positions() == other.linked_positions()
}

// The position in `fouls` of each free throw's foul.
pub fn FoulLog.linked_positions(self) -> List<Size> {
  claim result.size == @all_free_throws().size
  claim every index, position in result { position == @foul_of(index) }

  List.filled_by(
    @free_throws.size(),
    index => @position_of(
      @links.owner_of(@free_throws.id_at(index)) else panic("every free throw has a foul")
    ),
  )
}

// Returns false, and adds nothing, if another foul has the same label.
pub fn FoulLog.add_foul(edit self, take foul: Foul) -> Bool {
  claim result == ((old self).find((old foul).label) is none)
  claim @fouls() == if result { (old self).fouls() + [old foul] } else { (old self).fouls() }
  claim @all_free_throws() == (old self).all_free_throws()
  claim every index in 0..@all_free_throws().size { @foul_of(index) == (old self).foul_of(index) }

  key = unicode.name_key(foul.label)
  @labeled.add(key, foul) is not none
}

pub fn FoulLog.add_free_throw(edit self, foul: Id<Foul>, take free_throw: FreeThrow) {
  require @has(foul)

  claim @fouls() == (old self).fouls()
  claim @all_free_throws() == (old self).all_free_throws() + [old free_throw]
  claim @foul_of((old self).all_free_throws().size) == @position_of(foul)
  claim every index in 0..(old self).all_free_throws().size {
    @foul_of(index) == (old self).foul_of(index)
  }

  spec before = self
  id = @free_throws.add(free_throw)
  @links.put(foul, id)
  prove @links.members_of(foul) == before.links.members_of(foul) + [id]
  prove every other: Id<Foul> {
    if other != foul { @links.members_of(other) == before.links.members_of(other) }
  }
}

pub fn FoulLog.set_charge(edit self, id: Id<Foul>, take charge: Charge) {
  require @has(id)

  // That foul's charge changes. The other fouls, the free throws and their links don't.
  claim @foul(id) == Foul { ..(old self).foul(id), charge: old charge }
  claim @fouls().size == (old self).fouls().size
  claim every i in 0..@fouls().size {
    if i != (old self).position_of(id) { @fouls()[i] == (old self).fouls()[i] }
  }

  claim identical(@free_throws, old @free_throws) and identical(@links, old @links)
  claim every index in 0..@all_free_throws().size { @foul_of(index) == (old self).foul_of(index) }

  @labeled.at(id).charge = charge
}

pub fn FoulLog.set_cancelled(edit self, shots: Set<FreeThrow>, is_cancelled: Bool) {
  // Only those free throws' marks change. None is removed, or linked to another foul.
  claim @all_free_throws().size == (old self).all_free_throws().size
  claim every index, was in (old self).all_free_throws() {
    @all_free_throws()[index]
      == if shots.has(was) { FreeThrow { ..was, is_cancelled } } else { was }
  }

  claim identical(@labeled, old @labeled) and identical(@links, old @links)
  claim every index in 0..@all_free_throws().size { @foul_of(index) == (old self).foul_of(index) }

  spec before = @all_free_throws()
  for index in 0..@free_throws.size() {
    invariant every i, was in before {
      @all_free_throws()[i]
        == if i < index and shots.has(was) { FreeThrow { ..was, is_cancelled } } else { was }
    }

    edit shot = @free_throws.at(@free_throws.id_at(index))
    if shots.has(shot) { shot.is_cancelled = is_cancelled }
  }
}
