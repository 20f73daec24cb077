// A game's fouls and free throws, and the links between them.
import idmap { Groups, Id, IdMap, NamedIdMap }
import unicode
import ./events { Charge, Foul, FreeThrow }

// Nothing is ever removed, so the fouls and the free throws stay in the order of the game.
pub type FoulLog {
  labeled: NamedIdMap<Text, Foul> = NamedIdMap.new(),
  free_throws: IdMap<FreeThrow> = IdMap.new(),
  links: Groups<Foul, FreeThrow> = Groups.new(),
}
  // A free throw has at most one foul in a Groups. These say that it has one, and that it exists.
  claim @links.joins(@labeled.by_id, @free_throws)
  claim every id: Id<FreeThrow> {
    if @free_throws.has(id) { @links.owner_of(id) is not none }
  }

pub fn FoulLog.new() -> FoulLog { FoulLog {} }

pub fn FoulLog.fouls(self) -> [Foul] { @labeled.by_id.values }

pub fn FoulLog.all_free_throws(self) -> [FreeThrow] { @free_throws.values }

pub fn FoulLog.has(self, id: Id<Foul>) -> Bool { @labeled.has(id) }

pub fn FoulLog.find(self, label: Str) -> Id<Foul>? { @labeled.find(unicode.name_key(label)) }

pub fn FoulLog.position_of(self, id: Id<Foul>) -> Size {
  require @has(id)

  @labeled.by_id.position_of(id)
}

pub fn FoulLog.foul(self, id: Id<Foul>) -> Foul {
  require @has(id)

  @labeled.at(id)
}

// The free throws that were shot for the foul at this position in `fouls`.
pub fn FoulLog.free_throws_for(self, position: Size) -> List<FreeThrow> {
  require position < @fouls().size

  @links.members_of(@labeled.by_id.id_at(position)).map(id => @free_throws.at(id))
}

// Returns false, and adds nothing, if another foul has the same label.
pub fn FoulLog.add_foul(edit self, take foul: Foul) -> Bool {
  key = unicode.name_key(foul.label)
  @labeled.add(key, foul) is not none
}

pub fn FoulLog.add_free_throw(edit self, foul: Id<Foul>, take free_throw: FreeThrow) {
  require @has(foul)

  @links.put(foul, @free_throws.add(free_throw))
}

pub fn FoulLog.set_charge(edit self, id: Id<Foul>, take charge: Charge) {
  require @has(id)

  // That foul's charge changes. The other fouls, the free throws and their links don't.
  claim @foul(id) == Foul { ..(old self).foul(id), charge: old charge }
  claim @fouls().size == (old self).fouls().size
  claim every i in 0..@fouls().size {
    if i != (old self).position_of(id) { @fouls()[i] == (old self).fouls()[i] }
  }

  claim identical(@free_throws, old @free_throws) and identical(@links, old @links)

  @labeled.at(id).charge = charge
}
