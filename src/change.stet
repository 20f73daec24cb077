// The commands that alter a game. Each names one foul, and is previewed, confirmed and saved.
import idmap { Id }
import ./amendment { Amendment }
import ./contradictions
import ./deletion
import ./events { Foul }
import ./game { Game }
import ./remedy { Remedy }

pub type Change = amendment(Amendment) | remedy(Remedy) | deletion

// True if the change has something to do to that foul, and nothing stands in its way.
pub spec fn Change.is_possible(self, game: Game, id: Id<Foul>) -> Bool {
  if not game.log.has(id) { return false }

  was = game.log.foul(id).charge
  match self {
    :amendment(how) =>
      how.applied_to(was) != was and amendment.is_allowed(game, id, how.applied_to(was))
    :remedy(how) => remedy.is_possible(game, game.log.position_of(id), how)
    :deletion => game.log.linked_to(game.log.position_of(id)).is_empty()
  }
}

// True if `proposal` is the game that this change's preview should be made from. For a deletion,
// that has the foul void.
pub spec fn Change.proposes(self, game: Game, id: Id<Foul>, proposal: Game) -> Bool {
  if not game.log.has(id) { return false }

  was = game.log.foul(id).charge
  match self {
    :amendment(how) => amendment.is_amended(game, proposal, id, how.applied_to(was))
      and contradictions.adds_none(game, proposal)
    :remedy(how) => remedy.is_remedied(game, proposal, id, how)
    :deletion => amendment.is_amended(game, proposal, id, Amendment.void.applied_to(was))
  }
}

// True if `after` is `before` with this change made to that foul, and nothing else changed.
pub spec fn Change.is_made(self, before: Game, id: Id<Foul>, after: Game) -> Bool {
  before.log.has(id) and match self {
    :amendment(_) | :remedy(_) => @proposes(before, id, after)
    :deletion => deletion.lacks_only(before, after, before.log.position_of(id))
  }
}
