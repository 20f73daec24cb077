// Amends a foul, unless that would contradict another event.
import idmap { Id }
import ./conflicts { Conflict }
import ./events { Charge, Foul, Kind, Player }
import ./game { Game }

pub type Change = charge(Player, Kind?) | kind(Kind) | void | restore

// Charging a void foul also restores it, since it may be one that its old player can't be given.
pub fn Change.applied_to(self, charge: Charge) -> Charge {
  match self {
    :charge(player, kind) => Charge { player, kind: kind else charge.kind }
    :kind(kind) => Charge { ..charge, kind }
    :void => Charge { ..charge, is_void: true }
    :restore => Charge { ..charge, is_void: false }
  }
}

// The contradictions that an amendment would have added.
pub data Refusal { conflicts: List<Conflict> }

// Returns the game as it would be with the foul charged this way. A conflict that the game already
// has is no reason to refuse, or a game that needed two amendments could get neither.
pub fn propose(game: Game, id: Id<Foul>, charge: Charge) -> Game {
  require game.log.has(id)
  proved require game.is_well_formed()

  // It's refused exactly when it would add a conflict.
  claim succeeds == conflicts.find(amended(game, id, charge))
    .all(conflict => conflicts.find(game).any(known => known.key() == conflict.key()))
  claim if succeeds {
    identical(result, amended(game, id, charge)) and result.is_well_formed()
  }

  // The harm: a sound game never comes to have someone who plays on after fouling out.
  claim if succeeds and conflicts.find(game).is_empty() {
    every i, foul in result.log.fouls() {
      if conflicts.fouls_out(result.log.fouls(), i, game.setup.player_foul_limit) {
        conflicts.never_appears_after(result, foul.charge.player, foul.at)
      }
    }
  }

  proposal = amended(game, id, charge)
  known = Set.of(conflicts.find(game).map(conflict => conflict.key()))
  added = conflicts.find(proposal).filter(conflict => not known.has(conflict.key()))
  if not added.is_empty() { fail Refusal { conflicts: added } }
  proposal
}

fn amended(game: Game, id: Id<Foul>, charge: Charge) -> Game {
  require game.log.has(id)

  claim identical(result, Game { ..game, log: result.log })
  claim result.log.has(id) and result.log.foul(id) == Foul { ..game.log.foul(id), charge }
  claim if game.is_well_formed() { result.is_well_formed() }

  var next = game
  next.log.set_charge(id, charge)
  prove next.log.fouls().map(foul => foul.at) == game.log.fouls().map(foul => foul.at)
  prove next.stamps() == game.stamps()
  next
}
