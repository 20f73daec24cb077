// Amends a foul, unless that would contradict another event.
import idmap { Id }
import ./contradictions { Contradiction }
import ./events { Charge, Foul, Kind, Player }
import ./game { Game }

pub type Amendment = charge(Player, Kind?) | kind(Kind) | void | restore

// Charging a void foul also restores it, since it may be one that its old player can't be given.
pub fn Amendment.applied_to(self, charge: Charge) -> Charge {
  // Each part of the charge is what the scorer gave, or else stays as it was.
  claim result.player == if self is :charge(player, _) { player } else { charge.player }
  claim result.kind == if self is :charge(_, some(kind)) | :kind(kind) { kind } else { charge.kind }
  claim result.is_void == (self is :void or (self is :kind(_) and charge.is_void))

  match self {
    :charge(player, kind) => Charge { player, kind: kind else charge.kind }
    :kind(kind) => Charge { ..charge, kind }
    :void => Charge { ..charge, is_void: true }
    :restore => Charge { ..charge, is_void: false }
  }
}

// The contradictions that an amendment, or a late free throw, would have added.
pub data Refusal { contradictions: List<Contradiction> }

// Returns the game as it would be with the foul charged this way. A contradiction that the game
// already has is no reason to refuse, or a game that needed two amendments could get neither.
pub fn propose(game: Game, id: Id<Foul>, charge: Charge) -> Game {
  require game.log.has(id)
  proved require game.is_well_formed()

  // It's refused exactly when it would add a contradiction, and the refusal lists those that it
  // would add.
  claim succeeds == is_allowed(game, id, charge)
  claim if fails Refusal(refusal) {
    every contradiction: Contradiction {
      refusal.contradictions.has(contradiction)
        == contradictions.is_added(game, amended(game, id, charge), contradiction)
    }
  }

  claim if succeeds {
    is_amended(game, result, id, charge)
      and contradictions.adds_none(game, result)
      and result.is_well_formed()
  }

  // The harm: a scorer who knows that a foul never happened can't say so.
  claim if charge == Charge { ..game.log.foul(id).charge, is_void: true } { succeeds }

  // The harm: a sound game never comes to have someone who plays on after fouling out.
  claim if succeeds and contradictions.find(game).is_empty() {
    every i, foul in result.log.fouls() {
      if contradictions.fouls_out(result.log.fouls(), i, game.setup.player_foul_limit) {
        contradictions.never_appears_after(result, foul.charge.player, foul.at)
      }
    }
  }

  proposal = amended(game, id, charge)
  proof if charge == Charge { ..game.log.foul(id).charge, is_void: true } {
    contradictions.voiding_adds_none(game, proposal, game.log.position_of(id))
  }

  added = contradictions.added(game, proposal)
  if not added.is_empty() { fail Refusal { contradictions: added } }
  proof if contradictions.find(game).is_empty() {
    contradictions.appearing_is_a_contradiction(proposal)
  }

  proposal
}

pub spec fn is_allowed(game: Game, id: Id<Foul>, charge: Charge) -> Bool {
  game.log.has(id) and contradictions.adds_none(game, amended(game, id, charge))
}

// True if `after` is `before` with that foul's charge replaced, and nothing else changed.
pub spec fn is_amended(before: Game, after: Game, id: Id<Foul>, charge: Charge) -> Bool {
  before.log.has(id)
    and after.log.has(id)
    and after.log.position_of(id) == before.log.position_of(id)
    and identical(after, Game { ..before, log: after.log })
    and after.log.fouls() == before.log.fouls()
      .with_item_at(before.log.position_of(id), Foul { ..before.log.foul(id), charge })
    and after.log.all_free_throws() == before.log.all_free_throws()
    and every index in 0..before.log.all_free_throws().size {
      after.log.foul_of(index) == before.log.foul_of(index)
    }
}

fn amended(game: Game, id: Id<Foul>, charge: Charge) -> Game {
  require game.log.has(id)

  claim is_amended(game, result, id, charge)
  claim result.stamps() == game.stamps()
  claim if game.is_well_formed() { result.is_well_formed() }

  var next = game
  next.log.set_charge(id, charge)
  next
}
