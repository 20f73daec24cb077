// Puts a foul's wrong free throws right.
import idmap { Id }
import ./audit
import ./events { Foul }
import ./game { Game }

pub table Remedy | needs: Str {
  cancel         | "wrongly awarded"
  reinstate      | "cancelled"
}

// The foul has no free throw of the sort that the remedy needs.
pub data NothingToDo { label: Text, remedy: Remedy }

// Returns the game as it would be after the remedy.
pub fn propose(game: Game, id: Id<Foul>, remedy: Remedy) -> Game {
  require game.log.has(id)

  position = game.log.position_of(id)
  shots = match remedy {
    :cancel => audit.mistakes_for(game, position)
      .filter_map(mistake => if mistake is :awarded(shot) { shot } else { none })
    :reinstate => game.log.free_throws_for(position).filter(shot => shot.is_cancelled)
  }

  if shots.is_empty() { fail NothingToDo { label: game.log.foul(id).label, remedy } }

  var next = game
  next.log.set_cancelled(Set.of(shots), remedy is :cancel)
  next
}
