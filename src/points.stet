// What the wrong and the cancelled free throws are worth to each team.
import ./audit { Finding }
import ./events { FreeThrow, Side }
import ./game { Game }

pub data Account { to_cancel: Size, cancelled: Size, shots_owed: Size }

// `found` is the game's wrong free throws.
pub fn account(game: Game, found: [Finding], side: Side) -> Account {
  Account {
    to_cancel: found.count(finding => finding.wrong is :awarded(shot) and scores_for(shot, side)),
    cancelled: game.log.all_free_throws()
      .count(shot => shot.is_cancelled and scores_for(shot, side)),
    shots_owed: found.count(finding => finding.wrong is :missed(team, _) and team == side),
  }
}

// A team's points from free throws. The file has no others.
pub fn score(game: Game, side: Side) -> Size {
  game.log.all_free_throws().count(shot => not shot.is_cancelled and scores_for(shot, side))
}

// A free throw's point belongs to its shooter's team, even if that team fouled.
fn scores_for(shot: FreeThrow, side: Side) -> Bool { shot.is_made and shot.shooter.side == side }
