// The game as it stands in its file.
import idmap { Id }
import io
import ./change { Change }
import ./deletion
import ./events { Foul }
import ./game { Game }
import ./game_file
import ./rewrite

pub type Sheet { path: Path, text: Text, pub readonly game: Game }
  claim @game.is_well_formed()
  claim game_file.parse(@text).is_same_as(@game)
  claim every at in @game.stamps() { at.line < game_file.next_line(@text) }
  claim every method { identical(@path, old @path) }

pub fn Sheet.load(path: Path) -> Sheet {
  claim if succeeds { identical(result.path, path) }

  text = io.read_text(path)
  Sheet { path, game: game_file.parse(text), text }
}

// Loads the file again if something else has changed it, and returns true if so.
pub fn Sheet.refresh(edit self) -> Bool {
  claim if succeeds {
    last io.read_text(path, _) returned text and identical(path, @path) and text == @text
  }

  claim if fails { identical(self, old self) }

  text = io.read_text(@path)
  if text == @text { return false }
  @game = game_file.parse(text)
  @text = text
  true
}

pub fn Sheet.next_line(self) -> Size {
  claim every at in @game.stamps() { at.line < result }

  game_file.next_line(@text)
}

// The file is no longer the one that the scorer was shown.
pub data ChangedMeanwhile {}

// The file has the change either way, but a power cut could undo an unsynced one.
pub type Saved = synced | unsynced

// Saves a change to one foul. `proposal` is the game that the change proposes.
pub fn Sheet.commit(edit self, foul: Id<Foul>, change: Change, take proposal: Game) -> Saved {
  require @game.log.has(foul), proposal.log.has(foul)
  proved require proposal.is_well_formed()

  spec game = (old self).game
  spec position = game.log.position_of(foul)
  claim if fails { identical(self, old self) }
  claim if succeeds {
    if change is :deletion {
      deletion.lacks_only(game, @game, position)
    } else {
      identical(@game, old proposal)
    }
  }

  // The one write replaces the text that the scorer was shown with one that reads as the new game.
  claim never uses files except [replace_text]
  claim before replace_text(path, was, now) {
    identical(path, (old self).path)
      and was == (old self).text
      and is_rewritten(was, now, game, foul, change, old proposal)
      and if change is :deletion {
        deletion.lacks_only(game, game_file.parse(now), position)
      } else {
        game_file.parse(now).is_same_as(old proposal)
      }
  }

  claim if succeeds {
    last replace_text(_, _, now) returned saved and now == @text and saved == result
  }

  text = match change {
    :amendment(_) => rewrite.with_foul(@text, proposal.log.foul(foul))
    :remedy(:cancel | :reinstate) => rewrite.with_cancellations(
      @text,
      proposal.log.free_throws_for(proposal.log.position_of(foul)),
    )
    :remedy(:shoot(_)) => {
      late = proposal.log.all_free_throws().last() else panic("the late free throw was added")
      rewrite.with_late_shot(@text, proposal.log.foul(foul).label, late)
    }
    :deletion => rewrite.without_foul(@text, @game.log.foul(foul))
  }

  // The new text is read back first, so that a slip in the reader or the writer can't damage the
  // only record of the game.
  changed = if change is :deletion {
    read_without(text, @game, @game.log.position_of(foul))
  } else {
    if not reads_as(text, proposal) { panic("the rewritten game file reads back as the proposal") }
    proposal
  }

  saved = replace_text(@path, @text, text)
  @text = text
  @game = changed
  saved
}

// True if `now` differs from `was` only in the lines that the change is about.
spec fn is_rewritten(
  was: Str,
  now: Str,
  game: Game,
  foul: Id<Foul>,
  change: Change,
  proposal: Game,
) -> Bool {
  game.log.has(foul) and proposal.log.has(foul) and match change {
    :amendment(_) => now == rewrite.with_foul(was, proposal.log.foul(foul))
    :remedy(:cancel | :reinstate) =>
      rewrite.changes_only(was, now, proposal.log.linked_to(proposal.log.position_of(foul)))
    :remedy(:shoot(_)) => now.starts_with(was)
    :deletion => now == rewrite.without_foul(was, game.log.foul(foul))
  }
}

// The lines below a deleted foul move up, so the game is read again from the new text. It has to be
// `game` in all else.
fn read_without(text: Str, game: Game, position: Size) -> Game {
  require position < game.log.fouls().size

  rest = game_file.parse(text) catch _ { panic("the game file loads without the deleted foul") }
  if not deletion.lacks_only(game, rest, position) {
    panic("the rewritten game file lacks only the deleted foul")
  }

  rest
}

fn reads_as(text: Str, game: Game) -> Bool {
  reread = game_file.parse(text) catch _ { return false }
  reread.is_same_as(game)
}

fn replace_text(path: Path, was: Str, now: Str) -> Saved {
  claim never uses files except [files.read, io.update]
  claim before io.update(updated, _, _, _) { identical(updated, path) }

  // The harm: the scorer is told that a change is in the file, or is safe there, and it isn't.
  claim (succeeds and result == :synced) == (io.update returned _)
  claim if succeeds and result == :unsynced {
    last io.read_text(reread, _) returned text
      and identical(reread, path)
      and has_change(text, was, now)
  }

  var was_unchanged = false
  io.update(path, saved => {
    claim succeeds == (saved is some(bytes) and bytes == was.bytes)
    claim if succeeds { result == now.bytes }

    was_unchanged = saved is some(bytes) and bytes == was.bytes
    if not was_unchanged { fail ChangedMeanwhile {} }
    copy now.bytes
  }) catch io.Error(error) {
    // This reason alone can come after the file was replaced, and only the file can tell if it was.
    if was_unchanged and error.reason is :other {
      text = io.read_text(path) catch _ { fail error }
      if has_change(text, was, now) { return :unsynced }
    }

    fail error
  }

  :synced
}

// True if `text` has gained and lost the lines that turned `was` into `now`. It may differ in
// others, since a failing disk can be slow enough for someone else to change the file again.
fn has_change(text: Str, was: Str, now: Str) -> Bool {
  (before, after, found) = (line_counts(was), line_counts(now), line_counts(text))
  (was.lines() + now.lines()).all(line => {
    wanted = after.get(line) else 0
    gain = wanted - (before.get(line) else 0)
    count = found.get(line) else 0
    gain == 0 or if gain > 0 { count >= wanted } else { count <= wanted }
  })
}

fn line_counts(text: Str) -> Map<Text, Int> {
  var counts = Map<Text, Int>()
  for line in text.lines() { counts.increment(line) }
  counts
}
