// The game as it stands in its file.
import idmap { Id }
import io
import ./deletion
import ./events { Foul }
import ./game { Game }
import ./game_file

pub type Sheet { path: Path, text: Text, pub readonly game: Game }
  claim @game.is_well_formed()
  claim game_file.parse(@text).is_same_as(@game)
  claim every at in @game.stamps() { at.line < game_file.next_line(@text) }
  claim every method { identical(@path, old @path) }

pub fn Sheet.load(path: Path) -> Sheet {
  claim if succeeds { identical(result.path, path) }

  text = io.read_text(path)
  Sheet { path, game: game_file.parse(text), text }
}

// Loads the file again if something else has changed it, and returns true if so.
pub fn Sheet.refresh(edit self) -> Bool {
  claim if succeeds {
    last io.read_text(path, _) returned text and identical(path, @path) and text == @text
  }

  claim if fails { identical(self, old self) }

  text = io.read_text(@path)
  if text == @text { return false }
  @game = game_file.parse(text)
  @text = text
  true
}

pub fn Sheet.next_line(self) -> Size {
  claim every at in @game.stamps() { at.line < result }

  game_file.next_line(@text)
}

// The file is no longer the one that the scorer was shown.
pub data ChangedMeanwhile {}

// The file has the change either way, but a power cut could undo an unsynced one.
pub type Saved = synced | unsynced

// Saves `amended`, which is this sheet's game with one foul changed.
pub fn Sheet.commit_amendment(edit self, take amended: Game, foul: Id<Foul>) -> Saved {
  require amended.log.has(foul)
  proved require amended.is_well_formed()

  claim if fails { identical(self, old self) }
  claim if succeeds { identical(@game, old amended) }

  // The one write replaces the text that the scorer was shown with one that reads as `amended`.
  claim never uses files except [replace_text]
  claim before replace_text(path, was, now) {
    identical(path, (old self).path)
      and was == (old self).text
      and game_file.parse(now).is_same_as(old amended)
  }

  claim if succeeds {
    @text == game_file.with_foul(old @text, (old amended).log.foul(foul))
  }

  claim if succeeds {
    last replace_text(_, _, now) returned saved and now == @text and saved == result
  }

  @save(game_file.with_foul(@text, amended.log.foul(foul)), amended)
}

// Saves `amended`, which is this sheet's game with one foul's free throws cancelled or reinstated,
// or with a late one added.
pub fn Sheet.commit_free_throws(edit self, take amended: Game, foul: Id<Foul>) -> Saved {
  require amended.log.has(foul)
  proved require amended.is_well_formed()

  claim if fails { identical(self, old self) }
  claim if succeeds { identical(@game, old amended) }

  // The one write replaces the text that the scorer was shown with one that reads as `amended`.
  claim never uses files except [replace_text]
  claim before replace_text(path, was, now) {
    identical(path, (old self).path)
      and was == (old self).text
      and game_file.parse(now).is_same_as(old amended)
  }

  claim if succeeds {
    last replace_text(_, _, now) returned saved and now == @text and saved == result
  }

  // Either a line is added at the end, or only the lines of that foul's free throws change.
  spec log = (old amended).log
  claim if succeeds {
    if log.all_free_throws().size > (old self).game.log.all_free_throws().size {
      @text.starts_with(old @text)
    } else {
      game_file.changes_only(old @text, @text, log.linked_to(log.position_of(foul)))
    }
  }

  text = match amended.log.all_free_throws().get(@game.log.all_free_throws().size) {
    some(late) => game_file.with_late_shot(@text, amended.log.foul(foul).label, late)
    none => game_file.with_cancellations(
      @text,
      amended.log.free_throws_for(amended.log.position_of(foul)),
    )
  }

  @save(text, amended)
}

// Saves this sheet's game without one foul. The lines below it move up, so the game is read again
// from the new text, and has to be the same in all else.
pub fn Sheet.commit_deletion(edit self, foul: Id<Foul>) -> Saved {
  require @game.log.has(foul)

  spec game = (old self).game
  claim if fails { identical(self, old self) }
  claim if succeeds { deletion.lacks_only(game, @game, game.log.position_of(foul)) }

  // The one write replaces the text that the scorer was shown with that text less the foul's line.
  claim never uses files except [replace_text]
  claim before replace_text(path, was, now) {
    identical(path, (old self).path)
      and was == (old self).text
      and now == game_file.without_foul(was, game.log.foul(foul))
      and deletion.lacks_only(game, game_file.parse(now), game.log.position_of(foul))
  }

  claim if succeeds {
    last replace_text(_, _, now) returned saved and now == @text and saved == result
  }

  text = game_file.without_foul(@text, @game.log.foul(foul))
  rest = game_file.parse(text) catch _ { panic("the game file loads without the deleted foul") }
  if not deletion.lacks_only(@game, rest, @game.log.position_of(foul)) {
    panic("the rewritten game file lacks only the deleted foul")
  }

  saved = replace_text(@path, @text, text)
  @text = text
  @game = rest
  saved
}

// The new text is read back first, so that a slip in the reader or the writer can't damage the only
// record of the game.
fn Sheet.save(edit self, take text: Text, take amended: Game) -> Saved {
  proved require amended.is_well_formed()

  if not reads_as(text, amended) {
    panic("the rewritten game file reads back as the amended game")
  }

  saved = replace_text(@path, @text, text)
  @text = text
  @game = amended
  saved
}

fn reads_as(text: Str, game: Game) -> Bool {
  reread = game_file.parse(text) catch _ { return false }
  reread.is_same_as(game)
}

fn replace_text(path: Path, was: Str, now: Str) -> Saved {
  claim never uses files except [files.read, io.update]
  claim before io.update(updated, _, _, _) { identical(updated, path) }

  // The harm: the scorer is told that a change is in the file, or is safe there, and it isn't.
  claim (succeeds and result == :synced) == (io.update returned _)
  claim if succeeds and result == :unsynced {
    last io.read_text(reread, _) returned text
      and identical(reread, path)
      and has_change(text, was, now)
  }

  var was_unchanged = false
  io.update(path, saved => {
    claim succeeds == (saved is some(bytes) and bytes == was.bytes)
    claim if succeeds { result == now.bytes }

    was_unchanged = saved is some(bytes) and bytes == was.bytes
    if not was_unchanged { fail ChangedMeanwhile {} }
    copy now.bytes
  }) catch io.Error(error) {
    // This reason alone can come after the file was replaced, and only the file can tell if it was.
    if was_unchanged and error.reason is :other {
      text = io.read_text(path) catch _ { fail error }
      if has_change(text, was, now) { return :unsynced }
    }

    fail error
  }

  :synced
}

// True if `text` has gained and lost the lines that turned `was` into `now`. It may differ in
// others, since a failing disk can be slow enough for someone else to change the file again.
fn has_change(text: Str, was: Str, now: Str) -> Bool {
  (before, after, found) = (line_counts(was), line_counts(now), line_counts(text))
  (was.lines() + now.lines()).all(line => {
    wanted = after.get(line) else 0
    gain = wanted - (before.get(line) else 0)
    count = found.get(line) else 0
    gain == 0 or if gain > 0 { count >= wanted } else { count <= wanted }
  })
}

fn line_counts(text: Str) -> Map<Text, Int> {
  var counts = Map<Text, Int>()
  for line in text.lines() { counts.increment(line) }
  counts
}
