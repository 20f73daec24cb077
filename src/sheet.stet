// The game as it stands in its file.
import idmap { Id }
import io
import ./events { Foul }
import ./game { Game }
import ./game_file

pub type Sheet { path: Path, text: Text, pub readonly game: Game }
  claim @game.is_well_formed()

pub fn Sheet.load(path: Path) -> Sheet {
  text = io.read_text(path)
  Sheet { path, game: game_file.parse(text), text }
}

// Loads the file again if something else has changed it, and returns true if so.
pub fn Sheet.refresh(edit self) -> Bool {
  text = io.read_text(@path)
  if text == @text { return false }
  @game = game_file.parse(text)
  @text = text
  true
}

// The file is no longer the one that the scorer was shown.
pub data ChangedMeanwhile {}

// Saves `amended`, which is this sheet's game with one foul changed.
pub fn Sheet.commit(edit self, take amended: Game, foul: Id<Foul>) {
  require amended.log.has(foul)
  proved require amended.is_well_formed()

  claim if fails { identical(self, old self) }

  text = game_file.with_foul(@text, amended.log.foul(foul))
  io.update(@path, saved => {
    if saved is some(bytes) and bytes == @text.bytes {
      copy text.bytes
    } else {
      fail ChangedMeanwhile {}
    }
  })

  @text = text
  @game = amended
}
