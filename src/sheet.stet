// The game as it stands in its file.
import io
import ./game { Game }
import ./game_file

pub type Sheet { path: Path, text: Text, pub readonly game: Game }

pub fn Sheet.load(path: Path) -> Sheet {
  text = io.read_text(path)
  Sheet { path, game: game_file.parse(text), text }
}

// Loads the file again if something else has changed it, and returns true if so.
pub fn Sheet.refresh(edit self) -> Bool {
  text = io.read_text(@path)
  if text == @text { return false }
  @game = game_file.parse(text)
  @text = text
  true
}
