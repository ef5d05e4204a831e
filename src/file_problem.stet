// Why a season's file can't be played or saved, and how the player is told.
import io
import ./save_format { Flaw }

pub type Problem =
  | flawed(Flaw)
  | in_use
  | already_begun
  | cannot_open(io.Error)
  | cannot_create(io.Error)
  | cannot_save(io.Error)

pub fn Problem.message(self, path: Path) -> LogLine {
  match self {
    :flawed(:not_a_season) => "{path} isn't a season"
    :flawed(:damaged) => "the season in {path} has been cut short or damaged"
    :in_use => "another copy of the game is playing {path}"
    :already_begun => "{path} already exists, so leave out HILL to resume it"
    :cannot_open(e) => "can't open the season: {e}"
    :cannot_create(e) => "can't create the season: {e}"
    :cannot_save(io.Error { reason: :changed | :exists, .. }) =>
      "{path}: the file has changed, so the season wasn't saved"
    :cannot_save(e) => "can't save the season, so the game has stopped: {e}"
  }
}
