// Asking the doll for a hint, and her answer.
import worker
import ./aim
import ./rules/game { Game }
import ./rules/hints { Hint }
import ./rules/keepsake
import ./rules/wand { Notch }
import ./session

// A hint lasts until the next move or deep breath is made or taken back.
pub var hint: Hint? = none
pub live is_thinking = think.running
pub live can_ask = session.game.phase == :aiming and session.game.level.is_puzzle()

// Where the wand stood when she was last set thinking.
var asked_at: Notch = 0

pub fn ask() {
  if not @can_ask { return }
  if hints.ready_hint(session.game.level.solution, session.game.moves) is some(answer) {
    return give(answer)
  }

  // Asking the same thing again doesn't make her begin again.
  if think.running and @asked_at == aim.notch { return }
  @hint = none
  @asked_at = aim.notch
  think(session.game, aim.notch)
}

action think(game: Game, notch: Notch) {
  restart if running

  (text, level) = (keepsake.written(game), game.level)
  answer = await worker.run(() => hints.hint_for_written(text, level, notch))

  // If no worker can be loaded, a pause is better than no answer.
  give(answer else hints.hint_for(game, notch))
}

fn give(answer: Hint) {
  @hint = answer
  if answer is :blow(move) { aim.load(move) }
}

// Drops the hint, or the question that she's still thinking about.
pub fn drop() {
  think.stop()
  @hint = none
}
