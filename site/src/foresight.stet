// Look ahead: the switch, and the forecast of the wand's bubble. It changes nothing else.
import storage
import worker
import ./aim
import ./rules/forecast { Forecast, foretell }
import ./rules/game { Game }
import ./rules/wand { Move }
import ./session

// A wand that's sweeping past a notch isn't worth a worker's time.
const dwell = 40ms

live setting = storage.slot("look_ahead", false)
pub live is_on = @setting.value

pub fn toggle() { @setting.set(not @is_on) }

data Question { game: Game, move: Move }
data Answer { question: Question, forecast: Frozen<Forecast> }

live question = if @is_on and session.game.phase == :aiming {
  aim.loaded.map(move => Question { game: session.game, move })
} else {
  none
}

var latest: Answer? = none

// A forecast shows only beside the very game and bubble that it was made for.
pub live shown = if @latest is some(answer) and some(answer.question) == @question {
  some(answer.forecast)
} else {
  none
}

task look_ahead {
  restart on @question

  await sleep(dwell)
  Question { game, move } = copy @question else return

  // If no worker can be loaded, a pause is better than no answer.
  made = await worker.run(() => foretell(game, move)) else foretell(game, move)
  @latest = Answer { question: Question { game, move }, forecast: Frozen.of(made) }
}
