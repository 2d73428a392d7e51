// The steps that Undo can take back: each bubble, deep breath, drag and fresh start.
import extra/undo
import ./rules/game { Game }
import ./rules/replay

// A game before a step. Its walls may have been moving, so how it last stood at rest comes too.
pub data Step { game: Game, rested: Game }

var steps = undo.History<Step>.new(max_steps: 200)

pub fn record(take before: Step) { @steps.record(before) }

pub fn clear() { @steps.clear() }

// A puzzle that has come back has no steps recorded, but they can be worked out from its moves.
pub fn can_undo(game: Game) -> Bool {
  @steps.can_undo() or (game.level.is_puzzle() and game.has_begun())
}

pub fn step_before(take present: Step) -> Step {
  // Working them out takes a moment, so it waits until they're wanted.
  if not @steps.can_undo() {
    for game in replay.earlier_stages(present.game) { record(Step { game, rested: game }) }
  }

  @steps.undo(edit present)
  present
}
