// What a bubble would do, found by blowing it in a copy of the game.
import ../physics/air { outside }
import ../physics/geometry { Point }
import ./game { Game }
import ./wand { Move }

pub data Forecast {
  // The game once its walls are at rest again.
  after: Game,
  popping_thorns: List<Point>,
  escaped_puffs: Int,
}

pub fn foretell(game: Game, move: Move) -> Forecast {
  require game.phase == :aiming and game.can_blow(move.puffs)

  // The bubble does just what's foretold, to the last bit of every bead.
  claim identical(some(result.after), game.after(move))

  var after = game, popping_thorns = List<Point>()
  _ = after.blow(move)
  for pop in after.settle() {
    if not popping_thorns.has(pop.thorn) { popping_thorns.push(pop.thorn) }
  }

  escaped_puffs = after.foam.air.held_by(outside) - game.foam.air.held_by(outside)
  Forecast { after, popping_thorns, escaped_puffs }
}
