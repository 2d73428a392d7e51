import ../physics/inspection { room_round }
import ../rules/levels { levels }

fn expect_labels_at_home(game: Game) {
  for shape in outline.outlines(game.foam) {
    spot = label_spot(game, shape, bubbles.label_size(shape.puffs))
    expect room_round(game.foam, spot) == shape.room
  }
}

test "a small bubble beside the doll keeps its number" {
  var game = Game(levels[0])
  for _ in 0..2 { expect game.play(Move { notch: 45, puffs: 1 }) }
  expect_labels_at_home(game)
}
