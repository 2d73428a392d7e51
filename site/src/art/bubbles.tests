import math { tau }
import test_tabs { BrowserTab }
import ../physics/air { outside }
import ../physics/inspection { has_wall_within, room_round }
import ../pixels { next_picture }
import ../playing { choose_level, ending, figures, open_game, open_still_game, play, room_size }
import ../rules/game { Game }
import ../rules/samples { ballroom, cupboard, library, played, porch }
import ../rules/wand { Move }

with test_tabs

// Whether there's warm light in the room that she stands in, clear of her and of its walls.
fn is_lit_round_doll(tab: BrowserTab, game: Game) -> Bool {
  room = room_round(game.foam, game.level.doll)
  spot = List
      .filled_by(12, i => game.level.doll + polar(40.0, F64(i) * tau / 12.0))
      .first_where(
        it => room_round(game.foam, it) == room and not has_wall_within(game.foam, it, 20.0)
      )
    else panic("her room is too narrow")
  next_picture(tab, game.level).is_lit(spot)
}

// Rooms of 6 and 9 puffs have radii of 73 and 90, and their edges shimmer.
test "a bubble from the thorn's side joins the doll's room, which is drawn larger" {
  tab = open_game()
  expect figures(tab) == ("6 of 10 puffs", "12 puffs")
  before = next_picture(tab, cupboard)
  expect before.is_lit(point(-14.0, 45.0)) and not before.is_lit(point(-14.0, 75.0))
  play(tab, Move { notch: 18, puffs: 3 })
  expect figures(tab) == ("9 of 10 puffs", "9 puffs")
  after = next_picture(tab, cupboard)
  expect after.is_lit(point(-14.0, 75.0)) and not after.is_lit(point(-14.0, 95.0))
}

// The Porch's one bubble is in the middle.
test "a room isn't lit while the doll is outside it" {
  tab = open_game()
  choose_level(tab, porch)
  color = next_picture(tab, porch).color_at(point(-20.0, 15.0))
  expect color.b > color.r + 30 and room_size(tab) == "0 of 23 puffs"
}

test "once her room has been opened, no room is lit as hers, even one that drifts over her" {
  set_time_limit(120s)
  (level, move, is_indoors) = each(
    (ballroom, Move { notch: 0, puffs: 4 }, true),
    (library, Move { notch: 12, puffs: 6 }, false),
  )

  game = played(level, [move])
  expect (room_round(game.foam, level.doll) != outside) == is_indoors
  tab = open_still_game()
  choose_level(tab, level)
  play(tab, move)
  expect not is_lit_round_doll(tab, game)
  tab.click("Undo")
  expect is_lit_round_doll(tab, Game(level))
}

test "her room is still lit when the breath has run out" {
  set_time_limit(120s)
  (tab, moves) = (open_still_game(), List.filled(2, Move { notch: 18, puffs: 6 }))
  for move in moves { play(tab, move) }
  expect ending(tab) == "Out of breath" and is_lit_round_doll(tab, played(cupboard, moves))
}
