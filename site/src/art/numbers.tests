import math { tau }
import test_tabs { TestColor }
import ../physics/air { outside }
import ../physics/geometry { polar }
import ../physics/inspection { room_round }
import ../pixels { Picture, next_picture, picture_of }
import ../playing { aim_at, choose_level, next_forecast, open_game, open_still_game, play }
import ../reading { Painted, UnseenLettering, next_painted }
import ../rules/game { Game }
import ../rules/samples {
  attic, ballroom, cupboard, daydream, greenhouse, library, nursery, played, rng_for,
}
import ../rules/wand { Move }
import ./drawing { Lettering }

with test_tabs, Lettering = UnseenLettering {}

// The numbers that lie in one of a game's rooms, or outside them all.
fn numbers_in(painted: [Painted], game: Game, room: Size) -> List<Text> {
  painted.filter(it => room_round(game.foam, it.center) == room).map(it => it.text)
}

test "each of the attic's rooms shows its own puffs, and the wand's bubble shows its size" {
  tab = open_game()
  choose_level(tab, attic)
  tab.click("6 puffs")
  (painted, game) = (next_painted(), Game(attic))
  expect game.foam.air.puffs == [0, 9, 5, 3, 7, 2, 4]
  expect List.filled_by(7, room => numbers_in(painted, game, room).join(" "))
    == ["6", "9", "5", "3", "7", "2", "4"]
}

test "in any game, the rooms and the wand show their puffs as walls pop and the breath runs short" {
  set_time_limit(120s)
  level = each(cupboard, nursery, attic, ballroom, daydream)
  var rng = rng_for(level), game = Game(level)
  tab = open_still_game()
  choose_level(tab, game.level)
  for _ in 0..5 {
    largest = min(game.level.largest, game.breath_left())
    move = Move { notch: rng.below(72), puffs: rng.between(1, largest) }
    play(tab, move)
    expect game.play(move)
    if game.phase != :aiming { break }
    tab.press("6")
    painted = next_painted()
    for room in game.foam.air.rooms() {
      expect numbers_in(painted, game, room) == ["{game.foam.air.puffs[room]}"]
    }

    expect painted.size == game.foam.air.rooms().size + 1
    expect numbers_in(painted, game, outside) == ["{min(game.level.largest, game.breath_left())}"]
  }
}

test "on a phone, the ballroom's numbers are at least 11 pixels in size, the smallest room's too" {
  tab = open_still_game()
  tab.resize(390, 720, pixel_ratio: each(1.0, 3.0))
  choose_level(tab, ballroom)
  play(tab, Move { notch: 36, puffs: 1 })
  scale = picture_of(tab, ballroom).scale()
  painted = next_painted()
  expect painted.map(it => it.text) == ["1", "16", "5", "6", "4", "1"]
  for number in painted { expect 11.0 <= number.size * scale < 12.0 }
}

// A number's size and place follow the picture's scale, so this would see the framing change too.
test "looking ahead moves no number, though the faint walls reach further than the real ones" {
  set_time_limit(120s)
  tab = open_still_game()
  choose_level(tab, daydream)
  for _ in 0..10 { play(tab, Move { notch: 18, puffs: 6 }) }
  before = next_painted()
  tab.press("l")
  expect next_forecast(tab) != "" and next_painted() == before
}

// The colors at a number's middle, and round about it.
fn ground_of(number: Painted, picture: Picture) -> List<TestColor> {
  spots = List.filled_by(12, i => number.center + polar(number.size * 0.5, F64(i) * tau / 12.0))
  ([number.center] + spots).map(spot => picture.color_at(spot))
}

// Her room's number stands just beside the thorn. The lettering is unseen, which bares its ground.
test "a forecast's ring doesn't run through a number, or darken the number's ground" {
  set_time_limit(120s)
  (level, puffs, text) = each((cupboard, 4, "6"), (greenhouse, 6, "16"))
  tab = open_game()
  tab.set_reduced_motion(true)
  choose_level(tab, level)
  if level == greenhouse { play(tab, Move { notch: 18, puffs }) }
  tab.press("{puffs}")
  aim_at(tab, 18)
  number = next_painted().last_where(it => it.text == text) else panic("her room has no number")
  expect ((number.center - level.thorns[0]).length() - 23.0).abs() < number.size / 2.0
  bare = ground_of(number, next_picture(tab, level))
  tab.press("l")
  expect next_forecast(tab) != "" and ground_of(number, next_picture(tab, level)) == bare
}

test "once her room has been opened, the rooms that are left keep their numbers" {
  set_time_limit(120s)
  (level, move) =
    each((ballroom, Move { notch: 0, puffs: 4 }), (library, Move { notch: 12, puffs: 6 }))
  (tab, game) = (open_still_game(), played(level, [move]))
  choose_level(tab, level)
  play(tab, move)
  expect game.phase == :opened
  painted = next_painted()
  for room in game.foam.air.rooms() {
    expect numbers_in(painted, game, room) == ["{game.foam.air.puffs[room]}"]
  }
}
