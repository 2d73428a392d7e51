import random
import test_tabs { wait }
import ../physics/air { outside }
import ../physics/foam { radius_of }
import ../physics/geometry { distance, point }
import ../physics/inspection { has_wall_within, room_round }
import ../pixels { Picture, drawn_back, picture_of, straw_red }
import ../playing { aim_at, breath, click_canvas, open_kept }
import ../rules/samples { balcony, daydream, long_daydream, played, puzzles }
import ./outline

// Bubbles from about one side make a chain, in any direction.
fn lopsided_game(edit rng: random.Rng) -> Game {
  var game = Game(puzzles.get(rng.below(24)) else daydream)
  side = rng.below(72)
  for _ in 0..rng.between(10, 30) {
    _ = game.play(Move { notch: wand.turned(side, rng.below(2)), puffs: rng.between(1, 6) })
  }

  game
}

// How far a circle reaches, along whichever of the picture's axes it reaches further.
fn extent(center: Point, radius: F64) -> F64 { max(center.x.abs(), center.y.abs()) + radius }

fn expect_well_framed(game: Game, notch: Notch, size: BubbleSize?) {
  (standing, angle) = (wand_distance(game, notch, size, false), wand.angle_of(notch))
  var extents = game.foam.strips.map(strip => extent(game.foam.position(strip.from), 1.2))

  // These are the wand's handle, its middle and its mouth.
  for (along, radius) in [(40.0, 5.0), (15.0, 5.0), (-10.0, 13.5)] {
    part = polar(standing + along, angle)
    extents.push(extent(part, radius))
    expect room_round(game.foam, part) == outside and not has_wall_within(game.foam, part, radius)
  }

  if size is some(puffs) {
    bubble = polar(wand.on_wand(standing, radius_of(puffs)), angle)
    extents.push(extent(bubble, radius_of(puffs) * 1.02 + 1.2))
    expect distance(bubble, wand.launch_point(game.foam, game.level.rim, notch, puffs)) < 0.001
    expect not has_wall_within(game.foam, bubble, radius_of(puffs))
  }

  (reach, usual) = (width_for(game, notch, standing) / 2.0, game.level.rim + 46.0)
  furthest = extents.max() else panic("there's always a wand")
  expect furthest < reach and usual <= reach <= max(usual, furthest + 2.0)
}

test "in any game that's at rest, the picture just holds the film, the wand and its bubble" (
  seed: u32,
) {
  set_time_limit(120s)
  var rng = random.new(seed)
  game = lopsided_game(edit rng)
  if game.phase == :won { return }
  for notch in 0..72 { expect_well_framed(game, notch, BubbleSize.of(rng.below(7))) }
}

test "a bubble that flies off doesn't push the wand back, or the picture" {
  var game = Game(daydream)
  move = Move { notch: each(0, 18, 40), puffs: each(1, 6) }
  size = each(some(1), some(6), none)
  expect game.blow(move)
  loop {
    standing = wand_distance(game, move.notch, size, true)
    expect (standing, width_for(game, move.notch, standing)) == (430.0, 952.0)
    if game.phase != :settling or game.tick().has_stuck { break }
  }
}

test "the next bubble swells outside a cluster that's in the way, and the wand doesn't jump" {
  var game = played(daydream, List.filled(10, Move { notch: 18, puffs: 6 }))
  var standing = wand_distance(game, 18, 6, false)
  expect standing > 500.0 and game.blow(Move { notch: 18, puffs: 6 })
  while game.phase == :settling {
    next = wand_distance(game, 18, 6, true)
    radius = radius_of(6) * growth(game)
    bubble = point(wand.on_wand(next, radius), 0.0)
    expect next.is_near(standing, 6.0)
    expect growth(game) < 0.1 or not has_wall_within(game.foam, bubble, radius)
    standing = next
    _ = game.tick()
  }
}

test "the picture glides to a new width without passing it, and gets there within two seconds" {
  (from, to) = each((952.0, 1500.0), (1500.0, 952.0))
  var width = from
  for _ in 0..120 {
    next = glided(width, to, 1.0 / 60.0)
    expect min(width, to) <= next <= max(width, to) and next.is_near(width, 60.0)
    width = next
  }

  expect width == to
}

test "the picture draws back to show a long daydream, with the wand's bubble outside it"
    with test_tabs {
  tab = open_kept(long_daydream())
  aim_at(tab, 18)
  wait(2s)
  expect drawn_back(tab).color_at(point(612.0, 0.0)) == straw_red
  for x in [495.0, 527.0, 574.0] { expect drawn_back(tab).color_at(point(x, 0.0)).a > 0 }
  for spot in [point(512.0, 25.0), point(550.0, 36.0)] {
    expect drawn_back(tab).color_at(spot).a == 0
  }

  // The outer thorn is picked up where it's drawn, so no bubble is blown.
  drawn_back(tab).point_at(point(150.0, -245.0))
  click_canvas(tab)
  expect tab.is_enabled("Undo") and breath(tab) == "1 puff"

  tab.click("Start over")
  aim_at(tab, 18)
  wait(2s)
  expect picture_of(tab, daydream).color_at(point(450.0, 0.0)) == straw_red
}

test "the picture closes in gradually, or at once for someone who asks for less motion"
    with test_tabs {
  tab = open_kept(long_daydream())
  tab.set_frame_rate(60)
  is_reduced = each(false, true)
  tab.set_reduced_motion(is_reduced)
  aim_at(tab, 18)
  wait(1500ms)
  tab.press("r")
  expect (picture_of(tab, daydream).color_at(point(450.0, 0.0)) == straw_red) == is_reduced
  wait(1500ms)
  expect picture_of(tab, daydream).color_at(point(450.0, 0.0)) == straw_red
}

test "the rim doesn't hide the number of a room that lies across it" with test_tabs {
  game = long_daydream()
  last = outline.outlines(game.foam).max_by(shape => shape.center.x) else panic("no rooms")
  expect last.center.x.is_near(435.0, 8.0)
  tab = open_kept(game)
  aim_at(tab, 18)
  wait(2s)

  // Down through the number there's its pale ink and a dark ground, and none of the rim's brass.
  colors = List.filled_by(21, i => drawn_back(tab).color_at(last.center + point(0.0, F64(i - 10))))
  expect colors.any(color => color.b > 180) and colors.any(color => color.a == 255 and color.r < 50)
  expect not colors.any(color => Int(color.r) > Int(color.b) + 50)
}

// The third bubble bursts the balcony's own room, which leaves 21. The film reaches 413 units up.
test "a chain of small bubbles is whole, in a wide window and on a phone" with test_tabs {
  set_time_limit(120s)
  game = played(balcony, List.filled(21, Move { notch: 0, puffs: 1 }))
  expect game.foam.air.rooms().size == 21
  tab = open_kept(game)
  (width, height) = each((1280, 800), (390, 720))
  tab.resize(width, height, pixel_ratio: 2.0)
  (notch, reach) = each((0, 548.3), (18, 416.1))
  picture = Picture { tab, reach }
  aim_at(tab, notch)
  wait(2s)
  for shape in outline.outlines(game.foam) {
    if shape.center.length() < 380.0 { continue }
    expect picture.color_at(shape.center).a > 0
  }

  if notch == 0 { expect picture.color_at(point(0.0, -522.0)) == straw_red }
  for i in -6..=6 {
    for side in [-1.0, 1.0] {
      expect picture.color_at(point(F64(i) * 8.0 + 4.0, side * 415.7)).a == 0
    }
  }
}
