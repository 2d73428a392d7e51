import test_tabs { TestColor, becomes_true, css, wait }
import ./physics/geometry { point }
import ./pixels { next_picture, straw_red }
import ./playing {
  aim_at, blow, breath, click_canvas, ending, expect_stillness, figures, open_game, open_still_game,
  play, point_at, room_size, room_sizes, status, wait_for_rest,
}
import ./rules/samples { cupboard }
import ./rules/wand { Move }

with test_tabs

test "the doll and the thorn are drawn where the level puts them" {
  tab = open_game()
  picture = next_picture(tab, cupboard)
  expect picture.color_at(point(42.0, -4.0)) == TestColor { r: 255, g: 93, b: 108, a: 255 }
  expect picture.color_at(point(-14.0, 17.0)) == TestColor { r: 255, g: 247, b: 234, a: 255 }
}

test "the wand follows the pointer round the rim" {
  tab = open_game()
  expect next_picture(tab, cupboard).color_at(point(-290.0, 0.0)).a == 0
  point_at(tab, 0.3, 0.5)
  expect next_picture(tab, cupboard).color_at(point(-290.0, 0.0)) == straw_red
}

// Rooms of 6 and 9 puffs have radii of 73 and 90, and their edges shimmer.
test "a bubble from the thorn's side joins the doll's room, which is drawn larger" {
  tab = open_game()
  expect figures(tab) == ("6 of 10 puffs", "12 puffs")
  before = next_picture(tab, cupboard)
  expect before.is_lit(point(-14.0, 45.0)) and not before.is_lit(point(-14.0, 75.0))
  play(tab, Move { notch: 18, puffs: 3 })
  expect figures(tab) == ("9 of 10 puffs", "9 puffs")
  after = next_picture(tab, cupboard)
  expect after.is_lit(point(-14.0, 75.0)) and not after.is_lit(point(-14.0, 95.0))
}

test "a bubble from another side sticks, and adds nothing to her room" {
  tab = open_game()
  play(tab, Move { notch: 0, puffs: 1 })
  expect figures(tab) == ("6 of 10 puffs", "11 puffs")
}

test "letting go off the picture, or using the other button, blows nothing" {
  tab = open_game()
  aim_at(tab, 18)
  tab.pointer_down()
  tab.hover(css("h1"))
  tab.pointer_up()
  tab.right_click(css("canvas"))
  expect breath(tab) == "12 puffs"
}

test "a finger blows when it lifts, but not if the touch is interrupted" {
  tab = open_game(device: :phone)
  tab.finger_down(css("canvas"), 100.0, 100.0)
  tab.cancel_touch()
  tab.finger_down(css("canvas"), 100.0, 100.0)
  tab.finger_down(css("canvas"), 200.0, 100.0, finger: 2)
  expect breath(tab) == "12 puffs"
  tab.finger_up(finger: 2)
  tab.finger_up()
  wait_for_rest(tab)
  expect breath(tab) == "9 puffs"
}

test "a bubble that's blown while the walls are moving waits its turn" {
  tab = open_game()
  blow(tab, Move { notch: 18, puffs: 1 })
  blow(tab, Move { notch: 18, puffs: 2 })
  expect breath(tab) == "11 puffs"
  wait_for_rest(tab)
  expect figures(tab) == ("9 of 10 puffs", "9 puffs")
}

test "the bubble shrinks to fit the breath that's left" {
  tab = open_game()
  play(tab, Move { notch: 18, puffs: 6 })
  play(tab, Move { notch: 18, puffs: 4 })
  expect tab.is_disabled("3 puffs") and tab.attribute("2 puffs", "aria-pressed") == "true"
  tab.click("Blow")
  expect breath(tab) == "0 puffs" and tab.is_disabled("Blow")
  wait_for_rest(tab)
  expect ending(tab) == "Out of breath"
  tab.click("Undo")
  expect breath(tab) == "2 puffs"
}

test "the gauge and the status follow her room, past the size that she asked for" {
  tab = open_game()
  expect (tab.count(css(".gauge i")), tab.count(css(".gauge .full"))) == (10, 6)
  play(tab, Move { notch: 18, puffs: 2 })
  expect (tab.count(css(".gauge .full")), status(tab)) == (8, "Her room needs 2 puffs more.")
  play(tab, Move { notch: 18, puffs: 5 })
  expect (room_size(tab), status(tab))
    == (
      "13 of 10 puffs",
      "That’s 3 puffs too many. It can’t be done from here. Undo, or start over.",
    )
}

test "a room of the right size wins, and no more can be blown at it" {
  tab = open_game()
  play(tab, Move { notch: 18, puffs: 4 })
  expect ending(tab) == "She’s moved in!"
  click_canvas(tab)
  expect_stillness(tab)
  expect room_size(tab) == "10 of 10 puffs"
  tab.click("Play again")
  expect figures(tab) == ("6 of 10 puffs", "12 puffs")
}

test "a bubble that's waiting isn't blown if the one before it wins" {
  tab = open_game()
  tab.click("4 puffs")
  tab.double_click("Blow")
  wait_for_rest(tab)
  expect_stillness(tab)
  expect (ending(tab), room_size(tab)) == ("She’s moved in!", "10 of 10 puffs")
}

test "Undo takes back one bubble at a time, even one that's waiting or in flight" {
  tab = open_game()
  expect tab.is_disabled("Undo")
  play(tab, Move { notch: 18, puffs: 2 })
  tab.double_click("Blow")
  tab.click("Undo")
  expect breath(tab) == "8 puffs"
  tab.click("Undo")
  expect_stillness(tab)
  expect figures(tab) == ("8 of 10 puffs", "10 puffs")
  tab.click("Undo")
  expect room_size(tab) == "6 of 10 puffs" and tab.is_disabled("Undo")
}

test "starting over drops the bubbles that are waiting or in flight" {
  tab = open_game()
  tab.double_click("Blow")
  tab.click("Start over")
  expect tab.is_disabled("Start over") and tab.is_enabled("Undo")
  play(tab, Move { notch: 18, puffs: 1 })
  expect figures(tab) == ("7 of 10 puffs", "11 puffs")
}

// The lens then magnifies 2.35 times, and the floor is 42 units below the room's center.
test "a finished room is furnished, and at once for someone who asks for less motion" {
  tab = open_game()
  play(tab, Move { notch: 18, puffs: 4 })

  // She takes a few seconds to move in.
  wait(3s)
  rug = TestColor { r: 184, g: 67, b: 90, a: 255 }
  expect next_picture(tab, cupboard).color_at(point(60.0, 146.0)) == rug
  tab.click("Play again")
  expect next_picture(tab, cupboard).color_at(point(60.0, 146.0)) != rug
  tab.set_reduced_motion(true)
  tab.click("Blow")
  expect becomes_true(4s, () => tab.is_visible("She’s moved in!"))
  expect next_picture(tab, cupboard).color_at(point(60.0, 146.0)) == rug
}

test "the first screen says how to blow, until a bubble has been blown" {
  tab = open_game()
  expect tab.count(css(".coaching")) == 1
  tab.click("Blow")
  expect tab.count(css(".coaching")) == 0
}

test "the whole frame and the sizes are on the screen together, on a phone and on a laptop" {
  (width, height) = each((390, 720), (844, 390), (768, 1024), (1280, 680))
  tab = open_game()
  tab.resize(width, height)
  expect not tab.overflows_horizontally(css("html"))
  for part in ["canvas", ".sizes"] {
    box = tab.bounding_box(css(part))
    expect box.y >= 0.0 and box.y + box.height <= F64(height)
  }
}

test "only one bubble can wait, so a third that's blown in the same turn is never blown" {
  tab = open_game()
  for puffs in [1, 2, 3] { blow(tab, Move { notch: 54, puffs }) }
  expect breath(tab) == "11 puffs"
  wait_for_rest(tab)
  expect room_sizes(tab) == "Puffs in each room: 6, 1, 2"
  expect breath(tab) == "9 puffs"
}

test "Undo keeps the latest 200 steps, and no more" {
  set_time_limit(3m)
  tab = open_still_game()
  tab.set_frame_rate(1)
  for _ in 0..101 {
    for key in ["d", "r"] { tab.press(key) }
  }

  for _ in 0..199 { tab.press("z") }
  expect breath(tab) == "15 puffs" and tab.is_enabled("Undo")
  tab.press("z")
  expect breath(tab) == "12 puffs" and tab.is_disabled("Undo")
}
