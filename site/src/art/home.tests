import test_tabs { TestColor, becomes_true, wait }
import ../pixels { next_picture }
import ../playing { open_game, play }
import ../rules/samples { cupboard }
import ../rules/wand { Move }

with test_tabs

// The lens then magnifies 2.35 times, and the floor is 42 units below the room's center.
test "a finished room is furnished, and at once for someone who asks for less motion" {
  tab = open_game()
  play(tab, Move { notch: 18, puffs: 4 })

  // She takes a few seconds to move in.
  wait(3s)
  rug = TestColor { r: 184, g: 67, b: 90, a: 255 }
  expect next_picture(tab, cupboard).color_at(point(60.0, 146.0)) == rug
  tab.click("Play again")
  expect next_picture(tab, cupboard).color_at(point(60.0, 146.0)) != rug
  tab.set_reduced_motion(true)
  tab.click("Blow")
  expect becomes_true(4s, () => tab.is_visible("She’s moved in!"))
  expect next_picture(tab, cupboard).color_at(point(60.0, 146.0)) == rug
}
