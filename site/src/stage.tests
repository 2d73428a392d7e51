import test_tabs { css }
import ./pixels { next_picture, straw_red }
import ./playing { aim_at, breath, open_game, point_at, wait_for_rest }
import ./rules/samples { cupboard }

with test_tabs

test "the wand follows the pointer round the rim" {
  tab = open_game()
  expect next_picture(tab, cupboard).color_at(point(-290.0, 0.0)).a == 0
  point_at(tab, 0.3, 0.5)
  expect next_picture(tab, cupboard).color_at(point(-290.0, 0.0)) == straw_red
}

test "letting go off the picture, or using the other button, blows nothing" {
  tab = open_game()
  aim_at(tab, 18)
  tab.pointer_down()
  tab.hover(css("h1"))
  tab.pointer_up()
  tab.right_click(css("canvas"))
  expect breath(tab) == "12 puffs"
}

test "a finger blows when it lifts, but not if the touch is interrupted" {
  tab = open_game(device: :phone)
  tab.finger_down(css("canvas"), 100.0, 100.0)
  tab.cancel_touch()
  tab.finger_down(css("canvas"), 100.0, 100.0)
  tab.finger_down(css("canvas"), 200.0, 100.0, finger: 2)
  expect breath(tab) == "12 puffs"
  tab.finger_up(finger: 2)
  tab.finger_up()
  wait_for_rest(tab)
  expect breath(tab) == "9 puffs"
}
