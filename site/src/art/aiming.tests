import test_tabs { BrowserTab }
import ../pixels { next_picture, picture_of }
import ../playing { aim_at, choose_level, figures, next_forecast, open_game, wait_for_rest }
import ../rules/samples { rose_garden, scullery }

with test_tabs

// In the Scullery a bubble of 1 puff, whose radius is 30, bursts on the thorn at (0, 215) when its
// center is at (0, 252). The ring is dotted, so this looks along its side.
fn is_warning_drawn(tab: BrowserTab) -> Bool {
  picture = next_picture(tab, scullery)
  List.filled_by(8, i => point(-30.0, 248.0 + F64(i))).any(spot => picture.color_at(spot).r > 240)
}

test "the bubble's path is red only when it ends at a thorn" {
  tab = open_game()
  choose_level(tab, scullery)
  tab.click("1 puff")
  aim_at(tab, 18)
  expect not is_warning_drawn(tab)
  aim_at(tab, 36)
  expect is_warning_drawn(tab)
}

// The path is dotted, so this looks along a stretch of it.
test "a bubble whose path is red can get through, as Look ahead foretells" {
  set_time_limit(120s)
  tab = open_game()
  choose_level(tab, rose_garden)
  for key in ["l", "1"] { tab.press(key) }
  aim_at(tab, 2)
  expect next_forecast(tab) == "Her room would hold 9 puffs."
  path = List.filled_by(20, i => polar(270.0 + F64(i), wand.angle_of(2)))
  expect path.any(spot => picture_of(tab, rose_garden).is_red(spot))
  tab.press("space")
  wait_for_rest(tab)
  expect figures(tab) == ("9 of 29 puffs", "25 puffs")
}
