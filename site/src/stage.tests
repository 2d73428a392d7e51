import test_tabs { BrowserTab, css }
import ./pixels { next_picture }
import ./playing { aim_at, choose_level, open_game, room_size }
import ./rules/samples { porch, scullery }

with test_tabs

// In the Scullery a bubble of 1 puff, whose radius is 30, bursts on the thorn at (0, 215) when its
// center is at (0, 252). The ring is dotted, so this looks along its side.
fn is_warning_drawn(tab: BrowserTab) -> Bool {
  picture = next_picture(tab, scullery)
  List.filled_by(8, i => point(-30.0, 248.0 + F64(i))).any(spot => picture.color_at(spot).r > 240)
}

test "the bubble's path is red only when it ends at a thorn" {
  tab = open_game()
  choose_level(tab, scullery)
  tab.click("1 puff")
  aim_at(tab, 18)
  expect not is_warning_drawn(tab)
  aim_at(tab, 36)
  expect is_warning_drawn(tab)
}

// The Porch's one bubble is in the middle.
test "a room isn't lit while the doll is outside it" {
  tab = open_game()
  choose_level(tab, porch)
  color = next_picture(tab, porch).color_at(point(-20.0, 15.0))
  expect color.b > color.r + 30 and room_size(tab) == "0 of 23 puffs"
}

test "clicking about at random breaks nothing" {
  set_time_limit(120s)
  tab = open_game()
  tab.run_random_steps(60)
  expect tab.count(css("canvas")) == 1
}
