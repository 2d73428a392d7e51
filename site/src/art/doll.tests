import test_tabs { BrowserTab }
import ../pixels { next_picture }
import ../playing { dead_end_warning, open_game, play, status }
import ../rules/samples { cupboard }
import ../rules/wand { Move }

with test_tabs

// She holds her hands out while she hopes, and lets them fall when she's dismayed.
fn is_hand_out(tab: BrowserTab) -> Bool {
  next_picture(tab, cupboard).color_at(point(-28.0, 12.5)).b > 160
}

test "she looks dismayed at a dead end, and not before" {
  tab = open_game()
  tab.set_reduced_motion(true)
  play(tab, Move { notch: 18, puffs: 3 })
  expect is_hand_out(tab)
  play(tab, Move { notch: 18, puffs: 3 })
  expect status(tab) == "That’s 2 puffs too many. {dead_end_warning}"
  expect not is_hand_out(tab)
  tab.click("Undo")
  expect is_hand_out(tab)
}
