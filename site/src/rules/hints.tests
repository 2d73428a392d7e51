import test_tabs { TestColor, becomes_true }
import ../playing {
  blow_from_right, choose_level, click_canvas, color_at, let_settle, open_game, point_at, text_of,
}
import ./levels { levels }

const first = Move { notch: 1, puffs: 2 }
const second = Move { notch: 9, puffs: 5 }

expect hint_for([first, second], []) == some(:blow(first))
expect hint_for([first, second], [first]) == some(:blow(second))
expect hint_for([first, second], [first, first, second]) == some(:go_back(2))
expect hint_for([first, second], [first, second]) is none
expect hint_for([], [first]) is none

expect snapped(each(71, 0, 3), :blow(first)) == 1
expect snapped(70, :blow(first)) == 70 and snapped(4, :blow(first)) == 4

// The solutions were found on native code, so this also shows that a browser's arithmetic agrees.
test "following the hints wins every puzzle with three stars" with test_tabs {
  set_time_limit(120s)
  level = levels[each(0..12)]
  tab = open_game()
  choose_level(tab, level.name)
  for _ in level.solution {
    tab.click("Hint")
    tab.press("space")
    expect becomes_true(12s, () => text_of(tab, "[role=status]") != "The walls are settling…")
  }

  expect tab.is_visible(test_tabs.role(:img, "3 of 3 stars"))
}

test "a hint is marked on the rim, and catches a pointer that comes close" with test_tabs {
  tab = open_game()
  tab.click("Hint")
  expect text_of(tab, "[role=status]") == "Blow 4 puffs from the gold mark."
  point_at(tab, 0.1, 0.5)
  expect color_at(tab, 300.0, 0.0) == TestColor { r: 255, g: 216, b: 115, a: 255 }
  point_at(tab, 0.9, 0.55)
  click_canvas(tab)
  let_settle()
  expect text_of(tab, "h3") == "She’s moved in!"
  expect color_at(tab, 300.0, 0.0) != TestColor { r: 255, g: 216, b: 115, a: 255 }
}

test "off the solution's path, a hint says how far back it is" with test_tabs {
  tab = open_game()
  blow_from_right(tab, "1 puff")
  blow_from_right(tab, "1 puff")
  tab.click("Hint")
  expect text_of(tab, "[role=status]") == "She’d do it differently. Undo 2 bubbles, and ask again."
  tab.click("Undo")
  expect text_of(tab, "[role=status]") == "Her room needs 3 puffs more."
}
