import test_tabs { BrowserTab }
import ./playing {
  next_hint, wand_notch, choose_level, color_at, open_game, open_still_game, play, status, text_of,
}
import ./rules/wand { Move }

with test_tabs

const warning = "It can’t be done from here. Undo, or start over."

test "a dead end is told of, through a reload, until it's undone" {
  tab = open_still_game()
  choose_level(tab, "The Rose Garden")
  play(tab, Move { notch: 0, puffs: 5 })
  expect status(tab) == "Her room needs 21 puffs more."
  tab.click("Undo")
  play(tab, Move { notch: 0, puffs: 6 })
  expect status(tab) == "Her room needs 21 puffs more. {warning}"
  tab.reload()
  expect status(tab) == "Her room needs 21 puffs more. {warning}"
  expect next_hint(tab) == "She’d do it differently. Undo 1 bubble, and ask again."
  tab.click("Undo")
  expect status(tab) == "Her room needs 21 puffs more."
}

test "air enough can still be a dead end, which isn't a loss" {
  tab = open_still_game()
  choose_level(tab, "The Library")
  play(tab, Move { notch: 6, puffs: 6 })
  expect tab.name_of(test_tabs.css("canvas")).starts_with("Puffs in each room: 12, 14, 6.")
  expect status(tab).ends_with(warning) and text_of(tab, "#breath") == "3 puffs"
  play(tab, Move { notch: 54, puffs: 1 })
  expect status(tab).ends_with(warning) and text_of(tab, "#breath") == "2 puffs"
  tab.click("Start over")
  expect (next_hint(tab), wand_notch(tab)) == ("Blow 3 puffs from the gold mark.", 12)
}

// She holds her hands out while she hopes, and lets them fall when she's dismayed.
fn is_hand_out(tab: BrowserTab) -> Bool { color_at(tab, -28.0, 12.5).b > 160 }

test "she looks dismayed at a dead end, and not before" {
  tab = open_game()
  tab.set_reduced_motion(true)
  play(tab, Move { notch: 18, puffs: 3 })
  expect is_hand_out(tab)
  play(tab, Move { notch: 18, puffs: 2 })
  expect status(tab) == "That’s 1 puff too many. {warning}" and not is_hand_out(tab)
  tab.click("Undo")
  expect is_hand_out(tab)
}
