import test_tabs { css, role }
import ./playing {
  breath, choose_level, ending, expect_stillness, figures, open_game, play, room_size, text_of,
}
import ./rules/samples { cupboard, greenhouse, nursery }
import ./rules/wand { Move }

with test_tabs

test "a win earns stars by its number of bubbles, and the best is kept after a reload" {
  set_time_limit(120s)
  tab = open_game()
  play(tab, Move { notch: 18, puffs: 4 })
  expect tab.is_visible(role(:img, "3 of 3 stars"))
    and text_of(tab, ".ending p") == "You built it with 1 bubble."
  tab.click("Play again")
  play(tab, Move { notch: 18, puffs: 1 })
  play(tab, Move { notch: 18, puffs: 3 })
  expect tab.is_visible(role(:img, "2 of 3 stars"))
  expect text_of(tab, ".ending p") == "You built it with 2 bubbles. It can be done with 1."
  tab.click("Next room")
  expect (text_of(tab, "h2"), room_size(tab)) == ("The Pantry", "6 of 19 puffs")
  expect tab.is_disabled("Undo")

  tab.reload()
  expect text_of(tab, "h2") == "The Pantry"
  tab.click("Choose a room")
  expect tab.is_visible("1 of 12 rooms built") and text_of(tab, ".built strong") == "The Cupboard"
  expect tab.attribute(css(".built .stars"), "aria-label") == "3 of 3 stars"
}

test "choosing the level that's under way keeps its game, and another takes none of its bubbles" {
  tab = open_game()
  play(tab, Move { notch: 18, puffs: 2 })
  choose_level(tab, cupboard)
  expect room_size(tab) == "8 of 10 puffs"
  tab.click("6 puffs")
  tab.double_click("Blow")
  choose_level(tab, nursery)
  expect_stillness(tab)
  expect figures(tab) == ("14 of 22 puffs", "14 puffs")
  expect tab.is_disabled("4 puffs") and tab.attribute("3 puffs", "aria-pressed") == "true"
}

test "opening her room loses, earns nothing, and can be undone" {
  tab = open_game()
  choose_level(tab, greenhouse)
  play(tab, Move { notch: 18, puffs: 4 })
  play(tab, Move { notch: 18, puffs: 6 })
  expect (ending(tab), room_size(tab)) == ("Her room is open to the night", "0 of 20 puffs")
  tab.click("Undo")
  expect breath(tab) == "14 puffs"
  tab.click("Choose a room")
  expect tab.is_visible("0 of 12 rooms built")
}

test "running out of breath earns nothing" {
  tab = open_game()
  for _ in 0..2 { play(tab, Move { notch: 18, puffs: 6 }) }
  expect ending(tab) == "Out of breath"
  tab.click("Choose a room")
  expect tab.is_visible("0 of 12 rooms built")
}

test "the house shows the stars of the game that was really played" {
  tab = open_game()
  play(tab, Move { notch: 18, puffs: 1 })
  play(tab, Move { notch: 18, puffs: 3 })
  tab.click("Choose a room")
  expect tab.attribute(css(".built .stars"), "aria-label") == "2 of 3 stars"
}
