import test_tabs { css }
import ./playing {
  breath, choose_level, dead_end_warning, ending, next_hint, open_game, open_still_game, play,
  room_size, room_sizes, status, wait_for_rest, wand_notch,
}
import ./rules/samples { ballroom, library, rose_garden }
import ./rules/wand { Move }

with test_tabs

test "a dead end is told of, through a reload, until it's undone" {
  tab = open_still_game()
  choose_level(tab, rose_garden)

  // These all burst. Her 8, with 18 of breath and a deep one, still make 29.
  for puffs in [6, 2] { play(tab, Move { notch: 0, puffs }) }
  expect status(tab) == "Her room needs 21 puffs more."
  tab.click("Undo")
  play(tab, Move { notch: 0, puffs: 3 })
  expect status(tab) == "Her room needs 21 puffs more. {dead_end_warning}"
  tab.reload()
  expect status(tab) == "Her room needs 21 puffs more. {dead_end_warning}"
  expect next_hint(tab) == "She’d do it differently. Undo 2 bubbles, and ask again."
  tab.click("Undo")
  expect status(tab) == "Her room needs 21 puffs more."
}

test "a puzzle with air enough can still be at a dead end, which isn't a loss" {
  tab = open_still_game()
  choose_level(tab, library)
  play(tab, Move { notch: 21, puffs: 6 })
  expect room_sizes(tab) == "Puffs in each room: 12, 20"
  expect status(tab).ends_with(dead_end_warning) and breath(tab) == "3 puffs"
  play(tab, Move { notch: 54, puffs: 1 })
  expect status(tab).ends_with(dead_end_warning) and breath(tab) == "2 puffs"
  tab.click("Start over")
  expect (next_hint(tab), wand_notch(tab)) == ("Blow 3 puffs from the gold mark.", 12)
}

test "the gauge and the status follow her room, past the size that she asked for" {
  tab = open_game()
  expect (tab.count(css(".gauge i")), tab.count(css(".gauge .full"))) == (10, 6)
  play(tab, Move { notch: 18, puffs: 2 })
  expect (tab.count(css(".gauge .full")), status(tab)) == (8, "Her room needs 2 puffs more.")
  play(tab, Move { notch: 18, puffs: 5 })
  expect (room_size(tab), status(tab))
    == (
      "13 of 10 puffs",
      "That’s 3 puffs too many. It can’t be done from here. Undo, or start over.",
    )
}

test "the bubble shrinks to fit the breath that's left" {
  tab = open_game()
  play(tab, Move { notch: 18, puffs: 6 })
  play(tab, Move { notch: 18, puffs: 4 })
  expect tab.is_disabled("3 puffs") and tab.attribute("2 puffs", "aria-pressed") == "true"
  tab.click("Blow")
  expect breath(tab) == "0 puffs" and tab.is_disabled("Blow")
  wait_for_rest(tab)
  expect ending(tab) == "Out of breath"
  tab.click("Undo")
  expect breath(tab) == "2 puffs"
}

test "once her room has been opened, her figure is 0, the gauge is empty, and the status says so" {
  set_time_limit(120s)
  (level, move, before, after) = each(
    (ballroom, Move { notch: 0, puffs: 4 }, "16 of 60 puffs", "0 of 60 puffs"),
    (library, Move { notch: 12, puffs: 6 }, "12 of 30 puffs", "0 of 30 puffs"),
  )

  tab = open_still_game()
  choose_level(tab, level)
  play(tab, move)
  expect (room_size(tab), tab.count(css(".gauge .full"))) == (after, 0)
  expect (status(tab), ending(tab)) == ("Her room was opened.", "Her room is open to the night")
  tab.click("Undo")
  expect room_size(tab) == before
}

test "her figure, the gauge and the status still show her room when the breath has run out" {
  set_time_limit(120s)
  tab = open_still_game()
  for _ in 0..2 { play(tab, Move { notch: 18, puffs: 6 }) }
  expect (room_size(tab), tab.count(css(".gauge .full"))) == ("18 of 10 puffs", 10)
  expect (status(tab), ending(tab)) == ("That’s 8 puffs too many.", "Out of breath")
}
