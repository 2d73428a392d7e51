import test_tabs { BrowserTab, css, role }
import ./playing {
  aim_at, blow, breath, choose_level, ending, next_forecast, next_hint, open_still_game, play,
  room_size, text_of, wait_for_rest, wand_notch,
}
import ./rules/samples { daydream, nursery, pantry }
import ./rules/wand { Move }

with test_tabs

// Her room, the breath left, and whether a deep breath can be taken.
fn breathing(tab: BrowserTab) -> (Text, Text, Bool) {
  (room_size(tab), breath(tab), tab.is_enabled("Deep breath"))
}

test "one deep breath adds 3 puffs, is kept, and is given back by Undo and by Start over" {
  fresh = ("6 of 10 puffs", "12 puffs", true)
  taken = ("6 of 10 puffs", "15 puffs", false)
  tab = open_still_game()
  expect breathing(tab) == fresh
  tab.click("Deep breath")
  expect breathing(tab) == taken and tab.count(css(".coaching")) == 1
  tab.press("d")
  expect breathing(tab) == taken
  tab.reload()
  tab.press("d")
  expect breathing(tab) == taken
  tab.click("Undo")
  expect breathing(tab) == fresh and tab.is_disabled("Undo")
  tab.press("d")
  expect breathing(tab) == taken
  tab.click("Start over")
  expect breathing(tab) == fresh
  tab.click("Undo")
  tab.press("d")
  expect breathing(tab) == taken
}

// Her room is left a puff short, with a bubble of 1 still to be shoved on to the thorn.
fn come_up_short_in_pantry() -> BrowserTab {
  tab = open_still_game()
  choose_level(tab, pantry)
  for (notch, puffs) in [(62, 2), (63, 5), (63, 5)] { play(tab, Move { notch, puffs }) }
  expect breathing(tab) == ("18 of 19 puffs", "3 puffs", true)
  tab.click("Deep breath")
  expect breathing(tab) == ("18 of 19 puffs", "6 puffs", false)
  play(tab, Move { notch: 63, puffs: 1 })
  tab
}

fn best_stars(tab: BrowserTab) -> Text? {
  tab.click("Choose a room")
  expect tab.is_visible("1 of 12 rooms built")
  stars = tab.attribute(css(".built .stars"), "aria-label")
  tab.click("Close")
  stars
}

test "a win after a deep breath earns one star, and the ending says why" {
  set_time_limit(120s)
  tab = come_up_short_in_pantry()
  play(tab, Move { notch: 63, puffs: 3 })
  expect text_of(tab, "h3, .ending p")
    == "She’s moved in!|You built it with 5 bubbles. You took a deep breath, so it earns just one star."
  expect tab.is_visible(role(:img, "1 of 3 stars")) and best_stars(tab) == "1 of 3 stars"
  tab.reload()
  expect best_stars(tab) == "1 of 3 stars" and breathing(tab) == ("6 of 19 puffs", "15 puffs", true)
}

test "a win after a deep breath never lowers a level's best stars" {
  tab = open_still_game()
  play(tab, Move { notch: 18, puffs: 4 })
  expect tab.is_visible(role(:img, "3 of 3 stars"))
  tab.click("Play again")
  tab.click("Deep breath")
  play(tab, Move { notch: 18, puffs: 4 })
  expect tab.is_visible(role(:img, "1 of 3 stars")) and best_stars(tab) == "3 of 3 stars"
  tab.reload()
  expect best_stars(tab) == "3 of 3 stars"
}

test "after a reload, hints and forecasts use a deep breath's puffs, and Undo finds it in its place" {
  set_time_limit(120s)
  tab = come_up_short_in_pantry()
  tab.reload()
  expect breathing(tab) == ("18 of 19 puffs", "5 puffs", false)
  aim_at(tab, 63)
  expect (next_hint(tab), wand_notch(tab)) == ("Blow 3 puffs from the gold mark.", 63)
  tab.press("l")
  expect next_forecast(tab) == "She’d move in."
  for earlier in [
    ("18 of 19 puffs", "6 puffs", false),
    ("18 of 19 puffs", "3 puffs", true),
    ("13 of 19 puffs", "8 puffs", true),
  ] {
    tab.click("Undo")
    expect breathing(tab) == earlier
  }
}

test "running out of breath still loses, with a deep breath or without" {
  tab = open_still_game()
  for _ in 0..2 { play(tab, Move { notch: 54, puffs: 6 }) }
  tab.press("d")
  expect ending(tab) == "Out of breath"
  tab.click("Start over")
  tab.click("Deep breath")
  for _ in 0..2 { play(tab, Move { notch: 54, puffs: 6 }) }
  expect breath(tab) == "3 puffs"
  play(tab, Move { notch: 54, puffs: 3 })
  expect ending(tab) == "Out of breath"
}

test "Deep breath does nothing while walls move or in the daydream, and allows no larger bubble" {
  tab = open_still_game()
  choose_level(tab, nursery)
  blow(tab, Move { notch: 18, puffs: 3 })
  expect tab.is_disabled("Deep breath")
  tab.press("d")
  wait_for_rest(tab)
  expect breathing(tab) == ("14 of 22 puffs", "11 puffs", true)
  tab.press("d")
  expect breathing(tab) == ("14 of 22 puffs", "14 puffs", false)
  for puffs in 4..=6 { expect tab.is_disabled("{puffs} puffs") }
  choose_level(tab, daydream)
  tab.press("d")
  expect not tab.is_visible("Deep breath") and breath(tab) == "73 puffs"
  expect tab.is_disabled("Undo")
}
