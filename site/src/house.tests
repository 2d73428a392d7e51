import test_tabs { css, role, wait }
import ./playing {
  aim_at, blow, blow_from_right, choose_level, click_canvas, open_game, play, text_of,
}
import ./rules/wand { Move }

with test_tabs

test "a win earns stars by its number of bubbles, and the best is kept after a reload" {
  set_time_limit(120s)
  tab = open_game()
  blow_from_right(tab, "4 puffs")
  expect tab.is_visible(role(:img, "3 of 3 stars"))
    and text_of(tab, ".ending p") == "You built it with 1 bubble."
  tab.click("Play again")
  blow_from_right(tab, "1 puff")
  blow_from_right(tab, "3 puffs")
  expect tab.is_visible(role(:img, "2 of 3 stars"))
  expect text_of(tab, ".ending p") == "You built it with 2 bubbles. It can be done with 1."
  tab.click("Next room")
  expect (text_of(tab, "h2"), text_of(tab, "#room-size")) == ("The Pantry", "6 of 19 puffs")
  expect tab.is_disabled("Undo")

  tab.reload()
  expect text_of(tab, "h2") == "The Pantry"
  tab.click("Choose a room")
  expect tab.is_visible("1 of 12 rooms built") and text_of(tab, ".built strong") == "The Cupboard"
  expect tab.attribute(css(".built .stars"), "aria-label") == "3 of 3 stars"
}

test "choosing the level that's under way keeps its game, and another takes none of its bubbles" {
  tab = open_game()
  blow_from_right(tab, "2 puffs")
  choose_level(tab, "The Cupboard")
  expect text_of(tab, "#room-size") == "8 of 10 puffs"
  tab.click("6 puffs")
  tab.double_click("Blow")
  choose_level(tab, "The Nursery")
  playing.let_settle()
  expect (text_of(tab, "#room-size"), text_of(tab, "#breath")) == ("14 of 22 puffs", "14 puffs")
  expect tab.is_disabled("4 puffs") and tab.attribute("3 puffs", "aria-pressed") == "true"
}

test "opening her room loses, earns nothing, and can be undone" {
  tab = open_game()
  choose_level(tab, "The Greenhouse")
  blow_from_right(tab, "4 puffs")
  blow_from_right(tab, "6 puffs")
  expect (text_of(tab, "h3"), text_of(tab, "#room-size"))
    == ("Her room is open to the night", "0 of 20 puffs")
  tab.click("Undo")
  expect text_of(tab, "#breath") == "14 puffs"
  tab.click("Choose a room")
  expect tab.is_visible("0 of 12 rooms built")
}

test "running out of breath earns nothing" {
  tab = open_game()
  for _ in 0..2 { blow_from_right(tab, "6 puffs") }
  expect text_of(tab, "h3") == "Out of breath"
  tab.click("Choose a room")
  expect tab.is_visible("0 of 12 rooms built")
}

test "saved progress that makes no sense is ignored" {
  tab = open_game()
  tab.store(:local, "progress", each("nonsense", `{"latest": "The Dungeon"}`))
  tab.reload()
  expect text_of(tab, "h2") == "The Cupboard"
}

test "the sound stays off after a reload" {
  tab = open_game()
  tab.click("Turn the sound off")
  tab.reload()
  expect tab.is_visible("Turn the sound on")
}

test "the house shows the stars of the game that was really played" {
  tab = open_game()
  blow_from_right(tab, "1 puff")
  blow_from_right(tab, "3 puffs")
  tab.click("Choose a room")
  expect tab.attribute(css(".built .stars"), "aria-label") == "2 of 3 stars"
}

test "a double click on a room just opens it, as it was left" {
  set_time_limit(120s)
  tab = open_game()
  choose_level(tab, "The Scullery")
  for notch in [27, 54] { play(tab, Move { notch, puffs: 4 }) }
  choose_level(tab, "The Cupboard")
  tab.click("6 puffs")
  tab.click("Choose a room")
  tab.double_click(css(".room", showing: "The Scullery"))
  for _ in 0..2 {
    expect text_of(tab, "h2, #room-size, #breath") == "The Scullery|14 of 20 puffs|6 puffs"
    tab.reload()
  }
}

test "a click blows soon after that, and two quick ones blow two bubbles" {
  set_time_limit(120s)
  tab = open_game()
  tab.click("Choose a room")
  tab.double_click(css(".room", showing: "The Pantry"))
  wait(2s)
  blow(tab, Move { notch: 63, puffs: 2 })
  expect text_of(tab, "#breath") == "13 puffs"
  tab.click("Start over")
  aim_at(tab, 63)
  for _ in 0..2 { click_canvas(tab) }
  wait(3s)
  expect text_of(tab, "#breath") == "11 puffs"
}
