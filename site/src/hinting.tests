import test_tabs { BrowserTab, css, role, wait }
import ./physics/geometry { point, polar }
import ./pixels { mark_gold, next_picture }
import ./playing {
  aim_at, breath, choose_level, click_canvas, ending, figures, next_hint, open_game,
  open_still_game, play, point_at, room_size, status, text_of, wait_for_rest, wand_notch,
}
import ./rules/samples { ballroom, cupboard, library, pantry, puzzles, scullery }
import ./rules/wand { Move }

with test_tabs

fn hint_and_notch(tab: BrowserTab) -> (Text, Int?) { (next_hint(tab), wand_notch(tab)) }

fn blow_as_hinted(tab: BrowserTab) {
  tab.press("space")
  wait_for_rest(tab)
}

// The solutions were found on native code, so this also shows that a browser's arithmetic agrees.
test "following the hints wins every puzzle with three stars" {
  set_time_limit(120s)
  level = puzzles[each(0..puzzles.size)]
  tab = open_game()
  choose_level(tab, level)
  for _ in level.solution {
    tab.click("Hint")
    blow_as_hinted(tab)
  }

  expect tab.is_visible(role(:img, "3 of 3 stars"))
}

test "a hint is marked on the rim, and catches a pointer that comes close" {
  tab = open_game()
  tab.click("Hint")
  expect status(tab) == "Blow 4 puffs from the gold mark."
  aim_at(tab, 54)
  expect next_picture(tab, cupboard).color_at(point(300.0, 0.0)) == mark_gold
  point_at(tab, 0.9, 0.55)
  click_canvas(tab)
  wait_for_rest(tab)
  expect ending(tab) == "She’s moved in!"
  expect next_picture(tab, cupboard).color_at(point(300.0, 0.0)) != mark_gold
}

test "where no bubble wins, a hint says how far back her solution is" {
  tab = open_game()
  play(tab, Move { notch: 18, puffs: 1 })
  play(tab, Move { notch: 18, puffs: 6 })
  expect next_hint(tab) == "She’d do it differently. Undo 2 bubbles, and ask again."
  tab.click("Undo")
  expect status(tab) == "Her room needs 3 puffs more."
}

test "one notch off her solution, the rest of it still wins, and a hint goes back only to there" {
  set_time_limit(120s)
  tab = open_still_game()
  choose_level(tab, pantry)
  play(tab, Move { notch: 62, puffs: 2 })
  for puffs in [5, 6] {
    expect hint_and_notch(tab) == ("Blow {puffs} puffs from the gold mark.", 63)
    blow_as_hinted(tab)
  }

  expect tab.is_visible(role(:img, "3 of 3 stars"))
  tab.click("Play again")
  play(tab, Move { notch: 62, puffs: 2 })
  for _ in 0..2 { play(tab, Move { notch: 63, puffs: 5 }) }
  expect (room_size(tab), status(tab), breath(tab))
    == ("18 of 19 puffs", "Her room needs 1 puff more.", "3 puffs")
  expect next_hint(tab) == "She’d do it differently. Undo 1 bubble, and ask again."
}

// Only 4 puffs from notch 32, 40 or 41 now wins at once.
fn stray_in_scullery() -> BrowserTab {
  tab = open_still_game()
  choose_level(tab, scullery)
  play(tab, Move { notch: 27, puffs: 6 })
  tab
}

test "a hint gives the winning bubble that's nearest the wand, in a game that has come back too" {
  set_time_limit(120s)
  tab = stray_in_scullery()
  if each(false, true) { tab.reload() }
  (pointed_at, hinted) = each((27, 32), (35, 32), (36, 40))
  aim_at(tab, pointed_at)
  expect hint_and_notch(tab) == ("Blow 4 puffs from the gold mark.", hinted)
  blow_as_hinted(tab)
  expect tab.is_visible(role(:img, "3 of 3 stars"))
}

// The wand would hide the mark, so it's moved away.
fn is_marked(tab: BrowserTab, notch: Notch) -> Bool {
  aim_at(tab, 0)
  next_picture(tab, scullery).color_at(polar(358.0, wand.angle_of(notch))) == mark_gold
}

test "aiming while she thinks of a hint keeps the question, and asking changes nothing" {
  tab = stray_in_scullery()
  (kept, stars) = (tab.stored(:local, "game/The Scullery"), tab.stored(:local, "progress"))
  aim_at(tab, 35)
  tab.press("h")
  for _ in 0..2 { tab.press("right") }
  expect (status(tab), wand_notch(tab)) == ("She’s thinking…", 37)
  wait(1s)
  expect (status(tab), wand_notch(tab)) == ("Blow 4 puffs from the gold mark.", 32)
  expect is_marked(tab, 32) and breath(tab) == "8 puffs"
  expect (tab.stored(:local, "game/The Scullery"), tab.stored(:local, "progress")) == (kept, stars)
  tab.click("Undo")
  expect breath(tab) == "14 puffs" and tab.is_disabled("Undo")
}

test "asking for a hint again from another notch replaces the question" {
  tab = stray_in_scullery()
  aim_at(tab, 35)
  for key in ["h", "right", "h"] { tab.press(key) }
  wait(1s)
  expect is_marked(tab, 40) and not is_marked(tab, 32)
}

test "Undo, Start over, blowing or leaving drops a hint that she's thinking of, which never shows" {
  set_time_limit(120s)
  tab = stray_in_scullery()
  tab.press("1")
  tab.press("h")
  expect status(tab) == "She’s thinking…"
  (step, room, breath_left) = each(
    ("z", "10 of 20 puffs", "14 puffs"),
    ("r", "10 of 20 puffs", "14 puffs"),
    ("space", "16 of 20 puffs", "7 puffs"),
    ("leave", "6 of 10 puffs", "12 puffs"),
  )

  if step == "leave" { choose_level(tab, cupboard) } else { tab.press(step) }
  expect status(tab) != "She’s thinking…"
  wait(5s)
  expect status(tab).starts_with("Her room needs") and wand_notch(tab) == 27
  expect figures(tab) == (room, breath_left) and not is_marked(tab, 32)
}

test "a hint to undo a bubble stays the same after the Undo that gives back a deep breath" {
  set_time_limit(120s)
  tab = open_still_game()
  choose_level(tab, library)
  play(tab, Move { notch: 54, puffs: 1 })
  tab.click("Deep breath")
  go_back = "She’d do it differently. Undo 1 bubble, and ask again."
  expect next_hint(tab) == go_back
  tab.click("Undo")
  expect breath(tab) == "8 puffs" and next_hint(tab) == go_back
  tab.click("Undo")
  expect breath(tab) == "9 puffs"
  expect hint_and_notch(tab) == ("Blow 3 puffs from the gold mark.", 12)
}

test "the Ballroom's hints win it, and it leads on to the daydream, which has no hints" {
  set_time_limit(120s)
  tab = open_still_game()
  choose_level(tab, ballroom)
  for _ in 0..7 {
    tab.click("Hint")
    blow_as_hinted(tab)
  }

  expect text_of(tab, ".ending p") == "You built it with 7 bubbles."
  expect tab.texts(css(".ending button")).first() == "On to free play"
  tab.click("On to free play")
  fresh = "17 puffs in 4 rooms, and 0 let out."
  expect (text_of(tab, "h2"), status(tab)) == ("A Daydream", fresh) and tab.is_disabled("Hint")
  tab.press("h")
  expect status(tab) == fresh
  wait(1s)
  expect status(tab) == fresh
}

test "a deep breath drops a hint or a question from before it, and a second D drops nothing" {
  tab = open_still_game()
  choose_level(tab, library)
  play(tab, Move { notch: 6, puffs: 6 })
  tab.press("h")
  expect status(tab) == "She’s thinking…"
  if each(false, true) {
    wait(1s)
    expect status(tab) == "She’d do it differently. Undo 1 bubble, and ask again."
  }

  tab.press("d")
  wait(1s)
  expect status(tab) == "Her room needs 18 puffs more."
  expect (next_hint(tab), wand_notch(tab)) == ("Blow 4 puffs from the gold mark.", 21)
  tab.press("d")
  expect status(tab) == "Blow 4 puffs from the gold mark."
}
