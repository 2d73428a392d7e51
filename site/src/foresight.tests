import test_tabs { BrowserTab, TestColor, css }
import ./physics/geometry { point, polar }
import ./pixels { next_picture, picture_of }
import ./playing {
  aim_at, choose_level, ending, figures, next_forecast, open_still_game, play, text_of,
  wait_for_rest,
}
import ./rules/level { Level }
import ./rules/samples { cupboard, daydream, greenhouse, porch }

with test_tabs

fn look_at(level: Level) -> BrowserTab {
  tab = open_still_game()
  tab.resize(1280, 800)
  choose_level(tab, level)
  tab.press("l")
  tab
}

fn forecast_for(tab: BrowserTab, notch: Int, puffs: Int) -> Text {
  tab.press("{puffs}")
  aim_at(tab, notch)
  next_forecast(tab)
}

const mint = TestColor { r: 140, g: 255, b: 215, a: 255 }
const rose = TestColor { r: 255, g: 141, b: 152, a: 255 }

// A number or the doll may cover a part of a ring.
fn ringed(tab: BrowserTab, level: Level, color: TestColor = mint) -> List<Bool> {
  picture = next_picture(tab, level)
  level.thorns.map(thorn => {
    [0.0, 1.6, 3.1, 4.7].any(angle => picture.color_at(thorn + polar(23.0, angle)) == color)
  })
}

test "Look ahead is off at first, is remembered, and is switched by a click or by L" {
  tab = open_still_game()
  expect not tab.is_checked("Look ahead") and next_forecast(tab) == ""
  tab.click("Look ahead")
  expect next_forecast(tab) == "Her room would hold 9 puffs."
  tab.reload()
  expect tab.is_checked("Look ahead") and next_forecast(tab) == "Her room would hold 9 puffs."
  tab.press_in("Look ahead", "l")
  expect not tab.is_checked("Look ahead") and next_forecast(tab) == ""
  tab.reload()
  expect not tab.is_checked("Look ahead")
}

test "Look ahead works even if the browser won't store its setting" {
  tab = open_still_game()
  tab.set_storage_full(true)
  tab.press("l")
  expect tab.is_checked("Look ahead") and next_forecast(tab) == "Her room would hold 9 puffs."
}

test "Look ahead foretells each size, and changes nothing" {
  tab = look_at(cupboard)
  for (puffs, line) in [
    (3, "Her room would hold 9 puffs."),
    (4, "She’d move in."),
    (5, "Her room would hold 11 puffs."),
    (6, "Her room would hold 12 puffs. That’s a dead end."),
  ] {
    expect forecast_for(tab, 18, puffs) == line and ringed(tab, cupboard) == [true]
    expect tab.count(css("#forecast.danger")) == 0
    expect figures(tab) == ("6 of 10 puffs", "12 puffs")
    expect tab.is_disabled("Undo") and tab.stored_keys(:local) == ["look_ahead"]
  }

  expect forecast_for(tab, 54, 1) == "Her room would hold 6 puffs."
  expect ringed(tab, cupboard) == [false]
  tab.click("Choose a room")
  expect tab.is_visible("0 of 12 rooms built")
}

// How far out the brightest line is, below the middle and to its left. A room of 6 puffs has a
// radius of 73, and one of 9 has a radius of 89.6.
fn outer_walls(tab: BrowserTab) -> List<F64> {
  picture = next_picture(tab, cupboard)
  radii = List.filled_by(20, i => 80.0 + F64(i))
  [1.4, 3.0].filter_map(angle => {
    radii.max_by(radius => picture.color_at(polar(radius, angle)).g)
  })
}

test "the walls come to rest where the forecast's faint ones were" {
  tab = look_at(cupboard)
  expect forecast_for(tab, 18, 3) == "Her room would hold 9 puffs."
  faint = outer_walls(tab)
  for key in ["space", "l"] { tab.press(key) }
  wait_for_rest(tab)
  real = outer_walls(tab)
  for i in 0..2 {
    expect faint[i].is_near(real[i], 2.0) and real[i].is_near(89.6, 2.0)
  }
}

test "a loss is foretold in red, in a game that has come back too" {
  tab = look_at(greenhouse)
  play(tab, Move { notch: 18, puffs: 6 })
  if each(false, true) { tab.reload() }
  expect forecast_for(tab, 18, 6) == "Her room would be opened."
  expect ringed(tab, greenhouse, color: rose) == [true, true]
  expect tab.count(css("#forecast.danger")) == 1
  tab.press("space")
  wait_for_rest(tab)
  expect ending(tab) == "Her room is open to the night"
  expect ringed(tab, greenhouse, color: rose) == [false, false]
}

test "Look ahead foretells that she'd be outside, and the air that would escape in the daydream" {
  tab = look_at(porch)
  expect forecast_for(tab, 0, 3) == "She’d be outside."
  choose_level(tab, daydream)
  expect forecast_for(tab, 6, 6) == "Her room would hold 7 puffs. 6 puffs would escape."
  expect ringed(tab, daydream) == [false, true]

  // With the thorn dragged out of the way, the same bubble is safe.
  picture_of(tab, daydream).point_at(point(150.0, -245.0))
  tab.pointer_down()
  picture_of(tab, daydream).point_at(point(-250.0, -245.0))
  tab.pointer_up()
  expect next_forecast(tab) == ""
  wait_for_rest(tab)
  expect not forecast_for(tab, 6, 6).contains("escape")
}

test "when the aim, the size or the game changes, the last forecast goes at once" {
  set_time_limit(120s)
  tab = look_at(cupboard)
  play(tab, Move { notch: 18, puffs: 2 })
  expect forecast_for(tab, 18, 2) == "She’d move in."
  (key, line) = each(
    ("left", "She’d move in."),
    ("4", "Her room would hold 12 puffs. That’s a dead end."),
    ("z", "Her room would hold 8 puffs."),
    ("r", "Her room would hold 8 puffs."),
  )

  tab.press(key)
  expect text_of(tab, "#forecast") == ""
  expect next_forecast(tab) == line
}

test "there's no forecast while the walls move, and a hint's bubble is foretold like any other" {
  tab = look_at(cupboard)
  expect forecast_for(tab, 18, 1) == "Her room would hold 7 puffs."
  tab.press("space")
  expect next_forecast(tab) == "" and ringed(tab, cupboard) == [false]
  wait_for_rest(tab)
  tab.press("h")
  expect next_forecast(tab) == "She’d move in."
}
