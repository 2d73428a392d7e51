import test_tabs { css }
import ./playing {
  Device, aim_at, choose_level, dead_end_warning, next_forecast, next_hint, open_game, play, status,
}
import ./rules/levels { levels }
import ./rules/samples { balcony, ballroom, puzzles, rose_garden }
import ./rules/wand { Move }

with test_tabs

test "the whole frame and the sizes are on the screen together, on a phone and on a laptop" {
  (width, height) = each((390, 720), (844, 390), (768, 1024), (1280, 680))
  tab = open_game()
  tab.resize(width, height)
  expect not tab.overflows_horizontally(css("html"))
  for part in ["canvas", ".sizes"] {
    box = tab.bounding_box(css(part))
    expect box.y >= 0.0 and box.y + box.height <= F64(height)
  }
}

test "on a phone, every level's frame, forecast and controls are all on the screen" {
  set_time_limit(120s)
  tab = open_game(device: each(:narrow_window, :phone))
  tab.press("l")
  for level in levels {
    choose_level(tab, level)
    expect next_forecast(tab) != "" and not tab.overflows_horizontally(css("html"))
    expect tab.bounding_box(css("canvas")).width > 300.0
    var bottom = 0.0
    for part in [
      "header", ".request", "canvas", "#forecast", ".look-ahead", ".sizes", "#blow", ".buttons",
    ] {
      box = tab.bounding_box(css(part))
      expect box.y >= bottom - 0.01 and box.x >= 0.0 and box.x + box.width <= 390.0
      bottom = box.y + box.height
    }

    expect bottom <= 720.0
  }
}

test "on a phone, Deep breath fits beside Blow, and taking it leaves the frame as it was" {
  set_time_limit(120s)
  tab = open_game(device: each(:narrow_window, :phone))
  for level in puzzles {
    choose_level(tab, level)
    (frame, blow) = (tab.bounding_box(css("canvas")), tab.bounding_box("Blow"))
    box = tab.bounding_box("Deep breath")
    expect (box.y, box.height) == (blow.y, blow.height)
    expect box.x >= blow.x + blow.width and box.x + box.width <= 390.0
    tab.click("Deep breath")
    expect tab.is_disabled("Deep breath") and tab.bounding_box(css("canvas")) == frame
  }
}

test "on a phone, the frame is at least 313 pixels wide, and 12 more with a mouse's controls" {
  (device, in_cupboard, in_ballroom) =
    each((Device.narrow_window, 325.0, 344.0), (:phone, 313.0, 332.0))
  tab = open_game(device: device)
  expect tab.bounding_box(css("canvas")).width >= in_cupboard
  choose_level(tab, ballroom)
  expect tab.bounding_box(css("canvas")).width >= in_ballroom
}

test "the frame stays put as forecasts, warnings, hints and endings come and go" {
  set_time_limit(120s)
  tab = open_game(device: each(:narrow_window, :phone))
  (width, height) = each((390, 720), (768, 1024), (1280, 680))
  tab.resize(width, height)
  frame = tab.bounding_box(css("canvas"))
  tab.press("l")
  aim_at(tab, 18)
  for size in ["3", "4", "5", "6"] {
    tab.press(size)
    expect tab.bounding_box(css("canvas")) == frame
    expect next_forecast(tab) != "" and tab.bounding_box(css("canvas")) == frame
  }

  play(tab, Move { notch: 18, puffs: 6 })
  expect status(tab).ends_with(dead_end_warning) and tab.bounding_box(css("canvas")) == frame
  expect next_hint(tab).contains("Undo 1") and tab.bounding_box(css("canvas")) == frame
  tab.click("Undo")
  for puffs in [1, 3] { play(tab, Move { notch: 18, puffs }) }
  expect tab.is_visible("She’s moved in!") and tab.bounding_box(css("canvas")) == frame
  for key in ["r", "d"] { tab.press(key) }
  play(tab, Move { notch: 18, puffs: 4 })
  expect tab.has_text(css(".ending"), "deep breath") and tab.bounding_box(css("canvas")) == frame
}

test "on a phone, the frame stays put for the longest forecast and the longest status line" {
  set_time_limit(120s)
  tab = open_game(device: each(:narrow_window, :phone))
  tab.press("l")
  choose_level(tab, rose_garden)
  var frame = tab.bounding_box(css("canvas"))
  play(tab, Move { notch: 0, puffs: 3 })
  tab.press("6")
  aim_at(tab, 0)
  expect next_forecast(tab)
    == "Her room would hold 8 puffs. 6 puffs would escape. That’s a dead end."
  expect tab.bounding_box(css("canvas")) == frame
  choose_level(tab, balcony)
  frame = tab.bounding_box(css("canvas"))
  for puffs in [1, 1, 1, 3] { play(tab, Move { notch: 0, puffs }) }
  expect status(tab) == "She’s outside, with no room round her. {dead_end_warning}"
  expect tab.bounding_box(css("canvas")) == frame
}
