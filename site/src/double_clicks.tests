import test_tabs { BrowserTab, css, wait }
import ./playing {
  Device, aim_at, blow, breath, choose_level, click_canvas, open_game, play, text_of, wait_for_rest,
}
import ./rules/levels { levels }
import ./rules/samples { cupboard, scullery }
import ./rules/wand { Move }

with test_tabs

fn middles(tab: BrowserTab, target: Str) -> List<Point> {
  tab.bounding_boxes(target).map(box => point(box.x + box.width / 2.0, box.y + box.height / 2.0))
}

// Presses whatever is at a spot in the window.
fn press_at(tab: BrowserTab, device: Device, spot: Point, held_for: Duration = 0s) {
  front = css(if tab.count(css("dialog")) > 0 { "dialog" } else { "html" })
  box = tab.bounding_box(front)
  (x, y) = (spot.x - box.x, spot.y - box.y)
  match device {
    :desktop | :narrow_window => {
      tab.point_at(front, x, y)
      tab.pointer_down()
      wait(held_for)
      tab.pointer_up()
    }
    :phone => {
      tab.finger_down(front, x, y)
      wait(held_for)
      tab.finger_move(front, x + 1.0, y)
      tab.finger_up()
    }
  }
}

// All that the page shows and keeps, and whether a control of the game's has the focus.
fn page_state(tab: BrowserTab) -> (Text, List<Text?>, Int) {
  kept = tab.stored_keys(:local).map(key => tab.stored(:local, key))
  (tab.screen(), kept, tab.count(css(".controls :focus")))
}

// The second press is as late and as long as it likes, within the rule. A mouse that moved would
// aim.
fn expect_second_press_ignored(tab: BrowserTab, device: Device, spot: Point, is_slow: Bool) {
  press_at(tab, device, spot)
  expect tab.count(css("dialog")) == 0
  second = if is_slow { spot + point(-8.0, 6.0) } else { spot }
  if device != :phone { tab.point_at(css("html"), second.x, second.y) }
  before = page_state(tab)
  if is_slow { wait(450ms) }
  press_at(tab, device, second, held_for: if is_slow { 200ms } else { 0s })
  expect page_state(tab) == before
}

test "a double click or tap on any room just opens it" {
  set_time_limit(3m)
  device = each(Device.desktop, :phone)
  tab = open_game(device: device, frame_rate: 1)
  for i, level in levels {
    tab.click("Choose a room")
    expect_second_press_ignored(tab, device, middles(tab, css(".room"))[i], i % 2 == 1)
    expect text_of(tab, "h2") == level.name and tab.is_disabled("Undo")
  }
}

// In a wide window, most of the controls and the edge of the frame lie beside a dialog.
test "a double click or tap that closes a dialog, by Close or beside it, touches nothing beneath" {
  set_time_limit(3m)
  (device, opener) = (each(Device.desktop, :phone), each("Choose a room", "How to play"))
  tab = open_game(device: device, frame_rate: 1)
  tab.resize(1600, 800)
  tab.click("Deep breath")
  frame = middles(tab, css("canvas"))[0] - point(350.0, 0.0)
  beneath = middles(tab, css("button, input")) + [frame]
  tab.click(opener)
  dialog = tab.bounding_box(css("dialog"))
  beside = beneath.filter(spot => spot.x < dialog.x or spot.x > dialog.x + dialog.width)
  expect beside.size >= 12
  for i, spot in beside + middles(tab, "Close") {
    wait(600ms)
    expect_second_press_ignored(tab, device, spot, i % 2 == 1)
    wait(600ms)
    tab.click(opener)
  }
}

test "a press after a dialog closes counts if it's late, or far off, or a key closed the dialog" {
  set_time_limit(3m)
  device = each(Device.desktop, :phone)
  tab = open_game(device: device, frame_rate: 1)
  tab.click("Choose a room")
  spot = middles(tab, css(".room"))[4]
  (is_by_key, pause, aside) = each((false, 510ms, 0.0), (false, 0s, 55.0), (true, 0s, 0.0))
  if is_by_key {
    tab.press_in(css(".room", showing: "The Scullery"), "enter")
  } else {
    press_at(tab, device, spot)
  }

  wait(pause)
  press_at(tab, device, spot + point(aside, 0.0))
  expect text_of(tab, "h2, #breath") == "The Scullery|11 puffs"
}

test "the keys work straight after a double click" {
  tab = open_game(frame_rate: 1)
  tab.click("Choose a room")
  tab.double_click(css(".room", showing: "The Scullery"))
  tab.press_in("Blow", "space")
  expect breath(tab) == "11 puffs"
}

test "a double click on a room leaves its kept game as it was" {
  set_time_limit(120s)
  tab = open_game()
  choose_level(tab, scullery)
  for notch in [27, 54] { play(tab, Move { notch, puffs: 4 }) }
  choose_level(tab, cupboard)
  tab.click("6 puffs")
  tab.click("Choose a room")
  tab.double_click(css(".room", showing: "The Scullery"))
  for _ in 0..2 {
    expect text_of(tab, "h2, #room-size, #breath") == "The Scullery|14 of 20 puffs|6 puffs"
    tab.reload()
  }
}

test "a click blows soon after a double click on a room, and two quick ones blow two bubbles" {
  set_time_limit(120s)
  tab = open_game()
  tab.click("Choose a room")
  tab.double_click(css(".room", showing: "The Pantry"))
  wait(2s)
  blow(tab, Move { notch: 63, puffs: 2 })
  expect breath(tab) == "13 puffs"
  tab.click("Start over")
  aim_at(tab, 63)
  for _ in 0..2 { click_canvas(tab) }
  wait_for_rest(tab)
  expect breath(tab) == "11 puffs"
}
