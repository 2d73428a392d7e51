// Steps and questions that the page tests share.
import json
import test_tabs { BrowserTab, becomes_true, css, open_blank_tab, wait }
import ./physics/geometry { polar }
import ./rules/game { Game }
import ./rules/keepsake
import ./rules/level { Level }
import ./rules/progress { Progress }
import ./rules/wand { Move, Notch }
import ./rules/words { count_puffs }

// A narrow window is the size of a phone's, but has a mouse. The look has larger controls for a
// phone, which has a touch screen.
pub type Device = desktop | narrow_window | phone

pub fn open_game(device: Device = :desktop, frame_rate: Int = 10) -> BrowserTab {
  tab = open_blank_tab()
  if device == :phone { tab.add_touch_screen() }
  if device != :desktop { tab.resize(390, 720) }
  tab.visit("/")
  tab.set_frame_rate(frame_rate)
  tab
}

// A small picture is quicker to paint, and a still one shows no sums as walls pop.
pub fn open_still_game() -> BrowserTab {
  tab = open_game(device: :narrow_window)
  tab.set_reduced_motion(true)
  tab
}

pub fn open_kept(game: Game) -> BrowserTab {
  tab = open_game()
  tab.store(:local, "game/{game.level.name}", keepsake.written(game))
  tab.store(:local, "progress", json.encode(Progress { latest: game.level.name }))
  tab.reload()
  tab
}

// Points at a spot that's given as a share of the canvas's width and height.
pub fn point_at(tab: BrowserTab, across: F64, down: F64) {
  width = tab.bounding_box(css("canvas")).width
  tab.point_at(css("canvas"), across * width, down * width)
}

pub fn click_canvas(tab: BrowserTab) {
  tab.pointer_down()
  tab.pointer_up()
}

pub fn aim_at(tab: BrowserTab, notch: Notch) {
  spot = polar(0.48, wand.angle_of(notch))
  point_at(tab, 0.5 + spot.x, 0.5 + spot.y)
}

pub fn blow(tab: BrowserTab, move: Move) {
  tab.click(count_puffs(move.puffs))
  aim_at(tab, move.notch)
  click_canvas(tab)
}

fn is_settling(tab: BrowserTab) -> Bool { status(tab) == "The walls are settling…" }

pub fn wait_for_rest(tab: BrowserTab) { expect becomes_true(15s, () => not is_settling(tab)) }

// The walls are at rest, and no bubble sets them moving in the time that a turn would take.
pub fn expect_stillness(tab: BrowserTab) { expect not becomes_true(3s, () => is_settling(tab)) }

pub fn play(tab: BrowserTab, move: Move) {
  blow(tab, move)
  wait_for_rest(tab)
}

pub fn next_hint(tab: BrowserTab) -> Text {
  tab.click("Hint")
  expect becomes_true(1s, () => status(tab) != "She’s thinking…")
  status(tab)
}

pub fn next_forecast(tab: BrowserTab) -> Text {
  wait(200ms)
  text_of(tab, "#forecast")
}

pub fn wand_notch(tab: BrowserTab) -> Int? {
  (_, some(rest)) = tab.name_of(css("canvas")).cut_text("The wand is ") else return none
  (try rest.cut(' ').0.to_int()) / 5
}

pub fn choose_level(tab: BrowserTab, level: Level) {
  tab.click("Choose a room")
  tab.click(css(".room strong", text: level.name))
}

pub fn text_of(tab: BrowserTab, selector: Str) -> Text { tab.texts(css(selector)).join("|") }

pub fn status(tab: BrowserTab) -> Text { text_of(tab, "[role=status]") }

pub fn room_size(tab: BrowserTab) -> Text { text_of(tab, "#room-size") }

pub fn breath(tab: BrowserTab) -> Text { text_of(tab, "#breath") }

pub fn figures(tab: BrowserTab) -> (Text, Text) { (room_size(tab), breath(tab)) }

// The heading that says how the game has ended, or nothing while it goes on.
pub fn ending(tab: BrowserTab) -> Text { text_of(tab, "h3") }

// Every room's size, from the canvas's label.
pub fn room_sizes(tab: BrowserTab) -> Text { tab.name_of(css("canvas")).cut('.').0 }

pub const dead_end_warning = "It can’t be done from here. Undo, or start over."
