import test_tabs { BrowserTab }
import ./playing { choose_level, let_settle, open_game, point_at, text_of }

with test_tabs

// Free play's picture is 952 units wide, and its inner thorn begins at (-30, 18).
fn drag_inner_thorn(tab: BrowserTab, x: F64, y: F64) {
  point_at(tab, 0.5 - 30.0 / 952.0, 0.5 + 18.0 / 952.0)
  tab.pointer_down()
  point_at(tab, 0.5 + x / 952.0, 0.5 + y / 952.0)
  tab.pointer_up()
  let_settle()
}

test "in free play, dragging a thorn pops walls and blows nothing, and it can be put back" {
  tab = open_game()
  choose_level(tab, "A Daydream")
  expect text_of(tab, "[role=status]") == "17 puffs in 4 rooms, and 0 let out."
  for way_back in ["Undo", "Start over"] {
    drag_inner_thorn(tab, 20.0, 40.0)
    expect text_of(tab, "[role=status]") == "17 puffs in 3 rooms, and 0 let out."
    expect (text_of(tab, "#room-size"), text_of(tab, "#breath")) == ("12 puffs", "73 puffs")
    tab.click(way_back)
    expect text_of(tab, "#room-size") == "7 puffs"
  }

  drag_inner_thorn(tab, 20.0, 40.0)
  expect text_of(tab, "#room-size") == "12 puffs"
}

test "clicking about at random breaks nothing" {
  set_time_limit(120s)
  tab = open_game()
  tab.run_random_steps(60)
  expect tab.count(test_tabs.css("canvas")) == 1
}
