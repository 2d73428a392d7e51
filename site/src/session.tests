import test_tabs
import ./playing {
  breath, click_canvas, ending, expect_stillness, figures, open_game, play, room_size, room_sizes,
  wait_for_rest,
}

with test_tabs

test "a bubble from another side sticks, and adds nothing to her room" {
  tab = open_game()
  play(tab, Move { notch: 0, puffs: 1 })
  expect figures(tab) == ("6 of 10 puffs", "11 puffs")
}

test "a bubble that's blown while the walls are moving waits its turn" {
  tab = open_game()
  playing.blow(tab, Move { notch: 18, puffs: 1 })
  playing.blow(tab, Move { notch: 18, puffs: 2 })
  expect breath(tab) == "11 puffs"
  wait_for_rest(tab)
  expect figures(tab) == ("9 of 10 puffs", "9 puffs")
}

test "only one bubble can wait, so a third that's blown in the same turn is never blown" {
  tab = open_game()
  for puffs in [1, 2, 3] { playing.blow(tab, Move { notch: 54, puffs }) }
  expect breath(tab) == "11 puffs"
  wait_for_rest(tab)
  expect room_sizes(tab) == "Puffs in each room: 6, 1, 2"
  expect breath(tab) == "9 puffs"
}

test "a bubble that's waiting isn't blown if the one before it wins" {
  tab = open_game()
  tab.click("4 puffs")
  tab.double_click("Blow")
  wait_for_rest(tab)
  expect_stillness(tab)
  expect (ending(tab), room_size(tab)) == ("She’s moved in!", "10 of 10 puffs")
}

test "a room of the right size wins, and no more can be blown at it" {
  tab = open_game()
  play(tab, Move { notch: 18, puffs: 4 })
  expect ending(tab) == "She’s moved in!"
  click_canvas(tab)
  expect_stillness(tab)
  expect room_size(tab) == "10 of 10 puffs"
  tab.click("Play again")
  expect figures(tab) == ("6 of 10 puffs", "12 puffs")
}

test "starting over drops the bubbles that are waiting or in flight" {
  tab = open_game()
  tab.double_click("Blow")
  tab.click("Start over")
  expect tab.is_disabled("Start over") and tab.is_enabled("Undo")
  play(tab, Move { notch: 18, puffs: 1 })
  expect figures(tab) == ("7 of 10 puffs", "11 puffs")
}
