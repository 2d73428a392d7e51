import test_tabs { css }
import ./playing { open_game }

with test_tabs

test "the first screen says how to blow, until a bubble has been blown" {
  tab = open_game()
  expect tab.count(css(".coaching")) == 1
  tab.click("Blow")
  expect tab.count(css(".coaching")) == 0
}

test "clicking about at random breaks nothing" {
  set_time_limit(120s)
  tab = open_game()
  tab.run_random_steps(60)
  expect tab.count(css("canvas")) == 1
}
