import ./samples { cupboard, pantry }

// The pantry's solution has three bubbles.
expect [2, 3, 4, 5, 6].map(bubbles => stars_for(pantry, bubbles, false)) == [3, 3, 2, 2, 1]
expect stars_for(pantry, each(2..=6), true) == 1

test "a level's stars are those of its best game" {
  var progress = Progress {}
  for bubbles in [6, 4, 7] { progress.record_win("The Pantry", bubbles, false) }
  expect (progress.stars_in(cupboard), progress.stars_in(pantry)) == (0, 2)
}

test "a win after a deep breath earns one star, and neither raises nor lowers a better one" {
  var progress = Progress {}
  for (bubbles, took_deep_breath, stars) in [(3, true, 1), (4, false, 2), (2, true, 2)] {
    progress.record_win("The Pantry", bubbles, took_deep_breath)
    expect (progress.stars_in(cupboard), progress.stars_in(pantry)) == (0, stars)
  }
}
