import ./levels { levels }

// The pantry's solution has three bubbles.
expect [2, 3, 4, 5, 6].map(bubbles => stars_for(levels[1], bubbles)) == [3, 3, 2, 2, 1]

test "a level's stars are those of its best game" {
  var progress = Progress {}
  for bubbles in [6, 4, 7] { progress.record_win("The Pantry", bubbles) }
  expect (progress.stars_in(levels[0]), progress.stars_in(levels[1])) == (0, 2)
}
