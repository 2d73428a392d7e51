import ./samples { pantry, puzzles }

test "retracing a puzzle gives just the games that were played on the way" {
  level = puzzles[each(0..puzzles.size)]
  var game = Game(level), earlier = List<Game>()
  for move in level.solution {
    earlier.push(game)
    expect game.play(move)
  }

  expect earlier_stages(game) == earlier
}

test "a deep breath is retraced in its place, and changes nothing that a bubble does to the walls" {
  (level, taken_at) = (pantry, each(0..3))
  var game = Game(level), plain = Game(level), earlier = List<Game>()
  for i, move in level.solution {
    if i == taken_at {
      earlier.push(game)
      expect game.take_deep_breath() and earlier_stages(game) == earlier
    }

    earlier.push(game)
    expect game.play(move) and plain.play(move) and game.foam == plain.foam
  }

  expect game.phase == :won and earlier_stages(game) == earlier
}
