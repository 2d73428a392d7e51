import random
import ./samples {
  cupboard, guest_room, library, nursery, pantry, played, puzzles, rng_for, scullery,
}

const first = Move { notch: 1, puffs: 2 }
const second = Move { notch: 9, puffs: 5 }

expect ready_hint([first, second], []) == some(:blow(first))
expect ready_hint([first, second], [first]) == some(:blow(second))
expect ready_hint([first, second], [first, first, second]) is none
expect ready_hint([first, second], [first, second]) is none
expect ready_hint([], [first]) is none

expect snapped(each(71, 0, 3), :blow(first)) == 1
expect snapped(70, :blow(first)) == 70 and snapped(4, :blow(first)) == 4

// How a game stands once Undo has taken back so many bubbles.
fn undone(game: Game, bubbles: Int) -> Game {
  played(game.level, game.moves[..game.moves.size - bubbles], deep_breath_at: game.deep_breath_at)
}

test "a hint follows her own solution, though one bubble would win at once" {
  expect played(library, [Move { notch: 17, puffs: 4 }]).phase == :won
  expect hint_for(Game(library), 17) == :blow(Move { notch: 12, puffs: 3 })
}

test "a hint follows her solution if it wins early, and not if there's no breath for it" {
  (one, three) = (Move { notch: 18, puffs: 1 }, Move { notch: 18, puffs: 3 })
  early = Level { ..cupboard, solution: [one, three, three] }
  expect hint_for(played(early, [Move { notch: 17, puffs: 1 }]), 0) == :blow(three)
  short = Level { ..cupboard, breath: 4, solution: [one, three] }
  two = Move { notch: 18, puffs: 2 }
  expect hint_for(played(short, [two]), 18) == :blow(two)
}

// Her second bubble would win, but it takes 4 puffs, and there are 3 of breath.
const short_in_library = Move { notch: 6, puffs: 6 }

test "a hint uses a deep breath's puffs once it's taken, and not before" {
  expect hint_for(played(library, [short_in_library]), 0) == :go_back(1)
  expect hint_for(played(library, [short_in_library], deep_breath_at: 1), 0)
    == :blow(Move { notch: 21, puffs: 4 })
}

test "a hint to go back counts on a deep breath only if Undo would leave it taken" {
  set_time_limit(4m)
  (deep_breath_at, bubbles) = each((0, 1), (1, 1), (2, 2))
  game = played(
    library,
    [short_in_library, Move { notch: 54, puffs: 2 }],
    deep_breath_at: deep_breath_at,
  )
  expect hint_for(game, 0) == :go_back(bubbles) and plain_hint(game, 0) == :go_back(bubbles)
}

// A slow model of a hint: her solution, or else the best of every bubble, or else how far to undo.
fn plain_hint(game: Game, wand_notch: Notch) -> Hint {
  if wins_with_rest(game) { return :blow(game.level.solution[game.moves.size]) }
  var winners = List<Move>()
  for puffs in 1..=6 {
    for notch in 0..72 {
      var trial = game
      if trial.play(Move { notch, puffs }) and trial.phase == :won {
        winners.push(Move { notch, puffs })
      }
    }

    best = winners.min_by(move => {
      clockwise = (move.notch - wand_notch + 72) % 72
      (min(clockwise, 72 - clockwise), clockwise)
    })

    if best is some(move) { return :blow(move) }
  }

  var bubbles = 1
  while not wins_with_rest(undone(game, bubbles)) { bubbles += 1 }
  :go_back(bubbles)
}

fn wins_with_rest(game: Game) -> Bool {
  var trial = game
  for i, move in game.level.solution {
    if i >= game.moves.size and not trial.play(move) { break }
  }

  trial.phase == :won
}

// Random bubbles soon leave no way to win, so most of these are at or near her own.
fn strayed(level: Level, edit rng: random.Rng) -> Game {
  var game = Game(level)
  for i in 0..rng.between(1, level.solution.size) {
    her_own = level.solution[i]
    move = match rng.below(4) {
      0 => her_own
      1 => Move { notch: rng.below(72), puffs: rng.between(1, 3) }
      else => Move { ..her_own, notch: wand.turned(her_own.notch, rng.between(-3, 3)) }
    }

    var next = game
    if next.play(move) and next.phase == :aiming { game = next }
  }

  game
}

test "a hint is the one that trying every bubble finds" {
  set_time_limit(4m)
  level = each(cupboard, pantry, nursery, scullery, library, guest_room)
  needs_search = each(true, false)
  var rng = rng_for(level), game = strayed(level, edit rng)
  while needs_search and (wins_with_rest(game) or game.is_at_dead_end()) {
    game = strayed(level, edit rng)
  }

  notch = rng.below(72)
  expect hint_for(game, notch) == plain_hint(game, notch)
}

// In the second game the rooms already add up, and only need a shove.
test "where many bubbles win, and the wand is far off, a hint is the one that trying them all finds" {
  set_time_limit(4m)
  game = played(cupboard, [each(Move { notch: 18, puffs: 1 }, Move { notch: 66, puffs: 4 })])
  hint = hint_for(game, 54)
  expect hint is :blow(_) and hint == plain_hint(game, 54)
}

test "from wherever I've strayed, following her hints ends in a win" {
  set_time_limit(4m)
  level = puzzles[each(0..puzzles.size)]
  var rng = random.new(u32(level.breath)), game = strayed(level, edit rng)
  if each(false, true) {
    game = played(level, game.moves, deep_breath_at: rng.between(0, game.moves.size))
  }

  for _ in 0..=level.solution.size {
    match hint_for(game, rng.below(72)) {
      :blow(move) => { expect game.play(move) }
      :go_back(count) => game = undone(game, count)
    }

    if game.phase == :won { break }
  }

  expect game.phase == :won
}
