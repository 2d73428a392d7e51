// Hints follow the level's own solution while it still wins, and otherwise look one bubble ahead.
import ../physics/air { BubbleSize, largest_bubble }
import ./game { Game }
import ./keepsake
import ./level { Level }
import ./sums
import ./wand { Move, Notch, notch_count }

// Either the next bubble to blow, or how many to undo to get back to where her solution wins.
pub type Hint = blow(Move) | go_back(Int)

// The hint for a puzzle at rest, if it takes no thought: every bubble so far has been her own.
pub fn ready_hint(solution: [Move], moves: [Move]) -> Hint? {
  if solution.starts_with(moves) { :blow(try solution.get(moves.size)) } else { none }
}

// The page runs this as Wasm, which can't be handed a Game, so it takes one that's been written.
export fn hint_for_written(text: Str, level: Level, notch: Notch) -> Hint {
  hint_for(keepsake.game_in(text, level) else panic("a game under way always reads back"), notch)
}

// The hint for a puzzle at rest, with the wand at `notch`. It may try hundreds of bubbles.
pub fn hint_for(game: Game, notch: Notch) -> Hint {
  if does_solution_win(game) { return :blow(game.level.solution[game.moves.size]) }
  if winning_bubble(game, notch) is some(move) { return :blow(move) }
  :go_back(game.moves.size - bubbles_to_keep(game))
}

// Whether her solution wins from here, skipping as many of its bubbles as have been blown.
fn does_solution_win(game: Game) -> Bool {
  var trial = game
  while trial.level.solution.get(trial.moves.size) is some(move) {
    if not trial.play(copy move) { return false }
    if trial.phase == :won { return true }
  }

  false
}

// Of the bubbles that win at once, the smallest, and then the nearest to `notch`.
fn winning_bubble(game: Game, notch: Notch) -> Move? {
  for puffs in 1..=largest_bubble {
    if not could_win(game, puffs) { continue }
    for rank in 0..notch_count {
      move = Move { notch: nearest(notch, rank), puffs }
      var trial = game
      if trial.play(move) and trial.phase == :won { return move }
    }
  }

  none
}

// The notches in order of their distance from one, with the clockwise of each pair first.
fn nearest(notch: Notch, rank: Int) -> Notch {
  wand.turned(notch, if rank % 2 == 1 { (rank + 1) / 2 } else { -(rank / 2) })
}

// A size isn't worth trying unless some rooms add up to her request, with the new one or without.
fn could_win(game: Game, puffs: BubbleSize) -> Bool {
  target = game.level.target else return false
  game.can_blow(puffs)
    and (sums.can_add_up(game.foam.air, 0, target)
      or sums.can_add_up(game.foam.air, 0, target - puffs))
}

// The most of the first bubbles after which her solution still wins. It always does after none.
fn bubbles_to_keep(game: Game) -> Int {
  var replay = Game(game.level), kept = 0
  for count in 1..min(game.moves.size, game.level.solution.size) {
    _ = replay.play(game.moves[count - 1])
    if does_solution_win(replay) { kept = count }
  }

  kept
}

// A pointer that comes near the hinted notch is drawn to it, since a near miss is a different move.
pub fn snapped(notch: Notch, hint: Hint?) -> Notch {
  some(:blow(move)) = hint else return notch
  gap = (notch - move.notch).abs()
  if min(gap, notch_count - gap) <= 2 { move.notch } else { notch }
}
