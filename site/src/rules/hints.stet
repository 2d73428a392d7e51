// Hints follow the level's own solution while it still wins, and otherwise look one bubble ahead.
import ../physics/air { largest_bubble }
import ./game { Game }
import ./keepsake
import ./level { Level }
import ./replay
import ./wand { Move, Notch, notch_count }

// Either the next bubble to blow, or how many to undo to get back to where her solution wins.
pub type Hint = blow(Move) | go_back(Int)

// The hint for a puzzle at rest, if it takes no thought: every bubble so far has been her own.
pub fn ready_hint(solution: [Move], moves: [Move]) -> Hint? {
  claim if result is some(hint) {
    moves == solution[..moves.size] and hint == :blow(solution[moves.size])
  }

  if solution.starts_with(moves) { :blow(try solution.get(moves.size)) } else { none }
}

// The page runs this as Wasm, which can't be handed a Game, so it takes one that's been written.
export fn hint_for_written(text: Str, level: Level, notch: Notch) -> Hint {
  hint_for(keepsake.game_in(text, level) else panic("a game under way always reads back"), notch)
}

// The hint for a puzzle at rest, with the wand at `notch`. It may try hundreds of bubbles.
pub fn hint_for(game: Game, notch: Notch) -> Hint {
  // She never sends the player back while one bubble would win, nor further back than the start.
  claim if result is :go_back(count) {
    min(1, game.moves.size) <= count <= game.moves.size
      and every move: Move { not wins(game, move) }
  }

  claim if does_solution_win(game) {
    result == :blow(game.level.solution[game.moves.size])
  } else if result is :blow(move) {
    wins(game, move)
      and every other: Move { not (wins(game, other) and comes_before(other, move, notch)) }
  }

  if does_solution_win(game) { return :blow(game.level.solution[game.moves.size]) }
  if winning_bubble(game, notch) is some(move) { return :blow(move) }
  :go_back(game.moves.size - bubbles_to_keep(game))
}

// Whether her solution wins from here, skipping as many of its bubbles as have been blown.
fn does_solution_win(game: Game) -> Bool {
  var trial = game
  while trial.level.solution.get(trial.moves.size) is some(move) {
    if not trial.play(copy move) { return false }
    if trial.phase == :won { return true }
  }

  false
}

// Of the bubbles that win at once, the smallest, and then the nearest to `notch`.
fn winning_bubble(game: Game, notch: Notch) -> Move? {
  claim if result is some(move) { wins(game, move) }

  // She overlooks no bubble that wins, and gives none while a better one would do.
  claim every other: Move {
    if wins(game, other) {
      result is some(move) and not comes_before(other, move, notch)
    }
  }

  for puffs in 1..=largest_bubble {
    invariant every other: Move { other.puffs >= puffs or not wins(game, other) }

    if not game.could_win_with(puffs) { continue }
    for rank in 0..notch_count {
      invariant every other: Move {
        other.puffs != puffs or rank_of(other.notch, notch) >= rank or not wins(game, other)
      }

      move = Move { notch: nearest(notch, rank), puffs }
      if wins(game, move) { return move }
    }
  }

  none
}

fn wins(game: Game, move: Move) -> Bool {
  claim if result { game.could_win_with(move.puffs) }

  game.after(move)?.phase == :won
}

// The smaller bubble comes first, then the one nearer the wand, and then the one that's clockwise.
spec fn comes_before(a: Move, b: Move, wand_notch: Notch) -> Bool {
  (to_a, to_b) = (clockwise(wand_notch, a.notch), clockwise(wand_notch, b.notch))
  (gap_a, gap_b) = (min(to_a, notch_count - to_a), min(to_b, notch_count - to_b))
  a.puffs < b.puffs or (a.puffs == b.puffs and (gap_a < gap_b or (gap_a == gap_b and to_a < to_b)))
}

spec fn clockwise(from: Notch, to: Notch) -> Int {
  if to >= from { to - from } else { to - from + notch_count }
}

spec fn rank_of(notch: Notch, wand_notch: Notch) -> Int {
  steps = clockwise(wand_notch, notch)
  if steps <= notch_count / 2 { max(2 * steps - 1, 0) } else { 2 * (notch_count - steps) }
}

// The notches in order of their distance from one, with the clockwise of each pair first.
fn nearest(notch: Notch, rank: Notch) -> Notch {
  claim every other: Notch { (rank_of(other, notch) == rank) == (other == result) }

  wand.turned(notch, if rank % 2 == 1 { (rank + 1) / 2 } else { -(rank / 2) })
}

// The most of the first bubbles after which her solution still wins. It always does after none.
fn bubbles_to_keep(game: Game) -> Int {
  most = min(game.moves.size, game.level.solution.size) - 1
  stages = replay.stages(game, most)
  for kept in reverse 1..=most {
    // Undoing the later bubbles leaves a deep breath that was taken before them.
    undone = stages.last_where(stage => stage.moves.size == kept) else continue
    if does_solution_win(undone) { return kept }
  }

  0
}

// A pointer that comes near the hinted notch is drawn to it, since a near miss is a different move.
pub fn snapped(notch: Notch, hint: Hint?) -> Notch {
  some(:blow(move)) = hint else return notch
  gap = (notch - move.notch).abs()
  if min(gap, notch_count - gap) <= 2 { move.notch } else { notch }
}
