// Hints follow the level's own solution.
import ./game { Game }
import ./wand { Move, Notch, notch_count }

// Either the solution's next move, or how many moves to undo to get back on its path.
pub type Hint = blow(Move) | go_back(Int)

// There's no hint in free play, or once the whole solution has been played.
pub fn hint_for(solution: [Move], moves: [Move]) -> Hint? {
  claim if result is some(:blow(move)) {
    moves == solution[..moves.size] and move == solution[moves.size]
  }

  claim if result is some(:go_back(count)) {
    1 <= count <= moves.size and moves[..moves.size - count] == solution[..moves.size - count]
  }

  for i, move in solution {
    if i == moves.size { return :blow(move) }
    if moves[i] != move { return :go_back(moves.size - i) }
  }

  none
}

// A pointer that comes near the hinted notch is drawn to it, since a near miss is a different move.
pub fn snapped(notch: Notch, hint: Hint?) -> Notch {
  some(:blow(move)) = hint else return notch
  gap = (notch - move.notch).abs()
  if min(gap, notch_count - gap) <= 2 { move.notch } else { notch }
}
