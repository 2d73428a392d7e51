// Dragging thorns, which only the daydream allows.
part of game

// How far a dragged thorn moves in a tick. Any faster, and it could jump over a wall.
const thorn_speed = 6.0

// A thorn that's on its way to where the player has dragged it.
data Tug { thorn: Size, toward: Point }

// The thorn that a pointer at `spot` would pick up.
pub fn Game.thorn_to_drag(self, spot: Point, reach: F64) -> Size? {
  claim (result is not none)
    == (@level.is_daydream() and @level.thorns.any(thorn => distance(thorn, spot) <= reach))

  // The player never picks up one thorn while pointing more nearly at another.
  claim if result is some(picked) {
    distance(@level.thorns[picked], spot) <= reach
      and not @level.thorns.any(
        thorn => distance(thorn, spot) < distance(@level.thorns[picked], spot)
      )
  }

  if @level.is_puzzle() { return none }
  var nearest: Size? = none, smallest_gap = reach
  for i, thorn in @level.thorns {
    invariant not @level.thorns[..i].any(other => distance(other, spot) < smallest_gap)
    invariant if nearest is some(picked) {
      picked < i
        and identical(distance(@level.thorns[picked], spot), smallest_gap)
        and smallest_gap <= reach
    } else {
      identical(smallest_gap, reach)
        and not @level.thorns[..i].any(other => distance(other, spot) <= reach)
    }

    gap = distance(thorn, spot)
    if gap <= smallest_gap {
      nearest = i
      smallest_gap = gap
    }
  }

  nearest
}

pub fn Game.drag_thorn(edit self, thorn: Size, toward: Point) {
  if @level.is_puzzle() { return }
  @tug = Tug { thorn, toward: limited(toward, @level.rim - 20.0) }
  @phase = :settling
}

fn Game.pull_thorn(edit self) {
  tug = @tug else return
  rest = tug.toward - @level.thorns[tug.thorn]
  @level.thorns[tug.thorn] += limited(rest, thorn_speed)
  @turn = Turn {}
  if rest.length() <= thorn_speed { @tug = none }
}
