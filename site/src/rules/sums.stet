// Whether the air could still add up to a room of the size that's wanted.
import ../physics/air { Air }

// Whether some choice of rooms, even none, plus up to `breath` more puffs, makes just `wanted`.
pub fn can_add_up(air: Air, breath: Int, wanted: Int) -> Bool {
  if wanted < 0 { return false }

  // Which totals can be made, from the breath and the rooms so far.
  var can_make = List.filled_by(wanted + 1, total => total <= breath)
  for room in 1..air.puffs.size {
    held = air.puffs[room]
    can_make = List.filled_by(
      wanted + 1,
      total => can_make[total] or (total >= held and can_make[total - held]),
    )
  }

  can_make[wanted]
}
