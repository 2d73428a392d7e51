// Which room is hers. The game is judged by the `judged` functions, and the `shown` ones are only
// for the page's words and picture.
part of game

// A wall that comes this close to the doll's middle is lying across her.
pub const doll_radius = 30.0

// The room that the doll's middle is in.
fn judged_room(foam: Foam, level: Level) -> Room { survey.room_at(foam, level.doll) }

// The size of that room. It's none if she's outside, or a wall lies across her.
pub fn judged_puffs(foam: Foam, level: Level) -> Int? {
  room = judged_room(foam, level)
  if room == outside or survey.clearance(foam, level.doll) < doll_radius { return none }
  foam.air.held_by(room)
}

// The room that's lit as hers.
pub fn Game.shown_room(self) -> Room {
  // Once she has lost by an opened room, none is hers, whichever has drifted over her since.
  claim result == if @phase == :opened { outside } else { survey.room_at(@foam, @level.doll) }

  if @phase == :opened { outside } else { judged_room(@foam, @level) }
}

// The size of that room, even with a wall across her, or 0 if she's outside.
pub fn Game.shown_puffs(self) -> Int {
  claim if @phase == :opened { result == 0 }

  room = @shown_room()
  if room == outside { 0 } else { @foam.air.held_by(room) }
}

// The rest are the words that the claims use. They call nothing above, so as not to share its
// slips.

// The doll is in a room of the size that she asked for, and no wall lies across her.
spec fn is_housed(foam: Foam, level: Level) -> Bool {
  room = survey.room_at(foam, level.doll)
  room != outside
    and level.target == some(foam.air.held_by(room))
    and not (survey.clearance(foam, level.doll) < doll_radius)
}

// The pops joined her room to the outside, and left her out of doors.
spec fn was_let_out(doll: Point, before: Foam, pops: [Pop], after: Foam) -> Bool {
  her_room = survey.room_at(before, doll)
  her_room != outside
    and room_after(pops, her_room) == outside
    and survey.room_at(after, doll) == outside
}

// There was air round her, and the outside has gained at least that much.
spec fn has_her_air_escaped(doll: Point, before: Foam, after: Foam) -> Bool {
  her_room = survey.room_at(before, doll)
  her_room != outside
    and before.air.held_by(her_room) > 0
    and after.air.held_by(outside) >= before.air.held_by(outside) + before.air.held_by(her_room)
}
