// Keeps count of the air in each room, in whole puffs.

// A room is known by its number. The outside counts as a room, and holds all the air that's
// escaped.
pub type Room = Size
pub const outside: Room = 0

// The sizes of bubble that can be blown.
pub const largest_bubble = 6
pub type BubbleSize = Int where 1 <= it <= largest_bubble

pub type Air {
  // What each room holds, by its number. A number whose room has gone holds 0, and is used again.
  pub readonly puffs: List<Int>,
  pub readonly blown: Int,
}
  claim @puffs.size > outside and @puffs.all(puffs => puffs >= 0)
  // No puff is ever made or lost.
  claim @puffs.sum() == @blown

pub fn Air.new() -> Air { Air { puffs: [0], blown: 0 } }

// The air that these rooms hold, if it adds up to what was blown.
pub fn Air.of(puffs: [Int], blown: Int) -> Air? {
  claim (result is not none)
    == (puffs.size > outside and puffs.all(held => held >= 0) and puffs.sum() == blown)
  claim if result is some(air) { air.puffs == puffs and air.blown == blown }

  if puffs.is_empty() or puffs.any(held => held < 0) { return none }
  if puffs.sum(held => i128(held)) != blown { return none }
  Air { puffs, blown }
}

pub fn Air.held_by(self, room: Room) -> Int { @puffs.get(room) else 0 }

pub fn Air.has(self, room: Room) -> Bool { room == outside or @held_by(room) > 0 }

// Every room but the outside.
pub fn Air.rooms(self) -> List<Room> {
  var rooms = List<Room>()
  for room in 1..@puffs.size {
    if @has(room) { rooms.push(room) }
  }

  rooms
}

// The air that hasn't escaped.
pub fn Air.enclosed(self) -> Int { @blown - @puffs[outside] }

pub fn Air.add_room(edit self, puffs: Int) -> Room {
  require puffs > 0

  claim not (old self).has(result) and @held_by(result) == puffs
  claim every other: Room {
    other == result or @held_by(other) == (old self).held_by(other)
  }

  claim @blown == old @blown + puffs

  @blown += puffs
  for room in 1..@puffs.size {
    if @puffs[room] == 0 {
      @puffs[room] = puffs
      return room
    }
  }

  @puffs.push(puffs)
  @puffs.size - 1
}

// Makes one room of two. It keeps the number `kept`.
pub fn Air.join(edit self, kept: Room, gone: Room) {
  proved require @has(kept) and @has(gone) and kept != gone and gone != outside

  claim @held_by(kept) == (old self).held_by(kept) + (old self).held_by(gone)
  claim not @has(gone) and @blown == old @blown
  claim every other: Room {
    other == kept or other == gone or @held_by(other) == (old self).held_by(other)
  }

  @puffs[kept] += @puffs[gone]
  @puffs[gone] = 0
}
