// A wall is drawn out of short, straight strips of film, which are strung between beads.
import ./air { Room }

// A bead is known by its number.
pub type BeadId = Size

// `left` is the room on one's left when going from `from` to `to`, if y is taken to point up.
pub data Strip { from: BeadId, to: BeadId, left: Room, right: Room }

// The same strip, described from its other end.
pub fn Strip.reversed(self) -> Strip { Strip { from: @to, to: @from, left: @right, right: @left } }

pub fn Strip.borders(self, room: Room) -> Bool { @left == room or @right == room }

pub fn Strip.separates(self, a: Room, b: Room) -> Bool {
  (@left == a and @right == b) or (@left == b and @right == a)
}

// The same strip, once the room `gone` has become part of `kept`.
pub fn Strip.with_room(self, gone: Room, kept: Room) -> Strip {
  left = if @left == gone { kept } else { @left }
  right = if @right == gone { kept } else { @right }
  Strip { ..self, left, right }
}
