// The next bubble: where the wand stands, and what size it will blow.
import ./art/framing
import ./hinting
import ./physics/air { BubbleSize }
import ./rules/hints
import ./rules/wand { Move, Notch }
import ./session

pub var notch: Notch = 12
var chosen_size: BubbleSize = 3

// The chosen size, or else the largest that can still be blown.
pub live size =
  BubbleSize.of(min(@chosen_size, min(session.game.level.largest, session.game.breath_left())))

// The bubble that's on the wand.
pub live loaded = if session.is_over or session.waiting is not none {
  none
} else {
  @size.map(puffs => Move { notch: @notch, puffs })
}

// The wand leaves room for the next bubble even while another is waiting, so that it holds still.
pub live wand_distance = framing.wand_distance(
  session.game,
  @notch,
  if session.is_over { none } else { @size },
  session.has_just_blown,
)

pub fn point_toward(pointed: Notch) { @notch = hints.snapped(pointed, hinting.hint) }

pub fn turn(steps: Int) { @notch = wand.turned(@notch, steps) }

pub fn choose_size(puffs: BubbleSize) { @chosen_size = puffs }

pub fn resize(change: Int) {
  current = @size else return
  @chosen_size = BubbleSize.of(current + change) else current
}

pub fn load(move: Move) {
  @notch = move.notch
  @chosen_size = move.puffs
}
