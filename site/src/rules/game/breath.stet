// The breath that a player has left, the deep breath, and whether the breath is enough to win.
part of game

const deep_breath_puffs = 3

// What's left of a puzzle's breath once so many puffs have been blown.
fn breath_after(level: Level, puffs_blown: Int, has_deep_breath: Bool) -> Int {
  level.breath - puffs_blown + (if has_deep_breath { deep_breath_puffs } else { 0 })
}

// In the daydream, air that has escaped can be blown again.
pub fn Game.breath_left(self) -> Int {
  if @level.is_daydream() { return @level.breath - @foam.air.enclosed() }
  breath_after(@level, @puffs_blown, @took_deep_breath())
}

pub fn Game.can_blow(self, puffs: Int) -> Bool {
  // A bubble is refused only if it's too large. In the daydream, air that has escaped doesn't
  // count.
  spec spent = if @level.is_daydream() {
    @foam.air.puffs.sum() - @foam.air.puffs[outside]
  } else {
    @puffs_blown
  }

  claim result == (puffs <= @level.largest and spent + puffs <= @whole_breath())

  puffs <= @level.largest and puffs <= @breath_left()
}

pub fn Game.took_deep_breath(self) -> Bool { @deep_breath_at is not none }

pub fn Game.can_take_deep_breath(self) -> Bool {
  @phase == :aiming and @level.is_puzzle() and not @took_deep_breath()
}

// Returns false if it isn't the time for one, or it's been taken already.
pub fn Game.take_deep_breath(edit self) -> Bool {
  claim result == old (@phase == :aiming and @level.is_puzzle() and @deep_breath_at is none)
  claim if result {
    @breath_left() == (old self).breath_left() + 3
  } else {
    identical(self, old self)
  }

  // It's no bubble, moves no wall, and neither makes a dead end nor gets out of one.
  claim if result {
    identical(self, Game { ..old self, deep_breath_at: some(@moves.size) })
  }

  claim @is_hopeless() == (old self).is_hopeless()

  if not @can_take_deep_breath() { return false }
  @deep_breath_at = @moves.size
  true
}

// A puzzle that goes on, though its rooms and its breath can no longer add up to her request.
pub fn Game.is_at_dead_end(self) -> Bool {
  claim result == (@phase == :aiming and @is_hopeless())

  target = @level.target else return false

  // A deep breath that's still to take counts too.
  @phase == :aiming
    and not sums.can_add_up(@foam.air, breath_after(@level, @puffs_blown, true), target)
}

// A size isn't worth trying unless some rooms add up to her request, with the new one or without.
pub fn Game.could_win_with(self, puffs: Int) -> Bool {
  target = @level.target else return false
  sums.can_add_up(@foam.air, 0, target) or sums.can_add_up(@foam.air, 0, target - puffs)
}

// The rest are the words that the claims use. They call nothing above, so as not to share its
// slips.

// All the breath that the player has had in this game, spent or not.
spec fn Game.whole_breath(self) -> Int {
  if @deep_breath_at is none { @level.breath } else { @level.breath + 3 }
}

// All the breath that a puzzle could still spend. The deep breath counts, taken or not.
spec fn Game.breath_in_reach(self) -> Int { @level.breath + 3 - @puffs_blown }

// No choice of a puzzle's rooms, plus some of that breath, adds up to her request.
pub spec fn Game.is_hopeless(self) -> Bool {
  target = @level.target else return false
  not sums.adds_up(@foam.air, @breath_in_reach(), target)
}
