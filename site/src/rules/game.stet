// One attempt at a level: its turns, and the verdict on each.
part game/breath, game/her_room, game/snapshot, game/thorns

import json { Json }
import ../physics/air { Air, Room, outside }
import ../physics/foam { Bead, Foam, Pop }
import ../physics/geometry { Point, distance, limited, middle }
import ../physics/motion
import ../physics/popping { room_after }
import ../physics/soap { News, is_lawful_tick }
import ../physics/strip { Strip }
import ../physics/survey
import ./level { Level }
import ./sums
import ./wand { Move }

// The walls are at rest once they've moved more slowly than this for so many ticks in a row.
const resting_speed = 0.03
const resting_ticks = 12

// A turn ends after this many ticks even if they aren't, so that the player is never kept waiting.
pub const longest_turn = 1500

pub type Phase = aiming | settling | won | opened | breathless

pub type Game {
  pub readonly level: Level,
  pub readonly foam: Foam,
  // The air of every bubble that the player has blown.
  puffs_blown: Size = 0,
  // Those bubbles in order, if this is a puzzle. The daydream has no end, so it lists none.
  pub readonly moves: List<Move> = [],
  pub readonly phase: Phase,
  // How many bubbles had been blown when the deep breath was taken. It's none until then.
  pub readonly deep_breath_at: Size? = none,
  was_opened: Bool = false,
  turn: Turn = Turn {},
  tug: Tug? = none,
}
  // == The air and the breath
  // All the air, inside and out, is what the level began with and what the player has blown.
  claim @foam.air.blown == @level.seeds.sum(seed => seed.puffs) + @puffs_blown
  claim every pub method except [blow, play] {
    @puffs_blown == old @puffs_blown and @moves == old @moves
  }
  // A puzzle lists all its bubbles. None is too large, and they come to no more than its breath.
  claim if @level.is_puzzle() {
    @moves.sum(move => move.puffs) == @puffs_blown and @puffs_blown <= @whole_breath()
  }
  claim @moves.all(move => move.puffs <= @level.largest)
  // A deep breath is taken only in a puzzle, and before the breath has run out.
  claim if @deep_breath_at is some(bubbles) {
    @level.is_puzzle()
      and bubbles <= @moves.size
      and (bubbles == 0 or @moves[..bubbles].sum(move => move.puffs) < @level.breath)
  }
  // Nothing else takes one, and once it's taken nothing gives it back or takes another.
  claim every pub method except [take_deep_breath] { @deep_breath_at == old @deep_breath_at }

  // == Winning and losing
  // A puzzle is neither won nor lost before its first move.
  claim if @level.is_puzzle() and @moves.is_empty() { @phase == :aiming and not @was_opened }
  // Once the walls are at rest, an opened room always loses, and otherwise just the right one wins.
  claim if @level.is_puzzle() and not @moves.is_empty() and @phase != :settling {
    (@phase == :opened) == @was_opened
      and (@phase == :won) == (not @was_opened and is_housed(@foam, @level))
  }
  // A player is out of breath only with no puff left, and is never left aiming with none.
  claim if @phase == :breathless { @puffs_blown == @whole_breath() }
  claim if @phase == :aiming and @level.is_puzzle() and not @moves.is_empty() {
    @puffs_blown < @whole_breath()
  }
  // A game that has ended stays as it ended.
  claim every pub method {
    if old @phase is :won | :opened | :breathless { identical(self, old self) }
  }
  // Sums that don't come out never will, so a dead end can never be won.
  claim every pub method {
    if (old self).is_hopeless() { @is_hopeless() }
  }
  claim if @phase == :won { not @is_hopeless() }

  // == Walls and thorns
  // Between ticks, nothing that the player does moves a thorn or a wall, or any room's air.
  claim every pub method except [tick, settle, play] {
    identical(@level, old @level) and @foam.has_all_of(old @foam) and @was_opened == old @was_opened
  }

  // == The daydream
  // It's never won or lost, and its moves don't pile up. Only there is a thorn ever dragged.
  claim if @level.is_daydream() { @phase is :aiming | :settling and @moves.is_empty() }
  claim @tug is none or (@level.is_daydream() and @phase == :settling)

  // == A step for other proofs
  claim if @phase == :won and @level.target is some(target) { sums.adds_up(@foam.air, 0, target) }

// Times a turn, in ticks.
data Turn is Json { age: Int = 0, calm: Int = 0 }

fn Turn.count_tick(edit self, foam: Foam) {
  @age += 1
  @calm = if motion.agitation(foam) < resting_speed { @calm + 1 } else { 0 }
}

fn Turn.is_over(self) -> Bool { @calm >= resting_ticks or @age >= longest_turn }

pub fn Game.new(level: Level) -> Game {
  claim identical(result.level, level) and result.moves.is_empty() and not result.was_opened
  claim result.deep_breath_at is none

  Game { level, foam: seeded(level), phase: :aiming }
}

// The thorns come later, so that a level can begin with them inside its rooms.
fn seeded(level: Level) -> Foam {
  claim result.air.blown == level.seeds.sum(seed => seed.puffs)

  var foam = Foam()
  for i, seed in level.seeds {
    start = if i == 0 { middle } else { wand.launch_point(foam, level.rim, seed.notch, seed.puffs) }
    _ = foam.blow(start, seed.puffs)
    var turn = Turn {}
    while not turn.is_over() {
      _ = soap.tick(edit foam, [])
      turn.count_tick(foam)
    }
  }

  foam
}

// Whether this is a game of that level. In the daydream, its thorns may have moved.
pub spec fn Game.is_of(self, level: Level) -> Bool {
  thorns = if level.is_daydream() { @level.thorns } else { level.thorns }
  identical(@level, Level { ..level, thorns }) and thorns.size == level.thorns.size
}

pub fn Game.ticks_this_turn(self) -> Int { @turn.age }

// Whether any bubble has been blown, any thorn dragged, or a deep breath taken.
pub fn Game.has_begun(self) -> Bool { @phase != :aiming or @turn.age > 0 or @took_deep_breath() }

// Returns false if it isn't the time for a move, or the bubble is too large.
pub fn Game.blow(edit self, move: Move) -> Bool {
  claim result == (old @phase == :aiming and (old self).can_blow(move.puffs))
  claim if result {
    @puffs_blown == old @puffs_blown + move.puffs
  } else {
    identical(self, old self)
  }

  claim if result and @level.is_puzzle() { @moves == old @moves + [move] }

  // The bubble is a room of its own, of the size that was chosen.
  claim if result {
    any room: Room {
      not (old @foam.air).has(room) and @foam.air.held_by(room) == move.puffs
    }
  }

  // This is a step for the proofs of hints.
  claim if result and @level.target is some(target) and sums.adds_up(@foam.air, 0, target) {
    (old self).could_win_with(move.puffs)
  }

  if @phase != :aiming or not @can_blow(move.puffs) { return false }
  room = @foam.blow(wand.launch_point(@foam, @level.rim, move.notch, move.puffs), move.puffs)
  proof if @level.target is some(target) {
    spec (air, breath) = (old @foam.air, (old self).breath_in_reach())
    sums.blowing_adds_one_room(air, @foam.air, room, breath - move.puffs, target)
    sums.blowing_adds_one_room(air, @foam.air, room, 0, target)
    sums.breath_covers(air, air.puffs.size, breath, move.puffs, target)
  }

  @puffs_blown += move.puffs
  if @level.is_puzzle() { @moves.push(move) }
  @phase = :settling
  @turn = Turn {}
  true
}

pub fn Game.tick(edit self) -> News {
  // == The rules of a tick
  // The walls that pop are just those that touch the level's thorns, which the page draws.
  claim if old @phase == :settling { is_lawful_tick(old @foam, @level.thorns, result.pops, @foam) }

  // A puzzle's thorns never move. In the daydream none comes or goes, and only a dragged one moves.
  claim @is_of(old @level)
  claim every i, thorn in old @level.thorns {
    identical(@level.thorns[i], thorn) or (old @tug)?.thorn == i
  }

  // Her room is opened when pops join it to the outside, and leave her out of doors.
  claim @was_opened == (old @was_opened or was_let_out(@level.doll, old @foam, result.pops, @foam))

  // She never loses over someone else's bubble: all the air that was round her has escaped.
  claim if @was_opened and not old @was_opened {
    has_her_air_escaped(@level.doll, old @foam, @foam)
  }

  // Unless a thorn is being dragged, each tick brings the turn nearer to its time limit.
  claim if @phase == :settling and old @tug is none {
    @turn.age == old @turn.age + 1 and @turn.age < longest_turn
  }

  // Film that has gone doesn't leave its beads to pile up. A pop's are left for the next tick.
  claim if old @phase == :settling and result.pops.is_empty() {
    @foam.beads.size <= 2 * @foam.strips.size
  }

  // == Steps for other proofs
  claim if result.pops.is_empty() { identical(@foam.air, old @foam.air) }
  claim if old @phase != :settling { identical(self, old self) and result.pops.is_empty() }
  claim every breath: Int {
    every wanted: Int {
      if sums.adds_up(@foam.air, breath, wanted) { sums.adds_up(old @foam.air, breath, wanted) }
    }
  }

  if @phase != :settling { return News {} }
  @pull_thorn()
  her_room = judged_room(@foam, @level)
  news = soap.tick(edit @foam, @level.thorns)

  // If a wall has just slid over her, she may be safe next door.
  if news.lets_out(her_room) and judged_room(@foam, @level) == outside { @was_opened = true }
  proof popping.parts_add_up(old @foam.air.puffs, news.pops, outside, her_room)
  prove every breath: Int {
    every wanted: Int {
      if sums.adds_up(@foam.air, breath, wanted) { sums.adds_up(old @foam.air, breath, wanted) }
    }
  } by {
    sums.pops_add_no_sum(old @foam.air, news.pops, @foam.air, breath, wanted)
  }

  @turn.count_tick(@foam)
  if @turn.is_over() { @phase = @verdict() }
  news
}

fn Game.verdict(self) -> Phase {
  // The rules of winning are claims on Game. These are steps toward them.
  claim if result == :won { not @is_hopeless() }
  claim if result == :won and @level.target is some(target) { sums.adds_up(@foam.air, 0, target) }

  target = @level.target else return :aiming
  spec her_room = judged_room(@foam, @level)
  proof if her_room != outside {
    sums.one_room_adds_up(@foam.air, her_room, @breath_in_reach())
    sums.one_room_adds_up(@foam.air, her_room, 0)
  }

  if @was_opened { return :opened }
  if judged_puffs(@foam, @level) == some(target) { return :won }
  if @breath_left() == 0 { :breathless } else { :aiming }
}

// Makes a move and lets it play out at once.
pub fn Game.play(edit self, move: Move) -> Bool {
  // This is a step for the proofs of hints.
  claim if result and @phase == :won { (old self).could_win_with(move.puffs) }

  if not @blow(move) { return false }
  _ = @settle()
  true
}

// Ticks until the walls are at rest, and returns the pops on the way.
pub fn Game.settle(edit self) -> List<Pop> {
  claim @phase != :settling

  // This is a step for the proofs of hints.
  claim if old @level.target is some(target) {
    @level.target == target
      and (if sums.adds_up(@foam.air, 0, target) { sums.adds_up(old @foam.air, 0, target) })
  }

  var pops = List<Pop>()
  while @phase == :settling { pops.append(@tick().pops) }
  pops
}

// How the game would stand after a move. It's none if the bubble would be refused.
pub fn Game.after(self, move: Move) -> Game? {
  var next = self
  if next.play(move) { next } else { none }
}
