// Plays generated games on the real levels, beside a referee who judges them by the brief and the
// picture, and calls none of the game's own rules.
import random
import ../physics/air { Room, outside }
import ../physics/foam { Foam, Pop }
import ../physics/geometry { polar }
import ../physics/inspection { expect_sound, has_wall_within, room_round }
import ./game { Game, Phase }
import ./level { Level }
import ./samples { daydream, puzzles }
import ./wand { Move }

data Referee { level: Level, blown: Int = 0, extra_breath: Int = 0, is_opened: Bool = false }

// Lets a turn play out, and checks each tick of it and then the verdict.
fn Referee.watch_turn(edit self, edit game: Game) {
  while game.phase == :settling { @watch_tick(edit game) }
  expect_sound(game.foam)
  expect game.phase == @verdict(game.foam)
}

fn Referee.watch_tick(edit self, edit game: Game) {
  before = copy game
  pops = game.tick().pops

  // A thorn gets into another room only by popping the walls in its way.
  for i, thorn in game.level.thorns {
    expect not has_wall_within(game.foam, thorn, 6.99)
    expect room_round(game.foam, thorn)
      == joined(pops, room_round(before.foam, before.level.thorns[i]))
  }

  if pops.is_empty() { return expect_long_walls_stand(before.foam, game.foam) }
  her_room = room_round(before.foam, @level.doll)
  if her_room != outside and joined(pops, her_room) == outside {
    @is_opened = @is_opened or room_round(game.foam, @level.doll) == outside
  }
}

fn Referee.verdict(self, foam: Foam) -> Phase {
  target = @level.target else return :aiming
  if @is_opened { return :opened }
  room = room_round(foam, @level.doll)
  is_enclosed = room != outside and not has_wall_within(foam, @level.doll, 30.0)
  if is_enclosed and foam.air.puffs[room] == target { return :won }
  if @blown == @level.breath + @extra_breath { :breathless } else { :aiming }
}

fn Referee.play(edit self, edit game: Game, move: Move) {
  expect game.blow(move)
  @blown += move.puffs
  @watch_turn(edit game)
}

fn joined(pops: [Pop], room: Room) -> Room {
  [pop, ..] = pops else return room
  joined(pops[1..], if room == pop.gone { pop.kept } else { room })
}

// With no pop, a wall that's longer than two new strips is still there a tick later.
fn expect_long_walls_stand(before: Foam, after: Foam) {
  count = before.air.puffs.size
  var lost = List.filled(count * count, 0.0)
  for strip in before.strips {
    length = (before.position(strip.from) - before.position(strip.to)).length()
    lost[min(strip.left, strip.right) * count + max(strip.left, strip.right)] += length
  }

  for strip in after.strips {
    lost[min(strip.left, strip.right) * count + max(strip.left, strip.right)] = 0.0
  }

  expect lost.all(length => length < 28.0)
}

// Random moves seldom win, so the game follows the solution for a while before it strays.
fn play_to_the_end(level: Level, edit rng: random.Rng) -> Phase {
  var game = Game(level), referee = Referee { level }
  guided = rng.between(0, level.solution.size)
  while game.phase == :aiming {
    if rng.chance(0.15) {
      expect game.take_deep_breath() == (referee.extra_breath == 0)
      referee.extra_breath = 3
    }

    puffs = rng.between(1, min(level.largest, level.breath + referee.extra_breath - referee.blown))
    stray = Move { notch: rng.below(72), puffs }
    referee.play(
      edit game,
      if game.moves.size < guided { level.solution[game.moves.size] } else { stray },
    )
  }

  game.phase
}

test "every puzzle is judged as the referee judges it, and each ending comes up" {
  set_time_limit(120s)
  var rng = random.new(1), endings = Set<Phase>()
  for level in puzzles {
    for _ in 0..2 { endings.add(play_to_the_end(level, edit rng)) }
  }

  expect endings == Set.of([Phase.won, :opened, :breathless])
}

// With the doll somewhere else, walls slide over her and off her far more often.
test "any game is judged as the referee judges it, wherever the doll stands" (seed: u32) {
  set_time_limit(120s)
  var rng = random.new(seed), level = copy puzzles[rng.below(puzzles.size)]
  if rng.chance(0.5) { level.doll = polar(200.0 * rng.float(), 6.3 * rng.float()) }
  _ = play_to_the_end(level, edit rng)
}

// The daydream, with both thorns pulled clear and small bubbles blown until it has 25.
fn crowded_daydream() -> Game {
  var game = Game(Level { ..daydream, thorns: [polar(410.0, 0.3), polar(410.0, 3.0)] })
  for i in 0..21 {
    expect game.play(Move { notch: i * 29 % 72, puffs: 1 + i % 3 })
  }

  game
}

test "a thorn that's dragged to and fro through a crowd pops its way, and leaves it sound" (
  seed: u32,
) {
  set_time_limit(120s)
  var rng = random.new(seed), game = crowded_daydream(), referee = Referee { level: daydream }
  crowd = game.foam.air.rooms().size
  expect crowd == 25

  // The first drag goes through the middle. The rest go anywhere, and some change course halfway.
  game.drag_thorn(0, polar(100.0 * rng.float(), 3.0 + rng.float()))
  referee.watch_turn(edit game)
  expect game.foam.air.rooms().size < crowd
  for _ in 0..4 {
    game.drag_thorn(rng.below(2), polar(450.0 * rng.float(), 6.3 * rng.float()))
    for _ in 0..rng.below(40) { referee.watch_tick(edit game) }
    if rng.chance(0.5) { referee.watch_turn(edit game) }
  }

  referee.watch_turn(edit game)
}
