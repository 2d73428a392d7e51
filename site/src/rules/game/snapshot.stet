// The form in which a game is kept, and the checks that it has to pass to be taken up again.
part of game

// All that can change in a game, as it stands between turns.
pub type Snapshot {
  puffs: List<Int>,
  beads: List<Bead>,
  strips: List<Strip>,
  thorns: List<Point>,
  moves: List<Move>,
  // The air that was blown in bubbles that aren't listed.
  forgotten_puffs: Size = 0,
  deep_breath_at: Size? = none,
  was_opened: Bool,
  turn: Turn,
}

pub Snapshot is Json { is_saved = true }

// Whether a game is between turns, and there's anything in it to lose.
pub fn Game.is_under_way(self) -> Bool {
  if @phase != :aiming { return false }
  if @level.is_daydream() { @has_begun() } else { not @moves.is_empty() or @took_deep_breath() }
}

pub fn Game.snapshot(self) -> Snapshot {
  Snapshot {
    puffs: @foam.air.puffs,
    beads: @foam.beads,
    strips: @foam.strips,
    thorns: @level.thorns,
    moves: @moves,
    forgotten_puffs: @puffs_blown - @moves.sum(move => move.puffs),
    deep_breath_at: @deep_breath_at,
    was_opened: @was_opened,
    turn: @turn,
  }
}

// Takes a game up again. It's none unless the snapshot is of a lawful game of this level, which
// hasn't ended.
pub fn Game.resumed(level: Level, snapshot: Snapshot) -> Game? {
  claim if result is some(game) { game.phase == :aiming and game.is_of(level) }

  if level.is_puzzle() { snapshot.as_puzzle(level) } else { snapshot.as_daydream(level) }
}

fn Snapshot.as_puzzle(self, level: Level) -> Game? {
  proved require level.is_puzzle()

  (foam, puffs_blown) = try @contents(level)
  if @deep_breath_at is some(bubbles) {
    if bubbles > @moves.size { return none }
    blown_by_then = @moves[..bubbles].sum(move => move.puffs)
    if bubbles > 0 and breath_after(level, blown_by_then, false) <= 0 { return none }
  }

  is_breathless = breath_after(level, puffs_blown, @deep_breath_at is not none) <= 0
  is_won = not @moves.is_empty() and judged_puffs(foam, level) == level.target
  if @forgotten_puffs > 0 or @was_opened or is_breathless or is_won { return none }
  Game {
    level,
    foam,
    puffs_blown,
    moves: @moves,
    phase: :aiming,
    deep_breath_at: @deep_breath_at,
    turn: @turn,
  }
}

// A player may have a daydream that was kept with some of its moves listed. Only their air counts.
fn Snapshot.as_daydream(self, level: Level) -> Game? {
  proved require level.is_daydream()

  (foam, puffs_blown) = try @contents(level)
  if @deep_breath_at is not none { return none }
  Game {
    level: Level { ..level, thorns: @thorns },
    foam,
    puffs_blown,
    phase: :aiming,
    was_opened: @was_opened,
    turn: @turn,
  }
}

// The foam, and the air that the player has blown into it, unless they don't fit the level.
fn Snapshot.contents(self, level: Level) -> (Foam, Size)? {
  if @thorns.size != level.thorns.size or @moves.any(move => move.puffs > level.largest) {
    return none
  }

  puffs_blown = try Size.of(@forgotten_puffs + @moves.sum(move => move.puffs))
  air = try Air.of(@puffs, level.seeds.sum(seed => seed.puffs) + puffs_blown)
  (try Foam.of(air, @beads, @strips), puffs_blown)
}

pub proof fn resumes(level: Level, game: Game) {
  require game.is_of(level) and game.is_under_way()

  claim identical(Game.resumed(level, game.snapshot()), some(game))
}
