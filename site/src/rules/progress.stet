// What's remembered between visits.
import json { Json }
import ./level { Level }

pub data Progress {
  // The fewest bubbles that each level has been won with and no deep breath, by its name.
  fewest: Map<Text, Int> = Map(),
  // The names of the levels that have been won after a deep breath.
  won_after_deep_breath: Set<Text> = Set(),
  // The name of the level that was opened last.
  latest: Text = "",
}

pub Progress is Json

pub fn Progress.record_win(edit self, name: Str, bubbles: Int, took_deep_breath: Bool) {
  // A worse game never spoils a better one, and a win in one level changes no other.
  claim if took_deep_breath {
    identical(@fewest, old @fewest)
  } else {
    @fewest.get(name) == min(bubbles, (old @fewest).get(name) else bubbles)
  }

  claim every other: Text {
    other == name or @fewest.get(other) == (old @fewest).get(other)
  }

  claim every level: Level {
    earned = if level.name == name { stars_for(level, bubbles, took_deep_breath) } else { 0 }
    @stars_in(level) == max((old self).stars_in(level), earned)
  }

  if took_deep_breath {
    @won_after_deep_breath.add(name)
  } else {
    @fewest[name] = min(bubbles, @fewest.get(name) else bubbles)
  }
}

pub fn Progress.stars_in(self, level: Level) -> Int {
  if @fewest.get(level.name) is some(bubbles) { return stars_for(level, bubbles, false) }
  if @won_after_deep_breath.has(level.name) { 1 } else { 0 }
}

pub const most_stars = 3

// Any win earns a star. Matching the level's own solution earns three, and coming close earns two,
// unless it took a deep breath.
pub fn stars_for(level: Level, bubbles: Int, took_deep_breath: Bool) -> Int {
  claim if took_deep_breath { result == 1 }

  if took_deep_breath { return 1 }
  par = level.solution.size
  if bubbles <= par { 3 } else if bubbles <= par + 2 { 2 } else { 1 }
}
