// What's remembered between visits.
import json { Json }
import ./level { Level }

pub data Progress {
  // The fewest bubbles that each level has been won with, by its name.
  fewest: Map<Text, Int> = Map(),
  // The name of the level that was opened last.
  latest: Text = "",
}

pub Progress is Json

pub fn Progress.record_win(edit self, name: Str, bubbles: Int) {
  // A worse game never spoils a better one, and a win in one level changes no other.
  claim @fewest.get(name) == min(bubbles, (old @fewest).get(name) else bubbles)
  claim every other: Text {
    other == name or @fewest.get(other) == (old @fewest).get(other)
  }

  @fewest[name] = min(bubbles, @fewest.get(name) else bubbles)
}

pub fn Progress.stars_in(self, level: Level) -> Int {
  bubbles = @fewest.get(level.name) else return 0
  stars_for(level, bubbles)
}

pub const most_stars = 3

// Any win earns a star. Matching the level's own solution earns three, and coming close earns two.
pub fn stars_for(level: Level, bubbles: Int) -> Int {
  par = level.solution.size
  if bubbles <= par { 3 } else if bubbles <= par + 2 { 2 } else { 1 }
}
