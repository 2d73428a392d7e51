import ./air { BubbleSize, Room, outside }
import ./foam { puff_area }
import ./geometry { distance, middle, point, polar }
import ./survey

fn run(edit foam: Foam, thorns: [Point], ticks: Int) -> List<Pop> {
  var pops = List<Pop>()
  for _ in 0..ticks { pops.append(tick(edit foam, thorns).pops) }
  pops
}

// A bubble in the middle, and another that has come in from the right.
fn pair(first: Int, second: Int, thorns: [Point] = []) -> Foam {
  var foam = Foam()
  _ = foam.blow(middle, first)
  _ = foam.blow(point(300.0, 0.0), second)
  _ = run(edit foam, thorns, 700)
  foam
}

fn wall_length(foam: Foam, a: Room, b: Room) -> F64 {
  foam.strips.filter(strip => strip.separates(a, b)).sum(strip => survey.length_of(foam, strip))
}

// In the true double bubble, each half is a circle of radius r, less a segment of 120 degrees. So 4
// puffs give r = 66.6. The shared wall is r√3 long, and each outer one is 4πr/3.
test "two equal bubbles make the double bubble of the textbooks" {
  foam = pair(4, 4)
  expect wall_length(foam, 1, 2).is_near(115.3, 2.0)
  expect wall_length(foam, each(1, 2), outside).is_near(278.9, 2.0)
}

test "a small bubble bulges into a large one" {
  foam = pair(20, 2)
  shared =
    foam.strips.filter(strip => strip.separates(1, 2)).map(strip => foam.position(strip.from))
  apex = shared.min_by(spot => spot.x) else panic("they share no wall")
  expect apex.y.abs() < 10.0 and shared.any(spot => spot.x > apex.x + 10.0)
}

test "a shared wall that's pushed on to a thorn pops, and leaves one round room" {
  foam = pair(5, 3, thorns: [point(25.0, 0.0)])
  expect foam.air.puffs == [0, 8, 0]
  expect foam.strips.all(strip => distance(foam.position(strip.from), middle).is_near(84.4, 1.5))
}

test "a shared wall that stops short of a thorn stands" {
  expect pair(5, 1, thorns: [point(-10.0, 0.0)]).air.puffs == [0, 5, 1]
}

test "a bubble that flies into a thorn is lost to the outside" {
  expect pair(5, 3, thorns: [point(180.0, 10.0)]).air.puffs == [3, 5, 0]
}
